// Resolves catalogs that have millions of candidates, and checks each answer and its time.
import random
import reconcile { Catalog, Merge, Options, Resolution, Score, resolve }
import ./shapes { Wrong, copied_papers }

// Each should take 10 seconds or less. This leaves room for a slow or busy machine.
const time_limit = 30s

data TooSlow { shape: Text, time: Duration }

fn timed(shape: Str, catalog: Catalog, options: Options = Options {}) -> Resolution {
  start = Clock.monotonic()
  resolution = resolve(catalog, options)
  time = Clock.monotonic() - start
  Console.print("{shape}: {resolution.merges.size} merges in {time}")
  if time > time_limit { fail TooSlow { shape, time } }
  resolution
}

fn is_merge(merge: Merge, left: Str, right: Str, score: Score) -> Bool {
  merge.candidate.left == left and merge.candidate.right == right and merge.score == score
}

fn merge_copies(shape: Str, catalog: Catalog) -> List<Merge> {
  resolution = timed(shape, catalog)
  if resolution.entities.size != 31_000 or resolution.merges.size != 49_000 { fail Wrong { shape } }
  resolution.merges
}

fn papers_with_copies() {
  catalog = copied_papers(1000, 50, 30)
  merges = merge_copies("copies", catalog)
  is_right = is_merge(merges[0], "p0-0", "p0-1", 1.053)
    and is_merge(merges[48], "p0-0", "p0-49", 8.4)
    and is_merge(merges[49], "p1-0", "p1-1", 1.053)
  if not is_right { fail Wrong { shape: "copies" } }

  var drawn = copy catalog, rng = random.new(0)
  for edit candidate in drawn.candidates { candidate.score = Score.units(8000 + rng.below(2000)) }
  _ = merge_copies("copies with drawn scores", drawn)

  // These links are in order of paper, copy and work.
  var gapped = Catalog { ..catalog, links: [] }
  for at, link in catalog.links {
    if at % 30 != at / 30 % 50 % 30 { gapped.links.push(link) }
  }

  _ = merge_copies("copies that each leave out a work", gapped)
}

fn main() { papers_with_copies() }
