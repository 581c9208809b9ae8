// Resolves catalogs that have millions of candidates, and checks each answer and its time.
import random
import reconcile { Catalog, Merge, Options, Resolution, Score, resolve }
import ./shapes { Wrong, add_library, add_publishers, copied_papers, pair, pair_publishers }

// Each should take 10 seconds or less. This leaves room for a slow or busy machine.
const time_limit = 30s

data TooSlow { shape: Text, time: Duration }

fn timed(shape: Str, catalog: Catalog, options: Options = Options {}) -> Resolution {
  start = Clock.monotonic()
  resolution = resolve(catalog, options)
  time = Clock.monotonic() - start
  Console.print("{shape}: {resolution.merges.size} merges in {time}")
  if time > time_limit { fail TooSlow { shape, time } }
  resolution
}

fn is_merge(merge: Merge, left: Str, right: Str, score: Score) -> Bool {
  merge.candidate.left == left and merge.candidate.right == right and merge.score == score
}

fn merge_copies(shape: Str, catalog: Catalog) -> List<Merge> {
  resolution = timed(shape, catalog)
  if resolution.entities.size != 31_000 or resolution.merges.size != 49_000 { fail Wrong { shape } }
  resolution.merges
}

fn papers_with_copies() {
  catalog = copied_papers(1000, 50, 30)
  merges = merge_copies("copies", catalog)
  is_right = is_merge(merges[0], "p0-0", "p0-1", 1.053)
    and is_merge(merges[48], "p0-0", "p0-49", 8.4)
    and is_merge(merges[49], "p1-0", "p1-1", 1.053)
  if not is_right { fail Wrong { shape: "copies" } }

  var drawn = copy catalog, rng = random.new(0)
  for edit candidate in drawn.candidates { candidate.score = Score.units(8000 + rng.below(2000)) }
  _ = merge_copies("copies with drawn scores", drawn)

  // These links are in order of paper, copy and work.
  var gapped = Catalog { ..catalog, links: [] }
  for at, link in catalog.links {
    if at % 30 != at / 30 % 50 % 30 { gapped.links.push(link) }
  }

  _ = merge_copies("copies that each leave out a work", gapped)
}

fn journals_of_many_libraries() {
  var catalog = Catalog { records: [] }
  for library in 0..1000 {
    add_library(edit catalog, library, List.filled_by(2000, n => n))
  }

  for a in 0..2000 {
    for b in 0..2000 {
      if a != b { pair(edit catalog, "j0-{a}", "j1-{b}", 0.1) }
    }
  }

  options = Options { review_floor: 0.6 }
  weak = timed("journals", catalog, options)
  if weak.entities.size != 2000 or weak.near_misses.size + weak.blocked.size != 0 {
    fail Wrong { shape: "journals" }
  }

  catalog.candidates[0].score = 0.9
  strong = timed("journals with a blocked pair", catalog, options)
  is_right = strong.entities.size == 2000
    and strong.near_misses.is_empty()
    and strong.blocked.map(entry => "{entry}")
      == ["blocked: j0-0 = j1-1, scoring 0.9 from a start of 0.9, kept apart by j0-0 and j0-1"]
  if not is_right { fail Wrong { shape: "journals with a blocked pair" } }
}

fn publishers_of_two_libraries() {
  var catalog = Catalog { records: [] }
  issuers = List.filled_by(1_000_000, n => n % 1000)
  for library in ["x", "y"] { add_publishers(edit catalog, library, 1000, issuers) }
  pair_publishers(edit catalog, "x", "y", 1000)

  resolution = timed("publishers", catalog)
  merges = resolution.merges
  is_right = resolution.entities.size == 1_001_000
    and merges.size == 1_001_000
    and merges[..1_000_000].all(merge => merge.identifier is not none)
    and merges[1_000_000..].all(merge => {
      n = merge.index - 1_000_000
      is_merge(merge, "px{n}", "py{n}", 250.5) and merge.evidence.size == 1000
    })

  if not is_right { fail Wrong { shape: "publishers" } }
}

fn main() {
  papers_with_copies()
  journals_of_many_libraries()
  publishers_of_two_libraries()
}
