// Draws dense catalogs, and times each against a plainer one that has the same entities. That needs
// no limit in seconds, so it holds on any machine. An argument sets how many of each kind to draw.
import random
import reconcile { Catalog, Options, Score, resolve }
import ./shapes { Wrong, copied_papers }

data Job { catalog: Catalog, options: Options = Options {} }
data TooSlow { shape: Text }

// A busy machine can spoil one timing, so this tries three times.
fn compare(shape: Str, job: Job, plain: Job, most_times: Int) {
  for _ in 0..3 {
    start = Clock.monotonic()
    expected = resolve(plain.catalog, plain.options)
    middle = Clock.monotonic()
    resolution = resolve(job.catalog, job.options)
    (plain_time, time) = (middle - start, Clock.monotonic() - middle)
    Console.print("{shape}: {time}, against {plain_time}")
    if resolution.entities != expected.entities { fail Wrong { shape } }
    if time <= plain_time * most_times { return }
  }

  fail TooSlow { shape }
}

// Weighing the links that many copies share doesn't take much longer than ignoring them.
fn papers_with_copies(edit rng: random.Rng) {
  (copies, works) = (30 + rng.below(40), 15 + rng.below(40))
  (gaps, relations, spread) = (rng.below(30), 1 + rng.below(10), 1 + rng.below(2) * 2000)
  var catalog = copied_papers(200_000 / (copies * copies), copies, works)
  for at, edit link in catalog.links { link.relation = "r{at % works % relations}" }
  catalog.links = catalog.links.filter(_ => rng.below(100) >= gaps)
  for edit candidate in catalog.candidates {
    candidate.score = Score.units(8000 + rng.below(spread))
  }

  if rng.below(2) == 0 {
    rng.shuffle(edit catalog.records)
    rng.shuffle(edit catalog.candidates)
  }

  shape = "{copies} copies that cite {100 - gaps}% of {works} works by {relations} relations"
  compare(shape, Job { catalog }, Job { catalog, options: Options { link_weight: 0 } }, 10)
}

// Nor does it if most pairs fall short of the minimum overlap, though each is judged as well.
fn copies_that_fall_short(edit rng: random.Rng) {
  (copies, works) = (45 + rng.below(10), 25 + rng.below(10))
  var catalog = copied_papers(40, copies, works)
  catalog.links = catalog.links.filter(_ => rng.below(5) > 0)
  compare(
    "{copies} copies that share too few of {works} works",
    Job { catalog, options: Options { min_overlap: 1 } },
    Job { catalog, options: Options { link_weight: 0 } },
    30,
  )
}

fn main() {
  for seed in 0..(Env.args().first()?.to_int() else 4) {
    var rng = random.new(u64(seed))
    papers_with_copies(edit rng)
    copies_that_fall_short(edit rng)
  }
}
