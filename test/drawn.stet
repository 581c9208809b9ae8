// Draws dense catalogs, and times each against a plainer one that has the same entities. That needs
// no limit in seconds, so it holds on any machine. An argument sets how many of each kind to draw.
import random
import reconcile { Catalog, Options, Pair, Score }
import ./shapes { add, add_library, add_publishers, copied_papers, link, pair, pair_publishers }
import ./trials { Trial }

data Job { catalog: Catalog, options: Options = Options {} }

// A busy machine can spoil one timing, so this tries three times.
fn compare(shape: Str, job: Job, plain: Job, most_times: Int) {
  for tries_left in reverse 0..3 {
    expected = Trial("{shape}, made plain", plain.catalog, plain.options)
    trial = Trial(shape, job.catalog, job.options)
    trial.check(answer => answer.entities == expected.resolution.entities)
    trial.check_time(expected.time * most_times) catch error {
      if tries_left == 0 { fail error }
      continue
    }

    return
  }
}

// Weighing the links that many copies share doesn't take much longer than ignoring them.
fn papers_with_copies(edit rng: random.Rng) {
  (copies, works) = (30 + rng.below(40), 15 + rng.below(40))
  (gaps, relations, spread) = (rng.below(30), 1 + rng.below(10), 1 + rng.below(2) * 2000)
  var catalog = copied_papers(200_000 / (copies * copies), copies, works)
  for at, edit link in catalog.links { link.relation = "r{at % works % relations}" }
  catalog.links = catalog.links.filter(_ => rng.below(100) >= gaps)
  for edit candidate in catalog.candidates {
    candidate.score = Score.units(8000 + rng.below(spread))
  }

  if rng.below(2) == 0 {
    rng.shuffle(edit catalog.records)
    rng.shuffle(edit catalog.candidates)
  }

  shape = "{copies} copies that cite {100 - gaps}% of {works} works by {relations} relations"
  compare(shape, Job { catalog }, Job { catalog, options: Options { link_weight: 0 } }, 10)
}

// Nor does it if most pairs fall short of the minimum overlap, though each is judged as well.
fn copies_that_fall_short(edit rng: random.Rng) {
  (copies, works) = (45 + rng.below(10), 25 + rng.below(10))
  var catalog = copied_papers(40, copies, works)
  catalog.links = catalog.links.filter(_ => rng.below(5) > 0)
  compare(
    "{copies} copies that share too few of {works} works",
    Job { catalog, options: Options { min_overlap: 1 } },
    Job { catalog, options: Options { link_weight: 0 } },
    30,
  )
}

// A review floor adds little, however many sources are each a distinct list. They may all be in one
// field, or in two that have no journal in common, and each lacks some of its field's.
fn journals_of_many_libraries(edit rng: random.Rng, fields: Int) {
  (libraries, journals, gaps) = (400 + rng.below(200), 600 + rng.below(200), rng.below(20))
  var catalog = Catalog { records: [] }
  for library in 0..libraries {
    listed = List.filled_by(journals, n => library % fields * journals + n)
    add_library(edit catalog, library, listed.filter(_ => library < 2 or rng.below(100) >= gaps))
  }

  // Within a field every pair is kept apart, so none is listed, even if it's above the floor.
  most = if fields == 1 { 8000 } else { 6000 }
  (firsts, seconds) = (copy catalog.distinct[0], copy catalog.distinct[1])
  for left in firsts {
    for right in seconds {
      pair(edit catalog, left, right, Score.units(rng.below(most)))
    }
  }

  shape = "{libraries} libraries in {fields.with_noun("field", "fields")} of {journals} journals"
  compare(shape, Job { catalog, options: Options { review_floor: 0.6 } }, Job { catalog }, 6)
}

// Finding each publisher's copies among all the others doesn't take much longer than being told
// them. The publishers differ in size, and all are in one city.
fn publishers_of_some_libraries(edit rng: random.Rng, libraries: [Str]) {
  (publishers, books) = (500 + rng.below(100), 100 + rng.below(100))
  var issuers = List<Int>(), catalog = Catalog { records: [] }, confirmed = List<Pair>()
  for n in 0..publishers { issuers.grow_by(books / 2 + rng.below(books), n) }
  rng.shuffle(edit issuers)
  add(edit catalog, ["c"])
  for at, library in libraries {
    add_publishers(edit catalog, library, publishers, issuers)
    for n in 0..publishers { link(edit catalog, "p{library}{n}", "in", "c") }
    if at == 0 { continue }

    other = libraries[rng.below(at)]
    pair_publishers(edit catalog, other, library, publishers)
    confirmed += List.filled_by(publishers, n => Pair {
      left: "p{other}{n}",
      right: "p{library}{n}",
    })
  }

  shape = "{libraries.size} libraries of {publishers} publishers with about {books} books each"
  compare(shape, Job { catalog }, Job { catalog: Catalog { ..catalog, confirmed } }, 6)
}

fn main() {
  for seed in 0..(Env.args().first()?.to_int() else 4) {
    var rng = random.new(u64(seed))
    papers_with_copies(edit rng)
    copies_that_fall_short(edit rng)
    journals_of_many_libraries(edit rng, 1 + seed % 2)
    publishers_of_some_libraries(edit rng, ["x", "y", "z"].first_items(2 + seed % 2))
  }
}
