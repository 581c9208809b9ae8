// Resolves catalogs that have millions of candidates, and checks each answer and its time.
import random
import reconcile { Catalog, Merge, Options, Score }
import ./shapes { add_library, add_publishers, copied_papers, pair, pair_publishers }
import ./trials { Trial }

// Each should take 10 seconds or less. This leaves room for a slow or busy machine.
const time_limit = 30s

fn within_limit(shape: Str, catalog: Catalog, options: Options = Options {}) -> Trial {
  trial = Trial(shape, catalog, options)
  trial.check_time(time_limit)
  trial
}

fn is_merge(merge: Merge, left: Str, right: Str, score: Score) -> Bool {
  merge.candidate.left == left and merge.candidate.right == right and merge.score == score
}

fn merge_copies(shape: Str, catalog: Catalog) -> Trial {
  trial = within_limit(shape, catalog)
  trial.check(answer => answer.entities.size == 31_000 and answer.merges.size == 49_000)
  trial
}

fn papers_with_copies() {
  catalog = copied_papers(1000, 50, 30)
  merge_copies("copies", catalog).check(answer => {
    is_merge(answer.merges[0], "p0-0", "p0-1", 1.053)
      and is_merge(answer.merges[48], "p0-0", "p0-49", 8.4)
      and is_merge(answer.merges[49], "p1-0", "p1-1", 1.053)
  })

  var drawn = copy catalog, rng = random.new(0)
  for edit candidate in drawn.candidates { candidate.score = Score.units(8000 + rng.below(2000)) }
  _ = merge_copies("copies with drawn scores", drawn)

  // These links are in order of paper, copy and work.
  var gapped = Catalog { ..catalog, links: [] }
  for at, link in catalog.links {
    if at % 30 != at / 30 % 50 % 30 { gapped.links.push(link) }
  }

  _ = merge_copies("copies that each leave out a work", gapped)
}

fn journals_of_many_libraries() {
  var catalog = Catalog { records: [] }
  for library in 0..1000 {
    add_library(edit catalog, library, List.filled_by(2000, n => n))
  }

  for a in 0..2000 {
    for b in 0..2000 {
      if a != b { pair(edit catalog, "j0-{a}", "j1-{b}", 0.1) }
    }
  }

  options = Options { review_floor: 0.6 }
  within_limit("journals", catalog, options).check(answer => {
    answer.entities.size == 2000 and answer.near_misses.is_empty() and answer.blocked.is_empty()
  })

  catalog.candidates[0].score = 0.9
  within_limit("journals with a blocked pair", catalog, options).check(answer => {
    answer.entities.size == 2000
      and answer.near_misses.is_empty()
      and answer.blocked.map(entry => "{entry}")
        == ["blocked: j0-0 = j1-1, scoring 0.9 from a start of 0.9, kept apart by j0-0 and j0-1"]
  })
}

fn publishers_of_two_libraries() {
  var catalog = Catalog { records: [] }
  issuers = List.filled_by(1_000_000, n => n % 1000)
  for library in ["x", "y"] { add_publishers(edit catalog, library, 1000, issuers) }
  pair_publishers(edit catalog, "x", "y", 1000)

  within_limit("publishers", catalog).check(answer => {
    merges = answer.merges
    answer.entities.size == 1_001_000
      and merges.size == 1_001_000
      and merges[..1_000_000].all(merge => merge.identifier is not none)
      and merges[1_000_000..].all(merge => {
        n = merge.index - 1_000_000
        is_merge(merge, "px{n}", "py{n}", 250.5) and merge.evidence.size == 1000
      })
  })
}

fn main() {
  papers_with_copies()
  journals_of_many_libraries()
  publishers_of_two_libraries()
}
