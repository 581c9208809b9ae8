// Joins the pairs that a caller has confirmed. That's done before anything is scored, so no order
// of theirs can make the search score a pair again and again.
import ./account { Merge }
import ./confirmed_rules {
  has_fault, is_refused, merges_of, names_clash, refuses_none, stage_before,
}
import ./input { Candidate, Catalog, InputError, Pair }
import ./numbered { Numbered }
import ./progress { Progress }
import ./search_proofs { same_blockers, same_clashes }

pub fn join_all(catalog: Catalog, numbered: Numbered, edit progress: Progress) {
  proved require numbered.stands_for(catalog)
  proved require progress.merges.is_empty() and progress.is_up_to_date(numbered)
  claim succeeds == refuses_none(catalog)
  claim if fails InputError(error) { has_fault(catalog, error) }
  claim if succeeds { progress.merges == merges_of(catalog.confirmed) }
  claim if succeeds { progress.is_up_to_date(numbered) }

  for at, pair in catalog.confirmed {
    invariant progress.merges == merges_of(catalog.confirmed[..at])

    // Each merge so far is in the partition and the history too.
    invariant progress.is_up_to_date(numbered)
    invariant every earlier in 0..at { not is_refused(catalog, earlier) }

    spec stage = stage_before(catalog, at)
    partition = progress.partition
    (first, second) = numbered.confirmed[at]
    proof same_clashes(partition, numbered, stage, pair.left, pair.right, first, second)
    (left, right) = (partition.entity_of[first], partition.entity_of[second])
    if left == right { continue }

    if numbered.kinds[first] != numbered.kinds[second] {
      error =
        InputError.joins_kinds(pair, catalog.records[first].kind, catalog.records[second].kind)
      prove is_refused(catalog, at) and names_clash(error, pair, stage)
      fail error
    }

    if partition.kept_apart_by(left, right) is some((a, b)) {
      proof same_blockers(partition, numbered, stage, pair, a, b)
      records = Pair { left: catalog.records[a].id, right: catalog.records[b].id }
      error = InputError.joins_distinct(pair, records)
      prove is_refused(catalog, at) and names_clash(error, pair, stage)
      fail error
    }

    merge = Merge {
      index: progress.merges.size,
      candidate: Candidate { left: pair.left, right: pair.right, score: 1 },
      evidence: [],
      score: 1,
      is_confirmed: true,
    }

    progress.add_unscored(merge, first, second, numbered)
  }
}
