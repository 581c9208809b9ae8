// Joins the pairs that a caller has confirmed. That's done before anything is scored, so no order
// of theirs can make the search score a pair again and again.
import ./account { Merge }
import ./audit { adds_up_to, one_more_merge }
import ./choice { same_clashes, same_rivals }
import ./confirmation { has_fault, is_refused, merges_of, refuses_none, stage_before }
import ./evidence { remembers }
import ./history { History }
import ./input { Candidate, Catalog, InputError, Pair }
import ./numbered { Numbered }
import ./partition { Partition }

// The merges so far, and what they add up to.
pub data Progress { merges: List<Merge>, partition: Partition, history: History }

pub fn join_all(catalog: Catalog, numbered: Numbered) -> Progress {
  proved require numbered.stands_for(catalog)
  claim succeeds == refuses_none(catalog)
  claim if fails InputError(error) { has_fault(catalog, error) }
  claim if succeeds { result.merges == merges_of(catalog.confirmed) }
  claim if succeeds {
    is_up_to_date(result.merges, result.partition, result.history, numbered)
  }

  var partition = Partition(numbered.kinds, numbered.distinct), merges = List<Merge>()
  var history = History(partition.entity_of)
  for at, pair in catalog.confirmed {
    invariant merges == merges_of(catalog.confirmed[..at])
    invariant is_up_to_date(merges, partition, history, numbered)
    invariant every earlier in 0..at { not is_refused(catalog, earlier) }

    spec stage = stage_before(catalog, at)
    (first, second) = numbered.confirmed[at]
    prove stage.merges == merges
    proof same_clashes(partition, numbered, stage, pair.left, pair.right, first, second)
    (left, right) = (partition.entity_of[first], partition.entity_of[second])
    if left == right { continue }

    if numbered.kinds[first] != numbered.kinds[second] {
      fail InputError.joins_kinds(pair, catalog.records[first].kind, catalog.records[second].kind)
    }

    if partition.kept_apart_by(left, right) is some((a, b)) {
      proof same_rivals(partition, numbered, stage, pair, a, b)
      records = Pair { left: catalog.records[a].id, right: catalog.records[b].id }
      fail InputError.joins_distinct(pair, records)
    }

    is_left_larger = partition.bulk(left) >= partition.bulk(right)
    (kept, absorbed) = if is_left_larger { (left, right) } else { (right, left) }
    spec before = partition.entity_of
    partition.join(kept, absorbed)
    history.add(kept, absorbed, merges.size, partition.entity_of)
    merges.push(Merge {
      index: merges.size,
      candidate: Candidate { left: pair.left, right: pair.right, score: 1 },
      evidence: [],
      score: 1,
      is_confirmed: true,
    })

    proof one_more_merge(
      stage.merges,
      merges[merges.size - 1],
      numbered.ids,
      before,
      partition.entity_of,
      kept,
      absorbed,
    )
  }

  Progress { merges, partition, history }
}

// Whether the partition and the history are of this input, and have been told of each merge.
pub spec fn is_up_to_date(
  merges: [Merge],
  partition: Partition,
  history: History,
  numbered: Numbered,
) -> Bool {
  partition.kinds == numbered.kinds
    and partition.distinct == numbered.distinct
    and adds_up_to(merges, numbered.ids, partition.entity_of)
    and history.latest() == partition.entity_of
    and remembers(history, merges, numbered)
}
