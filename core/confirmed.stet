// Joins the pairs that a caller has confirmed. That's done before anything is scored, so no order
// of theirs can make the search score a pair again and again.
import ./account { Merge }
import ./history { History }
import ./input { Candidate, Catalog, InputError, Pair }
import ./numbered { Numbered }
import ./partition { Partition }

// The merges so far, and what they add up to.
pub data Progress { merges: List<Merge>, partition: Partition, history: History }

pub fn join_all(catalog: Catalog, numbered: Numbered) -> Progress {
  proved require numbered.stands_for(catalog)

  var partition = Partition(numbered.kinds, numbered.distinct), merges = List<Merge>()
  var history = History(partition.entity_of)
  for at, pair in catalog.confirmed {
    (first, second) = numbered.confirmed[at]
    (left, right) = (partition.entity_of[first], partition.entity_of[second])
    if left == right { continue }

    if numbered.kinds[first] != numbered.kinds[second] {
      fail InputError.joins_kinds(pair, catalog.records[first].kind, catalog.records[second].kind)
    }

    if partition.kept_apart_by(left, right) is some((a, b)) {
      records = Pair { left: catalog.records[a].id, right: catalog.records[b].id }
      fail InputError.joins_distinct(pair, records)
    }

    is_left_larger = partition.bulk(left) >= partition.bulk(right)
    (kept, absorbed) = if is_left_larger { (left, right) } else { (right, left) }
    partition.join(kept, absorbed)
    history.add(kept, absorbed, merges.size, partition.entity_of)
    merges.push(Merge {
      index: merges.size,
      candidate: Candidate { left: pair.left, right: pair.right, score: 1 },
      evidence: [],
      score: 1,
      is_confirmed: true,
    })
  }

  Progress { merges, partition, history }
}
