// Merges the strongest pair, again and again, until none qualifies.
import ./account { Merge }
import ./input { Catalog, Options }
import ./numbered { Numbered }
import ./pairs { Pairs }
import ./partition { Partition }

pub data Outcome { partition: Partition, merges: List<Merge> }

pub fn run(catalog: Catalog, numbered: Numbered, options: Options) -> Outcome {
  var partition = Partition(numbered.kinds, numbered.distinct), merges = List<Merge>()
  var pairs = Pairs(numbered.kinds.size, numbered.candidates.map(it => it.score), options.threshold)
  for candidate, ends in numbered.candidates {
    pairs.add(candidate, ends.left, ends.right, () => 0)
  }

  while pairs.pop_strongest() is some((candidate, score)) {
    left = partition.entity_of[numbered.candidates[candidate].left]
    right = partition.entity_of[numbered.candidates[candidate].right]

    // Moving the smaller entity keeps any one thing from being moved more than a few dozen times.
    is_left_larger =
      partition.bulk(left) + pairs.bulk(left) >= partition.bulk(right) + pairs.bulk(right)
    (kept, absorbed) = if is_left_larger { (left, right) } else { (right, left) }
    if not partition.can_join(kept, absorbed) { continue }

    merges.push(Merge { index: merges.size, candidate: catalog.candidates[candidate], score })
    partition.join(kept, absorbed)
    for moved in pairs.remove_entity(absorbed) {
      ends = numbered.candidates[moved]
      pairs.add(moved, partition.entity_of[ends.left], partition.entity_of[ends.right], () => 0)
    }
  }

  Outcome { partition, merges }
}
