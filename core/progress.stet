// Keeps the merges that are made before anything is scored.
import ./account { Merge }
import ./audit { adds_up_to, one_more_merge }
import ./evidence { remembers }
import ./history { History }
import ./numbered { Numbered }
import ./partition { Partition }

// The merges so far, and what they add up to.
pub data Progress { merges: List<Merge>, partition: Partition, history: History }

// Makes a merge whose candidate is the records with these two numbers.
pub fn Progress.add(edit self, take merge: Merge, first: Size, second: Size, numbered: Numbered) {
  proved require is_up_to_date(@merges, @partition, @history, numbered)
  proved require numbered.ids.position(merge.candidate.left) == first
    and numbered.ids.position(merge.candidate.right) == second
  proved require @partition.entity_of[first] != @partition.entity_of[second]
    and not @partition.clashes(@partition.entity_of[first], @partition.entity_of[second])
  claim @merges == old @merges + [old merge]
  claim is_up_to_date(@merges, @partition, @history, numbered)
  claim keeps_together(old @partition, @partition)
  claim @partition.entity_of[first] == @partition.entity_of[second]

  (left, right) = (@partition.entity_of[first], @partition.entity_of[second])
  is_left_larger = @partition.bulk(left) >= @partition.bulk(right)
  (kept, absorbed) = if is_left_larger { (left, right) } else { (right, left) }
  spec before = @partition.entity_of
  @partition.join(kept, absorbed)
  @history.add(kept, absorbed, @merges.size, @partition.entity_of)
  proof one_more_merge(@merges, merge, numbered.ids, before, @partition.entity_of, kept, absorbed)
  @merges.push(merge)
}

// Whether the records that were together before still are.
pub spec fn keeps_together(before: Partition, after: Partition) -> Bool {
  after.kinds == before.kinds
    and after.distinct == before.distinct
    and every a in 0..before.kinds.size {
      every b in 0..before.kinds.size {
        if before.entity_of[a] == before.entity_of[b] { after.entity_of[a] == after.entity_of[b] }
      }
    }
}

// Whether the partition and the history are of this input, and have been told of each merge.
pub spec fn is_up_to_date(
  merges: [Merge],
  partition: Partition,
  history: History,
  numbered: Numbered,
) -> Bool {
  partition.kinds == numbered.kinds
    and partition.distinct == numbered.distinct
    and adds_up_to(merges, numbered.ids, partition.entity_of)
    and history.latest() == partition.entity_of
    and remembers(history, merges, numbered)
}
