// Keeps the state of the merging, which the confirmed pairs, the identifiers and the search each
// add to in turn.
import ./account { Merge }
import ./account_rules { adds_up_to, one_more_merge }
import ./evidence { remembers }
import ./history { History }
import ./neighbors { is_joined }
import ./numbered { Numbered }
import ./pairs { is_same_pair }
import ./partition { Partition }

// The merges so far, and what they add up to.
pub data Progress { merges: List<Merge>, partition: Partition, history: History }

// Each record starts as an entity of its own.
pub fn Progress.new(numbered: Numbered) -> Progress {
  proved require numbered.ids.size == numbered.kinds.size
  proved require every group in numbered.distinct {
    every record in group { record < numbered.kinds.size }
  }

  claim result.merges.is_empty() and result.is_up_to_date(numbered)

  partition = Partition(numbered.kinds, numbered.distinct)
  Progress { merges: [], history: History(partition.entity_of), partition }
}

// Makes a merge whose candidate lies between these two entities.
pub fn Progress.add(edit self, take merge: Merge, kept: Size, absorbed: Size, numbered: Numbered) {
  spec before = old @partition
  proved require @is_up_to_date(numbered)
  proved require numbered.ids.position(merge.candidate.left) is some(first)
    and numbered.ids.position(merge.candidate.right) is some(second)
    and is_same_pair(kept, absorbed, @partition.entity_of[first], @partition.entity_of[second])
  proved require kept != absorbed and not @partition.clashes(kept, absorbed)
  claim @merges == old @merges + [old merge] and @is_up_to_date(numbered)
  claim is_joined(before.entity_of, @partition.entity_of, kept, absorbed)
  claim @partition.count_entities() < before.count_entities()
  claim every a: Size {
    every b: Size {
      if a != absorbed and b != absorbed and before.clashes(a, b) { @partition.clashes(a, b) }
    }
  }

  @partition.join(kept, absorbed)
  @history.add(kept, absorbed, @merges.size, @partition.entity_of)
  proof one_more_merge(
    @merges, merge, numbered.ids, before.entity_of, @partition.entity_of, kept, absorbed,
  )
  @merges.push(merge)
}

// Makes a merge whose candidate is the records with these two numbers. Nothing has been scored yet,
// so the partition alone says which entity is the larger.
pub fn Progress.add_unscored(
  edit self,
  take merge: Merge,
  first: Size,
  second: Size,
  numbered: Numbered,
) {
  proved require @is_up_to_date(numbered)
  proved require numbered.ids.position(merge.candidate.left) == first
    and numbered.ids.position(merge.candidate.right) == second
  proved require @partition.entity_of[first] != @partition.entity_of[second]
    and not @partition.clashes(@partition.entity_of[first], @partition.entity_of[second])
  claim @merges == old @merges + [old merge] and @is_up_to_date(numbered)
  claim keeps_together(old @partition, @partition)
  claim @partition.entity_of[first] == @partition.entity_of[second]

  (left, right) = (@partition.entity_of[first], @partition.entity_of[second])
  is_left_larger = @partition.bulk(left) >= @partition.bulk(right)
  (kept, absorbed) = if is_left_larger { (left, right) } else { (right, left) }
  @add(merge, kept, absorbed, numbered)
}

// Whether the records that were together before still are.
pub spec fn keeps_together(before: Partition, after: Partition) -> Bool {
  after.kinds == before.kinds
    and after.distinct == before.distinct
    and every a in 0..before.kinds.size {
      every b in 0..before.kinds.size {
        if before.entity_of[a] == before.entity_of[b] { after.entity_of[a] == after.entity_of[b] }
      }
    }
}

// Whether the partition and the history are of this input, and have been told of each merge.
pub spec fn Progress.is_up_to_date(self, numbered: Numbered) -> Bool {
  @partition.kinds == numbered.kinds
    and @partition.distinct == numbered.distinct
    and adds_up_to(@merges, numbered.ids, @partition.entity_of)
    and @history.latest() == @partition.entity_of
    and remembers(@history, @merges, numbered)
}
