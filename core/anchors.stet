// Finds the record that another should join, among those of one kind that have one identifier.
import ./partition { Partition }

pub type Anchors {
  // An anchor is a record that joined no earlier one. There's only one, unless distinct lists
  // keep them apart.
  pub readonly records: List<Size>,
  // For a position in those and a distinct list, where a run of anchors whose entities are all in
  // that list ends. Without this, a long list of records with one identifier would take quadratic
  // time.
  run_ends: Map<(Size, Size), Size>,
}

pub fn Anchors.new() -> Anchors { Anchors { records: [], run_ends: Map() } }

// Returns the first anchor that a record is allowed to join. If there's none, the record becomes an
// anchor too, unless it's found to be together with one.
pub fn Anchors.place(edit self, record: Size, partition: Partition) -> Size? {
  proved require record < partition.kinds.size and @fits(partition)
  claim @fits(partition)
  claim is_placed(record, result, old @records, @records, partition)

  own = partition.entity_of[record]
  var at = 0
  while at < @records.size {
    invariant every earlier in 0..at { share_a_list(@records[earlier], record, partition) }
    decreases @records.size - at

    other = partition.entity_of[@records[at]]
    if other == own { return none }

    list = partition.shared_list(other, own) else return @records[at]
    at = @skip_run(at, list, partition)
  }

  @records.push(record)
  none
}

// Returns the position of the next anchor whose entity isn't in this distinct list.
fn Anchors.skip_run(edit self, start: Size, list: Size, partition: Partition) -> Size {
  proved require @fits(partition) and @is_run(start, start + 1, list, partition)
  claim @records == old @records and @fits(partition) and @is_run(start, result, list, partition)

  var end = @run_ends.get((start, list)) else start + 1
  while end < @records.size and partition.is_in_list(partition.entity_of[@records[end]], list) {
    end += 1
  }

  @run_ends[(start, list)] = end
  end
}

// Whether the anchors are records of this partition, and each run is a true one.
pub spec fn Anchors.fits(self, partition: Partition) -> Bool {
  (every anchor in @records { anchor < partition.kinds.size })
    and every (start, list), end in @run_ends { @is_run(start, end, list, partition) }
}

spec fn Anchors.is_run(self, start: Int, end: Int, list: Size, partition: Partition) -> Bool {
  0 <= start < end <= @records.size and every at in start..end {
    partition.entity_of.get(@records[at]) is some(entity) and partition.is_listed(entity, list)
  }
}

// Whether this is what `place` should return, and what it should make of the anchors.
pub spec fn is_placed(
  record: Size,
  found: Size?,
  before: [Size],
  after: [Size],
  partition: Partition,
) -> Bool {
  if found is some(first) {
    after == before and is_first_allowed(first, before, record, partition)
  } else if after == before {
    any anchor in before {
      partition.entity_of.get(anchor) == partition.entity_of.get(record)
    }
  } else {
    after == before + [record]
      and every anchor in before { share_a_list(anchor, record, partition) }
  }
}

spec fn is_first_allowed(first: Size, anchors: [Size], record: Size, partition: Partition) -> Bool {
  partition.entity_of.get(first) != partition.entity_of.get(record)
    and not share_a_list(first, record, partition)
    and any at, anchor in anchors {
      anchor == first
        and every earlier in 0..at { share_a_list(anchors[earlier], record, partition) }
    }
}

// Whether some distinct list has a record from the entity of each of these.
pub spec fn share_a_list(a: Size, b: Size, partition: Partition) -> Bool {
  partition.entity_of.get(a) is some(left)
    and partition.entity_of.get(b) is some(right)
    and any group in partition.distinct { partition.spans(group, left, right) }
}
