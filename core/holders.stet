// Finds the record that another should join, among those of one kind that have one identifier.
import ./partition { Partition }

pub type Holders {
  // The records that joined no earlier one. There's only one, unless distinct lists keep them
  // apart.
  records: List<Size>,
  // For a position in those and a distinct list, where a run of holders whose entities are all in
  // that list ends. Without this, a long list of records with one identifier would take quadratic
  // time.
  run_ends: Map<(Size, Size), Size>,
}

pub fn Holders.new() -> Holders { Holders { records: [], run_ends: Map() } }

// Returns the first holder that a record is allowed to join. If there's none, the record becomes a
// holder too, unless it's found to be together with one.
pub fn Holders.place(edit self, record: Size, partition: Partition) -> Size? {
  own = partition.entity_of[record]
  var at = 0
  while at < @records.size {
    other = partition.entity_of[@records[at]]
    if other == own { return none }

    mark = partition.shared_mark(other, own) else return @records[at]
    at = @skip_run(at, mark, partition)
  }

  @records.push(record)
  none
}

// Returns the position of the next holder whose entity isn't in this distinct list.
fn Holders.skip_run(edit self, start: Size, mark: Size, partition: Partition) -> Size {
  var end = @run_ends.get((start, mark)) else start + 1
  while end < @records.size and partition.has_mark(partition.entity_of[@records[end]], mark) {
    end += 1
  }

  @run_ends[(start, mark)] = end
  end
}
