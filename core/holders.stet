// Finds the record that another should join, among those of one kind that have one identifier.
import ./partition { Partition }

pub type Holders {
  // The records that joined no earlier one. There's only one, unless distinct lists keep them
  // apart.
  records: List<Size>,
}

pub fn Holders.new() -> Holders { Holders { records: [] } }

// Returns the first holder that a record is allowed to join. It's none if the record is together
// with one already, or if it's kept apart from them all, which makes it a holder too.
pub fn Holders.place(edit self, record: Size, partition: Partition) -> Size? {
  own = partition.entity_of[record]
  for holder in @records {
    other = partition.entity_of[holder]
    if other == own { return none }
    if partition.kept_apart_by(other, own) is none { return holder }
  }

  @records.push(record)
  none
}
