// Remembers which entity absorbed which, to find the merge that brought two records together.

data Absorption { kept: Size, merge: Size }

// An entity goes by the number of one of its records, so a record's story starts at its own number.
// It's a short one, since the smaller entity is the one that's absorbed.
pub type History { absorptions: List<Absorption?> }

pub fn History.new(record_count: Size) -> History {
  History { absorptions: List<Absorption?>.filled(record_count, none) }
}

pub fn History.add(edit self, kept: Size, absorbed: Size, merge: Size) {
  @absorptions[absorbed] = Absorption { kept, merge }
}

// The records have to be together. Returns none if they're the same record.
pub fn History.joining_merge(self, left: Size, right: Size) -> Size? {
  var first = left, second = right, latest: Size? = none

  // This follows both records through their merges, in order, until they meet.
  while first != second {
    if @absorbed_at(second) < @absorbed_at(first) { swap(edit first, edit second) }
    absorption = @absorptions[first] else panic("the records are together")
    first = absorption.kept
    latest = absorption.merge
  }

  latest
}

fn History.absorbed_at(self, entity: Size) -> Int {
  @absorptions[entity]?.merge else Int.max_value()
}
