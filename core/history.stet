// Remembers which entity absorbed which, to find the merge that brought two records together.
import ./neighbors { is_joined }

data Absorption { kept: Size, merge: Size }

// An entity goes by the number of one of its records, so a record's story starts at its own number.
// It's a short one, since the smaller entity is the one that's absorbed.
pub type History {
  absorptions: List<Absorption?>,
  // The entity of each record, at the start and after each merge.
  pub readonly snapshots: ProofOnly<List<List<Size>>>,
}
  claim @snapshots.size > 0 and every snapshot in @snapshots { snapshot.size == @absorptions.size }
  claim every entity in @snapshots[@snapshots.size - 1] {
    entity < @absorptions.size and @absorptions[entity] is none
  }
  claim every absorption in @absorptions {
    if absorption is some(Absorption { kept, merge }) {
      kept < @absorptions.size
        and merge < @snapshots.size - 1
        and if @absorptions[kept] is some(next) { merge < next.merge }
    }
  }
  // A record goes by its own number until that's absorbed, and then goes where the kept one does.
  claim every entity, absorption in @absorptions {
    every time, snapshot in @snapshots {
      snapshot.get(entity)
        == if absorption is some(Absorption { kept, merge }) and time > merge {
          snapshot.get(kept)
        } else {
          some(entity)
        }
    }
  }

pub fn History.new(entity_of: [Size]) -> History {
  proved require every record, entity in entity_of { entity == record }
  claim result.snapshots.size == 1 and result.latest() == entity_of

  History {
    absorptions: List<Absorption?>.filled(entity_of.size, none),
    snapshots: proof_only([entity_of]),
  }
}

// `entity_of` has to show the merge already.
pub fn History.add(edit self, kept: Size, absorbed: Size, merge: Size, entity_of: [Size]) {
  proved require merge == @snapshots.size - 1 and is_joined(@latest(), entity_of, kept, absorbed)
  proved require @latest().has(kept) and @latest().has(absorbed)
  claim @snapshots == old @snapshots + [entity_of]

  @absorptions[absorbed] = Absorption { kept, merge }
  @snapshots = proof_only(@snapshots + [entity_of])
}

// Returns none if the two are the same record.
pub fn History.joining_merge(self, left: Size, right: Size) -> Size? {
  proved require @are_together(@snapshots.size - 1, left, right)
  claim @joined_by(result, left, right)

  var first = left, second = right, latest: Size? = none

  // This follows both records through their merges, in order, until they meet.
  while first != second {
    spec since = latest else -1

    invariant first < @absorptions.size and second < @absorptions.size
    invariant since < @snapshots.size - 1
      and since <= min(@absorbed_at(first), @absorbed_at(second))
    invariant every time in 0..@snapshots.size {
      @are_together(time, left, right) == (time > since and @are_together(time, first, second))
    }

    decreases @time_left(first) + @time_left(second)

    if @absorbed_at(second) < @absorbed_at(first) { swap(edit first, edit second) }
    absorption = @absorptions[first] else never
    first = absorption.kept
    latest = absorption.merge
  }

  latest
}

fn History.absorbed_at(self, entity: Size) -> Int {
  proved require entity < @absorptions.size

  @absorptions[entity]?.merge else Int.max_value()
}

spec fn History.time_left(self, entity: Size) -> Int {
  if @absorptions.get(entity) is some(some(absorption)) {
    @snapshots.size - absorption.merge
  } else {
    0
  }
}

pub spec fn History.latest(self) -> [Size] { @snapshots[@snapshots.size - 1] }

// Whether two records were in one entity after this many merges.
pub spec fn History.are_together(self, time: Int, a: Size, b: Size) -> Bool {
  @snapshots.get(time) is some(snapshot)
    and a < snapshot.size
    and b < snapshot.size
    and snapshot[a] == snapshot[b]
}

// Whether this is the merge that brought two records together, or none for one record.
pub spec fn History.joined_by(self, merge: Size?, a: Size, b: Size) -> Bool {
  if merge is some(index) {
    @are_together(index + 1, a, b) and not @are_together(index, a, b)
  } else {
    a == b
  }
}
