// Keeps track of which records are together, and refuses to join any that have to stay apart.

// The keys are positions among the distinct lists.
type RecordByList = Map<Size, Size>

// An entity goes by the number of one of its records.
pub type Partition {
  pub readonly kinds: List<Size>,
  pub readonly distinct: ProofOnly<List<List<Size>>>,
  // The entity of each record.
  pub readonly entity_of: List<Size>,
  // The records of each entity. One that was absorbed has none.
  members: List<List<Size>>,
  // For each entity, the lists of distinct records that it has a record from, and that record.
  listings: List<RecordByList>,
}
  claim @entity_of.size == @kinds.size and @members.size == @kinds.size
  claim @listings.size == @kinds.size
  claim every record, entity in @entity_of { entity < @kinds.size and @members[entity].has(record) }
  claim every entity, records in @members {
    every record in records { record < @kinds.size and @entity_of[record] == entity }
  }
  claim every list, group in @distinct {
    every record in group {
      record < @kinds.size and @listings[@entity_of[record]].has(list)
    }
  }
  claim every entity, listings in @listings {
    every list, record in listings {
      list < @distinct.size and @distinct[list].has(record) and @entity_of.get(record) == entity
    }
  }
  // Records of different kinds are never together.
  claim every record, entity in @entity_of { @kinds[record] == @kinds[entity] }
  // Nor are records that were declared distinct.
  claim every group in @distinct {
    every a in group {
      every b in group { a == b or @entity_of[a] != @entity_of[b] }
    }
  }

// Makes each record an entity of its own.
pub fn Partition.new(kinds: [Size], distinct: [List<Size>]) -> Partition {
  proved require every group in distinct {
    every record in group { record < kinds.size }
  }

  claim result.kinds == kinds and result.distinct == distinct
  claim every record, entity in result.entity_of { entity == record }

  var listings = List.filled(kinds.size, RecordByList())
  for list, group in distinct {
    invariant every done in 0..list {
      every record in distinct[done] { listings[record].has(done) }
    }

    invariant every record, own in listings {
      every other, listed in own {
        listed == record and other < distinct.size and distinct[other].has(record)
      }
    }

    for record in group { listings[record][list] = record }
  }

  Partition {
    kinds,
    distinct: proof_only(distinct),
    entity_of: List.filled_by(kinds.size, record => record),
    members: List.filled_by(kinds.size, record => [record]),
    listings,
  }
}

// This takes as long as the absorbed entity is large, and so does `join`.
pub fn Partition.can_join(self, kept: Size, absorbed: Size) -> Bool {
  proved require kept < @kinds.size and absorbed < @kinds.size
  claim result == (kept != absorbed and not @clashes(kept, absorbed))

  kept != absorbed
    and @kinds[kept] == @kinds[absorbed]
    and not @listings[absorbed].any((list, _) => @listings[kept].has(list))
}

// Moves the records of one entity into another.
pub fn Partition.join(edit self, kept: Size, absorbed: Size) {
  proved require kept < @kinds.size and absorbed < @kinds.size and @can_join(kept, absorbed)
  proved require @entity_of.has(kept) and @entity_of.has(absorbed)
  claim @count_entities() < (old self).count_entities()
  claim @kinds == old @kinds and @distinct == old @distinct
  claim every record, entity in old @entity_of {
    @entity_of[record] == if entity == absorbed { kept } else { entity }
  }

  claim every a: Size {
    every b: Size {
      if a != absorbed and b != absorbed and (old self).clashes(a, b) { @clashes(a, b) }
    }
  }

  moved = replace(edit @members[absorbed], [])
  for record in moved { @entity_of[record] = kept }
  @members[kept].extend(moved)

  listings = replace(edit @listings[absorbed], Map())
  add_listings(edit @listings[kept], listings)
}

fn add_listings(edit listings: RecordByList, added: RecordByList) {
  claim every list: Size {
    listings.get(list) == if added.has(list) { added.get(list) } else { (old listings).get(list) }
  }

  for list, record in added { listings[list] = record }
}

// Returns a record of each entity, from the earliest distinct list that has both. One entity can be
// in very many lists, so this goes through those of the other.
pub fn Partition.kept_apart_by(self, left: Size, right: Size) -> (Size, Size)? {
  proved require left < @kinds.size and right < @kinds.size
  claim match result {
    some((a, b)) => @is_kept_apart_by(a, b, left, right)
    none => every group in @distinct { not @spans(group, left, right) }
  }

  ours = @listings[left]
  theirs = @listings[right]
  fewer = if ours.size <= theirs.size { ours } else { theirs }
  both = fewer.keys().filter(list => ours.has(list) and theirs.has(list))
  prove every list, group in @distinct {
    if @spans(group, left, right) { both.has(list) }
  }

  earliest = try both.min()
  prove @distinct[earliest].has(ours[earliest]) and @distinct[earliest].has(theirs[earliest])
  (ours[earliest], theirs[earliest])
}

// Returns any distinct list that has a record of both entities. Unlike `kept_apart_by`, this stops
// at the first that it finds.
pub fn Partition.shared_list(self, a: Size, b: Size) -> Size? {
  proved require a < @kinds.size and b < @kinds.size
  claim match result {
    some(list) => @is_listed(a, list) and @is_listed(b, list)
    none => every group in @distinct { not @spans(group, a, b) }
  }

  (fewer, more) = if @listings[a].size <= @listings[b].size { (a, b) } else { (b, a) }
  for list, _ in @listings[fewer] {
    if @is_in_list(more, list) { return list }
  }

  none
}

// Whether this distinct list has a record of the entity.
pub fn Partition.is_in_list(self, entity: Size, list: Size) -> Bool {
  proved require entity < @kinds.size
  claim result == @is_listed(entity, list)

  @listings[entity].has(list)
}

// How much work it is to absorb this entity.
pub fn Partition.bulk(self, entity: Size) -> Int {
  proved require entity < @kinds.size

  @members[entity].size + @listings[entity].size
}

// Whether two entities are of different kinds, or have records that were declared distinct.
pub spec fn Partition.clashes(self, a: Size, b: Size) -> Bool {
  @kinds.get(a) != @kinds.get(b) or any group in @distinct { @spans(group, a, b) }
}

pub spec fn Partition.is_kept_apart_by(self, a: Size, b: Size, left: Size, right: Size) -> Bool {
  keep_apart(a, b, left, right, @distinct, @entity_of)
}

pub spec fn Partition.spans(self, group: [Size], a: Size, b: Size) -> Bool {
  has_both(a, b, group, @entity_of)
}

pub spec fn Partition.is_listed(self, entity: Size, list: Size) -> Bool {
  list < @distinct.size and has_one_of(entity, @distinct[list], @entity_of)
}

pub spec fn Partition.count_entities(self) -> Int { @members.count(records => records.size > 0) }

// Whether a is in the left entity and b in the right one, and the earliest list to span them has
// both.
pub spec fn keep_apart(
  a: Size,
  b: Size,
  left: Size,
  right: Size,
  distinct: [List<Size>],
  entity_of: [Size],
) -> Bool {
  entity_of.get(a) == left and entity_of.get(b) == right and any list, group in distinct {
    group.has(a)
      and group.has(b)
      and every earlier in 0..list { not has_both(left, right, distinct[earlier], entity_of) }
  }
}

// Whether these records include one of each entity.
pub spec fn has_both(a: Size, b: Size, records: [Size], entity_of: [Size]) -> Bool {
  has_one_of(a, records, entity_of) and has_one_of(b, records, entity_of)
}

pub spec fn has_one_of(entity: Size, records: [Size], entity_of: [Size]) -> Bool {
  any record in records { entity_of.get(record) == entity }
}
