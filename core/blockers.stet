// Finds each pair's blockers, which are the two distinct records that keep its entities apart. It
// takes one pass over the lists, since asking the partition about each pair would be slow where
// both entities are in many lists.
import ./numbered { RecordByEntity }
import ./partition { has_both, has_one_of, keep_apart }

// Two entities, or a record of each.
pub type Two = (Size, Size)

// Returns whether some distinct list has both records of each pair.
pub fn are_declared(pairs: [Two], distinct: [List<Size>], record_count: Size) -> List<Bool> {
  proved require are_in_range(distinct, record_count) and record_count <= Size.max_items()
  claim result.size == pairs.size and every at, (left, right) in pairs {
    result[at] == any group in distinct { group.has(left) and group.has(right) }
  }

  // While each record is an entity of its own, a list keeps two apart just when it has both.
  alone = List.filled_by(record_count, record => Size(record))
  find(pairs, distinct, alone).map(records => records is not none)
}

// Returns what `Partition.kept_apart_by` would say of each pair of entities.
pub fn find(pairs: [Two], distinct: [List<Size>], entity_of: [Size]) -> List<Two?> {
  proved require are_in_range(distinct, entity_of.size)
  claim are_blockers(result, pairs, distinct, entity_of)

  var partners = Map<Size, Set<Size>>()
  for at, (left, right) in pairs {
    invariant every (a, b) in pairs[..at] { is_wanted(partners, a, b) }

    partners.get_or_insert(left, Set()).add(right)
  }

  var found = Map<Two, Two>()
  for list, group in distinct {
    invariant every (left, right), (a, b) in found {
      keep_apart(a, b, left, right, distinct, entity_of)
    }

    invariant every (a, b) in pairs { is_wanted(partners, a, b) or found.has((a, b)) }
    invariant every left: Size {
      every right: Size {
        if is_wanted(partners, left, right) {
          every earlier in 0..list { not has_both(left, right, distinct[earlier], entity_of) }
        }
      }
    }

    members = Map.of(group, record => (entity_of[record], record))
    prove every entity, record in members { group.has(record) and entity_of.get(record) == entity }
    prove every entity: Size { members.has(entity) == has_one_of(entity, group, entity_of) }
    add_blockers(edit found, members, edit partners)
  }

  pairs.map(pair => found.get(pair))
}

// Notes the records of each wanted pair that lies among one list's members. That pair is then no
// longer wanted, so later lists don't go through it again.
fn add_blockers(
  edit found: Map<Two, Two>,
  members: RecordByEntity,
  edit partners: Map<Size, Set<Size>>,
) {
  claim every a: Size {
    every b: Size {
      is_due = is_wanted(old partners, a, b) and members.has(a) and members.has(b)
      has_added(old found, found, members, a, b, is_due)
        and is_wanted(partners, a, b) == (is_wanted(old partners, a, b) and not is_due)
    }
  }

  for left, record in members {
    invariant every a: Size {
      every b: Size {
        is_due =
          is_wanted(old partners, a, b) and members.has(a) and members.has(b) and not _rest.has(a)
        has_added(old found, found, members, a, b, is_due)
          and is_wanted(partners, a, b) == (is_wanted(old partners, a, b) and not is_due)
      }
    }

    edit wanted = partners.get(left) else continue

    // Either side can be huge, so this goes through the smaller.
    fewer = if wanted.size <= members.size { wanted.keys() } else { members.keys() }
    spec before = found
    spec was_wanted = wanted
    for at, right in fewer {
      invariant every b: Size {
        wanted.has(b) == (was_wanted.has(b) and not (members.has(b) and fewer[..at].has(b)))
      }

      invariant every a: Size {
        every b: Size {
          has_added(
            before,
            found,
            members,
            a,
            b,
            a == left and was_wanted.has(b) and not wanted.has(b),
          )
        }
      }

      if members.get(right) is some(other) and wanted.swap_remove(right) {
        found[(left, right)] = (record, other)
      }
    }
  }
}

pub spec fn are_blockers(
  blockers: [Two?],
  pairs: [Two],
  distinct: [List<Size>],
  entity_of: [Size],
) -> Bool {
  blockers.size == pairs.size and every at, (left, right) in pairs {
    match blockers[at] {
      some((a, b)) => keep_apart(a, b, left, right, distinct, entity_of)
      none => every group in distinct { not has_both(left, right, group, entity_of) }
    }
  }
}

pub spec fn are_in_range(distinct: [List<Size>], record_count: Int) -> Bool {
  every group in distinct {
    every record in group { record < record_count }
  }
}

spec fn is_wanted(partners: Map<Size, Set<Size>>, left: Size, right: Size) -> Bool {
  partners.get(left) is some(wanted) and wanted.has(right)
}

spec fn has_added(
  before: Map<Two, Two>,
  after: Map<Two, Two>,
  members: RecordByEntity,
  a: Size,
  b: Size,
  is_due: Bool,
) -> Bool {
  if is_due and members.get(a) is some(first) and members.get(b) is some(second) {
    after.get((a, b)) == (first, second)
  } else {
    after.get((a, b)) == before.get((a, b))
  }
}
