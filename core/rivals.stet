// Finds the distinct records that keep each candidate's entities apart, in one pass over the lists.
// Asking the partition about each pair would be slow where both entities are in many lists.
import ./numbered { Numbered }
import ./partition { Partition }

// Two entities, or a record of each.
type Two = (Size, Size)

// Returns what `Partition.kept_apart_by` would say of each candidate's entities.
pub fn find(numbered: Numbered, partition: Partition) -> List<Two?> {
  proved require numbered.is_in_range()
  proved require partition.kinds == numbered.kinds and partition.distinct == numbered.distinct
  claim are_rivals(result, numbered, partition)

  entity_of = partition.entity_of
  pairs = numbered.candidates.map(pair => (entity_of[pair.left], entity_of[pair.right]))
  var partners = Map<Size, Set<Size>>()
  for at, (left, right) in pairs {
    invariant every (a, b) in pairs[..at] { is_wanted(partners, a, b) }

    partners.get_or_insert(left, Set()).add(right)
  }

  var found = Map<Two, Two>()
  for mark, group in numbered.distinct {
    invariant every (left, right), (a, b) in found { partition.is_kept_apart_by(a, b, left, right) }
    invariant every left: Size {
      every right: Size {
        if is_wanted(partners, left, right) and not found.has((left, right)) {
          every earlier in 0..mark {
            not partition.spans(partition.distinct[earlier], left, right)
          }
        }
      }
    }

    members = Map.of(group, record => (entity_of[record], record))
    prove every entity, record in members { group.has(record) and entity_of.get(record) == entity }
    prove every entity: Size { members.has(entity) == partition.has_one_of(entity, group) }
    add_rivals(edit found, members, partners)
  }

  pairs.map(pair => found.get(pair))
}

// Notes the records of each wanted pair that lies among one list's members, unless it has some.
fn add_rivals(edit found: Map<Two, Two>, members: Map<Size, Size>, partners: Map<Size, Set<Size>>) {
  claim every a: Size {
    every b: Size {
      has_added(old found, found, members, a, b, is_wanted(partners, a, b))
    }
  }

  for left, record in members {
    invariant every a: Size {
      every b: Size {
        has_added(old found, found, members, a, b, is_wanted(partners, a, b) and not _rest.has(a))
      }
    }

    wanted = partners.get(left) else continue

    // Either side can be huge, so this goes through the smaller.
    fewer = if wanted.size <= members.size { wanted.keys() } else { members.keys() }
    spec before = found
    for at, right in fewer {
      invariant every a: Size {
        every b: Size {
          has_added(
            before,
            found,
            members,
            a,
            b,
            a == left and wanted.has(b) and fewer[..at].has(b),
          )
        }
      }

      if wanted.has(right) and members.get(right) is some(other) and not found.has((left, right)) {
        found[(left, right)] = (record, other)
      }
    }
  }
}

pub spec fn are_rivals(rivals: [(Size, Size)?], numbered: Numbered, partition: Partition) -> Bool {
  rivals.size == numbered.candidates.size and every at, pair in numbered.candidates {
    partition.entity_of.get(pair.left) is some(left)
      and partition.entity_of.get(pair.right) is some(right)
      and match rivals[at] {
        some((a, b)) => partition.is_kept_apart_by(a, b, left, right)
        none => every group in partition.distinct { not partition.spans(group, left, right) }
      }
  }
}

spec fn is_wanted(partners: Map<Size, Set<Size>>, left: Size, right: Size) -> Bool {
  partners.get(left) is some(wanted) and wanted.has(right)
}

spec fn has_added(
  before: Map<Two, Two>,
  after: Map<Two, Two>,
  members: Map<Size, Size>,
  a: Size,
  b: Size,
  is_due: Bool,
) -> Bool {
  if is_due
      and not before.has((a, b))
      and members.get(a) is some(first)
      and members.get(b) is some(second) {
    after.get((a, b)) == (first, second)
  } else {
    after.get((a, b)) == before.get((a, b))
  }
}
