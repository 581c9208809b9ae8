// Turns the final partition into the entities and links that a caller sees.
import ./input { Link, Record }
import ./numbered

pub data Entity { kind: Text, records: List<Text> }

// The two ends are positions in the list of entities, and may be the same one.
pub data EntityLink {
  from: Size,
  relation: Text,
  to: Size,
  // The positions in the catalog of the links that this one stands for.
  originals: List<Size>,
}

// Renumbers the entities from 0, in the order of their first records.
pub fn renumber(entity_of: [Size]) -> List<Size> {
  var numbers = List<Size?>.filled(entity_of.size, none), count: Size = 0, renumbered = List<Size>()
  for entity in entity_of {
    number = numbers[entity] else count
    if number == count { count += 1 }
    numbers[entity] = number
    renumbered.push(number)
  }

  renumbered
}

// The entities have to be numbered as `renumber` leaves them.
pub fn gather(records: [Record], entity_of: [Size]) -> List<Entity> {
  var entities = List<Entity>()
  for at, record in records {
    if entity_of[at] == entities.size { entities.push(Entity { kind: record.kind, records: [] }) }
    entities[entity_of[at]].records.push(record.id)
  }

  entities
}

// Moves each link's ends to their entities, and combines the links that then say the same thing.
pub fn relink(
  links: [Link],
  numbered_links: [numbered.Link],
  entity_of: [Size],
) -> List<EntityLink> {
  var positions = Map<(Size, Size, Size), Size>(), relinked = List<EntityLink>()
  for at, link in numbered_links {
    from = entity_of[link.from]
    to = entity_of[link.to]
    position = positions.get_or_insert((from, link.relation, to), relinked.size)
    if position == relinked.size {
      relinked.push(EntityLink { from, relation: links[at].relation, to, originals: [] })
    }

    relinked[position].originals.push(at)
  }

  relinked
}
