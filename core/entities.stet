// Turns the final partition into the entities that a caller sees.
import ./input { Record }

pub data Entity { kind: Text, records: List<Text> }

// Renumbers the entities from 0, in the order of their first records.
pub fn renumber(entity_of: [Size]) -> List<Size> {
  var numbers = List<Size?>.filled(entity_of.size, none), count: Size = 0, renumbered = List<Size>()
  for entity in entity_of {
    number = numbers[entity] else count
    if number == count { count += 1 }
    numbers[entity] = number
    renumbered.push(number)
  }

  renumbered
}

// The entities have to be numbered as `renumber` leaves them.
pub fn gather(records: [Record], entity_of: [Size]) -> List<Entity> {
  var entities = List<Entity>()
  for at, record in records {
    if entity_of[at] == entities.size { entities.push(Entity { kind: record.kind, records: [] }) }
    entities[entity_of[at]].records.push(record.id)
  }

  entities
}
