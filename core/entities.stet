// Turns the final partition into the entities and links that a caller sees.
import ./input { Link, Record, has_no_repeats, has_unique_ids }
import ./numbered

pub data Entity { kind: Text, records: List<Text> }

// The two ends are positions in the list of entities, and may be the same one.
pub data EntityLink {
  from: Size,
  relation: Text,
  to: Size,
  // The positions in the catalog of the links that this one stands for.
  originals: List<Size>,
}

// Renumbers the entities from 0, in the order of their first records.
pub fn renumber(entity_of: [Size]) -> List<Size> {
  proved require every entity in entity_of { entity < entity_of.size }
  claim result.size == entity_of.size and is_in_order(result)
  claim every a in 0..result.size {
    every b in 0..result.size { (result[a] == result[b]) == (entity_of[a] == entity_of[b]) }
  }

  var numbers = List<Size?>.filled(entity_of.size, none), count: Size = 0, renumbered = List<Size>()
  for at, entity in entity_of {
    invariant renumbered.size == at and is_in_order(renumbered)
    invariant every done in 0..at { numbers[entity_of[done]] == renumbered[done] }
    invariant every given in numbers {
      if given is some(earlier) { earlier < count }
    }

    invariant every a in 0..numbers.size {
      every b in 0..numbers.size { a == b or numbers[a] is none or numbers[a] != numbers[b] }
    }

    number = numbers[entity] else count
    if number == count { count += 1 }
    numbers[entity] = number
    renumbered.push(number)
  }

  renumbered
}

pub fn gather(records: [Record], entity_of: [Size]) -> List<Entity> {
  proved require entity_of.size == records.size and has_unique_ids(records)
  proved require is_in_order(entity_of)
  proved require every a in 0..records.size {
    every b in 0..records.size {
      entity_of[a] != entity_of[b] or records[a].kind == records[b].kind
    }
  }

  claim has_every_record(result, records, entity_of, records.size)
  claim has_nothing_else(result, records, entity_of, records.size)

  var entities = List<Entity>()
  for at, record in records {
    invariant has_nothing_else(entities, records, entity_of, at)

    if entity_of[at] == entities.size { entities.push(Entity { kind: record.kind, records: [] }) }
    entities[entity_of[at]].records.push(record.id)
  }

  entities
}

// Moves each link's ends to their entities, and combines the links that then say the same thing.
pub fn relink(
  links: [Link],
  numbered_links: [numbered.Link],
  entity_of: [Size],
) -> List<EntityLink> {
  proved require links.size == numbered_links.size
  proved require every link in numbered_links { max(link.from, link.to) < entity_of.size }
  claim carries_links(result, numbered_links, links, entity_of, numbered_links.size)
  claim are_combined(result)

  var positions = Map<(Size, Str, Size), Size>(), relinked = List<EntityLink>()
  for at, link in numbered_links {
    invariant carries_links(relinked, numbered_links, links, entity_of, at)
    invariant every known, resolved in relinked {
      positions.get((resolved.from, resolved.relation, resolved.to)) == known
        and is_ascending(resolved.originals)
        and every original in resolved.originals { original < at }
    }

    invariant every key, known in positions {
      known < relinked.size
        and relinked[known].from == key.0
        and relinked[known].relation == key.1
        and relinked[known].to == key.2
    }

    from = entity_of[link.from]
    to = entity_of[link.to]
    position = positions.get_or_insert((from, links[at].relation, to), relinked.size)
    if position == relinked.size {
      relinked.push(EntityLink { from, relation: links[at].relation, to, originals: [] })
    }

    relinked[position].originals.push(at)
  }

  relinked
}

// No two links say the same thing, and each lists its originals once, in the catalog's order.
pub spec fn are_combined(links: [EntityLink]) -> Bool {
  links.all_distinct(link => (link.from, link.relation, link.to))
    and every link in links { is_ascending(link.originals) }
}

pub spec fn is_ascending(numbers: [Size]) -> Bool {
  every b in 0..numbers.size {
    every a in 0..b { numbers[a] < numbers[b] }
  }
}

// No number turns up before the one below it.
pub spec fn is_in_order(numbers: [Size]) -> Bool {
  every at, number in numbers {
    number == 0 or any earlier in 0..at { numbers[earlier] == number - 1 }
  }
}

// These describe the work on the first `count` records or links.

pub spec fn has_every_record(
  entities: [Entity],
  records: [Record],
  entity_of: [Size],
  count: Int,
) -> Bool {
  require count <= records.size and count <= entity_of.size

  every at in 0..count {
    entities.get(entity_of[at]) is some(entity)
      and entity.kind == records[at].kind
      and entity.records.has(records[at].id)
  }
}

pub spec fn has_nothing_else(
  entities: [Entity],
  records: [Record],
  entity_of: [Size],
  count: Int,
) -> Bool {
  require count <= records.size and count <= entity_of.size

  every number, entity in entities {
    entity.records.size > 0 and has_no_repeats(entity.records) and every id in entity.records {
      any at in 0..count { records[at].id == id and entity_of[at] == number }
    }
  }
}

pub spec fn carries_links(
  relinked: [EntityLink],
  numbered_links: [numbered.Link],
  links: [Link],
  entity_of: [Size],
  count: Int,
) -> Bool {
  (every at in 0..count {
    any link in relinked { link.originals.has(at) }
  })
    and every link in relinked {
      link.originals.size > 0 and every at in link.originals {
        numbered_links.get(at) is some(ends)
          and entity_of.get(ends.from) == link.from
          and entity_of.get(ends.to) == link.to
          and at < links.size
          and links[at].relation == link.relation
      }
    }
}
