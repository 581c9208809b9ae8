// Finds the ties that truly support pairs of entities, whatever their running scores are.

part of neighbors

// Returns the ties that an entity shares with each of these partners, however little they add. It
// goes through the entity's links once, and through the smaller of each circle and the partners.
pub fn Neighbors.joint_ties(
  self,
  entity: Size,
  partners: Map<Size, Size>,
  entity_of: [Size],
) -> Map<Size, List<Tie>> {
  proved require entity_of == @entity_of and entity < entity_of.size

  var joint = Map<Size, List<Tie>>()
  for arm in @arms[entity] {
    tie = tie_of(@links, entity_of, arm)
    circle = @circles.by_tie.get(tie) else continue

    // Several links can make the same tie, and it only counts once.
    if circle.members.get(entity) == arm.link { add_tie(edit joint, tie, circle.members, partners) }
  }

  joint
}

fn add_tie(
  edit joint: Map<Size, List<Tie>>,
  tie: Tie,
  members: Map<Size, Size>,
  partners: Map<Size, Size>,
) {
  fewer = if partners.size <= members.size { partners } else { members }
  for other, _ in fewer {
    if partners.has(other) and members.has(other) { joint.get_or_insert(other, []).push(tie) }
  }
}

// Given all of a pair's joint ties, returns those that support it, in the order of the left
// entity's links.
pub fn Neighbors.supporting(self, left: Size, right: Size, joint: [Tie]) -> List<Shared> {
  var counts = Map<Way, Int>()
  for tie in joint { counts.increment(tie.way()) }

  var found = List<Shared>()
  for tie in joint {
    circle = @circles.by_tie[tie]
    if circle.support == 0 or counts[tie.way()] < @circles.needed(left, right, tie.way()) {
      continue
    }

    found.push(Shared {
      left_link: circle.members[left],
      right_link: circle.members[right],
      direction: tie.direction,
      shared_by: circle.members.size,
      support: circle.support,
    })
  }

  found.sort_by(item => item.left_link)
  found
}
