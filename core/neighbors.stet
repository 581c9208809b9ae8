// Finds the neighbors that two entities share, and keeps each pair's support up to date as entities
// merge. A merge only touches the absorbed entity's links, and the pairs whose support changes.
import ./account { Direction }
import ./input { Score }
import ./numbered { Link }
import ./pairs { Pairs }

// What a neighbor adds to a pair's score, if `shared_by` entities are linked to it in the same way.
// Rounding down also bounds the work: the answer seldom changes for a common neighbor, so its many
// pairs are seldom scored again.
pub fn support_from(weight: Score, shared_by: Size) -> Score {
  claim if weight >= 0 and shared_by >= 2 {
    result >= 0 and result * (shared_by - 1) <= weight < (result + 0.0001) * (shared_by - 1)
  }

  if shared_by < 2 { 0 } else { weight.div(shared_by - 1, :down) }
}

// A link, as seen from one of its ends.
data Arm { link: Size, direction: Direction }

// One way of being linked to a neighbor, such as "published this book".
data Tie { neighbor: Size, relation: Size, direction: Direction }

// The entities that have the same tie. The neighbor itself is never one of them.
data Circle {
  // Each entity, with its earliest link that makes the tie.
  members: Map<Size, Size> = Map(),
  // What each pair of members has been credited with. Between merges, it's what `support_from`
  // says.
  support: Score = 0,
}

// A tie that two entities share, with a link from each that shows it.
pub data Shared {
  left_link: Size,
  right_link: Size,
  direction: Direction,
  shared_by: Size,
  support: Score,
}

pub type Neighbors {
  links: List<Link>,
  // The weight of each relation.
  weights: List<Score>,
  // The links of each entity.
  arms: List<List<Arm>>,
  circles: Map<Tie, Circle>,
}

// Each record starts as an entity of its own.
pub fn Neighbors.new(record_count: Size, links: [Link], take weights: List<Score>) -> Neighbors {
  var arms = List.filled(record_count, List<Arm>()), circles = Map<Tie, Circle>()
  for at, link in links {
    if link.from == link.to { continue }

    for direction in Direction.all {
      (near, far) = direction.near_and_far(link.from, link.to)
      arms[near].push(Arm { link: at, direction })
      tie = Tie { neighbor: far, relation: link.relation, direction }
      _ = circles.get_or_insert(tie, Circle {}).members.get_or_insert(near, at)
    }
  }

  for tie, edit circle in circles {
    circle.support = support_from(weights[tie.relation], circle.members.size)
  }

  Neighbors { links, weights, arms, circles }
}

// Returns the ties that support a pair, in the order of the left entity's links.
pub fn Neighbors.shared(self, left: Size, right: Size, entity_of: [Size]) -> List<Shared> {
  searched = if @arms[left].size <= @arms[right].size { left } else { right }
  var found = List<Shared>()
  for arm in @arms[searched] {
    circle = @circles.get(@tie_of(arm, entity_of)) else continue

    // Several links can make the same tie, and it only counts once.
    if circle.support == 0 or circle.members.get(searched) != arm.link { continue }

    found.push(Shared {
      left_link: circle.members.get(left) else continue,
      right_link: circle.members.get(right) else continue,
      direction: arm.direction,
      shared_by: circle.members.size,
      support: circle.support,
    })
  }

  found.sort_by(tie => tie.left_link)
  found
}

// Gives the absorbed entity's links to the kept one, and corrects the support of the pairs that
// this affects. `entity_of` has to show the merge already.
pub fn Neighbors.absorb(
  edit self,
  kept: Size,
  absorbed: Size,
  entity_of: [Size],
  edit pairs: Pairs,
) {
  var changed = List<Tie>()
  for arm in replace(edit @arms[absorbed], []) {
    tie = @tie_of(arm, entity_of)
    old_back = Tie {
      neighbor: absorbed,
      relation: tie.relation,
      direction: arm.direction.opposite(),
    }

    new_back = Tie { ..old_back, neighbor: kept }
    changed.extend([tie, old_back, new_back])
    @leave(tie, absorbed, edit pairs)
    @leave(old_back, tie.neighbor, edit pairs)

    // A link within an entity is no evidence for anything.
    if tie.neighbor == kept { continue }

    @enter(tie, kept, arm.link, edit pairs)
    @enter(new_back, tie.neighbor, arm.link, edit pairs)
    @arms[kept].push(arm)
  }

  // This waits for the end, since most circles lose one member and gain another.
  for tie in changed { @settle(tie, edit pairs) }
}

// How much work it is to absorb this entity.
pub fn Neighbors.bulk(self, entity: Size) -> Int { @arms[entity].size }

fn Neighbors.tie_of(self, arm: Arm, entity_of: [Size]) -> Tie {
  link = @links[arm.link]
  (_, far) = arm.direction.near_and_far(link.from, link.to)
  Tie { neighbor: entity_of[far], relation: link.relation, direction: arm.direction }
}

fn Neighbors.enter(edit self, tie: Tie, entity: Size, link: Size, edit pairs: Pairs) {
  edit circle = @circles.get_or_insert(tie, Circle {})
  if edit circle.members.get(entity) is some(earliest) {
    earliest = min(earliest, link)
  } else {
    pairs.credit(entity, circle.members, circle.support)
    circle.members[entity] = link
  }
}

fn Neighbors.leave(edit self, tie: Tie, entity: Size, edit pairs: Pairs) {
  edit circle = @circles.get(tie) else return
  if circle.members.swap_remove(entity) is not none {
    pairs.credit(entity, circle.members, -circle.support)
  }
}

// Brings a circle's support into line with its size.
fn Neighbors.settle(edit self, tie: Tie, edit pairs: Pairs) {
  edit circle = @circles.get(tie) else return
  support = support_from(@weights[tie.relation], circle.members.size)
  pairs.credit_all(circle.members, support - circle.support)
  circle.support = support
  if circle.members.is_empty() { @circles.swap_remove(tie) }
}
