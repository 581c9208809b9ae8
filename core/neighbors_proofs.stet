// Proves that the circles, which the search keeps in numbers, say what score_rules.stet does.
import ./account { Direction }
import ./account_rules { adds_up_to }
import ./circles { Circle, Tie, is_joint, tie_to }
import ./holds { Side }
import ./input { Candidate }
import ./neighbors { Arm, Neighbors, is_between_entities, makes, owner, reversed, tie_made }
import ./numbered { Numbered }
import ./score_rules { Stage, near }
import ./sum_proofs { matched_sums }

// The neighbors' links are the catalog's, and their entities are what the merges add up to.
pub spec fn mirrors(neighbors: Neighbors, stage: Stage) -> Bool {
  links = stage.catalog.links
  neighbors.links.size == links.size
    and neighbors.circles.min_overlap == stage.options.min_overlap
    and (every at, link in neighbors.links {
      neighbors.circles.weights.get(link.relation)?.units == stage.weight_of(links[at])
    })
    and (every a in 0..links.size {
      every b in 0..links.size {
        (links[a].relation == links[b].relation)
          == (neighbors.links[a].relation == neighbors.links[b].relation)
      }
    })
    and every arm: Arm {
      if arm.link < links.size {
        is_in(
          neighbors,
          stage,
          near(links[arm.link], arm.direction),
          owner(neighbors.links, neighbors.entity_of, arm),
        )
      }
    }
}

// Whether an id is in the entity that has this number, as far as any link can tell.
pub spec fn is_in(neighbors: Neighbors, stage: Stage, id: Text, entity: Size) -> Bool {
  every arm: Arm {
    if stage.catalog.links.get(arm.link) is some(link) {
      stage.joins(near(link, arm.direction), id)
        == (owner(neighbors.links, neighbors.entity_of, arm) == entity)
    }
  }
}

// Whether the neighbors were made from this input, and have been told of each of these merges.
pub spec fn follows(neighbors: Neighbors, numbered: Numbered, stage: Stage) -> Bool {
  numbered.stands_for(stage.catalog)
    and neighbors.links == numbered.links
    and numbered.has_weights(neighbors.circles.weights, stage.options)
    and neighbors.circles.min_overlap == stage.options.min_overlap
    and adds_up_to(stage.merges, numbered.ids, neighbors.entity_of)
}

pub proof fn following_mirrors(neighbors: Neighbors, numbered: Numbered, stage: Stage) {
  require follows(neighbors, numbered, stage)
  claim mirrors(neighbors, stage)
}

pub proof fn one_end(neighbors: Neighbors, stage: Stage, arm: Arm, id: Text, entity: Size) {
  require is_in(neighbors, stage, id, entity), arm.link < stage.catalog.links.size
  claim stage.joins(near(stage.catalog.links[arm.link], arm.direction), id)
    == (owner(neighbors.links, neighbors.entity_of, arm) == entity)
}

pub proof fn same_tie(neighbors: Neighbors, stage: Stage, a: Arm, b: Arm) {
  spec links = stage.catalog.links

  require mirrors(neighbors, stage), a.link < links.size, b.link < links.size
  require a.direction == b.direction

  claim stage.have_same_neighbor(links[a.link], links[b.link], a.direction)
    == (tie_made(neighbors.links, neighbors.entity_of, a)
      == tie_made(neighbors.links, neighbors.entity_of, b))
}

// A link counts exactly when it's the one that a circle has for its owner.
pub proof fn counted_link(neighbors: Neighbors, stage: Stage, arm: Arm) {
  spec tie = tie_made(neighbors.links, neighbors.entity_of, arm)
  spec entity = owner(neighbors.links, neighbors.entity_of, arm)

  require mirrors(neighbors, stage), arm.link < stage.catalog.links.size

  claim stage.counts(arm.link) == (neighbors.circles.link_of(tie, entity) == arm.link)

  (links, entity_of) = (neighbors.links, neighbors.entity_of)
  link = stage.catalog.links[arm.link]
  prove every other in 0..links.size {
    makes(links, entity_of, other, tie, entity)
      == (is_between_entities(links, entity_of, arm)
        and stage.say_the_same(stage.catalog.links[other], link))
  }
}

// A circle's size and support are what the catalog says about any link that makes its tie.
pub proof fn weighed_circle(neighbors: Neighbors, stage: Stage, arm: Arm, circle: Circle) {
  spec tie = tie_made(neighbors.links, neighbors.entity_of, arm)

  require mirrors(neighbors, stage), arm.link < stage.catalog.links.size
  require identical(neighbors.circles.by_tie.get(tie), some(circle))

  claim circle.members.size == stage.shared_by(stage.catalog.links[arm.link], arm.direction)
  claim circle.support.units == stage.support_of(stage.catalog.links[arm.link], arm.direction)

  (links, entity_of) = (neighbors.links, neighbors.entity_of)
  link = stage.catalog.links[arm.link]
  prove every at in 0..links.size {
    stage.shares(at, link, arm.direction)
      == (circle.members.get(owner(links, entity_of, Arm { ..arm, link: at })) == at)
  } by {
    other = Arm { ..arm, link: at }
    counted_link(neighbors, stage, other)
    same_tie(neighbors, stage, other, arm)
    prove neighbors.circles.link_of(tie, owner(links, entity_of, other))
      == circle.members.get(owner(links, entity_of, other))
  }

  prove every entity, at in circle.members { makes(links, entity_of, at, tie, entity) } by {
    prove neighbors.circles.link_of(tie, entity) == at
  }

  matched_sums(
    circle.members.entry_list(),
    range_list(0, links.size),
    _ => 1,
    at => Int(stage.shares(at, link, arm.direction)),
    entry => entry.value,
  )
  prove neighbors.circles.is_settled(tie)
}

// The circles give two entities just the support that the catalog's links do.
pub proof fn whole_support(
  neighbors: Neighbors,
  stage: Stage,
  candidate: Candidate,
  left: Size,
  right: Size,
) {
  require mirrors(neighbors, stage)
  require is_in(neighbors, stage, candidate.left, left),
    is_in(neighbors, stage, candidate.right, right)
  claim stage.score_of(candidate)
    == candidate.score.units + neighbors.circles.true_support(left, right)

  one_direction(neighbors, stage, candidate, left, right, :outgoing)
  one_direction(neighbors, stage, candidate, left, right, :incoming)
}

spec fn part_toward(
  neighbors: Neighbors,
  direction: Direction,
  entry: MapEntry<Tie, Circle>,
  left: Size,
  right: Size,
) -> Int {
  if entry.key.direction == direction { neighbors.circles.true_part(entry, left, right) } else { 0 }
}

proof fn one_direction(
  neighbors: Neighbors,
  stage: Stage,
  candidate: Candidate,
  left: Size,
  right: Size,
  direction: Direction,
) {
  spec entries = neighbors.circles.by_tie.entry_list()

  require mirrors(neighbors, stage)
  require is_in(neighbors, stage, candidate.left, left),
    is_in(neighbors, stage, candidate.right, right)

  claim stage.support_toward(direction, candidate)
    == entries.sum(entry => part_toward(neighbors, direction, entry, left, right))

  (links, entity_of) = (neighbors.links, neighbors.entity_of)
  prove every at in 0..links.size {
    stage.support_at(at, direction, candidate)
      == part_at(neighbors, Arm { link: at, direction }, left, right)
  } by {
    one_link(neighbors, stage, candidate, left, right, Arm { link: at, direction })
  }

  prove every tie, circle in neighbors.circles.by_tie {
    if circle.members.get(left) is some(at) { makes(links, entity_of, at, tie, left) }
  } by {
    prove neighbors.circles.link_of(tie, left) == circle.members.get(left)
  }

  matched_sums(
    neighbors.circles.by_tie.entry_list(),
    range_list(0, links.size),
    entry => part_toward(neighbors, direction, entry, left, right),
    at => stage.support_at(at, direction, candidate),
    entry => entry.value.members.get(left) else -1,
  )
}

// What a circle gives a pair, if the left entity is in it by this arm.
spec fn part_at(neighbors: Neighbors, arm: Arm, left: Size, right: Size) -> Int {
  tie = tie_made(neighbors.links, neighbors.entity_of, arm)
  circle = neighbors.circles.by_tie.get(tie) else return 0
  if neighbors.circles.falls_short(left, right, tie.way()) { return 0 }
  if circle.members.get(left) == arm.link { circle.support_between(left, right) } else { 0 }
}

proof fn one_link(
  neighbors: Neighbors,
  stage: Stage,
  candidate: Candidate,
  left: Size,
  right: Size,
  arm: Arm,
) {
  require mirrors(neighbors, stage), arm.link < stage.catalog.links.size
  require is_in(neighbors, stage, candidate.left, left),
    is_in(neighbors, stage, candidate.right, right)
  claim stage.support_at(arm.link, arm.direction, candidate) == part_at(neighbors, arm, left, right)

  joint_link(neighbors, stage, candidate, left, right, arm)
  same_verdict(neighbors, stage, candidate, left, right, arm)
  tie = tie_made(neighbors.links, neighbors.entity_of, arm)
  if neighbors.circles.by_tie.get(tie) is some(circle) {
    weighed_circle(neighbors, stage, arm, circle)
  }
}

// A link is a joint one exactly when the left entity is in a circle by it, and the right one is
// too.
proof fn joint_link(
  neighbors: Neighbors,
  stage: Stage,
  candidate: Candidate,
  left: Size,
  right: Size,
  arm: Arm,
) {
  spec tie = tie_made(neighbors.links, neighbors.entity_of, arm)

  require mirrors(neighbors, stage), arm.link < stage.catalog.links.size
  require is_in(neighbors, stage, candidate.left, left),
    is_in(neighbors, stage, candidate.right, right)

  claim stage.is_joint(arm.link, arm.direction, candidate)
    == (neighbors.circles.link_of(tie, left) == arm.link
      and neighbors.circles.link_of(tie, right) is not none)

  link = stage.catalog.links[arm.link]
  prove every other, other_link in stage.catalog.links {
    (stage.shares(other, link, arm.direction)
        and stage.joins(near(other_link, arm.direction), candidate.right))
      == (neighbors.circles.link_of(tie, right) == other)
  } by {
    counted_link(neighbors, stage, Arm { ..arm, link: other })
  }

  if neighbors.circles.link_of(tie, right) is some(other) {
    prove other < stage.catalog.links.size
      and stage.shares(other, link, arm.direction)
      and stage.joins(near(stage.catalog.links[other], arm.direction), candidate.right)
  }
}

// The circles and the catalog agree on whether a pair falls short in an arm's way.
pub proof fn same_verdict(
  neighbors: Neighbors,
  stage: Stage,
  candidate: Candidate,
  left: Size,
  right: Size,
  arm: Arm,
) {
  spec way = tie_made(neighbors.links, neighbors.entity_of, arm).way()

  require mirrors(neighbors, stage), arm.link < stage.catalog.links.size
  require is_in(neighbors, stage, candidate.left, left),
    is_in(neighbors, stage, candidate.right, right)

  claim stage.falls_short(stage.catalog.links[arm.link].relation, arm.direction, candidate)
    == neighbors.circles.falls_short(left, right, way)

  // The verdict goes by three counts, and each agrees.
  same_neighbor_count(neighbors, stage, candidate.left, left, arm)
  same_neighbor_count(neighbors, stage, candidate.right, right, arm)
  same_joint_count(neighbors, stage, candidate, left, right, arm)
}

proof fn same_neighbor_count(neighbors: Neighbors, stage: Stage, id: Text, entity: Size, arm: Arm) {
  spec side = Side { entity, way: tie_made(neighbors.links, neighbors.entity_of, arm).way() }

  require mirrors(neighbors, stage), arm.link < stage.catalog.links.size
  require is_in(neighbors, stage, id, entity)

  claim stage.neighbor_count(stage.catalog.links[arm.link].relation, arm.direction, id)
    == neighbors.circles.neighbor_count(side)

  (links, entity_of) = (neighbors.links, neighbors.entity_of)
  (tie, relation) = (tie_to(side), stage.catalog.links[arm.link].relation)
  prove every at in 0..links.size {
    stage.is_own(at, relation, arm.direction, id)
      == (neighbors.circles.link_of(tie, owner(links, entity_of, reversed(Arm { ..arm, link: at })))
        == at)
  } by {
    other = Arm { ..arm, link: at }
    counted_link(neighbors, stage, reversed(other))
    one_end(neighbors, stage, other, id, entity)
  }

  if neighbors.circles.by_tie.get(tie) is some(circle) {
    prove every neighbor, at in circle.members { makes(links, entity_of, at, tie, neighbor) } by {
      prove neighbors.circles.link_of(tie, neighbor) == at
    }

    matched_sums(
      circle.members.entry_list(),
      range_list(0, links.size),
      _ => 1,
      at => Int(stage.is_own(at, relation, arm.direction, id)),
      entry => entry.value,
    )
  }
}

proof fn same_joint_count(
  neighbors: Neighbors,
  stage: Stage,
  candidate: Candidate,
  left: Size,
  right: Size,
  arm: Arm,
) {
  spec way = tie_made(neighbors.links, neighbors.entity_of, arm).way()

  require mirrors(neighbors, stage), arm.link < stage.catalog.links.size
  require is_in(neighbors, stage, candidate.left, left),
    is_in(neighbors, stage, candidate.right, right)

  claim stage.joint_count(stage.catalog.links[arm.link].relation, arm.direction, candidate)
    == neighbors.circles.shared_count(left, right, way)

  (links, entity_of) = (neighbors.links, neighbors.entity_of)
  relation = stage.catalog.links[arm.link].relation
  prove every at in 0..links.size {
    tie = tie_made(links, entity_of, Arm { ..arm, link: at })
    (stage.is_joint(at, arm.direction, candidate)
        and stage.catalog.links.get(at)?.relation == relation)
      == (tie.way() == way
        and neighbors.circles.link_of(tie, left) == at
        and neighbors.circles.link_of(tie, right) is not none)
  } by {
    joint_link(neighbors, stage, candidate, left, right, Arm { ..arm, link: at })
  }

  prove every tie, circle in neighbors.circles.by_tie {
    if circle.members.get(left) is some(at) { makes(links, entity_of, at, tie, left) }
  } by {
    prove neighbors.circles.link_of(tie, left) == circle.members.get(left)
  }

  matched_sums(
    neighbors.circles.by_tie.entry_list(),
    range_list(0, links.size),
    entry => Int(is_joint(entry, left, right, way)),
    at => Int(
      stage.is_joint(at, arm.direction, candidate)
        and stage.catalog.links.get(at)?.relation == relation
    ),
    entry => entry.value.members.get(left) else -1,
  )
}
