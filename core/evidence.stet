// Turns the ties that two entities share into evidence that a caller can read.
import ./account { Direction, Evidence, Merge }
import ./account_rules { adds_up_to, is_true_evidence, is_true_item, names_earlier_merge }
import ./history { History }
import ./input { Candidate, Catalog }
import ./neighbors { Arm, Neighbors, Shared, makes, reversed }
import ./neighbors_proofs {
  counted_link, is_in, mirrors, one_end, same_tie, same_verdict, weighed_circle,
}
import ./numbered { Numbered }
import ./score_rules { Stage }

pub fn from_ties(
  ties: [Shared],
  catalog: Catalog,
  numbered: Numbered,
  history: History,
) -> List<Evidence> {
  proved require catalog.links.size == numbered.links.size
  proved require every tie in ties { meets(tie, numbered.links, history) }
  claim describes(result, ties, catalog)
  claim every at, item in result { has_joining_merge(item, ties[at], numbered.links, history) }

  ties.map(tie => from_tie(tie, catalog, numbered, history))
}

fn from_tie(tie: Shared, catalog: Catalog, numbered: Numbered, history: History) -> Evidence {
  proved require catalog.links.size == numbered.links.size and meets(tie, numbered.links, history)
  claim describes_tie(result, tie, catalog)
  claim has_joining_merge(result, tie, numbered.links, history)

  (left, right) = (numbered.links[tie.left_link], numbered.links[tie.right_link])
  (_, left_neighbor) = tie.direction.near_and_far(left.from, left.to)
  (_, right_neighbor) = tie.direction.near_and_far(right.from, right.to)

  Evidence {
    left_link: catalog.links[tie.left_link],
    right_link: catalog.links[tie.right_link],
    direction: tie.direction,
    earlier_merge: history.joining_merge(left_neighbor, right_neighbor),
    shared_by: tie.shared_by,
    support: tie.support,
  }
}

pub spec fn describes(evidence: [Evidence], ties: [Shared], catalog: Catalog) -> Bool {
  evidence.size == ties.size
    and every at, item in evidence { describes_tie(item, ties[at], catalog) }
}

pub spec fn describes_tie(item: Evidence, tie: Shared, catalog: Catalog) -> Bool {
  catalog.links.get(tie.left_link) == item.left_link
    and catalog.links.get(tie.right_link) == item.right_link
    and item.direction == tie.direction
    and item.shared_by == tie.shared_by
    and item.support == tie.support
}

// The record at the neighbor's end of a link.
spec fn far_record(links: [numbered.Link], at: Size, direction: Direction) -> Size {
  link = links.get(at) else return 0
  if direction is :outgoing { link.to } else { link.from }
}

// Whether a tie's two links now lead to one entity.
pub spec fn meets(tie: Shared, links: [numbered.Link], history: History) -> Bool {
  tie.left_link < links.size
    and tie.right_link < links.size
    and history.are_together(
      history.snapshots.size - 1,
      far_record(links, tie.left_link, tie.direction),
      far_record(links, tie.right_link, tie.direction),
    )
}

pub spec fn has_joining_merge(
  item: Evidence,
  tie: Shared,
  links: [numbered.Link],
  history: History,
) -> Bool {
  history.joined_by(
    item.earlier_merge,
    far_record(links, tie.left_link, tie.direction),
    far_record(links, tie.right_link, tie.direction),
  )
}

// The history has a snapshot of what each beginning of the account adds up to.
pub spec fn remembers(history: History, merges: [Merge], numbered: Numbered) -> Bool {
  history.snapshots.size == merges.size + 1 and every time, snapshot in history.snapshots {
    adds_up_to(merges[..time], numbered.ids, snapshot)
  }
}

pub proof fn links_meet(
  neighbors: Neighbors,
  history: History,
  left: Size,
  right: Size,
  ties: [Shared],
) {
  require history.latest() == neighbors.entity_of
  require every tie in ties { neighbors.shows(tie, left, right) }
  claim every tie in ties { meets(tie, neighbors.links, history) }
}

pub proof fn earlier_merges_are_right(
  history: History,
  numbered: Numbered,
  stage: Stage,
  ties: [Shared],
  evidence: [Evidence],
) {
  require numbered.stands_for(stage.catalog), remembers(history, stage.merges, numbered)
  require describes(evidence, ties, stage.catalog)
  require every at, item in evidence { has_joining_merge(item, ties[at], numbered.links, history) }
  claim every item in evidence { names_earlier_merge(item, stage.merges) }
}

// What the circles show about a candidate's entities is true of the catalog.
pub proof fn ties_are_true(
  neighbors: Neighbors,
  stage: Stage,
  candidate: Candidate,
  left: Size,
  right: Size,
  ties: [Shared],
  evidence: [Evidence],
) {
  require mirrors(neighbors, stage), describes(evidence, ties, stage.catalog)
  require is_in(neighbors, stage, candidate.left, left),
    is_in(neighbors, stage, candidate.right, right)
  require every tie in ties { neighbors.shows(tie, left, right) }
  require every tie in ties {
    not neighbors.circles.falls_short(left, right, neighbors.tie_behind(tie).way())
  }

  require ties.all_distinct(tie => (tie.left_link, tie.direction))
  claim is_true_evidence(evidence, candidate, stage)
  claim evidence.sum(item => item.support.units) == ties.sum(tie => tie.support.units)

  prove every at, item in evidence { is_true_item(item, candidate, stage) } by {
    tie_is_true(neighbors, stage, candidate, left, right, ties[at], item)
  }

  prove every b in 0..evidence.size {
    every a in 0..b {
      evidence[a].direction != evidence[b].direction
        or not stage.have_same_neighbor(
          evidence[a].left_link,
          evidence[b].left_link,
          evidence[a].direction,
        )
    }
  } by {
    if ties[a].direction == ties[b].direction {
      same_tie(
        neighbors,
        stage,
        Arm { link: ties[a].left_link, direction: ties[a].direction },
        Arm { link: ties[b].left_link, direction: ties[b].direction },
      )
    }
  }
}

proof fn tie_is_true(
  neighbors: Neighbors,
  stage: Stage,
  candidate: Candidate,
  left: Size,
  right: Size,
  tie: Shared,
  item: Evidence,
) {
  require mirrors(neighbors, stage), describes_tie(item, tie, stage.catalog)
  require is_in(neighbors, stage, candidate.left, left),
    is_in(neighbors, stage, candidate.right, right)
  require neighbors.shows(tie, left, right)
  require not neighbors.circles.falls_short(left, right, neighbors.tie_behind(tie).way())
  claim is_true_item(item, candidate, stage)

  (links, entity_of) = (neighbors.links, neighbors.entity_of)
  first = Arm { link: tie.left_link, direction: tie.direction }
  second = Arm { link: tie.right_link, direction: tie.direction }
  behind = neighbors.tie_behind(tie)
  prove neighbors.circles.link_of(behind, right) == second.link
  prove makes(links, entity_of, first.link, behind, left)
  prove makes(links, entity_of, second.link, behind, right)
  counted_link(neighbors, stage, first)
  counted_link(neighbors, stage, second)
  same_verdict(neighbors, stage, candidate, left, right, first)
  if neighbors.circles.by_tie.get(behind) is some(circle) {
    weighed_circle(neighbors, stage, first, circle)
  }
}
