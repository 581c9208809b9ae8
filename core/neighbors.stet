// Finds the neighbors that two entities share, and keeps each pair's support up to date as entities
// merge. A merge only touches the absorbed entity's links, and the pairs whose support changes.

part batches

import ./account { Direction }
import ./circles {
  Circle, Circles, Tie, holds_fall_short, is_joint, support_is_bounded, unheld_support,
}
import ./holds { Way }
import ./input { Score }
import ./numbered { Candidate, CandidateByEntity, Link, LinkByEntity }
import ./pairs { Pairs, beats, is_same_pair }
import ./sum_proofs { matched_sums }

// A link, as seen from one of its ends.
pub data Arm { link: Size, direction: Direction }

// A piece of evidence in numbers: a tie that two entities share, and a link of each that shows it.
pub data Shared {
  left_link: Size,
  right_link: Size,
  direction: Direction,
  shared_by: Size,
  support: Score,
}

// Whether a pair's running score is its true one. If it stands, this has its evidence. If it's too
// high, this has the ways to look at, and the pair falls short in at least one.
pub type Verdict = stands(List<Shared>) | too_high(Set<Way>)

pub type Neighbors {
  pub readonly links: List<Link>,
  // The entity of each record, as of the last merge.
  pub readonly entity_of: ProofOnly<List<Size>>,
  // The links of each entity.
  arms: List<List<Arm>>,
  pub readonly circles: Circles,
}
  claim @arms.size == @entity_of.size and are_in_range(@links, @entity_of, @circles.weights.size)
  claim has_own_arms(@arms, @links, @entity_of)
  claim every arm: Arm {
    if is_between_entities(@links, @entity_of, arm) { is_listed(@arms, @links, @entity_of, arm) }
  }
  // The circles have exactly the ties that the links make, each with its earliest link.
  claim every tie: Tie {
    every entity: Size {
      if @circles.link_of(tie, entity) is some(link) {
        makes(@links, @entity_of, link, tie, entity)
      }
    }
  }
  claim every arm: Arm {
    if is_between_entities(@links, @entity_of, arm) { covers(@circles, @links, @entity_of, arm) }
  }
  claim @circles.unchecked.is_empty() and every tie: Tie { @circles.is_settled(tie) }

pub fn Neighbors.new(
  entity_of: [Size],
  links: [Link],
  take weights: List<Score>,
  min_overlap: Score,
) -> Neighbors {
  proved require are_in_range(links, entity_of, weights.size)
  proved require 0 <= min_overlap <= 1 and every weight in weights { 0 <= weight <= 1 }
  claim result.links == links and result.entity_of == entity_of
  claim result.circles.weights == weights and result.circles.min_overlap == min_overlap

  var arms = List.filled(entity_of.size, List<Arm>()), by_tie = Map<Tie, Circle>()
  for at, link in links {
    invariant has_first_arms(arms, by_tie, links, entity_of, 2 * at)
    invariant every tie, _ in by_tie { tie.relation < weights.size }

    (from, to) = (entity_of[link.from], entity_of[link.to])
    if from == to { continue }

    for side, direction in Direction.all {
      invariant has_first_arms(arms, by_tie, links, entity_of, 2 * at + side)
      invariant every tie, _ in by_tie { tie.relation < weights.size }

      (near, far) = direction.near_and_far(from, to)
      arms[near].push(Arm { link: at, direction })
      tie = Tie { neighbor: far, relation: link.relation, direction }
      _ = by_tie.get_or_insert(tie, Circle {}).members.get_or_insert(near, at)
    }
  }

  circles = Circles(weights, min_overlap, by_tie)
  Neighbors { links, entity_of: proof_only(entity_of), arms, circles }
}

// Returns the ties that add to a pair's running score, in the order of the left entity's links. It
// leaves out the ways that are held, but doesn't judge the overlap in the others.
pub fn Neighbors.running_evidence(
  self,
  left: Size,
  right: Size,
  entity_of: [Size],
) -> List<Shared> {
  proved require entity_of == @entity_of and left < entity_of.size and right < entity_of.size
  claim every item in result { @shows(item, left, right) }
  claim result.all_distinct(item => (item.left_link, item.direction))
  claim result.sum(item => item.support.units) == @circles.support_between(left, right)
  claim @has_all_shared(result, left, right)

  searched = @less_linked(left, right)
  var found = List<Shared>()
  for at, arm in @arms[searched] {
    invariant every item in found {
      @shows(item, left, right)
        and any done in 0..at { @arms[searched][done] == arm_on(item, searched == left) }
    }

    invariant found.all_distinct(item => (item.left_link, item.direction))
    invariant every done in 0..at {
      earlier = @arms[searched][done]
      tie = tie_made(@links, entity_of, earlier)
      if @circles.by_tie.get(tie) is some(circle)
          and circle.support > 0
          and circle.members.get(searched) == earlier.link
          and circle.members.has(left)
          and circle.members.has(right)
          and not @circles.holds.has(left, right, tie.way()) {
        any item in found { @tie_behind(item) == tie }
      }
    }

    circle = @circles.by_tie.get(tie_of(@links, entity_of, arm)) else continue
    if @circles.holds.has(left, right, way_of(@links, arm)) { continue }

    // Several links can make the same tie, and it only counts once.
    if circle.support == 0 or circle.members.get(searched) != arm.link { continue }

    found.push(Shared {
      left_link: circle.members.get(left) else continue,
      right_link: circle.members.get(right) else continue,
      direction: arm.direction,
      shared_by: circle.members.size,
      support: circle.support,
    })
  }

  prove every tie, circle in @circles.by_tie {
    if circle.support_between(left, right) > 0 and not @circles.holds.has(left, right, tie.way()) {
      any item in found { @tie_behind(item) == tie }
    }
  } by {
    if @circles.link_of(tie, searched) is some(link) {
      prove makes(@links, entity_of, link, tie, searched)
      prove is_listed(@arms, @links, entity_of, Arm { link, direction: tie.direction })
    }
  }

  proof matched_sums(
    found,
    @circles.by_tie.entry_list(),
    item => item.support.units,
    entry => unheld_support(entry, @circles.holds, left, right),
    item => @circles.by_tie.position(@tie_behind(item)) else -1,
  )

  found.sort_by(tie => tie.left_link)
  found
}

// Judges a pair by the minimum overlap, in each way that adds to its running score.
pub fn Neighbors.judge_overlap(self, left: Size, right: Size, entity_of: [Size]) -> Verdict {
  proved require entity_of == @entity_of and left < entity_of.size and right < entity_of.size
  claim match result {
    :stands(ties) => @truly_support(ties, left, right)
      and @circles.true_support(left, right) == @circles.support_between(left, right)
    :too_high(ways) => any way in ways { @circles.overrates(left, right, way) }
  }

  // A way that has fallen short before is quick to judge again, so those go first.
  released = @circles.holds.released_ways(left, right)
  proof circles_are_mutual(self)
  if @circles.any_overrate(released, left, right) { return :too_high(released) }

  ties = @running_evidence(left, right, entity_of)
  if @circles.any_overrate(@ways_behind(ties), left, right) {
    // Ways that add nothing yet are held too, or each could bring the pair back for another look.
    return :too_high(@ways_of(left, right))
  }

  proof score_is_true(self, ties, left, right)
  :stands(ties)
}

fn Neighbors.ways_behind(self, ties: [Shared]) -> Set<Way> {
  proved require every item in ties { item.left_link < @links.size }
  claim every item in ties { result.has(@tie_behind(item).way()) }

  Set.of(ties.map(item => way_of(@links, Arm { link: item.left_link, direction: item.direction })))
}

// Returns at least the ways in which both entities are linked to anything.
fn Neighbors.ways_of(self, left: Size, right: Size) -> Set<Way> {
  proved require left < @entity_of.size and right < @entity_of.size
  claim every way: Way {
    if @circles.support_in(left, right, way) > 0 { result.has(way) }
  }

  searched = @less_linked(left, right)
  ways = Set.of(@arms[searched].map(arm => way_of(@links, arm)))
  prove every tie, circle in @circles.by_tie {
    if circle.members.has(searched) { ways.has(tie.way()) }
  } by {
    if @circles.link_of(tie, searched) is some(link) {
      prove makes(@links, @entity_of, link, tie, searched)
    }
  }

  ways
}

// Holds each of these ways in which a pair falls short, and returns what's left of its support.
pub fn Neighbors.hold_short_ways(
  edit self,
  left: Size,
  right: Size,
  ways: Set<Way>,
  support: Score,
) -> Score {
  spec before = old @circles
  proved require left != right and support.units == @circles.support_between(left, right)
  claim @links == old @links and @entity_of == old @entity_of and @circles.has_circles_of(before)
  claim @circles.supports_others_as(before, left, right)
  claim result.units == @circles.support_between(left, right)
  claim if any way in ways { before.overrates(left, right, way) } { result < support }

  proof circles_are_mutual(self)
  var left_over = support
  for way in ways {
    invariant left_over.units == @circles.support_between(left, right) and left_over <= support
    invariant left_over < support or every other in ways {
      if before.overrates(left, right, other) {
        _rest.has(other) and @circles.overrates(left, right, other)
      }
    }

    @circles.hold_if_short(left, right, way, edit left_over)
  }

  left_over
}

pub fn total_support(ties: [Shared]) -> Score {
  proved require every tie in ties { 0 <= tie.support <= 1 }
  claim result.units == ties.sum(tie => tie.support.units)

  var total = Score(0)
  for at, tie in ties {
    invariant total.units == ties[..at].sum(done => done.support.units)
      and 0 <= total.units <= 10_000 * at

    total += tie.support
  }

  total
}

// Gives the absorbed entity's links to the kept one, and corrects the support of the pairs that
// this affects. `entity_of` has to show the merge already.
pub fn Neighbors.absorb(
  edit self,
  kept: Size,
  absorbed: Size,
  entity_of: [Size],
  edit pairs: Pairs,
) {
  proved require is_joined(@entity_of, entity_of, kept, absorbed)
  proved require @circles.are_credited_to(pairs) and pairs.partners.size == entity_of.size
  claim @circles.are_credited_to(pairs)
  claim @entity_of == entity_of and @links == old @links
  claim @circles.has_setup_of(old @circles) and pairs.has_pairs_of(old pairs)

  spec before = @entity_of
  moved = replace(edit @arms[absorbed], [])
  var changed = List<Tie>()
  for at, arm in moved {
    invariant @circles.has_setup_of(old @circles) and @arms.size == entity_of.size
    invariant @circles.are_credited_to(pairs) and pairs.has_pairs_of(old pairs)
    invariant has_own_arms(@arms, @links, entity_of)
    invariant every later in at..moved.size { not @arms[kept].has(moved[later]) }
    invariant every other: Arm {
      if is_between_entities(@links, entity_of, other) and not moved[at..].has(other) {
        is_listed(@arms, @links, entity_of, other)
      }
    }

    invariant every tie: Tie {
      every entity: Size {
        if @circles.link_of(tie, entity) is some(link) {
          if entity == absorbed or tie.neighbor == absorbed {
            makes(@links, before, link, tie, entity) and has_link(moved[at..], link)
          } else {
            makes(@links, entity_of, link, tie, entity)
          }
        }
      }
    }

    invariant every other: Arm {
      if is_between_entities(@links, entity_of, other) and not has_link(moved[at..], other.link) {
        covers(@circles, @links, entity_of, other)
      }
    }

    // This is why it's enough to settle the changed circles afterward.
    invariant every tie: Tie { @circles.is_settled(tie) or changed.has(tie) }

    tie = tie_of(@links, entity_of, arm)
    old_back = Tie {
      neighbor: absorbed,
      relation: tie.relation,
      direction: arm.direction.opposite(),
    }

    new_back = Tie { ..old_back, neighbor: kept }
    changed.extend([tie, old_back, new_back])
    @circles.leave(tie, absorbed, edit pairs)
    @circles.leave(old_back, tie.neighbor, edit pairs)

    // A link within an entity is no evidence for anything.
    if tie.neighbor == kept { continue }

    @circles.enter(tie, kept, arm.link, edit pairs)
    @circles.enter(new_back, tie.neighbor, arm.link, edit pairs)
    @arms[kept].push(arm)
  }

  // This waits for the end, since most circles lose one member and gain another.
  @circles.settle_all(changed, edit pairs)
  @circles.check_holds(edit pairs)
  @entity_of = proof_only(entity_of)
}

// How much work it is to absorb this entity.
pub fn Neighbors.bulk(self, entity: Size) -> Size {
  proved require entity < @entity_of.size

  @arms[entity].size
}

pub fn Neighbors.less_linked(self, left: Size, right: Size) -> Size {
  proved require left < @entity_of.size and right < @entity_of.size

  if @arms[left].size <= @arms[right].size { left } else { right }
}

fn way_of(links: [Link], arm: Arm) -> Way {
  proved require arm.link < links.size

  Way { relation: links[arm.link].relation, direction: arm.direction }
}

fn tie_of(links: [Link], entity_of: [Size], arm: Arm) -> Tie {
  proved require links.get(arm.link) is some(ends) and max(ends.from, ends.to) < entity_of.size
  claim result == tie_made(links, entity_of, arm)

  link = links[arm.link]
  (_, far) = arm.direction.near_and_far(link.from, link.to)
  Tie { neighbor: entity_of[far], relation: link.relation, direction: arm.direction }
}

// These say what the links amount to, while the entities are as given.

pub spec fn are_in_range(links: [Link], entity_of: [Size], relation_count: Int) -> Bool {
  (every entity in entity_of { entity < entity_of.size }) and every link in links {
    link.from < entity_of.size and link.to < entity_of.size and link.relation < relation_count
  }
}

// The entity at an arm's own end.
pub spec fn owner(links: [Link], entity_of: [Size], arm: Arm) -> Size {
  link = links.get(arm.link) else return 0
  entity_of.get(if arm.direction is :outgoing { link.from } else { link.to }) else 0
}

pub spec fn tie_made(links: [Link], entity_of: [Size], arm: Arm) -> Tie {
  Tie {
    neighbor: owner(links, entity_of, reversed(arm)),
    relation: links.get(arm.link)?.relation else 0,
    direction: arm.direction,
  }
}

pub spec fn reversed(arm: Arm) -> Arm {
  Arm { link: arm.link, direction: if arm.direction is :outgoing { :incoming } else { :outgoing } }
}

pub spec fn is_between_entities(links: [Link], entity_of: [Size], arm: Arm) -> Bool {
  arm.link < links.size and owner(links, entity_of, arm) != owner(links, entity_of, reversed(arm))
}

// Whether this link gives the entity the tie.
pub spec fn makes(links: [Link], entity_of: [Size], link: Size, tie: Tie, entity: Size) -> Bool {
  arm = Arm { link, direction: tie.direction }
  is_between_entities(links, entity_of, arm)
    and owner(links, entity_of, arm) == entity
    and tie_made(links, entity_of, arm) == tie
}

// Whether an arm's owner is in the circle of its tie, by this link or an earlier one.
spec fn covers(circles: Circles, links: [Link], entity_of: [Size], arm: Arm) -> Bool {
  circles.link_of(tie_made(links, entity_of, arm), owner(links, entity_of, arm)) is some(link)
    and link <= arm.link
}

spec fn has_own_arms(arms: [List<Arm>], links: [Link], entity_of: [Size]) -> Bool {
  every entity, own in arms {
    own.all_distinct(arm => arm) and every arm in own {
      arm.link < links.size and owner(links, entity_of, arm) == entity
    }
  }
}

spec fn has_link(arms: [Arm], link: Size) -> Bool {
  any arm in arms { arm.link == link }
}

spec fn is_listed(arms: [List<Arm>], links: [Link], entity_of: [Size], arm: Arm) -> Bool {
  arms.get(owner(links, entity_of, arm)) is some(own) and own.has(arm)
}

pub spec fn is_joined(before: [Size], after: [Size], kept: Size, absorbed: Size) -> Bool {
  kept != absorbed
    and kept < before.size
    and absorbed < before.size
    and after.size == before.size
    and every record, entity in before {
      after[record] == if entity == absorbed { kept } else { entity }
    }
}

spec fn Neighbors.link_count(self, entity: Size) -> Int { @arms.get(entity)?.size else 0 }

pub spec fn Neighbors.tie_behind(self, item: Shared) -> Tie {
  tie_made(@links, @entity_of, Arm { link: item.left_link, direction: item.direction })
}

// Whether an item is what the circle of its tie says about these two entities.
pub spec fn Neighbors.shows(self, item: Shared, left: Size, right: Size) -> Bool {
  @circles.by_tie.get(@tie_behind(item)) is some(circle)
    and circle.members.get(left) == item.left_link
    and circle.members.get(right) == item.right_link
    and item.shared_by == circle.members.size
    and item.support == circle.support
    and item.support > 0
    and not @circles.holds.has(left, right, @tie_behind(item).way())
}

// Whether there's an item for each tie that supports the pair in a way that isn't held.
spec fn Neighbors.has_all_shared(self, ties: [Shared], left: Size, right: Size) -> Bool {
  every tie, circle in @circles.by_tie {
    if circle.support_between(left, right) > 0 and not @circles.holds.has(left, right, tie.way()) {
      any item in ties { @tie_behind(item) == tie }
    }
  }
}

// A running score is the true one, if none of the ways that it comes from overrates the pair.
proof fn score_is_true(neighbors: Neighbors, ties: [Shared], left: Size, right: Size) {
  spec circles = neighbors.circles

  require neighbors.has_all_shared(ties, left, right)
  require every item in ties {
    neighbors.shows(item, left, right)
      and not circles.overrates(left, right, neighbors.tie_behind(item).way())
  }

  claim every item in ties {
    not circles.falls_short(left, right, neighbors.tie_behind(item).way())
  }

  claim circles.true_support(left, right) == circles.support_between(left, right)

  holds_fall_short(circles, left, right)
  prove every item in ties {
    not circles.falls_short(left, right, neighbors.tie_behind(item).way())
  } by {
    support_is_bounded(circles, neighbors.tie_behind(item))
  }
}

proof fn circles_are_mutual(neighbors: Neighbors) { claim neighbors.circles.are_mutual() }

spec fn arm_on(item: Shared, is_left: Bool) -> Arm {
  Arm { link: if is_left { item.left_link } else { item.right_link }, direction: item.direction }
}

// `Neighbors.new` adds the arms in this order.
spec fn turn(arm: Arm) -> Int {
  2 * arm.link + if arm.direction is :outgoing { 0 } else { 1 }
}

spec fn has_first_arms(
  arms: [List<Arm>],
  by_tie: Map<Tie, Circle>,
  links: [Link],
  entity_of: [Size],
  count: Int,
) -> Bool {
  arms.size == entity_of.size
    and has_own_arms(arms, links, entity_of)
    and (every own in arms {
      every arm in own { turn(arm) < count }
    })
    and (every tie, circle in by_tie {
      every entity, link in circle.members {
        2 * link <= count and makes(links, entity_of, link, tie, entity)
      }
    })
    and every arm: Arm {
      if turn(arm) < count and is_between_entities(links, entity_of, arm) {
        is_listed(arms, links, entity_of, arm)
          and by_tie.get(tie_made(links, entity_of, arm)) is some(circle)
          and circle.members.get(owner(links, entity_of, arm)) is some(link)
          and link <= arm.link
      }
    }
}
