// Groups the entities that are linked to a neighbor in the same way, and credits each pair in such
// a circle with its support, unless that way is held for the pair.

part overlap

import ./account { Direction }
import ./holds { Holds, Side, Tally, Way }
import ./input { Score }
import ./numbered { LinkByEntity }
import ./pairs { Pairs, is_same_pair }
import ./shifts { Shift, are_in_range, total_gain }
import ./sum_proofs { matched_sums }

// What a neighbor adds to a pair's score, if `shared_by` entities are linked to it in the same way.
// Rounding down also saves work: the answer seldom changes for a common neighbor, unless its count
// keeps crossing one step. Each change scores all of its pairs again.
pub fn support_from(weight: Score, shared_by: Size) -> Score {
  claim if weight >= 0 and shared_by >= 2 {
    result >= 0 and result * (shared_by - 1) <= weight < (result + 0.0001) * (shared_by - 1)
  }

  claim if weight >= 0 {
    0 <= result <= weight and result.units == share(weight, shared_by)
  }

  if shared_by < 2 { 0 } else { weight.div(shared_by - 1, :down) }
}

pub spec fn share(weight: Score, shared_by: Int) -> Int {
  if shared_by < 2 { 0 } else { weight.units / (shared_by - 1) }
}

// One way of being linked to a neighbor, such as "published this book".
pub data Tie { neighbor: Size, relation: Size, direction: Direction }

pub fn Tie.way(self) -> Way { Way { relation: @relation, direction: @direction } }

// The entities that have the same tie. The neighbor itself is never one of them.
pub data Circle {
  // Each entity, with its earliest link that makes the tie.
  members: LinkByEntity = Map(),
  // What each pair of members has been credited with.
  support: Score = 0,
}

pub type Circles {
  // The weight of each relation.
  pub readonly weights: List<Score>,
  pub readonly min_overlap: Score,
  pub readonly by_tie: Map<Tie, Circle>,
  pub readonly holds: Holds,
  // The sides that may have a hold to release, since they lost a neighbor or came to share one.
  pub readonly unchecked: List<Side> = [],
}
  claim 0 <= @min_overlap <= 1 and every weight in @weights { 0 <= weight <= 1 }
  claim every tie, circle in @by_tie { tie.relation < @weights.size and 0 <= circle.support <= 1 }
  // Each tally is right, and a held way still falls short unless it's waiting to be checked.
  claim every way: Way {
    every a: Size {
      every b: Size {
        if @holds.tally_of(a, b, way) is some(tally) { a != b and @is_true(tally, a, b, way) }
      }
    }
  }
  claim every side: Side {
    every partner: Size {
      if @holds.tally_of(side.entity, partner, side.way) is some(tally) and tally.is_held {
        tally.shared < @needed_by(side) or @unchecked.has(side)
      }
    }
  }

// The link by which an entity is in a circle.
pub spec fn Circles.link_of(self, tie: Tie, entity: Size) -> Size? {
  if @by_tie.get(tie) is some(circle) { circle.members.get(entity) } else { none }
}

// Whether a circle's support is in line with its size, as it is between merges.
pub spec fn Circles.is_settled(self, tie: Tie) -> Bool {
  if @by_tie.get(tie) is some(circle) {
    @weights.get(tie.relation) is some(weight)
      and circle.support.units == share(weight, circle.members.size)
  } else {
    true
  }
}

// What the circles that have both entities add up to in the ways that aren't held, in a Score's
// units.
pub spec fn Circles.support_between(self, a: Size, b: Size) -> Int {
  @by_tie.entry_list().sum(entry => unheld_support(entry, @holds, a, b))
}

pub spec fn unheld_support(entry: MapEntry<Tie, Circle>, holds: Holds, a: Size, b: Size) -> Int {
  if holds.has(a, b, entry.key.way()) { 0 } else { entry.value.support_between(a, b) }
}

pub spec fn Circle.support_between(self, a: Size, b: Size) -> Int {
  if @members.has(a) and @members.has(b) { @support.units } else { 0 }
}

// Whether each pair that may yet merge has just the support that the circles give it.
pub spec fn Circles.are_credited_to(self, pairs: Pairs) -> Bool {
  every a: Size {
    every b: Size {
      if pairs.support_of(a, b) is some(support) { support.units == @support_between(a, b) }
    }
  }
}

pub fn Circles.new(
  take weights: List<Score>,
  min_overlap: Score,
  take by_tie: Map<Tie, Circle>,
) -> Circles {
  proved require 0 <= min_overlap <= 1 and every weight in weights { 0 <= weight <= 1 }
  proved require every tie, _ in by_tie { tie.relation < weights.size }
  claim result.weights == weights and result.min_overlap == min_overlap
  claim result.unchecked.is_empty()
  claim every tie: Tie { result.is_settled(tie) }
  claim every tie: Tie {
    every entity: Size {
      result.link_of(tie, entity)
        == if by_tie.get(tie) is some(circle) { circle.members.get(entity) } else { none }
    }
  }

  for tie, edit circle in by_tie {
    circle.support = support_from(weights[tie.relation], circle.members.size)
  }

  Circles { weights, min_overlap, by_tie, holds: Holds.new() }
}

pub fn Circles.enter(edit self, tie: Tie, entity: Size, link: Size, edit pairs: Pairs) {
  proved require tie.relation < @weights.size and entity < pairs.partners.size
  proved require @are_credited_to(pairs)
  claim @are_credited_to(pairs) and pairs.has_pairs_of(old pairs)
  claim @differs_only_at(old self, tie, entity)
  claim @link_of(tie, entity) == min((old self).link_of(tie, entity) else link, link)

  proof support_is_bounded(self, tie)
  spec before = old self
  edit circle = @by_tie.get(tie) else {
    @by_tie[tie] = Circle { members: Map.of_pairs([(entity, link)]) }
    prove every way: Way {
      every a: Size {
        every b: Size {
          a == b
            or (@shared_count(a, b, way) == before.shared_count(a, b, way)
              and @support_in(a, b, way) == before.support_in(a, b, way))
        }
      }
    }

    prove every other: Side { @neighbor_count(other) >= before.neighbor_count(other) }
    prove every other: Side { @needed_by(other) >= before.needed_by(other) }
    return
  }

  if edit circle.members.get(entity) is some(earliest) {
    earliest = min(earliest, link)
    prove every other: Side { @neighbor_count(other) == before.neighbor_count(other) }
    proof one_circle_changes(before, @by_tie, @holds, tie)
  } else {
    side = Side { entity, way: tie.way() }
    pairs.credit(entity, circle.members, circle.support, side.way, @holds)
    partners = @holds.partners_among(side, circle.members)
    @holds.add(side, partners, 1, circle.support)
    add_sides(edit @unchecked, side, partners)
    circle.members[entity] = link
    proof one_circle_changes(before, @by_tie, @holds, tie)
    prove every a: Size {
      every b: Size {
        if before.holds.tally_of(a, b, side.way) is not none {
          ((a == entity and partners.has(b)) or (b == entity and partners.has(a)))
            == (@by_tie[tie].members.has(a)
              and @by_tie[tie].members.has(b)
              and not (before.by_tie[tie].members.has(a) and before.by_tie[tie].members.has(b)))
        }
      }
    }

    prove every way: Way {
      every a: Size {
        every b: Size {
          if @holds.tally_of(a, b, way) is some(tally) { a != b and @is_true(tally, a, b, way) }
        }
      }
    }

    prove every other: Side { @neighbor_count(other) >= before.neighbor_count(other) }
    prove every other: Side { @needed_by(other) >= before.needed_by(other) }
    prove every other: Side {
      every partner: Size {
        @unchecked.has(other)
          or @holds.tally_of(other.entity, partner, other.way)
            == before.holds.tally_of(other.entity, partner, other.way)
      }
    }

    prove every other in before.unchecked { @unchecked.has(other) }
  }
}

pub fn Circles.leave(edit self, tie: Tie, entity: Size, edit pairs: Pairs) {
  proved require entity < pairs.partners.size
  proved require @are_credited_to(pairs)
  claim @are_credited_to(pairs) and pairs.has_pairs_of(old pairs)
  claim @differs_only_at(old self, tie, entity)
  claim @link_of(tie, entity) is none

  proof support_is_bounded(self, tie)
  edit circle = @by_tie.get(tie) else return
  if circle.members.swap_remove(entity) is not none {
    side = Side { entity, way: tie.way() }
    pairs.credit(entity, circle.members, -circle.support, side.way, @holds)
    @holds.add(side, @holds.partners_among(side, circle.members), -1, -circle.support)
    @unchecked.push(side_of(tie))
    proof one_circle_changes(old self, @by_tie, @holds, tie)
  }
}

// Brings the support of these circles into line with their sizes.
pub fn Circles.settle_all(edit self, ties: [Tie], edit pairs: Pairs) {
  spec before = old self
  proved require every tie: Tie {
    every entity: Size {
      @link_of(tie, entity) is none or entity < pairs.partners.size
    }
  }

  proved require @are_credited_to(pairs) and every tie: Tie { @is_settled(tie) or ties.has(tie) }
  claim @are_credited_to(pairs) and pairs.has_pairs_of(old pairs)
  claim @has_members_of(before) and every tie: Tie { @is_settled(tie) }

  var shifts = List<Shift>()
  for at, tie in ties {
    invariant @has_members_of(before) and are_in_range(shifts, pairs.partners.size)
    invariant every other: Tie { @is_settled(other) or ties[at..].has(other) }
    invariant @holds.holds_the_same(before.holds)
    invariant every a: Size {
      every b: Size {
        a == b
          or @support_between(a, b)
            == before.support_between(a, b) + total_gain(shifts, before.holds, a, b)
      }
    }

    if @settle(tie) is some(shift) { shifts.push(shift) }
  }

  proof support_is_bounded(self, Tie { neighbor: 0, relation: 0, direction: :outgoing })
  pairs.credit_all(shifts, @holds)
}

// Returns the change in a circle's support, if that could matter to a pair. This credits nothing.
fn Circles.settle(edit self, tie: Tie) -> Shift? {
  spec before = old self
  claim @has_members_of(before) and @holds.holds_the_same(before.holds)
  claim every other: Tie {
    if other == tie or before.is_settled(other) { @is_settled(other) }
  }

  claim if result is some(shift) {
    -1 <= shift.change <= 1
      and every member, _ in shift.members { @link_of(tie, member) is not none }
  }

  claim every a: Size {
    every b: Size {
      a == b
        or @support_between(a, b)
          == before.support_between(a, b) + (result?.gain(before.holds, a, b) else 0)
    }
  }

  proof support_is_bounded(self, tie)
  edit circle = try @by_tie.get(tie)
  change = support_from(@weights[tie.relation], circle.members.size) - circle.support
  shift: Shift? = if change != 0 and circle.members.size > 1 {
    Shift { members: circle.members, way: tie.way(), change }
  } else {
    none
  }

  @holds.add_among(tie.way(), circle.members, change)
  circle.support += change
  proof one_circle_changes(before, @by_tie, @holds, tie)
  if circle.members.is_empty() { @by_tie.swap_remove(tie) }
  shift
}

spec fn Circles.has_members_of(self, before: Circles) -> Bool {
  @has_setup_of(before) and every tie: Tie {
    every entity: Size { @link_of(tie, entity) == before.link_of(tie, entity) }
  }
}

pub spec fn Circles.has_setup_of(self, before: Circles) -> Bool {
  @weights == before.weights and @min_overlap == before.min_overlap
}

pub spec fn Circles.differs_only_at(self, before: Circles, tie: Tie, entity: Size) -> Bool {
  @has_setup_of(before)
    and (every other: Tie {
      other == tie or @is_settled(other) == before.is_settled(other)
    })
    and every other: Tie {
      every member: Size {
        (other == tie and member == entity)
          or @link_of(other, member) == before.link_of(other, member)
      }
    }
}

// A pair's support is at least what any one circle gives it, and at most a whole weight for each.
// The same goes for its support in that circle's way.
pub proof fn support_is_bounded(circles: Circles, tie: Tie) {
  claim every a: Size {
    every b: Size {
      part = circles.by_tie.get(tie)?.support_between(a, b) else 0
      (if circles.holds.has(a, b, tie.way()) { 0 } else { part })
        <= circles.support_between(a, b)
        <= 10_000 * circles.by_tie.size
    }
  }

  claim every a: Size {
    every b: Size {
      (circles.by_tie.get(tie)?.support_between(a, b) else 0)
        <= circles.support_in(a, b, tie.way())
        <= 10_000 * circles.by_tie.size
    }
  }

  claim circles.by_tie.size < 1 << 48
}

pub proof fn support_is_mutual(circles: Circles, a: Size, b: Size) {
  claim circles.support_between(a, b) == circles.support_between(b, a)
}

// How a change to one circle changes what any two entities share, if the same ways stay held.
proof fn one_circle_changes(before: Circles, by_tie: Map<Tie, Circle>, holds: Holds, tie: Tie) {
  spec was = before.by_tie[tie]
  spec now = by_tie[tie]

  require by_tie.has(tie)
  require before.by_tie.position(tie) is some(at)
    and identical(
      by_tie.entry_list(),
      before.by_tie.entry_list().with_item_at(at, MapEntry { key: tie, value: now }),
    )
  require holds.holds_the_same(before.holds)

  claim every a: Size {
    every b: Size {
      gain = now.support_between(a, b) - was.support_between(a, b)
      by_tie.entry_list().sum(entry => unheld_support(entry, holds, a, b))
        == before.support_between(a, b) + if holds.has(a, b, tie.way()) { 0 } else { gain }
    }
  } by {
    prove by_tie.entry_list().sum(entry => unheld_support(entry, holds, a, b))
      == by_tie.entry_list().sum(entry => unheld_support(entry, before.holds, a, b))
  }

  claim every way: Way {
    every a: Size {
      every b: Size {
        gain = now.support_between(a, b) - was.support_between(a, b)
        by_tie.entry_list().sum(entry => part_in(entry, a, b, way))
          == before.support_in(a, b, way) + if way == tie.way() { gain } else { 0 }
      }
    }
  }

  claim every way: Way {
    every a: Size {
      every b: Size {
        gain = Int(now.members.has(a) and now.members.has(b))
          - Int(was.members.has(a) and was.members.has(b))
        by_tie.entry_list().count(entry => is_joint(entry, a, b, way))
          == before.shared_count(a, b, way) + if way == tie.way() { gain } else { 0 }
      }
    }
  }
}
