// Judges a pair by the minimum overlap.
//
// Each neighbor that an entity gains or loses could change the verdict on any of its pairs, and
// there may be too many of those to visit. So a pair is credited with every way until it's about to
// merge, and only then are those in which it falls short held. A hold is released by the first
// merge that makes it wrong, so a running score may be too high, but is never too low.

part of circles

fn tie_in(way: Way, neighbor: Size) -> Tie {
  Tie { neighbor, relation: way.relation, direction: way.direction }
}

// A circle's members are its neighbor's own neighbors, in the opposite direction.
fn side_of(tie: Tie) -> Side {
  Side { entity: tie.neighbor, way: Way { ..tie.way(), direction: tie.direction.opposite() } }
}

// The tie whose circle has this side's neighbors.
pub fn tie_to(side: Side) -> Tie {
  Way { relation, direction } = side.way
  Tie { neighbor: side.entity, relation, direction: direction.opposite() }
}

// Adds both ends of the holds between a side and these partners.
fn add_sides(edit sides: List<Side>, side: Side, partners: [Size]) {
  claim every other: Side {
    if other == side or (other.way == side.way and partners.has(other.entity)) { sides.has(other) }
  }

  claim every other in old sides { sides.has(other) }

  sides.push(side)
  sides += partners.map(entity => Side { entity, way: side.way })
}

pub fn Circles.neighbor_count(self, side: Side) -> Size {
  @by_tie.get(tie_to(side))?.members.size else 0
}

// The fewest shared neighbors that are at least the minimum overlap of this side's.
fn Circles.needed_by(self, side: Side) -> Size {
  (@min_overlap.units * @neighbor_count(side)).ceil_div(10_000)
}

// The fewest neighbors that two entities have to share in this way, for those to add anything.
pub fn Circles.needed(self, a: Size, b: Size, way: Way) -> Size {
  min(@needed_by(Side { entity: a, way }), @needed_by(Side { entity: b, way }))
}

// Returns the ties that both entities have in this way, however little they add.
fn Circles.joint_ties_in_way(self, a: Size, b: Size, way: Way) -> List<Tie> {
  proved require @are_mutual()
  claim result.size == @shared_count(a, b, way)
  claim every tie in result { @by_tie.has(tie) }
  claim result.sum(tie => @by_tie.get(tie)?.support.units else 0) == @support_in(a, b, way)

  (left, right) = (Side { entity: a, way }, Side { entity: b, way })
  (fewer, other) = if @neighbor_count(left) <= @neighbor_count(right) {
    (left, b)
  } else {
    (right, a)
  }

  neighbors = @by_tie.get(tie_to(fewer))?.members.keys() else []
  ties = neighbors
    .map(neighbor => tie_in(way, neighbor))
    .filter(tie => @by_tie.get(tie) is some(circle) and circle.members.has(other))

  prove every tie in ties {
    tie.way() == way and @link_of(tie, a) is not none and @link_of(tie, b) is not none
  }

  prove every tie, circle in @by_tie {
    if tie.way() == way and circle.members.has(a) and circle.members.has(b) { ties.has(tie) }
  } by {
    prove @link_of(tie, fewer.entity) is not none
    prove @link_of(tie_to(fewer), tie.neighbor) is not none
    prove neighbors.has(tie.neighbor)
  }

  prove ties.all_distinct(tie => tie)
  proof matched_sums(
    ties,
    @by_tie.entry_list(),
    _ => 1,
    entry => Int(is_joint(entry, a, b, way)),
    tie => @by_tie.position(tie) else -1,
  )
  proof matched_sums(
    ties,
    @by_tie.entry_list(),
    tie => @by_tie.get(tie)?.support.units else 0,
    entry => part_in(entry, a, b, way),
    tie => @by_tie.position(tie) else -1,
  )

  ties
}

fn Circles.tally(self, a: Size, b: Size, way: Way) -> Tally {
  proved require @are_mutual()
  claim @is_true(result, a, b, way) and result.is_held == @holds.has(a, b, way)

  if @holds.tally_of(a, b, way) is some(tally) { return tally }

  proof support_is_bounded(self, tie_in(way, a))
  ties = @joint_ties_in_way(a, b, way)
  Tally { shared: ties.size, support: ties.sum(tie => @by_tie[tie].support), is_held: false }
}

fn Circles.should_hold(self, tally: Tally, a: Size, b: Size, way: Way) -> Bool {
  not tally.is_held and tally.shared < @needed(a, b, way)
}

// Whether a pair's running score has support from any of these ways, though it falls short in it.
pub fn Circles.any_overrate(self, ways: Set<Way>, a: Size, b: Size) -> Bool {
  proved require @are_mutual()
  claim result == any way in ways { @overrates(a, b, way) }

  // With `ways.any` here, the prover can't tell that two equal searches give the same answer.
  for way in ways {
    tally = @tally(a, b, way)
    if tally.support > 0 and @should_hold(tally, a, b, way) { return true }
  }

  false
}

// Holds a way if the pair falls short in it, and takes what it added from the pair's support. This
// credits nothing, so the pair has to be out of the queue.
pub fn Circles.hold_if_short(edit self, left: Size, right: Size, way: Way, edit support: Score) {
  spec before = old self
  proved require @are_mutual() and left != right and support.units == @support_between(left, right)
  claim @has_circles_of(before) and @unchecked == before.unchecked
  claim @supports_others_as(before, left, right) and support.units == @support_between(left, right)
  claim if before.overrates(left, right, way) {
    support < old support
  } else {
    support == old support
  }

  claim every other: Way {
    other == way or @holds.has(left, right, other) == before.holds.has(left, right, other)
  }

  tally = @tally(left, right, way)
  if not @should_hold(tally, left, right, way) { return }

  @holds.set(left, right, way, Tally { ..tally, is_held: true })
  proof one_way_changes(self, before, left, right, way)
  support -= tally.support
}

// Releases each hold whose pair no longer falls short.
pub fn Circles.check_holds(edit self, edit pairs: Pairs) {
  proved require @are_credited_to(pairs)
  claim @are_credited_to(pairs) and pairs.has_pairs_of(old pairs)
  claim @has_circles_of(old self) and @unchecked.is_empty()

  while @unchecked.last() is some(side) {
    decreases @unchecked.size

    needed = @needed_by(side)
    due = @holds.partners_sharing(side, needed)
    for at, partner in due {
      invariant every other: Size {
        if @holds.tally_of(side.entity, other, side.way) is some(tally) and tally.is_held {
          tally.shared < needed or due[at..].has(other)
        }
      }

      @release(side.entity, partner, side.way, edit pairs)
    }

    _ = @unchecked.pop()
  }
}

fn Circles.release(edit self, left: Size, right: Size, way: Way, edit pairs: Pairs) {
  spec before = old self
  proved require @are_credited_to(pairs)
  claim @are_credited_to(pairs) and pairs.has_pairs_of(old pairs)
  claim @has_circles_of(before) and @unchecked == before.unchecked
  claim not @holds.has(left, right, way)
  claim every other: Size {
    other == right or @holds.tally_of(left, other, way) == before.holds.tally_of(left, other, way)
  }

  tally = @holds.tally_of(left, right, way) else return
  if not tally.is_held { return }

  @holds.set(left, right, way, Tally { ..tally, is_held: false })
  proof one_way_changes(before, self, left, right, way)
  pairs.credit_one(left, right, tally.support)
}

pub spec fn Circles.is_true(self, tally: Tally, a: Size, b: Size, way: Way) -> Bool {
  tally.shared == @shared_count(a, b, way) and tally.support.units == @support_in(a, b, way)
}

// Whether the pair's running score has support from this way that its true score doesn't.
pub spec fn Circles.overrates(self, a: Size, b: Size, way: Way) -> Bool {
  @falls_short(a, b, way) and @support_in(a, b, way) > 0 and not @holds.has(a, b, way)
}

pub spec fn Circles.supports_others_as(self, before: Circles, left: Size, right: Size) -> Bool {
  every a: Size {
    every b: Size {
      is_same_pair(a, b, left, right) or @support_between(a, b) == before.support_between(a, b)
    }
  }
}

pub spec fn Circles.has_circles_of(self, before: Circles) -> Bool {
  @has_setup_of(before) and identical(@by_tie, before.by_tie)
}

// Whether each entity is a neighbor of its neighbors, as it is between merges.
pub spec fn Circles.are_mutual(self) -> Bool {
  every tie: Tie {
    every entity: Size {
      if @link_of(tie, entity) is not none {
        @link_of(tie_to(Side { entity, way: tie.way() }), tie.neighbor) is not none
      }
    }
  }
}

pub spec fn Circles.shared_count(self, a: Size, b: Size, way: Way) -> Int {
  @by_tie.entry_list().count(entry => is_joint(entry, a, b, way))
}

pub spec fn is_joint(entry: MapEntry<Tie, Circle>, a: Size, b: Size, way: Way) -> Bool {
  entry.key.way() == way and entry.value.members.has(a) and entry.value.members.has(b)
}

// Whether the two share less than the minimum overlap of the smaller one's neighbors in this way.
pub spec fn Circles.falls_short(self, a: Size, b: Size, way: Way) -> Bool {
  fewer = min(@neighbor_count(Side { entity: a, way }), @neighbor_count(Side { entity: b, way }))
  10_000 * @shared_count(a, b, way) < @min_overlap.units * fewer
}

// What the circles of one way give two entities, held or not. This is in a Score's units.
pub spec fn Circles.support_in(self, a: Size, b: Size, way: Way) -> Int {
  @by_tie.entry_list().sum(entry => part_in(entry, a, b, way))
}

spec fn part_in(entry: MapEntry<Tie, Circle>, a: Size, b: Size, way: Way) -> Int {
  if entry.key.way() == way { entry.value.support_between(a, b) } else { 0 }
}

// What they give in all the ways in which the two don't fall short.
pub spec fn Circles.true_support(self, a: Size, b: Size) -> Int {
  @by_tie.entry_list().sum(entry => @true_part(entry, a, b))
}

pub spec fn Circles.true_part(self, entry: MapEntry<Tie, Circle>, a: Size, b: Size) -> Int {
  if @falls_short(a, b, entry.key.way()) { 0 } else { entry.value.support_between(a, b) }
}

// Between merges, only a way that falls short is held, so no running score is too low.
pub proof fn holds_fall_short(circles: Circles, a: Size, b: Size) {
  require circles.unchecked.is_empty()
  claim every way: Way {
    if circles.holds.has(a, b, way) { circles.falls_short(a, b, way) }
  }

  claim circles.true_support(a, b) <= circles.support_between(a, b)
}

// Holding one way for one pair takes just that way's support from it.
proof fn one_way_changes(held: Circles, free: Circles, left: Size, right: Size, way: Way) {
  require held.has_circles_of(free), not free.holds.has(left, right, way)
  require every other: Way {
    every a: Size {
      every b: Size {
        held.holds.has(a, b, other)
          == (free.holds.has(a, b, other) or (other == way and is_same_pair(a, b, left, right)))
      }
    }
  }

  claim held.supports_others_as(free, left, right)
  claim free.support_between(left, right)
    == held.support_between(left, right) + free.support_in(left, right, way)
  claim held.support_between(right, left) == held.support_between(left, right)
  claim free.support_between(right, left) == free.support_between(left, right)
  claim held.support_between(left, right) >= 0 and free.support_in(left, right, way) >= 0
  claim free.support_between(left, right) <= 10_000 * free.by_tie.size
}
