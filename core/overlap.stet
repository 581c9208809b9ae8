// Judges a pair by the minimum overlap.
//
// Each neighbor that an entity gains or loses could change the verdict on any of its pairs, and
// there may be too many of those to visit. So a pair is credited with every way until it's about to
// merge, and only then are those in which it falls short held. A hold is released by the first
// merge that makes it wrong, so a running score may be too high, but is never too low.

part of circles

// A circle's members are its neighbor's own neighbors, in the opposite direction.
fn side_of(tie: Tie) -> Side {
  Side { entity: tie.neighbor, way: Way { ..tie.way(), direction: tie.direction.opposite() } }
}

pub fn tie_to(side: Side) -> Tie {
  Way { relation, direction } = side.way
  Tie { neighbor: side.entity, relation, direction: direction.opposite() }
}

pub fn Circles.neighbor_count(self, side: Side) -> Size {
  @by_tie.get(tie_to(side))?.members.size else 0
}

// The fewest shared neighbors that are at least the minimum overlap of this side's.
fn Circles.needed_by(self, side: Side) -> Size {
  (@min_overlap.units * @neighbor_count(side)).ceil_div(10_000)
}

// Returns the ties that both entities have in this way, however little they add.
fn Circles.joint_ties(self, a: Size, b: Size, way: Way) -> List<Tie> {
  proved require @are_mutual()
  claim result.size == @shared_count(a, b, way)

  (left, right) = (Side { entity: a, way }, Side { entity: b, way })
  (fewer, other) = if @neighbor_count(left) <= @neighbor_count(right) {
    (left, b)
  } else {
    (right, a)
  }

  neighbors = @by_tie.get(tie_to(fewer)) else return []
  neighbors.members
    .map((neighbor, _) => Tie { neighbor, relation: way.relation, direction: way.direction })
    .filter(tie => @by_tie.get(tie) is some(circle) and circle.members.has(other))
}

// Returns how many neighbors a pair shares in this way if that falls short, and otherwise none.
pub fn Circles.too_few_shared(self, a: Size, b: Size, way: Way) -> Size? {
  proved require @are_mutual()
  claim (result is not none) == @falls_short(a, b, way)

  shared = @joint_ties(a, b, way).size
  needed = min(@needed_by(Side { entity: a, way }), @needed_by(Side { entity: b, way }))
  if shared < needed { shared } else { none }
}

// Holds a way if the pair falls short in it. This credits nothing, so the pair has to be out of the
// queue, and be scored afresh.
pub fn Circles.hold_if_short(edit self, left: Size, right: Size, way: Way) {
  proved require @are_mutual() and left != right

  if @too_few_shared(left, right, way) is some(shared) { @holds.set(left, right, way, shared) }
}

// Releases each hold whose pair no longer falls short.
pub fn Circles.check_holds(edit self, edit pairs: Pairs) {
  proved require @are_mutual() and @are_credited_to(pairs)
  claim @are_credited_to(pairs) and pairs.has_pairs_of(old pairs)
  claim @has_setup_of(old self) and identical(@by_tie, old @by_tie) and @unchecked.is_empty()

  while @unchecked.last() is some(side) {
    for partner in @holds.partners_sharing(side, @needed_by(side)) {
      @release(side.entity, partner, side.way, edit pairs)
    }

    _ = @unchecked.pop()
  }
}

fn Circles.release(edit self, left: Size, right: Size, way: Way, edit pairs: Pairs) {
  proved require @are_mutual() and @are_credited_to(pairs) and @holds.has(left, right, way)
  claim @are_credited_to(pairs) and pairs.has_pairs_of(old pairs)

  support = @joint_ties(left, right, way).sum(tie => @by_tie[tie].support)
  pairs.credit_one(left, right, support)
  @holds.set(left, right, way, none)
}

// Whether each entity is a neighbor of its neighbors, as it is between merges.
pub spec fn Circles.are_mutual(self) -> Bool {
  every tie: Tie {
    every entity: Size {
      if @link_of(tie, entity) is not none {
        @link_of(tie_to(Side { entity, way: tie.way() }), tie.neighbor) is not none
      }
    }
  }
}

pub spec fn Circles.shared_count(self, a: Size, b: Size, way: Way) -> Int {
  @by_tie.entry_list().count(entry => is_joint(entry, a, b, way))
}

pub spec fn is_joint(entry: MapEntry<Tie, Circle>, a: Size, b: Size, way: Way) -> Bool {
  entry.key.way() == way and entry.value.members.has(a) and entry.value.members.has(b)
}

pub spec fn Circles.falls_short(self, a: Size, b: Size, way: Way) -> Bool {
  fewer = min(@neighbor_count(Side { entity: a, way }), @neighbor_count(Side { entity: b, way }))
  10_000 * @shared_count(a, b, way) < @min_overlap.units * fewer
}
