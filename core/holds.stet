// Remembers the ways in which a pair was found to fall short of the minimum overlap. Such a way is
// "held": it adds nothing to the pair's score until it's released.
import ./account { Direction }

// A way of being linked, such as "published".
pub data Way { relation: Size, direction: Direction }

// One entity's end of all its holds in one way.
pub data Side { entity: Size, way: Way }

type Held {
  // Each partner, with the number of neighbors that the two share.
  shared: Map<Size, Size> = Map(),
  // The partners that share no neighbors, those that share one, and so on. An entity can have very
  // many holds, and this finds the ones to release without a look at the rest.
  by_shared: List<Set<Size>> = [],
}
  claim every partner, count in @shared {
    count < @by_shared.size and @by_shared[count].has(partner)
  }

fn Held.set(edit self, partner: Size, count: Size?) {
  claim every other: Size {
    @shared.get(other) == if other == partner { count } else { (old @shared).get(other) }
  }

  if @shared.swap_remove(partner) is some(before) { @by_shared[before].swap_remove(partner) }
  if count is some(now) {
    while @by_shared.size <= now { @by_shared.push(Set()) }
    @by_shared[now].add(partner)
    @shared[partner] = now
  }

  while @by_shared.last() is some(partners) and partners.is_empty() { _ = @by_shared.pop() }
}

pub type Holds { by_side: Map<Side, Held> }
  // Both entities know of their hold.
  claim every way: Way {
    every a: Size {
      every b: Size { @shared_of(a, b, way) == @shared_of(b, a, way) }
    }
  }

pub fn Holds.new() -> Holds {
  claim every way: Way {
    every a: Size {
      every b: Size { result.shared_of(a, b, way) is none }
    }
  }

  Holds { by_side: Map() }
}

// How many neighbors two entities share in this way, or none unless it's held.
pub fn Holds.shared_of(self, a: Size, b: Size, way: Way) -> Size? {
  (try @by_side.get(Side { entity: a, way })).shared.get(b)
}

pub fn Holds.has(self, a: Size, b: Size, way: Way) -> Bool { @shared_of(a, b, way) is not none }

// Holds a way for a pair that shares this many neighbors in it, or releases it if that's none.
pub fn Holds.set(edit self, left: Size, right: Size, way: Way, shared: Size?) {
  claim every other: Way {
    every a: Size {
      every b: Size {
        is_set = other == way and ((a == left and b == right) or (a == right and b == left))
        @shared_of(a, b, other) == if is_set { shared } else { (old self).shared_of(a, b, other) }
      }
    }
  }

  @by_side.get_or_insert(Side { entity: left, way }, Held {}).set(right, shared)
  @by_side.get_or_insert(Side { entity: right, way }, Held {}).set(left, shared)
}

// Changes the count of each hold between a side and one of the others, and returns those others.
pub fn Holds.recount(edit self, side: Side, others: Map<Size, Size>, change: Int) -> List<Size> {
  spec before = old self
  proved require -1 <= change <= 1 and not others.has(side.entity)
  proved require every other, _ in others {
    if @shared_of(side.entity, other, side.way) is some(shared) { shared + change >= 0 }
  }

  claim every other: Size {
    result.has(other) == (others.has(other) and before.has(side.entity, other, side.way))
  }

  claim @is_recounted(before, side, result, change)

  partners = @partners_among(side, others)
  for at, partner in partners {
    invariant @is_recounted(before, side, partners[..at], change)

    shared = @shared_of(side.entity, partner, side.way) else never
    @set(side.entity, partner, side.way, shared + change)
  }

  partners
}

// Returns those of the others that have a hold with this side. Either can be huge, so it goes
// through the smaller.
fn Holds.partners_among(self, side: Side, others: Map<Size, Size>) -> List<Size> {
  claim result.all_distinct(partner => partner)
  claim every other: Size {
    result.has(other) == (others.has(other) and @has(side.entity, other, side.way))
  }

  held = @by_side.get(side) else return []
  fewer = if held.shared.size <= others.size { held.shared } else { others }
  fewer.keys().filter(other => others.has(other) and held.shared.has(other))
}

// Returns the partners that share at least this many neighbors with this side.
pub fn Holds.partners_sharing(self, side: Side, least: Size) -> List<Size> {
  claim every other: Size {
    if @shared_of(side.entity, other, side.way) is some(shared) and shared >= least {
      result.has(other)
    }
  }

  held = @by_side.get(side) else return []
  var found = List<Size>()
  for shared in least..held.by_shared.size {
    invariant every other, count in held.shared { found.has(other) or not least <= count < shared }

    found.extend(held.by_shared[shared].keys())
  }

  found
}

// Whether the same ways are held, and only the counts between a side and these partners changed.
pub spec fn Holds.is_recounted(
  self,
  before: Holds,
  side: Side,
  partners: [Size],
  change: Int,
) -> Bool {
  every way: Way {
    every a: Size {
      every b: Size {
        is_changed = way == side.way
          and ((a == side.entity and partners.has(b)) or (b == side.entity and partners.has(a)))
        if before.shared_of(a, b, way) is some(was) {
          @shared_of(a, b, way) is some(now) and now == was + if is_changed { change } else { 0 }
        } else {
          @shared_of(a, b, way) is none
        }
      }
    }
  }
}
