// Remembers the ways in which a pair was found to fall short of the minimum overlap. Such a way is
// "held": it adds nothing to the pair's score until it's released.
import ./account { Direction }
import ./input { Score }
import ./numbered { LinkByEntity }
import ./queue { max_support }

// A way of being linked, such as "published".
pub data Way { relation: Size, direction: Direction }

// One entity's end of all its holds in one way.
pub data Side { entity: Size, way: Way }

// How many neighbors a pair shares in one way, and what they add unless it's held. This is still
// kept up to date after a release, since the pair may fall short again.
pub data Tally { shared: Size, support: Score, is_held: Bool }

type Partners {
  tallies: Map<Size, Tally> = Map(),
  // The held ones that share no neighbors, those that share one, and so on. An entity can have very
  // many, and this finds the ones to release without a look at the rest.
  by_shared: List<Set<Size>> = [],
}
  claim every partner, tally in @tallies {
    if tally.is_held {
      tally.shared < @by_shared.size and @by_shared[tally.shared].has(partner)
    }
  }

fn Partners.set(edit self, partner: Size, tally: Tally) {
  claim every other: Size {
    @tallies.get(other) == if other == partner { some(tally) } else { (old @tallies).get(other) }
  }

  if @tallies.put(partner, tally) is some(before) and before.is_held {
    @by_shared[before.shared].swap_remove(partner)
  }

  if tally.is_held {
    while @by_shared.size <= tally.shared { @by_shared.push(Set()) }
    @by_shared[tally.shared].add(partner)
  }

  while @by_shared.last() is some(partners) and partners.is_empty() { _ = @by_shared.pop() }
}

// Adds support to an entity's end of its tally with each of the others. Either can be huge, so it
// goes through the smaller.
fn Partners.add_support(edit self, entity: Size, others: LinkByEntity, support: Score) {
  spec before = old @tallies
  proved require every other, _ in others { has_room(@tallies.get(other), 0, support) }
  claim every other: Size {
    is_sum(
      before.get(other),
      @tallies.get(other),
      other != entity and others.has(other),
      0,
      support,
    )
  }

  if @tallies.size <= others.size {
    for other, edit tally in @tallies {
      if other != entity and others.has(other) { tally.support += support }
    }
  } else {
    for other, _ in others {
      invariant every done: Size {
        is_done = done != entity and others.has(done) and not _rest.has(done)
        is_sum(before.get(done), @tallies.get(done), is_done, 0, support)
      }

      if other != entity and edit @tallies.get(other) is some(tally) { tally.support += support }
    }
  }
}

pub type Holds {
  by_side: Map<Side, Partners>,
  // Each pair's released ways, by its lower entity and then its higher one.
  released: Map<(Size, Size), Set<Way>>,
}
  // Both entities know of their tally.
  claim every way: Way {
    every a: Size {
      every b: Size { @tally_of(a, b, way) == @tally_of(b, a, way) }
    }
  }

pub fn Holds.new() -> Holds {
  claim every way: Way {
    every a: Size {
      every b: Size { result.tally_of(a, b, way) is none }
    }
  }

  Holds { by_side: Map(), released: Map() }
}

// It's none if the way was never held for these two.
pub fn Holds.tally_of(self, a: Size, b: Size, way: Way) -> Tally? {
  (try @by_side.get(Side { entity: a, way })).tallies.get(b)
}

pub fn Holds.has(self, a: Size, b: Size, way: Way) -> Bool {
  @tally_of(a, b, way) is some(tally) and tally.is_held
}

// Whether this side's way was ever held, with any partner.
pub fn Holds.has_tallies(self, side: Side) -> Bool {
  claim every other: Size { result or @tally_of(side.entity, other, side.way) is none }

  @by_side.has(side)
}

pub fn Holds.released_ways(self, a: Size, b: Size) -> Set<Way> {
  @released.get((min(a, b), max(a, b))) else Set()
}

pub fn Holds.set(edit self, left: Size, right: Size, way: Way, tally: Tally) {
  claim @is_set(old self, left, right, way, tally)

  @by_side.get_or_insert(Side { entity: left, way }, Partners {}).set(right, tally)
  @by_side.get_or_insert(Side { entity: right, way }, Partners {}).set(left, tally)
  pair = (min(left, right), max(left, right))
  if not tally.is_held {
    @released.get_or_insert(pair, Set()).add(way)
  } else if edit @released.get(pair) is some(ways) {
    ways.swap_remove(way)
  }
}

// Adds to the tally between a side and each of these partners.
pub fn Holds.add(edit self, side: Side, partners: [Size], shared: Int, support: Score) {
  spec before = old self
  proved require -1 <= shared <= 1 and partners.all_distinct(partner => partner)
  proved require every partner in partners {
    partner != side.entity and has_room(@tally_of(side.entity, partner, side.way), shared, support)
  }

  claim @has_added(before, side, partners, shared, support)

  for at, partner in partners {
    invariant @has_added(before, side, partners[..at], shared, support)

    tally = @tally_of(side.entity, partner, side.way) else continue
    sum = Tally { ..tally, shared: tally.shared + shared, support: tally.support + support }
    @set(side.entity, partner, side.way, sum)
  }
}

// Adds support to each tally in this way that lies among these entities.
pub fn Holds.add_among(edit self, way: Way, entities: LinkByEntity, support: Score) {
  spec before = old self
  proved require every a, _ in entities {
    every b, _ in entities { has_room(@tally_of(a, b, way), 0, support) }
  }

  claim every other: Way {
    every a: Size {
      every b: Size {
        is_changed = other == way and a != b and entities.has(a) and entities.has(b)
        is_sum(before.tally_of(a, b, other), @tally_of(a, b, other), is_changed, 0, support)
      }
    }
  }

  if support == 0 { return }

  for entity, _ in entities {
    invariant every other: Way {
      every a: Size {
        every b: Size {
          is_done =
            other == way and a != b and entities.has(a) and entities.has(b) and not _rest.has(a)
          is_sum(before.tally_of(a, b, other), tally_in(@by_side, a, b, other), is_done, 0, support)
        }
      }
    }

    edit partners = @by_side.get(Side { entity, way }) else continue
    partners.add_support(entity, entities, support)
  }
}

// Returns those of the others that have a tally with this side. Either can be huge, so it goes
// through the smaller.
pub fn Holds.partners_among(self, side: Side, others: LinkByEntity) -> List<Size> {
  claim result.all_distinct(partner => partner)
  claim every other: Size {
    result.has(other) == (others.has(other) and @tally_of(side.entity, other, side.way) is not none)
  }

  partners = @by_side.get(side) else return []
  fewer = if partners.tallies.size <= others.size { partners.tallies.keys() } else { others.keys() }
  fewer.filter(other => others.has(other) and partners.tallies.has(other))
}

// Returns the held partners that share at least this many neighbors with this side.
pub fn Holds.partners_sharing(self, side: Side, least: Size) -> List<Size> {
  claim every other: Size {
    if @tally_of(side.entity, other, side.way) is some(tally)
        and tally.is_held
        and tally.shared >= least {
      result.has(other)
    }
  }

  partners = @by_side.get(side) else return []
  var found = List<Size>()
  for shared in least..partners.by_shared.size {
    invariant every other, tally in partners.tallies {
      if tally.is_held and least <= tally.shared < shared { found.has(other) }
    }

    found.extend(partners.by_shared[shared].keys())
  }

  found
}

// What `tally_of` gives, even while only one end of a tally has been changed.
spec fn tally_in(by_side: Map<Side, Partners>, a: Size, b: Size, way: Way) -> Tally? {
  (try by_side.get(Side { entity: a, way })).tallies.get(b)
}

// These compare the holds with what they were before a change.

pub spec fn Holds.holds_the_same(self, before: Holds) -> Bool {
  every way: Way {
    every a: Size {
      every b: Size { @has(a, b, way) == before.has(a, b, way) }
    }
  }
}

pub spec fn Holds.is_set(
  self,
  before: Holds,
  left: Size,
  right: Size,
  way: Way,
  tally: Tally,
) -> Bool {
  every other: Way {
    every a: Size {
      every b: Size {
        is_changed = other == way and ((a == left and b == right) or (a == right and b == left))
        @tally_of(a, b, other)
          == if is_changed { some(tally) } else { before.tally_of(a, b, other) }
      }
    }
  }
}

pub spec fn Holds.has_added(
  self,
  before: Holds,
  side: Side,
  partners: [Size],
  shared: Int,
  support: Score,
) -> Bool {
  every way: Way {
    every a: Size {
      every b: Size {
        is_changed = way == side.way
          and ((a == side.entity and partners.has(b)) or (b == side.entity and partners.has(a)))
        is_sum(before.tally_of(a, b, way), @tally_of(a, b, way), is_changed, shared, support)
      }
    }
  }
}

pub spec fn is_sum(
  before: Tally?,
  after: Tally?,
  is_changed: Bool,
  shared: Int,
  support: Score,
) -> Bool {
  if is_changed and before is some(was) {
    after is some(now)
      and now.shared == was.shared + shared
      and now.support.units == was.support.units + support.units
      and now.is_held == was.is_held
  } else {
    after == before
  }
}

pub spec fn has_room(tally: Tally?, shared: Int, support: Score) -> Bool {
  if tally is some(was) {
    0 <= was.shared + shared <= 1 << 48
      and 0 <= was.support.units + support.units <= max_support.units
  }
}
