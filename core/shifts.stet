// Adds up what one merge does to each pair, by way of all the neighbors whose support it changes.
// A pair may share dozens of those, and this lets it be scored again just once.
import ./holds { Holds, Side, Way }
import ./input { Score }
import ./numbered { CandidateByEntity, LinkByEntity }
import ./queue { max_support }
import ./sum_proofs { matched_sums }

// A change in what a neighbor adds to each pair of the entities that are linked to it in one way.
pub data Shift { members: LinkByEntity, way: Way, change: Score }

// What several shifts add to an entity's pair with this partner, which goes by this candidate.
pub data Gain { partner: Size, candidate: Size, amount: Score }

// Working space with an amount for each entity, which is several times quicker than a Map.
pub type Totals { pub readonly amounts: List<Score>, touched: List<Size> }
  claim @touched.is_empty() and every amount in @amounts { amount == 0 }

pub fn Totals.new(entity_count: Size) -> Totals {
  claim result.amounts.size == entity_count

  Totals { amounts: List.filled(entity_count, Score(0)), touched: [] }
}

// Returns the positions of the shifts that each entity is in, unless it has no partners.
pub fn by_member(shifts: [Shift], partners: [CandidateByEntity]) -> Map<Size, List<Size>> {
  proved require are_in_range(shifts, partners.size)
  claim every entity, _ in result { entity < partners.size and not partners[entity].is_empty() }
  claim every entity, own in partners {
    own.is_empty() or are_of(positions_of(result, entity), shifts, entity)
  }

  var found = Map<Size, List<Size>>()
  for at, shift in shifts {
    invariant every entity, _ in found {
      entity < partners.size and not partners[entity].is_empty()
    }

    invariant every entity, own in partners {
      own.is_empty() or are_of(positions_of(found, entity), shifts[..at], entity)
    }

    spec before = found
    for member, _ in shift.members {
      invariant every entity, _ in found {
        entity < partners.size and not partners[entity].is_empty()
      }

      invariant every entity, own in partners {
        was = positions_of(before, entity)
        is_added = shift.members.has(entity) and not _rest.has(entity) and not own.is_empty()
        positions_of(found, entity) == if is_added { was + [at] } else { was }
      }

      if not partners[member].is_empty() { found.get_or_insert(member, []).push(at) }
    }
  }

  found
}

// Returns what the shifts at these positions add to an entity's pairs with its later partners.
pub fn Totals.gains(
  edit self,
  entity: Size,
  partners: CandidateByEntity,
  positions: [Size],
  shifts: [Shift],
  holds: Holds,
) -> List<Gain> {
  proved require are_in_range(shifts, @amounts.size) and are_of(positions, shifts, entity)
  claim @amounts.size == old @amounts.size and result.all_distinct(gain => gain.partner)
  claim every gain in result { partners.get(gain.partner) == gain.candidate }
  claim every other, _ in partners {
    amount_for(result, other)
      == if other > entity { total_gain(shifts, holds, entity, other) } else { 0 }
  }

  for at, position in positions {
    invariant every amount in @amounts { -10_000 * at <= amount.units <= 10_000 * at }
    invariant every other, _ in partners {
      (@amounts.get(other)?.units else 0)
        == if other > entity {
          positions[..at].sum(done => gain_at(shifts, done, holds, entity, other))
        } else {
          0
        }
    }

    add_shift(edit @amounts, edit @touched, shifts[position], entity, partners, holds)
  }

  proof positions_are_enough(positions, shifts, holds, entity)
  spec totals = @amounts
  var gains = List<Gain>()
  for at, partner in @touched {
    invariant @amounts.size == totals.size and are_noted(@amounts, @touched[at..])
    invariant gains.all_distinct(gain => gain.partner)
    invariant every gain in gains {
      partners.get(gain.partner) == gain.candidate and @amounts.get(gain.partner) == 0
    }

    invariant every other, _ in partners {
      amount_for(gains, other) + (@amounts.get(other)?.units else 0)
        == (totals.get(other)?.units else 0)
    }

    amount = replace(edit @amounts[partner], 0)
    if amount != 0 and partners.get(partner) is some(candidate) {
      gains.push(Gain { partner, candidate, amount })
    }
  }

  @touched.clear()
  gains
}

fn add_shift(
  edit amounts: [Score],
  edit touched: List<Size>,
  shift: Shift,
  entity: Size,
  partners: CandidateByEntity,
  holds: Holds,
) {
  proved require shift.is_in_range(amounts.size) and shift.members.has(entity)
  proved require are_noted(amounts, touched)
  proved require every amount in amounts { -max_support <= amount <= max_support }
  claim are_noted(amounts, touched)
  claim every other, amount in amounts {
    gain = if other > entity { shift.gain(holds, entity, other) } else { 0 }
    amount.units == old amounts[other].units + gain
      or (amount == old amounts[other] and not partners.has(other))
  }

  // Either side can be huge. The members are quicker to go through, unless there are many more.
  is_by_members = shift.members.size <= 4 * partners.size
  others = if is_by_members { shift.members } else { partners }
  may_hold = holds.has_tallies(Side { entity, way: shift.way })
  for other, _ in others {
    invariant are_noted(amounts, touched)
    invariant every done, amount in amounts {
      is_added = done > entity and others.has(done) and not _rest.has(done)
      amount.units
        == old amounts[done].units + if is_added { shift.gain(holds, entity, done) } else { 0 }
    }

    if other <= entity or not (is_by_members or shift.members.has(other)) { continue }
    if may_hold and holds.has(entity, other, shift.way) { continue }

    if amounts[other] == 0 { touched.push(other) }
    amounts[other] += shift.change
  }
}

// What a shift adds to two entities' support, in a Score's units.
pub spec fn Shift.gain(self, holds: Holds, a: Size, b: Size) -> Int {
  if @members.has(a) and @members.has(b) and not holds.has(a, b, @way) { @change.units } else { 0 }
}

pub spec fn total_gain(shifts: [Shift], holds: Holds, a: Size, b: Size) -> Int {
  shifts.sum(shift => shift.gain(holds, a, b))
}

pub spec fn amount_for(gains: [Gain], partner: Size) -> Int {
  gains.sum(gain => if gain.partner == partner { gain.amount.units } else { 0 })
}

spec fn gain_at(shifts: [Shift], at: Size, holds: Holds, a: Size, b: Size) -> Int {
  shifts.get(at)?.gain(holds, a, b) else 0
}

pub spec fn Shift.is_in_range(self, entity_count: Int) -> Bool {
  -1 <= @change <= 1 and every member, _ in @members { member < entity_count }
}

pub spec fn are_in_range(shifts: [Shift], entity_count: Int) -> Bool {
  every shift in shifts { shift.is_in_range(entity_count) }
}

pub spec fn positions_of(by_member: Map<Size, List<Size>>, entity: Size) -> [Size] {
  by_member.get(entity) else []
}

// Whether these are the positions of the shifts that an entity is in, each once.
pub spec fn are_of(positions: [Size], shifts: [Shift], entity: Size) -> Bool {
  positions.all_distinct(at => at) and every at: Size {
    positions.has(at) == (at < shifts.size and shifts[at].members.has(entity))
  }
}

// Whether these entities include all whose amounts aren't 0.
spec fn are_noted(amounts: [Score], touched: [Size]) -> Bool {
  (every entity in touched { entity < amounts.size })
    and every entity, amount in amounts { amount == 0 or touched.has(entity) }
}

proof fn positions_are_enough(positions: [Size], shifts: [Shift], holds: Holds, entity: Size) {
  require are_of(positions, shifts, entity)
  claim every other: Size {
    positions.sum(at => gain_at(shifts, at, holds, entity, other))
      == total_gain(shifts, holds, entity, other)
  } by {
    matched_sums(
      positions,
      shifts,
      at => gain_at(shifts, at, holds, entity, other),
      shift => shift.gain(holds, entity, other),
      at => at,
    )
  }
}

pub proof fn gain_is_mutual(shifts: [Shift], holds: Holds, a: Size, b: Size) {
  claim total_gain(shifts, holds, a, b) == total_gain(shifts, holds, b, a)
}
