// The pairs of entities that might merge.
//
// Several candidates can come to lie between the same two entities. The best of them then stands
// for the pair, and the pair goes by that candidate's number.
import ./holds { Holds, Way }
import ./input { Score }
import ./numbered { CandidateByEntity, LinkByEntity }
import ./queue { Queue, is_in_bounds, max_support }
import ./shifts {
  Gain, Shift, Totals, amount_for, are_in_range, are_of, by_member, gain_is_mutual, total_gain,
}

pub type Pairs {
  // For each entity, the entities that it's paired with, and the candidate for each.
  pub readonly partners: List<CandidateByEntity>,
  pub readonly queue: Queue,
  // The two entities that each candidate was last put between.
  pub readonly ends: ProofOnly<List<(Size, Size)>>,
  totals: Totals,
}
  claim @ends.size == @queue.supports.size and @totals.amounts.size == @partners.size
  // Both entities know of their pair, and no candidate stands for two.
  claim every a: Size {
    every b: Size {
      if @candidate_of(a, b) is some(candidate) {
        a != b
          and @candidate_of(b, a) == candidate
          and @ends.get(candidate) is some((left, right))
          and is_same_pair(a, b, left, right)
      }
    }
  }
  claim every candidate, support in @queue.supports {
    support is none or @candidate_of(@ends[candidate].0, @ends[candidate].1) == candidate
  }

pub fn Pairs.new(record_count: Size, take starting_scores: List<Score>, threshold: Score) -> Pairs {
  proved require every score in starting_scores { 0 <= score <= 1 }
  claim result.partners.size == record_count
  claim result.queue.starting_scores == starting_scores and result.queue.threshold == threshold
  claim every a: Size {
    every b: Size { result.candidate_of(a, b) is none }
  }

  Pairs {
    partners: List.filled(record_count, CandidateByEntity()),
    ends: proof_only(starting_scores.map(_ => (Size(0), Size(0)))),
    queue: Queue(starting_scores, threshold),
    totals: Totals(record_count),
  }
}

pub fn Pairs.has(self, left: Size, right: Size) -> Bool {
  proved require left < @partners.size
  claim result == (@candidate_of(left, right) is not none)

  @partners[left].has(right)
}

// Makes a pair of two entities that weren't one.
pub fn Pairs.add(edit self, candidate: Size, left: Size, right: Size, support: Score) {
  proved require left < @partners.size and right < @partners.size
  proved require candidate < @queue.supports.size and is_in_bounds(support)
  proved require left != right and @candidate_of(left, right) is none
  proved require @is_only_between(candidate, left, right)
  claim @differs_only_at(old self, left, right)
  claim @candidate_of(left, right) == candidate and @support_of(left, right) == support

  @queue.set_support(candidate, support)
  @partners[left][right] = candidate
  @partners[right][left] = candidate
  @ends = proof_only(@ends.with_item_at(candidate, (left, right)))
}

// The higher score wins, and the earlier candidate wins a tie.
pub fn beats(candidate: Size, score: Score, rival: Size, rival_score: Score) -> Bool {
  score > rival_score or (score == rival_score and candidate < rival)
}

// Lets a candidate stand for a pair, if it's better than the one that does.
pub fn Pairs.contest(edit self, candidate: Size, left: Size, right: Size) {
  proved require candidate < @queue.supports.size and @candidate_of(left, right) is not none
  proved require @is_only_between(candidate, left, right)
  claim @differs_only_at(old self, left, right)
  claim @support_of(left, right) == (old self).support_of(left, right)
  claim (old self).candidate_of(left, right) is some(rival)
    and @candidate_of(left, right) == if @is_as_good(rival, candidate) { rival } else { candidate }

  rival = @partners[left][right]
  starts = @queue.starting_scores
  if not beats(candidate, starts[candidate], rival, starts[rival]) { return }

  @queue.set_support(candidate, @queue.supports[rival])
  @queue.set_support(rival, none)
  @partners[left][right] = candidate
  @partners[right][left] = candidate
  @ends = proof_only(@ends.with_item_at(candidate, (left, right)))
}

// Removes all of an entity's pairs, and returns their candidates.
pub fn Pairs.remove_entity(edit self, entity: Size) -> List<Size> {
  spec before = old self
  proved require entity < @partners.size
  claim @has_setup_of(before)
  claim every a: Size {
    every b: Size {
      if a == entity or b == entity {
        @candidate_of(a, b) is none
      } else {
        @agrees_at(before, a, b)
      }
    }
  }

  claim every partner: Size {
    if before.candidate_of(entity, partner) is some(candidate) { result.has(candidate) }
  }

  claim every candidate in result { candidate < @queue.supports.size }

  removed = replace(edit @partners[entity], Map())
  for partner, candidate in removed {
    invariant @has_setup_of(before) and @ends == before.ends
    invariant every a: Size {
      every b: Size {
        @candidate_of(a, b)
          == if a == entity or (b == entity and not _rest.has(a)) {
            none
          } else {
            before.candidate_of(a, b)
          }
      }
    }

    invariant every other, (left, right) in @ends {
      is_dropped =
        (left == entity and not _rest.has(right)) or (right == entity and not _rest.has(left))
      @queue.supports[other] == if is_dropped { none } else { before.queue.supports[other] }
    }

    @partners[partner].swap_remove(entity)
    @queue.set_support(candidate, none)
  }

  removed.values()
}

// Queues a pair again that was taken from the queue.
pub fn Pairs.reopen(edit self, left: Size, right: Size, support: Score) {
  proved require @is_closed(left, right) and is_in_bounds(support)
  claim @differs_only_at(old self, left, right) and identical(@partners, old @partners)
  claim @support_of(left, right) == support
  claim @queue.backlog() == (old @queue).backlog() + support.units + 1

  @queue.set_support(@partners[left][right], support)
}

// Changes the support of two entities, if they're a pair.
pub fn Pairs.credit_one(edit self, left: Size, right: Size, change: Score) {
  proved require @can_gain(left, right, change.units)
  claim @has_pairs_of(old self)
  claim every a: Size {
    every b: Size {
      @has_gained(old self, a, b, if is_same_pair(a, b, left, right) { change.units } else { 0 })
    }
  }

  if @partners.get(left)?.get(right) is some(candidate) { @add_support([candidate], change) }
}

// Changes the support of each pair between an entity and one of the others, unless the way that it
// comes from is held for that pair.
pub fn Pairs.credit(
  edit self,
  entity: Size,
  others: LinkByEntity,
  change: Score,
  way: Way,
  holds: Holds,
) {
  proved require entity < @partners.size
  proved require every other, _ in others {
    holds.has(entity, other, way) or @can_gain(entity, other, change.units)
  }

  claim @has_pairs_of(old self)
  claim every a: Size {
    every b: Size {
      is_changed = not holds.has(a, b, way)
        and ((a == entity and others.has(b)) or (b == entity and others.has(a)))
      @has_gained(old self, a, b, if is_changed { change.units } else { 0 })
    }
  }

  if change == 0 { return }

  @add_support(@pairs_with(entity, others, way, holds), change)
}

// Changes the support of each pair that lies among a shift's members, with the same exception.
pub fn Pairs.credit_all(edit self, shifts: [Shift], holds: Holds) {
  proved require are_in_range(shifts, @partners.size)
  proved require every a: Size {
    every b: Size { @can_gain(a, b, total_gain(shifts, holds, a, b)) }
  }

  claim @has_pairs_of(old self)
  claim every a: Size {
    every b: Size { @has_gained(old self, a, b, total_gain(shifts, holds, a, b)) }
  }

  found = by_member(shifts, @partners)
  prove every a: Size {
    every b: Size {
      if @candidate_of(a, b) is not none and not found.has(min(a, b)) {
        total_gain(shifts, holds, a, b) == 0
      }
    }
  }

  for entity, positions in found {
    invariant @has_pairs_of(old self)
    invariant every a: Size {
      every b: Size {
        is_done = not _rest.has(min(a, b))
        @has_gained(old self, a, b, if is_done { total_gain(shifts, holds, a, b) } else { 0 })
      }
    }

    gains = @totals.gains(entity, @partners[entity], positions, shifts, holds)
    prove every a: Size {
      every b: Size {
        if @candidate_of(a, b) is not none {
          gain_between(entity, gains, a, b)
            == if min(a, b) == entity { total_gain(shifts, holds, a, b) } else { 0 }
        }
      }
    } by {
      gain_is_mutual(shifts, holds, a, b)
    }

    @credit_each(entity, gains)
  }
}

// Changes the support of an entity's pair with each of these partners, by its own amount.
fn Pairs.credit_each(edit self, entity: Size, gains: [Gain]) {
  proved require gains.all_distinct(gain => gain.partner)
  proved require every gain in gains {
    @candidate_of(entity, gain.partner) == gain.candidate
      and @can_gain(entity, gain.partner, amount_for(gains, gain.partner))
  }

  claim @has_pairs_of(old self)
  claim every a: Size {
    every b: Size {
      @has_gained(old self, a, b, gain_between(entity, gains, a, b))
    }
  }

  for at, gain in gains {
    invariant @has_pairs_of(old self)
    invariant every a: Size {
      every b: Size {
        @has_gained(old self, a, b, gain_between(entity, gains[..at], a, b))
      }
    }

    prove amount_for(gains[..at], gain.partner) == 0
    prove amount_for(gains[at + 1..], gain.partner) == 0
    prove amount_for(gains, gain.partner) == gain.amount.units
    @add_support([gain.candidate], gain.amount)
  }
}

// Returns the strongest candidate that meets the threshold, and its score. The pair stays on record
// and isn't queued again, so one that has to be refused doesn't come back with each new link.
pub fn Pairs.pop_strongest(edit self) -> (Size, Score)? { @queue.pop_strongest() }

// How much work it is to absorb this entity.
pub fn Pairs.bulk(self, entity: Size) -> Size {
  proved require entity < @partners.size

  @partners[entity].size
}

// Returns the candidates that pair an entity with one of the others, where the way isn't held.
// Either side can be huge, so it goes through the smaller.
fn Pairs.pairs_with(
  self,
  entity: Size,
  others: LinkByEntity,
  way: Way,
  holds: Holds,
) -> List<Size> {
  proved require entity < @partners.size
  claim result.all_distinct(candidate => candidate)
  claim every candidate in result { candidate < @queue.supports.size }
  claim every a: Size {
    every b: Size {
      if @candidate_of(a, b) is some(candidate) {
        result.has(candidate)
          == (not holds.has(a, b, way)
            and ((a == entity and others.has(b)) or (b == entity and others.has(a))))
      }
    }
  }

  partners = @partners[entity]
  fewer = if partners.size <= others.size { partners } else { others }
  var found = List<Size>()
  for other, _ in fewer {
    invariant found.all_distinct(candidate => candidate)
    invariant every candidate in found { candidate < @queue.supports.size }
    invariant every a: Size {
      every b: Size {
        if @candidate_of(a, b) is some(candidate) {
          found.has(candidate)
            == (not holds.has(a, b, way)
              and ((a == entity and others.has(b) and not _rest.has(b))
                or (b == entity and others.has(a) and not _rest.has(a))))
        }
      }
    }

    if others.has(other)
        and partners.get(other) is some(candidate)
        and not holds.has(entity, other, way) {
      found.push(candidate)
    }
  }

  found
}

fn Pairs.add_support(edit self, candidates: [Size], change: Score) {
  proved require candidates.all_distinct(candidate => candidate)
  proved require every candidate in candidates {
    candidate < @queue.supports.size and has_room(@queue.supports[candidate], change.units)
  }

  claim @has_pairs_of(old self)
  claim every a: Size {
    every b: Size {
      is_changed = @candidate_of(a, b) is some(candidate) and candidates.has(candidate)
      @has_gained(old self, a, b, if is_changed { change.units } else { 0 })
    }
  }

  for at, candidate in candidates {
    invariant every other, support in old @queue.supports {
      is_gain(
        support,
        @queue.supports[other],
        if candidates[..at].has(other) { change.units } else { 0 },
      )
    }

    if @queue.supports[candidate] is some(support) {
      @queue.set_support(candidate, support + change)
    }
  }
}

// These describe the pairs by their entities.

pub spec fn Pairs.candidate_of(self, a: Size, b: Size) -> Size? {
  if @partners.get(a) is some(partners) { partners.get(b) } else { none }
}

// It's none unless the two are a pair that may yet merge.
pub spec fn Pairs.support_of(self, a: Size, b: Size) -> Score? {
  if @candidate_of(a, b) is some(candidate) and candidate < @queue.supports.size {
    @queue.supports[candidate]
  } else {
    none
  }
}

// Whether the two are a pair that has been taken from the queue.
pub spec fn Pairs.is_closed(self, a: Size, b: Size) -> Bool {
  @candidate_of(a, b) is not none and @support_of(a, b) is none
}

// Whether a candidate starts higher than another, or as high and no later.
pub spec fn Pairs.is_as_good(self, candidate: Size, other: Size) -> Bool {
  @queue.starting_scores.get(candidate) is some(score)
    and @queue.starting_scores.get(other) is some(other_score)
    and (score > other_score or (score == other_score and candidate <= other))
}

pub spec fn is_same_pair(a: Size, b: Size, left: Size, right: Size) -> Bool {
  (a == left and b == right) or (a == right and b == left)
}

pub spec fn Pairs.is_only_between(self, candidate: Size, left: Size, right: Size) -> Bool {
  every a: Size {
    every b: Size {
      @candidate_of(a, b) != candidate or is_same_pair(a, b, left, right)
    }
  }
}

// Gains are in a Score's units here.
pub spec fn Pairs.can_gain(self, a: Size, b: Size, gain: Int) -> Bool {
  has_room(@support_of(a, b), gain)
}

spec fn has_room(support: Score?, gain: Int) -> Bool {
  if support is some(amount) { 0 <= amount.units + gain <= max_support.units }
}

spec fn gain_between(entity: Size, gains: [Gain], a: Size, b: Size) -> Int {
  if a != entity and b != entity { return 0 }
  amount_for(gains, if a == entity { b } else { a })
}

// These compare the pairs with what they were before a change.

pub spec fn Pairs.has_setup_of(self, before: Pairs) -> Bool {
  @partners.size == before.partners.size
    and @queue.threshold == before.queue.threshold
    and @queue.starting_scores == before.queue.starting_scores
}

pub spec fn Pairs.has_pairs_of(self, before: Pairs) -> Bool {
  @has_setup_of(before)
    and identical(@partners, before.partners)
    and @ends == before.ends
    and every at, support in @queue.supports {
      (support is none) == (before.queue.supports[at] is none)
    }
}

pub spec fn Pairs.agrees_at(self, before: Pairs, a: Size, b: Size) -> Bool {
  @candidate_of(a, b) == before.candidate_of(a, b) and @support_of(a, b) == before.support_of(a, b)
}

pub spec fn Pairs.differs_only_at(self, before: Pairs, left: Size, right: Size) -> Bool {
  @has_setup_of(before) and every a: Size {
    every b: Size { is_same_pair(a, b, left, right) or @agrees_at(before, a, b) }
  }
}

pub spec fn Pairs.has_gained(self, before: Pairs, a: Size, b: Size, gain: Int) -> Bool {
  is_gain(before.support_of(a, b), @support_of(a, b), gain)
}

pub spec fn is_gain(before: Score?, after: Score?, gain: Int) -> Bool {
  if before is some(support) {
    after is some(now) and now.units == support.units + gain
  } else {
    after is none
  }
}
