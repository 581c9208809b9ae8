// Keeps the candidates that meet the threshold in order of strength, as their support changes.
import ./input { Score }
import ./tournament { Rank, Tournament }

// No support comes near this, which keeps every sum far from overflow. It's 2^48 whole weights.
pub const max_support: Score = 281_474_976_710_656

pub type Queue {
  pub readonly threshold: Score,
  pub readonly starting_scores: List<Score>,
  // What links add to each candidate's score. It's none unless the candidate stands for a pair that
  // may yet merge.
  pub readonly supports: List<Score?>,
  ranks: Tournament,
}
  claim @supports.size == @starting_scores.size and @ranks.size == @supports.size
  claim every score in @starting_scores { 0 <= score <= 1 }
  claim every support in @supports { is_in_bounds(support) }
  // It ranks exactly the candidates that meet the threshold, by their present scores.
  claim every candidate, support in @supports {
    @ranks.rank_at(candidate) == rank(candidate, @starting_scores[candidate], support, @threshold)
  }

pub fn Queue.new(take starting_scores: List<Score>, threshold: Score) -> Queue {
  proved require every score in starting_scores { 0 <= score <= 1 }
  claim result.starting_scores == starting_scores and result.threshold == threshold
  claim every support in result.supports { support is none }

  supports = List<Score?>.filled(starting_scores.size, none)
  ranks = Tournament(supports.size)
  Queue { threshold, starting_scores, supports, ranks }
}

pub fn Queue.set_support(edit self, candidate: Size, support: Score?) {
  proved require candidate < @supports.size and is_in_bounds(support)
  claim @threshold == old @threshold and @starting_scores == old @starting_scores
  claim @supports == (old @supports).with_item_at(candidate, support)

  start = @starting_scores[candidate]
  before = rank(candidate, start, @supports[candidate], @threshold)
  after = rank(candidate, start, support, @threshold)
  @supports[candidate] = support
  if after != before { @ranks.set(candidate, after) }
}

// Returns the strongest candidate that meets the threshold, and its score, and drops its support.
pub fn Queue.pop_strongest(edit self) -> (Size, Score)? {
  spec before = old self
  claim @threshold == before.threshold and @starting_scores == before.starting_scores
  claim match result {
    some((candidate, score)) => before.is_strongest(candidate)
      and score.units == before.score_of(candidate)
      and @supports == before.supports.with_item_at(candidate, none)
    none => @supports == before.supports
      and every other in 0..@supports.size { not before.qualifies(other) }
  }

  (negated_score, candidate) = try @ranks.least()
  @set_support(candidate, none)
  (candidate, Score.units(-negated_score))
}

// The least rank is the strongest: the highest score, and then the earliest candidate.
fn rank(candidate: Size, start: Score, support: Score?, threshold: Score) -> Rank? {
  proved require 0 <= start <= 1 and is_in_bounds(support)

  score = start + try support
  if score >= threshold { (-score.units, candidate) } else { none }
}

pub spec fn is_in_bounds(support: Score?) -> Bool {
  if support is some(amount) { 0 <= amount <= max_support }
}

// This is in a Score's units.
pub spec fn Queue.score_of(self, candidate: Int) -> Int {
  (@starting_scores.get(candidate)?.units else 0)
    + ((@supports.get(candidate) else none)?.units else 0)
}

// This falls whenever a candidate is taken from the queue, even if it's put back with less support.
pub spec fn Queue.backlog(self) -> Int {
  claim result >= 0

  @supports.sum(support => if support is some(amount) { amount.units + 1 } else { 0 })
}

pub spec fn Queue.qualifies(self, candidate: Int) -> Bool {
  0 <= candidate < @supports.size
    and @supports[candidate] is not none
    and @score_of(candidate) >= @threshold.units
}

pub spec fn Queue.is_strongest(self, candidate: Size) -> Bool {
  @qualifies(candidate) and every other in 0..@supports.size {
    if @qualifies(other) {
      @score_of(other) < @score_of(candidate)
        or (@score_of(other) == @score_of(candidate) and other >= candidate)
    }
  }
}
