// Keeps a running score for every pair. That's its true score, or more if it falls short in a way
// that isn't held yet.
//
// A pair is scored from its links at three times:
// - When two entities become a pair, to find its running score (placing.stet). From then on each
//   merge adds its changes to that score (circles.stet).
// - When the pair is about to merge, to judge its overlaps and list its evidence (`judge_overlap`).
// - In the review, which finds a true score for each pair that's left (review.stet).

part placing

import ./circles { support_is_mutual }
import ./holds { Way }
import ./input { Options, Score }
import ./neighbors { Neighbors, filed, is_joined, ties_with, total_support }
import ./numbered { Candidate, CandidateByEntity, Numbered }
import ./pairs { Pairs, is_same_pair }
import ./partition { Partition }

pub type Scorer {
  pub readonly candidates: List<Candidate>,
  pub readonly neighbors: Neighbors,
  pub readonly pairs: Pairs,
}
  claim @pairs.partners.size == @neighbors.entity_of.size
  claim @pairs.queue.starting_scores.size == @candidates.size
  claim every at, candidate in @candidates {
    candidate.left < @neighbors.entity_of.size
      and candidate.right < @neighbors.entity_of.size
      and candidate.score == @pairs.queue.starting_scores[at]
  }
  // Each pair's candidate has a record in each of its two entities.
  claim every a: Size {
    every b: Size {
      if @pairs.candidate_of(a, b) is some(candidate) {
        candidate < @candidates.size
          and is_same_pair(a, b, @left_of(candidate), @right_of(candidate))
      }
    }
  }
  // No running support is ever out of date.
  claim @neighbors.circles.are_credited_to(@pairs)

pub fn Scorer.new(numbered: Numbered, options: Options, partition: Partition) -> Scorer {
  proved require numbered.is_in_range() and options.is_well_formed()
  proved require partition.entity_of.size == numbered.kinds.size
  claim result.is_for(numbered, options) and result.neighbors.entity_of == partition.entity_of
  claim result.represents_all()
  claim every a: Size {
    every b: Size { not result.pairs.is_closed(a, b) }
  }

  weights = numbered.relations.map(relation => options.weight_of(relation))
  starting_scores = numbered.candidates.map(candidate => candidate.score)
  var scorer = Scorer {
    candidates: numbered.candidates,
    neighbors: Neighbors(partition.entity_of, numbered.links, weights, options.min_overlap),
    pairs: Pairs(numbered.kinds.size, starting_scores, options.threshold),
  }

  scorer.place_all(partition)
  scorer
}

// Returns the strongest open candidate that meets the threshold, going by running scores, and its
// score. That closes its pair.
pub fn Scorer.pop_strongest(edit self) -> (Size, Score)? {
  spec before = old self
  proved require @represents_all()
  claim @has_setup_of(before) and identical(@neighbors, before.neighbors) and @represents_all()
  claim if result is some((candidate, _)) {
    (left, right) = (@left_of(candidate), @right_of(candidate))
    @pairs.is_closed(left, right)
      and @pairs.queue.backlog() + @neighbors.circles.support_between(left, right)
        < before.pairs.queue.backlog()
  }

  claim match result {
    some((candidate, score)) => before.is_strongest(candidate)
      and score.units == before.score_of(candidate)
      and score >= @pairs.queue.threshold
    none => every candidate in 0..@candidates.size {
      not before.is_open(candidate) or before.score_of(candidate) < @pairs.queue.threshold.units
    }
  }

  claim every a: Size {
    every b: Size {
      if @pairs.is_closed(a, b) and not before.pairs.is_closed(a, b) {
        result is some((candidate, _))
          and is_same_pair(a, b, @left_of(candidate), @right_of(candidate))
      }
    }
  }

  prove every candidate in 0..@candidates.size {
    if @is_open(candidate) {
      @pairs.candidate_of(@left_of(candidate), @right_of(candidate)) is some(best)
        and @pairs.is_as_good(best, candidate)
        and @pairs.queue.supports[best] is not none
        and @pairs.queue.score_of(best) - @candidates[best].score.units
          == @score_of(candidate) - @candidates[candidate].score.units
    }
  }

  prove every candidate, support in @pairs.queue.supports {
    support is none
      or (@is_open(candidate) and @pairs.queue.score_of(candidate) == @score_of(candidate))
  }

  @pairs.pop_strongest()
}

// Queues a pair again that has just been taken with this support, less what it had from any of
// these ways in which it falls short.
pub fn Scorer.put_back(edit self, left: Size, right: Size, support: Score, ways: Set<Way>) {
  proved require @pairs.is_closed(left, right)
  proved require support.units == @neighbors.circles.support_between(left, right)
  proved require any way in ways { @neighbors.circles.overrates(left, right, way) }
  claim @has_setup_of(old self) and @neighbors.entity_of == old @neighbors.entity_of
  claim if (old self).represents_all() { @represents_all() }
  claim @pairs.queue.backlog() <= (old @pairs).queue.backlog() + support.units
  claim every a: Size {
    every b: Size {
      if @pairs.is_closed(a, b) {
        (old @pairs).is_closed(a, b) and not is_same_pair(a, b, left, right)
      }
    }
  }

  left_over = @neighbors.hold_short_ways(left, right, ways, support)
  proof support_is_mutual(@neighbors.circles, left, right)
  @pairs.reopen(left, right, left_over)
  prove @pairs.support_of(right, left) == left_over
}

// The partition has to show the merge already.
pub fn Scorer.absorb(edit self, kept: Size, absorbed: Size, partition: Partition) {
  proved require is_joined(@neighbors.entity_of, partition.entity_of, kept, absorbed)
  proved require @represents_all()
  claim @has_setup_of(old self) and @neighbors.entity_of == partition.entity_of
  claim @represents_all() and @closes_nothing(old self, absorbed)

  displaced = @pairs.remove_entity(absorbed)
  @neighbors.absorb(kept, absorbed, partition.entity_of, edit @pairs)

  // A candidate whose pair was removed is no better than the one that stood for that pair.
  prove @represents_all_but(displaced) by {
    prove every other in 0..@candidates.size {
      best = (old @pairs).candidate_of((old self).left_of(other), (old self).right_of(other))
      @represents(other)
        or (best is some(candidate)
          and displaced.has(candidate)
          and @pairs.is_as_good(candidate, other)
          and is_same_pair(
            @left_of(candidate),
            @right_of(candidate),
            @left_of(other),
            @right_of(other),
          ))
    }
  }

  @place_displaced(kept, displaced, partition)
}

// How much work it is to absorb this entity.
pub fn Scorer.bulk(self, entity: Size, partition: Partition) -> Int {
  proved require @neighbors.entity_of == partition.entity_of and entity < partition.entity_of.size

  partition.bulk(entity) + @neighbors.bulk(entity) + @pairs.bulk(entity)
}

// The entities that a candidate's records are in.
pub spec fn Scorer.left_of(self, candidate: Size) -> Size {
  @neighbors.entity_of.get(@candidates.get(candidate)?.left else 0) else 0
}

pub spec fn Scorer.right_of(self, candidate: Size) -> Size {
  @neighbors.entity_of.get(@candidates.get(candidate)?.right else 0) else 0
}

// The running score, in a Score's units.
pub spec fn Scorer.score_of(self, candidate: Size) -> Int {
  (@candidates.get(candidate)?.score.units else 0)
    + @neighbors.circles.support_between(@left_of(candidate), @right_of(candidate))
}

// Whether a candidate is within one entity, or its pair goes by one that's at least as good.
pub spec fn Scorer.represents(self, candidate: Size) -> Bool {
  (left, right) = (@left_of(candidate), @right_of(candidate))
  left == right
    or (@pairs.candidate_of(left, right) is some(best) and @pairs.is_as_good(best, candidate))
}

pub spec fn Scorer.represents_all(self) -> Bool {
  every candidate in 0..@candidates.size { @represents(candidate) }
}

pub spec fn Scorer.is_open(self, candidate: Size) -> Bool {
  (left, right) = (@left_of(candidate), @right_of(candidate))
  candidate < @candidates.size and left != right and not @pairs.is_closed(left, right)
}

pub spec fn Scorer.is_strongest(self, candidate: Size) -> Bool {
  @is_open(candidate) and every other in 0..@candidates.size {
    if @is_open(other) {
      @score_of(other) < @score_of(candidate)
        or (@score_of(other) == @score_of(candidate) and other >= candidate)
    }
  }
}

// Each closed pair was closed before, and isn't one of the absorbed entity's.
pub spec fn Scorer.closes_nothing(self, before: Scorer, absorbed: Size) -> Bool {
  every a: Size {
    every b: Size {
      if @pairs.is_closed(a, b) {
        a != absorbed and b != absorbed and before.pairs.is_closed(a, b)
      }
    }
  }
}

pub spec fn Scorer.is_for(self, numbered: Numbered, options: Options) -> Bool {
  @candidates == numbered.candidates
    and @neighbors.links == numbered.links
    and numbered.has_weights(@neighbors.circles.weights, options)
    and @neighbors.circles.min_overlap == options.min_overlap
    and @pairs.queue.threshold == options.threshold
}

pub spec fn Scorer.has_setup_of(self, before: Scorer) -> Bool {
  @candidates == before.candidates
    and @neighbors.links == before.neighbors.links
    and @neighbors.circles.has_setup_of(before.neighbors.circles)
    and @pairs.queue.threshold == before.pairs.queue.threshold
}
