// Keeps the score of every pair up to date.
import ./input { Options, Score }
import ./neighbors { Neighbors, is_joined }
import ./numbered { Candidate, Numbered }
import ./pairs { Pairs, is_same_pair }
import ./partition { Partition }

pub type Scorer {
  pub readonly candidates: List<Candidate>,
  pub readonly neighbors: Neighbors,
  pub readonly pairs: Pairs,
}
  claim @pairs.partners.size == @neighbors.entity_of.size
  claim @pairs.queue.starting_scores.size == @candidates.size
  claim every at, candidate in @candidates {
    candidate.left < @neighbors.entity_of.size
      and candidate.right < @neighbors.entity_of.size
      and candidate.score == @pairs.queue.starting_scores[at]
  }
  // Each pair's candidate has a record in each of its two entities.
  claim every a: Size {
    every b: Size {
      if @pairs.candidate_of(a, b) is some(candidate) {
        candidate < @candidates.size
          and is_same_pair(a, b, @left_of(candidate), @right_of(candidate))
      }
    }
  }
  // No running support is ever out of date.
  claim @neighbors.circles.are_credited_to(@pairs)

pub fn Scorer.new(numbered: Numbered, options: Options, partition: Partition) -> Scorer {
  proved require numbered.is_in_range() and options.is_well_formed()
  proved require partition.entity_of == range_list(0, numbered.kinds.size)
  claim result.is_for(numbered, options) and result.neighbors.entity_of == partition.entity_of

  weights = numbered.relations.map(relation => options.weight_of(relation))
  starting_scores = numbered.candidates.map(candidate => candidate.score)
  var scorer = Scorer {
    candidates: numbered.candidates,
    neighbors: Neighbors(partition.entity_of, numbered.links, weights),
    pairs: Pairs(numbered.kinds.size, starting_scores, options.threshold),
  }

  for candidate in 0..numbered.candidates.size {
    invariant scorer.is_for(numbered, options) and scorer.neighbors.entity_of == partition.entity_of

    scorer.place(candidate, partition)
  }

  scorer
}

// Returns the strongest candidate that meets the threshold, and its score.
pub fn Scorer.pop_strongest(edit self) -> (Size, Score)? {
  claim @has_setup_of(old self) and identical(@neighbors, old @neighbors)
  claim if result is some((candidate, score)) {
    candidate < @candidates.size
      and score.units == @score_of(candidate)
      and score >= @pairs.queue.threshold
  }

  @pairs.pop_strongest()
}

// The partition has to show the merge already.
pub fn Scorer.absorb(edit self, kept: Size, absorbed: Size, partition: Partition) {
  proved require is_joined(@neighbors.entity_of, partition.entity_of, kept, absorbed)
  claim @has_setup_of(old self) and @neighbors.entity_of == partition.entity_of

  displaced = @pairs.remove_entity(absorbed)
  @neighbors.absorb(kept, absorbed, partition.entity_of, edit @pairs)
  for candidate in displaced {
    invariant @has_setup_of(old self) and @neighbors.entity_of == partition.entity_of

    @place(candidate, partition)
  }
}

// Puts a candidate between the entities that its records are now in.
fn Scorer.place(edit self, candidate: Size, partition: Partition) {
  proved require @neighbors.entity_of == partition.entity_of
  claim @has_setup_of(old self) and identical(@neighbors, old @neighbors)

  left = partition.entity_of[@candidates[candidate].left]
  right = partition.entity_of[@candidates[candidate].right]
  if left == right { return }

  if @pairs.has(left, right) {
    @pairs.contest(candidate, left, right)
  } else {
    support = @neighbors.shared(left, right, partition.entity_of).sum(tie => tie.support)
    @pairs.add(candidate, left, right, support)
  }
}

// How much work it is to absorb this entity.
pub fn Scorer.bulk(self, entity: Size, partition: Partition) -> Int {
  partition.bulk(entity) + @neighbors.bulk(entity) + @pairs.bulk(entity)
}

// The entities that a candidate's records are in.
pub spec fn Scorer.left_of(self, candidate: Size) -> Size {
  @neighbors.entity_of.get(@candidates.get(candidate)?.left else 0) else 0
}

pub spec fn Scorer.right_of(self, candidate: Size) -> Size {
  @neighbors.entity_of.get(@candidates.get(candidate)?.right else 0) else 0
}

// This is in a Score's units.
pub spec fn Scorer.score_of(self, candidate: Size) -> Int {
  (@candidates.get(candidate)?.score.units else 0)
    + @neighbors.circles.support_between(@left_of(candidate), @right_of(candidate))
}

pub spec fn Scorer.is_for(self, numbered: Numbered, options: Options) -> Bool {
  @candidates == numbered.candidates
    and @neighbors.links == numbered.links
    and numbered.has_weights(@neighbors.circles.weights, options)
    and @pairs.queue.threshold == options.threshold
}

pub spec fn Scorer.has_setup_of(self, before: Scorer) -> Bool {
  @candidates == before.candidates
    and @neighbors.links == before.neighbors.links
    and @neighbors.circles.weights == before.neighbors.circles.weights
    and @pairs.queue.threshold == before.pairs.queue.threshold
}
