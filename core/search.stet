// Merges the strongest pair, again and again, until none qualifies.
import ./account { Merge }
import ./audit { adds_up, adds_up_to, is_sound_account, one_more_merge, one_more_sound_merge }
import ./evidence
import ./history { History }
import ./input { Catalog, Options }
import ./mirror { following_mirrors, record_is_in }
import ./neighbors { Neighbors, is_joined }
import ./numbered { Candidate, Numbered }
import ./pairs { Pairs, is_same_pair }
import ./partition { Partition }
import ./scoring { Stage }

pub data Outcome { partition: Partition, merges: List<Merge> }

pub fn run(catalog: Catalog, numbered: Numbered, options: Options) -> Outcome {
  proved require numbered.stands_for(catalog) and options.is_well_formed()
  claim result.partition.kinds == numbered.kinds and result.partition.distinct == numbered.distinct
  claim adds_up_to(result.merges, numbered.ids, result.partition.entity_of)
  claim is_sound_account(result.merges, catalog, options)

  var partition = Partition(numbered.kinds, numbered.distinct), merges = List<Merge>()
  var scorer = Scorer(numbered, options, partition), history = History(numbered.kinds.size)
  while scorer.pairs.pop_strongest() is some((candidate, score)) {
    invariant partition.kinds == numbered.kinds and partition.distinct == numbered.distinct
    invariant adds_up_to(merges, numbered.ids, partition.entity_of)
    invariant is_sound_account(merges, catalog, options)
    invariant scorer.neighbors.entity_of == partition.entity_of
    invariant scorer.neighbors.links == numbered.links and scorer.has_pairs_in_place()
    invariant numbered.has_weights(scorer.neighbors.circles.weights, options)

    left = partition.entity_of[numbered.candidates[candidate].left]
    right = partition.entity_of[numbered.candidates[candidate].right]

    // Moving the smaller entity keeps any one thing from being moved more than a few dozen times.
    is_left_larger = scorer.bulk(left, partition) >= scorer.bulk(right, partition)
    (kept, absorbed) = if is_left_larger { (left, right) } else { (right, left) }
    if not partition.can_join(kept, absorbed) { continue }

    ties = scorer.neighbors.shared(left, right, partition.entity_of)
    merge = Merge {
      index: merges.size,
      candidate: catalog.candidates[candidate],
      evidence: evidence.from_ties(ties, catalog, numbered, history),
      score,
    }

    if not adds_up(merge, options) { panic("a queued score is what its evidence adds up to") }

    proof {
      stage = Stage { catalog, options, merges }
      following_mirrors(scorer.neighbors, numbered, stage)
      record_is_in(
        scorer.neighbors,
        numbered,
        stage,
        merge.candidate.left,
        numbered.candidates[candidate].left,
      )
      record_is_in(
        scorer.neighbors,
        numbered,
        stage,
        merge.candidate.right,
        numbered.candidates[candidate].right,
      )
      evidence.ties_are_true(
        scorer.neighbors, stage, merge.candidate, left, right, ties, merge.evidence,
      )
    }

    spec before = partition.entity_of
    spec earlier = merges
    spec made = merge
    history.add(kept, absorbed, merges.size)
    merges.push(merge)
    partition.join(kept, absorbed)
    scorer.absorb(kept, absorbed, partition)
    proof one_more_merge(earlier, made, numbered.ids, before, partition.entity_of, kept, absorbed)
    proof one_more_sound_merge(earlier, made, catalog, options)
  }

  Outcome { partition, merges }
}

// Keeps the score of every pair up to date.
type Scorer { candidates: List<Candidate>, neighbors: Neighbors, pairs: Pairs }

fn Scorer.new(numbered: Numbered, options: Options, partition: Partition) -> Scorer {
  proved require numbered.is_in_range() and options.is_well_formed()
  proved require partition.entity_of == range_list(0, numbered.kinds.size)
  claim result.neighbors.entity_of == partition.entity_of
  claim result.neighbors.links == numbered.links and result.has_pairs_in_place()
  claim numbered.has_weights(result.neighbors.circles.weights, options)

  record_count = numbered.kinds.size
  weights = numbered.relations.map(relation => options.weight_of(relation))
  starting_scores = numbered.candidates.map(candidate => candidate.score)
  var scorer = Scorer {
    candidates: numbered.candidates,
    neighbors: Neighbors(partition.entity_of, numbered.links, weights),
    pairs: Pairs(record_count, starting_scores, options.threshold),
  }

  spec neighbors = scorer.neighbors
  for candidate in 0..numbered.candidates.size {
    invariant identical(scorer.neighbors, neighbors) and scorer.has_pairs_in_place()

    scorer.place(candidate, partition)
  }

  scorer
}

// The partition has to show the merge already.
fn Scorer.absorb(edit self, kept: Size, absorbed: Size, partition: Partition) {
  proved require is_joined(@neighbors.entity_of, partition.entity_of, kept, absorbed)
  proved require @has_pairs_in_place()
  claim @neighbors.entity_of == partition.entity_of and @has_pairs_in_place()

  displaced = @pairs.remove_entity(absorbed)
  @neighbors.absorb(kept, absorbed, partition.entity_of, edit @pairs)
  spec neighbors = @neighbors
  for candidate in displaced {
    invariant identical(@neighbors, neighbors) and @has_pairs_in_place()

    @place(candidate, partition)
  }
}

// Puts a candidate between the entities that its records are now in.
fn Scorer.place(edit self, candidate: Size, partition: Partition) {
  proved require @neighbors.entity_of == partition.entity_of and @has_pairs_in_place()
  claim identical(@neighbors, old @neighbors) and @has_pairs_in_place()

  left = partition.entity_of[@candidates[candidate].left]
  right = partition.entity_of[@candidates[candidate].right]
  if left == right { return }

  if @pairs.has(left, right) {
    @pairs.contest(candidate, left, right)
  } else {
    support = @neighbors.shared(left, right, partition.entity_of).sum(tie => tie.support)
    @pairs.add(candidate, left, right, support)
  }
}

fn Scorer.bulk(self, entity: Size, partition: Partition) -> Int {
  partition.bulk(entity) + @neighbors.bulk(entity) + @pairs.bulk(entity)
}

// Each pair's candidate has a record in each of its two entities.
spec fn Scorer.has_pairs_in_place(self) -> Bool {
  every a: Size {
    every b: Size {
      if @pairs.candidate_of(a, b) is some(candidate) { @lies_between(candidate, a, b) }
    }
  }
}

spec fn Scorer.lies_between(self, candidate: Size, a: Size, b: Size) -> Bool {
  @candidates.get(candidate) is some(ends)
    and @neighbors.entity_of.get(ends.left) is some(left)
    and @neighbors.entity_of.get(ends.right) is some(right)
    and is_same_pair(a, b, left, right)
}
