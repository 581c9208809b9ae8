// Proves that what the scorer and the partition say about each candidate is what score_rules.stet
// does.
import ./account_rules { adds_up_to }
import ./circles { holds_fall_short }
import ./input { Pair }
import ./neighbors_proofs { following_mirrors, follows, is_in, mirrors, whole_support }
import ./numbered { Numbered }
import ./partition { Partition }
import ./score_rules { Stage }
import ./scorer { Scorer }

// What the search keeps true between merges.
pub spec fn is_in_step(
  scorer: Scorer,
  partition: Partition,
  numbered: Numbered,
  stage: Stage,
) -> Bool {
  follows(scorer.neighbors, numbered, stage)
    and scorer.is_for(numbered, stage.options)
    and scorer.neighbors.entity_of == partition.entity_of
    and partition.kinds == numbered.kinds
    and partition.distinct == numbered.distinct
}

// Only a pair that can never merge has been given up on.
pub spec fn closes_only_clashes(scorer: Scorer, partition: Partition) -> Bool {
  every a: Size {
    every b: Size {
      if scorer.pairs.is_closed(a, b) { partition.clashes(a, b) }
    }
  }
}

pub proof fn one_candidate(
  scorer: Scorer,
  partition: Partition,
  numbered: Numbered,
  stage: Stage,
  at: Size,
) {
  spec candidate = stage.catalog.candidates[at]
  spec left = scorer.left_of(at)
  spec right = scorer.right_of(at)

  require is_in_step(scorer, partition, numbered, stage), at < stage.catalog.candidates.size

  claim mirrors(scorer.neighbors, stage)
  claim is_in(scorer.neighbors, stage, candidate.left, left)
  claim is_in(scorer.neighbors, stage, candidate.right, right)
  claim stage.score_of(candidate)
    == candidate.score.units + scorer.neighbors.circles.true_support(left, right)
  claim stage.score_of(candidate) <= scorer.score_of(at)
  claim stage.may_merge(candidate) == (left != right and not partition.clashes(left, right))

  ends = numbered.candidates[at]
  following_mirrors(scorer.neighbors, numbered, stage)
  whole_support(scorer.neighbors, stage, candidate, left, right)
  holds_fall_short(scorer.neighbors.circles, left, right)
  same_clashes(partition, numbered, stage, candidate.left, candidate.right, ends.left, ends.right)
}

pub proof fn same_clashes(
  partition: Partition,
  numbered: Numbered,
  stage: Stage,
  left: Text,
  right: Text,
  first: Size,
  second: Size,
) {
  require numbered.stands_for(stage.catalog),
    adds_up_to(stage.merges, numbered.ids, partition.entity_of)
  require partition.kinds == numbered.kinds, partition.distinct == numbered.distinct
  require numbered.ids.position(left) == first, numbered.ids.position(right) == second
  claim stage.forbids(left, right)
    == partition.clashes(partition.entity_of[first], partition.entity_of[second])
}

// The records that the partition says keep two entities apart are the ones that the catalog does.
pub proof fn same_blockers(
  partition: Partition,
  numbered: Numbered,
  stage: Stage,
  pair: Pair,
  a: Size,
  b: Size,
) {
  spec records = stage.catalog.records

  require numbered.stands_for(stage.catalog),
    adds_up_to(stage.merges, numbered.ids, partition.entity_of)
  require partition.distinct == numbered.distinct
  require numbered.ids.position(pair.left) is some(first)
    and numbered.ids.position(pair.right) is some(second)
    and partition.is_kept_apart_by(a, b, partition.entity_of[first], partition.entity_of[second])

  claim stage.is_kept_apart_by(
    Pair { left: records[a].id, right: records[b].id },
    pair.left,
    pair.right,
  )
}

// A candidate that may merge is one that the scorer still considers, and at no lower a score.
pub proof fn none_is_overlooked(
  scorer: Scorer,
  partition: Partition,
  numbered: Numbered,
  stage: Stage,
) {
  require is_in_step(scorer, partition, numbered, stage), closes_only_clashes(scorer, partition)
  claim every at, candidate in stage.catalog.candidates {
    if stage.may_merge(candidate) {
      scorer.is_open(at) and stage.score_of(candidate) <= scorer.score_of(at)
    }
  } by {
    one_candidate(scorer, partition, numbered, stage, at)
  }
}
