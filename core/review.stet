// Finds the pairs of final entities that a person should look at. It only reads what the search
// left, and scores each pair afresh, since a running score may be too high.

part review_proofs

import ./account { BlockedPair, Evidence, Merge, NearMiss }
import ./account_rules { has_true_score }
import ./blockers
import ./circles { Tie }
import ./evidence {
  describes, earlier_merges_are_right, has_joining_merge, links_meet, remembers, ties_are_true,
}
import ./history { History }
import ./holds { Way }
import ./input { Candidate, Catalog, Options, Pair, Score, without_floor }
import ./neighbors { Batches, Filing, Neighbors, Shared, filed, ties_with, total_support }
import ./neighbors_proofs { follows, is_in, mirrors, whole_support }
import ./numbered { Numbered }
import ./pairs { beats, is_same_pair }
import ./partition { Partition }
import ./progress { Progress }
import ./review_rules {
  are_the_blocked, are_the_near_misses, belongs, have_same_entities, is_best, is_open, lists_just,
  outranks, position,
}
import ./score_rules { Stage }
import ./search_proofs { same_blockers, same_clashes }

pub data Review { near_misses: List<NearMiss> = [], blocked: List<BlockedPair> = [] }

// Two final entities, with the position of their best candidate, and their true score.
data Scored { candidate: Size, ties: List<Shared>, score: Score }

// A pair that belongs in the review. It's blocked if two distinct records keep it apart, and is
// otherwise a near miss.
data Doubt { pair: Scored, kept_apart_by: blockers.Two? }

// This takes the neighbors, so that they're freed before the result is built.
pub fn gather(
  catalog: Catalog,
  numbered: Numbered,
  options: Options,
  progress: Progress,
  take neighbors: Neighbors,
) -> Review {
  spec stage = Stage { catalog, options: without_floor(options), merges: progress.merges }
  proved require catalog.is_well_formed() and progress.is_up_to_date(numbered)
  proved require follows(neighbors, numbered, stage)
  proved require neighbors.entity_of == progress.partition.entity_of
  claim review_rules.are_the_lists(result.near_misses, result.blocked, options.review_floor, stage)

  floor = options.review_floor else return Review {}
  Progress { partition, history, .. } = progress
  spec end = End { numbered, partition, neighbors }
  found = find_doubts(numbered, floor, options.threshold, partition, neighbors)
  var review = Review {}
  for at, doubt in found {
    invariant are_near_misses_of(review.near_misses, only(found[..at], false), stage)
    invariant are_blocked_of(review.blocked, only(found[..at], true), stage)

    pair = doubt.pair
    (candidate, score) = (catalog.candidates[pair.candidate], pair.score)
    proof links_meet(
      neighbors,
      history,
      end.left_of(pair.candidate),
      end.right_of(pair.candidate),
      pair.ties,
    )
    items = evidence.from_ties(pair.ties, catalog, numbered, history)
    proof same_score(end, stage, history, pair, items)
    if doubt.kept_apart_by is some((left, right)) {
      spec ids = Pair { left: candidate.left, right: candidate.right }
      proof same_blockers(partition, numbered, stage, ids, left, right)
      kept_apart_by = Pair { left: catalog.records[left].id, right: catalog.records[right].id }
      review.blocked.push(BlockedPair { candidate, evidence: items, score, kept_apart_by })
    } else {
      review.near_misses.push(NearMiss { candidate, evidence: items, score })
    }
  }

  proof both_lists_are_right(end, stage, found, review, floor)
  review
}

// Returns the pairs that belong in either list, with the strongest first.
fn find_doubts(
  numbered: Numbered,
  floor: Score,
  threshold: Score,
  partition: Partition,
  neighbors: Neighbors,
) -> List<Doubt> {
  spec end = End { numbered, partition, neighbors }
  proved require end.is_sound()
  claim end.are_true(result, floor, threshold) and end.are_all(pairs_of(result), floor, threshold)
  claim is_ranked(result)

  // The distinct lists can be long and many, so they're only searched for pairs that score enough.
  scored = pairs_reaching(min(floor, threshold), numbered, partition, neighbors)
  entities = scored.map(pair => {
    ends = numbered.candidates[pair.candidate]
    (partition.entity_of[ends.left], partition.entity_of[ends.right])
  })

  kept_apart_by = blockers.find(entities, numbered.distinct, partition.entity_of)
  spec judged = scored
  var found = List<Doubt>()
  for at, pair in take scored {
    invariant end.keep_the_strong(found, judged[..at], floor, threshold)

    doubt = Doubt { pair, kept_apart_by: kept_apart_by[at] }
    prove end.is_true(doubt)
    least = if doubt.kept_apart_by is none { floor } else { threshold }
    if doubt.pair.score >= least { found.push(doubt) }
  }

  found.sort_with((a, b) => beats(a.pair.candidate, a.pair.score, b.pair.candidate, b.pair.score))
  proof only_the_weak_are_dropped(end, judged, found, floor, threshold)
  found
}

// Returns the pairs that score at least this much, whether or not anything keeps them apart.
fn pairs_reaching(
  least: Score,
  numbered: Numbered,
  partition: Partition,
  neighbors: Neighbors,
) -> List<Scored> {
  spec end = End { numbered, partition, neighbors }
  proved require end.is_sound()
  claim end.are_scored(result) and end.are_all(result, least, least)

  open = open_candidates(numbered, partition.entity_of)
  best = neighbors.batches_of(open, numbered.candidates, partition.entity_of)
  proof best_ones_are_filed(end, best, open)
  var found = List<Scored>()
  spec var judged = List<Size>()
  for entity, partners in best {
    invariant end.are_scored(found) and end.cover(found, judged, least)
    invariant every a: Size {
      every b: Size {
        if filed(best, a, b) is some(at) { judged.has(at) == not _rest.has(a) }
      }
    }

    spec earlier = judged
    joint = neighbors.joint_ties_by_partner(entity, partners, partition.entity_of)
    for partner, candidate in partners {
      invariant end.are_scored(found) and end.cover(found, judged, least)
      invariant every a: Size {
        every b: Size {
          if filed(best, a, b) is some(at) {
            judged.has(at) == if a == entity { not _rest.has(b) } else { earlier.has(at) }
          }
        }
      }

      prove filed(best, entity, partner) == candidate
      prove neighbors.are_joint(
        ties_with(joint, partner),
        end.left_of(candidate),
        end.right_of(candidate),
      )
      pair = judge(candidate, joint.get(partner) else [], numbered, partition, neighbors)
      if pair.score >= least { found.push(pair) }

      spec judged = judged + [candidate]
    }
  }

  proof best_ones_are_enough(end, best, found, judged, least)
  found
}

fn judge(
  candidate: Size,
  joint: [Tie],
  numbered: Numbered,
  partition: Partition,
  neighbors: Neighbors,
) -> Scored {
  spec end = End { numbered, partition, neighbors }
  proved require end.is_sound() and end.is_best(candidate)
  proved require neighbors.are_joint(joint, end.left_of(candidate), end.right_of(candidate))
  claim result.candidate == candidate and end.is_scored(result)

  pair = numbered.candidates[candidate]
  (left, right) = (partition.entity_of[pair.left], partition.entity_of[pair.right])
  ties = neighbors.true_evidence(left, right, joint)
  score = pair.score + total_support(ties)
  Scored { candidate, ties, score }
}

// Returns the candidates that lie between two entities of one kind, unless their own two records
// are in one distinct list.
fn open_candidates(numbered: Numbered, entity_of: [Size]) -> List<Size> {
  proved require numbered.is_in_range() and entity_of.size == numbered.kinds.size
  proved require blockers.are_in_range(numbered.distinct, numbered.kinds.size)
  claim every at: Size { result.has(at) == is_open_at(numbered, entity_of, at) }

  pairs = numbered.candidates.map(pair => (pair.left, pair.right))
  is_declared = blockers.are_declared(pairs, numbered.distinct, numbered.kinds.size)
  var open = List<Size>()
  for at, pair in numbered.candidates {
    invariant every other: Size {
      open.has(other) == (other < at and is_open_at(numbered, entity_of, other))
    }

    (left, right) = (pair.left, pair.right)
    if entity_of[left] != entity_of[right]
        and numbered.kinds[left] == numbered.kinds[right]
        and not is_declared[at] {
      open.push(at)
    }
  }

  open
}
