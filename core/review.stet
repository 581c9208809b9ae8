// Finds the pairs of final entities that a person should look at. It only reads what the search
// left, and scores each pair afresh, since a running score may be too high.
import ./account { BlockedPair, NearMiss }
import ./evidence
import ./history { History }
import ./input { Catalog, Options, Pair, Score }
import ./neighbors { Neighbors, Shared, total_support }
import ./numbered { Numbered }
import ./partition { Partition }

pub data Review { near_misses: List<NearMiss> = [], blocked: List<BlockedPair> = [] }

// A pair that belongs in the review, with the position of its best candidate.
data Doubt { candidate: Size, ties: List<Shared>, score: Score, kept_apart_by: (Size, Size)? }

// This takes the history and the neighbors, so that they're freed before the result is built.
pub fn gather(
  catalog: Catalog,
  numbered: Numbered,
  options: Options,
  partition: Partition,
  take history: History,
  take neighbors: Neighbors,
) -> Review {
  floor = options.review_floor else return Review {}
  var doubts = find_doubts(numbered, floor, options.threshold, partition, neighbors)
  var review = Review {}
  doubts.sort_by(doubt => (-doubt.score.units, doubt.candidate))
  for doubt in doubts {
    (candidate, score) = (catalog.candidates[doubt.candidate], doubt.score)
    items = evidence.from_ties(doubt.ties, catalog, numbered, history)
    if doubt.kept_apart_by is some((left, right)) {
      kept_apart_by = Pair { left: catalog.records[left].id, right: catalog.records[right].id }
      review.blocked.push(BlockedPair { candidate, evidence: items, score, kept_apart_by })
    } else {
      review.near_misses.push(NearMiss { candidate, evidence: items, score })
    }
  }

  review
}

fn find_doubts(
  numbered: Numbered,
  floor: Score,
  threshold: Score,
  partition: Partition,
  neighbors: Neighbors,
) -> List<Doubt> {
  var doubts = List<Doubt>()
  for entity, partners in best_candidates(numbered, neighbors, partition.entity_of) {
    joint = neighbors.joint_ties(entity, partners, partition.entity_of)
    for partner, candidate in partners {
      pair = numbered.candidates[candidate]
      (left, right) = (partition.entity_of[pair.left], partition.entity_of[pair.right])
      ties = neighbors.supporting(left, right, joint.get(partner) else [])
      score = pair.score + total_support(ties)
      kept_apart_by = partition.kept_apart_by(left, right)
      if score >= if kept_apart_by is none { floor } else { threshold } {
        doubts.push(Doubt { candidate, ties, score, kept_apart_by })
      }
    }
  }

  doubts
}

// Returns the best open candidate between each two entities, by the one that has fewer links and
// then the other.
fn best_candidates(
  numbered: Numbered,
  neighbors: Neighbors,
  entity_of: [Size],
) -> Map<Size, Map<Size, Size>> {
  var best = Map<Size, Map<Size, Size>>()
  for at in open_candidates(numbered, entity_of) {
    pair = numbered.candidates[at]
    (left, right) = (entity_of[pair.left], entity_of[pair.right])
    entity = neighbors.less_linked(min(left, right), max(left, right))
    partner = if entity == left { right } else { left }
    edit rival = best.get_or_insert(entity, Map()).get_or_insert(partner, at)
    if pair.score > numbered.candidates[rival].score { rival = at }
  }

  best
}

// Returns the candidates that lie between two entities of one kind, unless their own two records
// are in one distinct list.
fn open_candidates(numbered: Numbered, entity_of: [Size]) -> List<Size> {
  unmerged = Partition(numbered.kinds, numbered.distinct)

  // Two records may be in very many lists, and be a candidate very many times.
  var answered = Map<(Size, Size), Bool>(), open = List<Size>()
  for at, pair in numbered.candidates {
    (left, right) = (pair.left, pair.right)
    if entity_of[left] == entity_of[right] or numbered.kinds[left] != numbered.kinds[right] {
      continue
    }

    is_answered = answered.get_or_insert_by(
      (left, right),
      () => unmerged.kept_apart_by(left, right) is not none,
    )
    if not is_answered { open.push(at) }
  }

  open
}
