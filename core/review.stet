// Finds the pairs of final entities that a person should look at. It only reads what the search
// left, and scores each pair afresh, since a running score may be too high.
import ./account { NearMiss }
import ./evidence
import ./input { Catalog, Score }
import ./neighbors { Shared, total_support }
import ./numbered { Numbered }
import ./search { Outcome }

pub data Review { near_misses: List<NearMiss> = [] }

// A pair that belongs in the review, with the position of its best candidate.
data Doubt { candidate: Size, ties: List<Shared>, score: Score }

pub fn gather(catalog: Catalog, numbered: Numbered, floor: Score, outcome: Outcome) -> Review {
  var doubts = find_doubts(numbered, floor, outcome), review = Review {}
  doubts.sort_by(doubt => (-doubt.score.units, doubt.candidate))
  for doubt in doubts {
    review.near_misses.push(NearMiss {
      candidate: catalog.candidates[doubt.candidate],
      evidence: evidence.from_ties(doubt.ties, catalog, numbered, outcome.history),
      score: doubt.score,
    })
  }

  review
}

fn find_doubts(numbered: Numbered, floor: Score, outcome: Outcome) -> List<Doubt> {
  Outcome { partition, neighbors, .. } = outcome
  var doubts = List<Doubt>()
  for entity, partners in best_candidates(numbered, outcome) {
    joint = neighbors.joint_ties(entity, partners, partition.entity_of)
    for partner, candidate in partners {
      pair = numbered.candidates[candidate]
      (left, right) = (partition.entity_of[pair.left], partition.entity_of[pair.right])
      ties = neighbors.supporting(left, right, joint.get(partner) else [])
      score = pair.score + total_support(ties)
      if score >= floor and partition.kept_apart_by(left, right) is none {
        doubts.push(Doubt { candidate, ties, score })
      }
    }
  }

  doubts
}

// Returns the best candidate between each two entities of one kind, by the one that has fewer links
// and then the other.
fn best_candidates(numbered: Numbered, outcome: Outcome) -> Map<Size, Map<Size, Size>> {
  var best = Map<Size, Map<Size, Size>>()
  for at, pair in numbered.candidates {
    (left, right) =
      (outcome.partition.entity_of[pair.left], outcome.partition.entity_of[pair.right])
    if left == right or numbered.kinds[left] != numbered.kinds[right] { continue }

    entity = outcome.neighbors.less_linked(min(left, right), max(left, right))
    partner = if entity == left { right } else { left }
    edit rival = best.get_or_insert(entity, Map()).get_or_insert(partner, at)
    if pair.score > numbered.candidates[rival].score { rival = at }
  }

  best
}
