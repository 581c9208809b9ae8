// The pairs of entities that might merge, and a queue of those that meet the threshold.
//
// Several candidates can come to lie between the same two entities. The best of them then stands
// for the pair, and the pair goes by that candidate's number.
import sorted { SortedSet }
import ./input { Score }

// The least rank is the strongest: the highest score, and then the earliest candidate.
type Rank = (Int, Size)

fn rank(score: Score, candidate: Size) -> Rank { (-score.units, candidate) }

pub type Pairs {
  threshold: Score,
  starting_scores: List<Score>,
  // For each entity, the entities that it's paired with, and the candidate for each.
  partners: List<Map<Size, Size>>,
  // What links add to each candidate's score. It's none unless the candidate stands for a pair that
  // may yet merge.
  supports: List<Score?>,
  queue: SortedSet<Rank>,
}

pub fn Pairs.new(record_count: Size, take starting_scores: List<Score>, threshold: Score) -> Pairs {
  supports = List<Score?>.filled(starting_scores.size, none)
  partners = List.filled(record_count, Map<Size, Size>())
  Pairs { threshold, starting_scores, partners, supports, queue: SortedSet.new() }
}

// Puts a candidate between two entities. `find_support` is only called if they weren't yet a pair.
pub fn Pairs.add(edit self, candidate: Size, left: Size, right: Size, find_support: fn() -> Score) {
  if left == right { return }

  if @partners[left].get(right) is some(rival) {
    if rank(@starting_scores[rival], rival) < rank(@starting_scores[candidate], candidate) {
      return
    }

    @set_support(candidate, @supports[rival])
    @set_support(rival, none)
  } else {
    @set_support(candidate, find_support())
  }

  @partners[left][right] = candidate
  @partners[right][left] = candidate
}

// Removes all of an entity's pairs, and returns their candidates.
pub fn Pairs.remove_entity(edit self, entity: Size) -> List<Size> {
  removed = replace(edit @partners[entity], Map())
  for partner, candidate in removed {
    @partners[partner].swap_remove(entity)
    @set_support(candidate, none)
  }

  removed.values()
}

// Changes the support of each pair between an entity and one of the others.
pub fn Pairs.credit(edit self, entity: Size, others: Map<Size, Size>, change: Score) {
  if change == 0 { return }

  for (_, candidate) in @pairs_with(entity, others) { @add_support(candidate, change) }
}

// Changes the support of each pair that lies among these entities.
pub fn Pairs.credit_all(edit self, entities: Map<Size, Size>, change: Score) {
  if change == 0 { return }

  for entity, _ in entities {
    for (partner, candidate) in @pairs_with(entity, entities) {
      if entity < partner { @add_support(candidate, change) }
    }
  }
}

// Returns the strongest candidate that meets the threshold, and its score. The pair stays on record
// and isn't queued again, so one that has to be refused doesn't come back with each new link.
pub fn Pairs.pop_strongest(edit self) -> (Size, Score)? {
  (negated_score, candidate) = try @queue.pop_first()
  @supports[candidate] = none
  (candidate, Score.units(-negated_score))
}

// How much work it is to absorb this entity.
pub fn Pairs.bulk(self, entity: Size) -> Int { @partners[entity].size }

// Returns the entity's partners that are among the others, with the candidate for each. Either side
// can be huge, so it goes through the smaller.
fn Pairs.pairs_with(self, entity: Size, others: Map<Size, Size>) -> List<(Size, Size)> {
  partners = @partners[entity]
  if partners.size <= others.size {
    partners.filter_map((partner, candidate) => if others.has(partner) {
      (partner, candidate)
    } else {
      none
    })
  } else {
    others.filter_map((other, _) => (other, try partners.get(other)))
  }
}

fn Pairs.add_support(edit self, candidate: Size, change: Score) {
  if @supports[candidate] is some(support) { @set_support(candidate, support + change) }
}

fn Pairs.set_support(edit self, candidate: Size, support: Score?) {
  if @queued_rank(candidate) is some(before) { _ = @queue.remove(before) }
  @supports[candidate] = support
  if @queued_rank(candidate) is some(after) { _ = @queue.add(after) }
}

fn Pairs.queued_rank(self, candidate: Size) -> Rank? {
  score = @starting_scores[candidate] + try @supports[candidate]
  if score >= @threshold { rank(score, candidate) } else { none }
}
