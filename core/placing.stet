// Puts each candidate between the entities that its records are in, and gives a pair that's new its
// first running score. There are two routes to that score, and they give the same answer:
// - `place_one` goes through the links of the pair's smaller entity. That's the usual route.
// - `place_batch` goes through one entity's links once, for all of its new partners. It's for pairs
//   in which both entities have more than a few links.
//
// `place_all` and `place_displaced` choose between them. Both place their batches first, and then
// each candidate by itself, which doesn't score a pair that a batch has made.

part of scorer

// Up to this many links, it's quicker to go through them again for each of an entity's pairs.
const few_links = 8

// At the start, every pair of large entities goes in a batch. Confirmed pairs and identifiers can
// make many such entities at once.
fn Scorer.place_all(edit self, partition: Partition) {
  proved require @neighbors.entity_of == partition.entity_of
  claim @has_setup_of(old self) and identical(@neighbors, old @neighbors) and @represents_all()
  claim @has_closed_pairs_of(old self)

  batches = @neighbors.batches_of(@large_candidates(partition), @candidates, partition.entity_of)
  prove every entity, partners in batches {
    every partner, candidate in partners { filed(batches, entity, partner) == candidate }
  }

  prove every entity, partners in batches { @lie_with(entity, partners) }
  for entity, partners in batches {
    invariant @only_adds_pairs(old self)

    @place_batch(entity, partners, partition)
  }

  for candidate in 0..@candidates.size {
    invariant every done in 0..candidate { @represents(done) }

    @place_one(candidate, partition)
  }
}

// After a merge, the absorbed entity's candidates move to the kept one. The large partners that it
// gains are one batch, unless that would take more steps.
fn Scorer.place_displaced(edit self, kept: Size, displaced: [Size], partition: Partition) {
  proved require @neighbors.entity_of == partition.entity_of and kept < partition.entity_of.size
  proved require every candidate in displaced { candidate < @candidates.size }
  proved require @represents_all_but(displaced)
  claim @has_setup_of(old self) and identical(@neighbors, old @neighbors) and @represents_all()
  claim @has_closed_pairs_of(old self)

  gained = @gained_batch(kept, displaced, partition)
  if @neighbors.is_quicker_as_batch(kept, gained, partition.entity_of) {
    @place_batch(kept, gained, partition)
  }

  for at, candidate in displaced {
    invariant @represents_all_but(displaced[at..])

    @place_one(candidate, partition)
  }
}

// Makes a pair of a candidate's entities. If they're one already, the better candidate stands for
// it.
fn Scorer.place_one(edit self, candidate: Size, partition: Partition) {
  proved require @neighbors.entity_of == partition.entity_of and candidate < @candidates.size
  claim @has_setup_of(old self) and identical(@neighbors, old @neighbors)
  claim @represents(candidate)
  claim every other in 0..@candidates.size {
    if (old self).represents(other) { @represents(other) }
  }

  claim @has_closed_pairs_of(old self)

  left = partition.entity_of[@candidates[candidate].left]
  right = partition.entity_of[@candidates[candidate].right]
  if left == right { return }

  if @pairs.has(left, right) {
    @pairs.contest(candidate, left, right)
  } else {
    ties = @neighbors.running_evidence(left, right, partition.entity_of)
    @pairs.add(candidate, left, right, total_support(ties))
  }
}

// Makes a pair of an entity and each of these partners, unless they're one already.
fn Scorer.place_batch(edit self, entity: Size, partners: CandidateByEntity, partition: Partition) {
  proved require @neighbors.entity_of == partition.entity_of and @lie_with(entity, partners)
  claim @only_adds_pairs(old self)
  claim every other in 0..@candidates.size {
    if (old self).represents(other) { @represents(other) }
  }

  joint = @neighbors.joint_ties_by_partner(entity, partners, partition.entity_of)
  for partner, candidate in partners {
    invariant @only_adds_pairs(old self)

    if @pairs.has(entity, partner) { continue }

    prove @neighbors.are_joint(ties_with(joint, partner), entity, partner)
    support = @neighbors.running_support(entity, partner, joint.get(partner) else [])
    prove @neighbors.circles.support_between(partner, entity) == support.units
    @pairs.add(candidate, entity, partner, support)
  }
}

// Returns the candidates that lie between two large entities.
fn Scorer.large_candidates(self, partition: Partition) -> List<Size> {
  proved require @neighbors.entity_of == partition.entity_of
  claim every at in result { at < @candidates.size and @left_of(at) != @right_of(at) }

  var large = List<Size>()
  for at, pair in @candidates {
    (left, right) = (partition.entity_of[pair.left], partition.entity_of[pair.right])
    if left != right and @is_large(left) and @is_large(right) { large.push(at) }
  }

  large
}

// Returns one of these candidates for each entity that they would newly pair with this one, if both
// are large.
fn Scorer.gained_batch(
  self,
  entity: Size,
  candidates: [Size],
  partition: Partition,
) -> CandidateByEntity {
  proved require @neighbors.entity_of == partition.entity_of and entity < partition.entity_of.size
  proved require every candidate in candidates { candidate < @candidates.size }
  claim @lie_with(entity, result)

  var partners = CandidateByEntity()
  if not @is_large(entity) { return partners }

  for candidate in candidates {
    pair = @candidates[candidate]
    (left, right) = (partition.entity_of[pair.left], partition.entity_of[pair.right])
    if (left == entity) == (right == entity) { continue }

    partner = if left == entity { right } else { left }
    if @is_large(partner) and not @pairs.has(entity, partner) { partners[partner] = candidate }
  }

  partners
}

fn Scorer.is_large(self, entity: Size) -> Bool {
  proved require entity < @neighbors.entity_of.size

  @neighbors.bulk(entity) > few_links
}

// Whether each candidate here lies between the entity and its partner.
spec fn Scorer.lie_with(self, entity: Size, partners: CandidateByEntity) -> Bool {
  entity < @neighbors.entity_of.size and every partner, candidate in partners {
    candidate < @candidates.size
      and entity != partner
      and is_same_pair(entity, partner, @left_of(candidate), @right_of(candidate))
  }
}

// Each candidate is represented, or will be once those that are waiting have been placed.
spec fn Scorer.represents_all_but(self, waiting: [Size]) -> Bool {
  every other in 0..@candidates.size {
    @represents(other) or any candidate in waiting {
      @pairs.is_as_good(candidate, other)
        and is_same_pair(
          @left_of(candidate),
          @right_of(candidate),
          @left_of(other),
          @right_of(other),
        )
    }
  }
}

spec fn Scorer.has_closed_pairs_of(self, before: Scorer) -> Bool {
  every a: Size {
    every b: Size { @pairs.is_closed(a, b) == before.pairs.is_closed(a, b) }
  }
}

// Nothing has changed, except that there may be more open pairs.
spec fn Scorer.only_adds_pairs(self, before: Scorer) -> Bool {
  @has_setup_of(before) and identical(@neighbors, before.neighbors) and every a: Size {
    every b: Size {
      @pairs.is_closed(a, b) == before.pairs.is_closed(a, b)
        and if before.pairs.candidate_of(a, b) is some(candidate) {
          @pairs.candidate_of(a, b) == candidate
        }
    }
  }
}
