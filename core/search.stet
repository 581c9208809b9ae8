// Merges the strongest pair, again and again, until none qualifies.
import ./account { Evidence, Merge }
import ./audit { adds_up_to, holds_now, is_sound_account, one_more_merge, one_more_sound_merge }
import ./history { History }
import ./input { Catalog, Options }
import ./neighbors { Neighbors, Shared, is_joined }
import ./numbered { Candidate, Numbered }
import ./pairs { Pairs }
import ./partition { Partition }

pub data Outcome { partition: Partition, merges: List<Merge> }

pub fn run(catalog: Catalog, numbered: Numbered, options: Options) -> Outcome {
  proved require numbered.stands_for(catalog) and options.is_well_formed()
  claim result.partition.kinds == numbered.kinds and result.partition.distinct == numbered.distinct
  claim adds_up_to(result.merges, numbered.ids, result.partition.entity_of)
  claim is_sound_account(result.merges, catalog, options)

  var partition = Partition(numbered.kinds, numbered.distinct), merges = List<Merge>()
  var scorer = Scorer(numbered, options, partition), history = History(numbered.kinds.size)
  while scorer.pairs.pop_strongest() is some((candidate, score)) {
    invariant partition.kinds == numbered.kinds and partition.distinct == numbered.distinct
    invariant adds_up_to(merges, numbered.ids, partition.entity_of)
    invariant is_sound_account(merges, catalog, options)
    invariant scorer.neighbors.entity_of == partition.entity_of

    left = partition.entity_of[numbered.candidates[candidate].left]
    right = partition.entity_of[numbered.candidates[candidate].right]

    // Moving the smaller entity keeps any one thing from being moved more than a few dozen times.
    is_left_larger = scorer.bulk(left, partition) >= scorer.bulk(right, partition)
    (kept, absorbed) = if is_left_larger { (left, right) } else { (right, left) }
    if not partition.can_join(kept, absorbed) { continue }

    evidence = scorer.neighbors.shared(left, right, partition.entity_of)
      .map(tie => evidence_for(tie, catalog, numbered, history))

    merge = Merge { index: merges.size, candidate: catalog.candidates[candidate], evidence, score }
    if not holds_now(merge, numbered.ids, partition.entity_of, options) {
      panic("a queued score rests on evidence that's there")
    }

    spec before = partition.entity_of
    spec earlier = merges
    spec made = merge
    history.add(kept, absorbed, merges.size)
    merges.push(merge)
    partition.join(kept, absorbed)
    scorer.absorb(kept, absorbed, partition)
    proof one_more_merge(earlier, made, numbered.ids, before, partition.entity_of, kept, absorbed)
    proof one_more_sound_merge(earlier, made, catalog, options)
  }

  Outcome { partition, merges }
}

fn evidence_for(tie: Shared, catalog: Catalog, numbered: Numbered, history: History) -> Evidence {
  claim catalog.links.has(result.left_link) and catalog.links.has(result.right_link)

  (left, right) = (numbered.links[tie.left_link], numbered.links[tie.right_link])
  (_, left_neighbor) = tie.direction.near_and_far(left.from, left.to)
  (_, right_neighbor) = tie.direction.near_and_far(right.from, right.to)

  Evidence {
    left_link: catalog.links[tie.left_link],
    right_link: catalog.links[tie.right_link],
    direction: tie.direction,
    earlier_merge: history.joining_merge(left_neighbor, right_neighbor),
    shared_by: tie.shared_by,
    support: tie.support,
  }
}

// Keeps the score of every pair up to date.
type Scorer { candidates: List<Candidate>, neighbors: Neighbors, pairs: Pairs }

fn Scorer.new(numbered: Numbered, options: Options, partition: Partition) -> Scorer {
  proved require numbered.is_in_range() and options.is_well_formed()
  proved require partition.entity_of == range_list(0, numbered.kinds.size)
  claim result.neighbors.entity_of == partition.entity_of

  record_count = numbered.kinds.size
  weights = numbered.relations.map(relation => options.weight_of(relation))
  starting_scores = numbered.candidates.map(candidate => candidate.score)
  var scorer = Scorer {
    candidates: numbered.candidates,
    neighbors: Neighbors(partition.entity_of, numbered.links, weights),
    pairs: Pairs(record_count, starting_scores, options.threshold),
  }

  for candidate in 0..numbered.candidates.size { scorer.place(candidate, partition) }
  scorer
}

// The partition has to show the merge already.
fn Scorer.absorb(edit self, kept: Size, absorbed: Size, partition: Partition) {
  proved require is_joined(@neighbors.entity_of, partition.entity_of, kept, absorbed)
  claim @neighbors.entity_of == partition.entity_of

  displaced = @pairs.remove_entity(absorbed)
  @neighbors.absorb(kept, absorbed, partition.entity_of, edit @pairs)
  for candidate in displaced { @place(candidate, partition) }
}

// Puts a candidate between the entities that its records are now in.
fn Scorer.place(edit self, candidate: Size, partition: Partition) {
  proved require @neighbors.entity_of == partition.entity_of
  claim identical(@neighbors, old @neighbors)

  left = partition.entity_of[@candidates[candidate].left]
  right = partition.entity_of[@candidates[candidate].right]
  @pairs.add(candidate, left, right, () => {
    @neighbors.shared(left, right, partition.entity_of).sum(tie => tie.support)
  })
}

fn Scorer.bulk(self, entity: Size, partition: Partition) -> Int {
  partition.bulk(entity) + @neighbors.bulk(entity) + @pairs.bulk(entity)
}
