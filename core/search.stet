// Merges the strongest pair, again and again, until none qualifies.
import ./account { Merge }
import ./audit { adds_up_to, is_sound_account, one_more_merge, one_more_sound_merge }
import ./evidence
import ./history { History }
import ./input { Catalog, Options }
import ./mirror { following_mirrors, record_is_in, whole_support }
import ./numbered { Numbered }
import ./partition { Partition }
import ./scorer { Scorer }
import ./scoring { Stage }

pub data Outcome { partition: Partition, merges: List<Merge> }

pub fn run(catalog: Catalog, numbered: Numbered, options: Options) -> Outcome {
  proved require numbered.stands_for(catalog) and options.is_well_formed()
  claim result.partition.kinds == numbered.kinds and result.partition.distinct == numbered.distinct
  claim adds_up_to(result.merges, numbered.ids, result.partition.entity_of)
  claim is_sound_account(result.merges, catalog, options)

  var partition = Partition(numbered.kinds, numbered.distinct), merges = List<Merge>()
  var scorer = Scorer(numbered, options, partition), history = History(numbered.kinds.size)
  while scorer.pop_strongest() is some((candidate, score)) {
    invariant partition.kinds == numbered.kinds and partition.distinct == numbered.distinct
    invariant adds_up_to(merges, numbered.ids, partition.entity_of)
    invariant is_sound_account(merges, catalog, options)
    invariant scorer.neighbors.entity_of == partition.entity_of
    invariant scorer.is_for(numbered, options)

    left = partition.entity_of[numbered.candidates[candidate].left]
    right = partition.entity_of[numbered.candidates[candidate].right]

    // Moving the smaller entity keeps any one thing from being moved more than a few dozen times.
    is_left_larger = scorer.bulk(left, partition) >= scorer.bulk(right, partition)
    (kept, absorbed) = if is_left_larger { (left, right) } else { (right, left) }
    if not partition.can_join(kept, absorbed) { continue }

    ties = scorer.neighbors.shared(left, right, partition.entity_of)
    merge = Merge {
      index: merges.size,
      candidate: catalog.candidates[candidate],
      evidence: evidence.from_ties(ties, catalog, numbered, history),
      score,
    }

    proof {
      stage = Stage { catalog, options, merges }
      following_mirrors(scorer.neighbors, numbered, stage)
      record_is_in(
        scorer.neighbors,
        numbered,
        stage,
        merge.candidate.left,
        numbered.candidates[candidate].left,
      )
      record_is_in(
        scorer.neighbors,
        numbered,
        stage,
        merge.candidate.right,
        numbered.candidates[candidate].right,
      )
      whole_support(scorer.neighbors, stage, merge.candidate, left, right)
      evidence.ties_are_true(
        scorer.neighbors, stage, merge.candidate, left, right, ties, merge.evidence,
      )
    }

    spec before = partition.entity_of
    spec earlier = merges
    spec made = merge
    history.add(kept, absorbed, merges.size)
    merges.push(merge)
    partition.join(kept, absorbed)
    scorer.absorb(kept, absorbed, partition)
    proof one_more_merge(earlier, made, numbered.ids, before, partition.entity_of, kept, absorbed)
    proof one_more_sound_merge(earlier, made, catalog, options)
  }

  Outcome { partition, merges }
}
