// Merges the strongest pair, again and again, until none qualifies.
import ./account { Merge }
import ./account_rules { is_finished, is_sound_account, is_strongest, one_more_sound_merge }
import ./confirmed_rules { merges_join_their_pairs }
import ./evidence { earlier_merges_are_right, links_meet, ties_are_true }
import ./identifiers_rules { identifiers_follow_confirmed, unscored_merges }
import ./input { Catalog, Options }
import ./neighbors { Neighbors }
import ./neighbors_proofs { follows }
import ./numbered { Numbered }
import ./progress { Progress }
import ./score_rules { Stage }
import ./scorer { Scorer }
import ./search_proofs { closes_only_clashes, is_in_step, none_is_overlooked, one_candidate }

// Returns the final entities' neighbors, which the review needs.
pub fn run(
  catalog: Catalog,
  numbered: Numbered,
  options: Options,
  edit progress: Progress,
) -> Neighbors {
  proved require numbered.stands_for(catalog)
    and catalog.is_well_formed()
    and options.is_well_formed()
  proved require progress.merges == unscored_merges(catalog) and progress.is_up_to_date(numbered)
  claim progress.is_up_to_date(numbered)
  claim follows(result, numbered, Stage { catalog, options, merges: progress.merges })
  claim result.entity_of == progress.partition.entity_of
  claim is_sound_account(progress.merges, catalog, options)
  claim is_finished(progress.merges, catalog, options)

  var scorer = Scorer(numbered, options, progress.partition)
  proof merges_join_their_pairs(catalog.confirmed)
  proof identifiers_follow_confirmed(catalog, catalog.records.size)
  loop {
    spec stage = Stage { catalog, options, merges: progress.merges }

    invariant progress.is_up_to_date(numbered)
    invariant is_in_step(scorer, progress.partition, numbered, stage)

    // Every candidate has a pair, and only pairs that can never merge have been given up on.
    invariant scorer.represents_all() and closes_only_clashes(scorer, progress.partition)

    // Each merge so far was justified, and was the strongest.
    invariant is_sound_account(progress.merges, catalog, options)

    // Each pass merges two entities, gives up on a pair or lowers its running score.
    decreases (progress.partition.count_entities(), scorer.pairs.queue.backlog())

    partition = progress.partition
    spec scored = scorer
    proof none_is_overlooked(scorer, partition, numbered, stage)
    (candidate, score) = scorer.pop_strongest() else break
    left = partition.entity_of[numbered.candidates[candidate].left]
    right = partition.entity_of[numbered.candidates[candidate].right]

    // Moving the smaller entity keeps any one thing from being moved more than a few dozen times.
    is_left_larger = scorer.bulk(left, partition) >= scorer.bulk(right, partition)
    (kept, absorbed) = if is_left_larger { (left, right) } else { (right, left) }
    prove scorer.neighbors.circles.support_between(left, right) >= 0
    if not partition.can_join(kept, absorbed) { continue }

    ties = match scorer.neighbors.judge_overlap(left, right, partition.entity_of) {
      :stands(found) => found
      :too_high(ways) => {
        scorer.put_back(left, right, score - numbered.candidates[candidate].score, ways)
        continue
      }
    }

    proof links_meet(scorer.neighbors, progress.history, left, right, ties)
    merge = Merge {
      index: progress.merges.size,
      candidate: catalog.candidates[candidate],
      evidence: evidence.from_ties(ties, catalog, numbered, progress.history),
      score,
    }

    proof one_candidate(scored, partition, numbered, stage, candidate)
    proof ties_are_true(scorer.neighbors, stage, merge.candidate, left, right, ties, merge.evidence)
    proof earlier_merges_are_right(progress.history, numbered, stage, ties, merge.evidence)

    proof one_more_sound_merge(stage.merges, merge, catalog, options)
    progress.add(merge, kept, absorbed, numbered)
    scorer.absorb(kept, absorbed, progress.partition)
  }

  scorer.neighbors
}
