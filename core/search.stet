// Merges the strongest pair, again and again, until none qualifies.
import ./account { Merge }
import ./audit { is_finished, is_sound_account, is_strongest, one_more_merge, one_more_sound_merge }
import ./choice { closes_only_clashes, is_in_step, none_is_overlooked, one_candidate }
import ./confirmation { merges_join_their_pairs }
import ./evidence { earlier_merges_are_right, links_meet, remembers, ties_are_true }
import ./history { History }
import ./identification { identifiers_follow_confirmed, unscored_merges }
import ./input { Catalog, Options }
import ./mirror { follows }
import ./neighbors { Neighbors }
import ./numbered { Numbered }
import ./partition { Partition }
import ./progress { Progress, is_up_to_date }
import ./scorer { Scorer }
import ./scoring { Stage }

pub data Outcome {
  merges: List<Merge>,
  partition: Partition,
  history: History,
  neighbors: Neighbors,
}

pub fn run(
  catalog: Catalog,
  numbered: Numbered,
  options: Options,
  take start: Progress,
) -> Outcome {
  proved require numbered.stands_for(catalog)
    and catalog.is_well_formed()
    and options.is_well_formed()
  proved require start.merges == unscored_merges(catalog)
  proved require is_up_to_date(start.merges, start.partition, start.history, numbered)
  claim is_up_to_date(result.merges, result.partition, result.history, numbered)
  claim follows(result.neighbors, numbered, Stage { catalog, options, merges: result.merges })
  claim result.neighbors.entity_of == result.partition.entity_of
  claim is_sound_account(result.merges, catalog, options)
  claim is_finished(result.merges, catalog, options)

  var merges = take start.merges, partition = take start.partition, history = take start.history
  var scorer = Scorer(numbered, options, partition)
  proof merges_join_their_pairs(catalog.confirmed)
  proof identifiers_follow_confirmed(catalog, catalog.records.size)
  loop {
    invariant is_in_step(scorer, partition, numbered, Stage { catalog, options, merges })

    // Every candidate has a pair, and only pairs that can never merge have been given up on.
    invariant scorer.represents_all() and closes_only_clashes(scorer, partition)

    // Each merge so far was justified, and was the strongest.
    invariant is_sound_account(merges, catalog, options)
    invariant history.latest() == partition.entity_of and remembers(history, merges, numbered)

    // Each pass merges two entities, gives up on a pair or lowers its running score.
    decreases (partition.count_entities(), scorer.pairs.queue.backlog())

    spec stage = Stage { catalog, options, merges }
    spec scored = scorer
    proof none_is_overlooked(scorer, partition, numbered, stage)
    (candidate, score) = scorer.pop_strongest() else break
    left = partition.entity_of[numbered.candidates[candidate].left]
    right = partition.entity_of[numbered.candidates[candidate].right]

    // Moving the smaller entity keeps any one thing from being moved more than a few dozen times.
    is_left_larger = scorer.bulk(left, partition) >= scorer.bulk(right, partition)
    (kept, absorbed) = if is_left_larger { (left, right) } else { (right, left) }
    prove scorer.neighbors.circles.support_between(left, right) >= 0
    prove scorer.pairs.queue.backlog() < scored.pairs.queue.backlog()
    if not partition.can_join(kept, absorbed) { continue }

    ties = match scorer.neighbors.judge_overlap(left, right, partition.entity_of) {
      :stands(found) => found
      :too_high(ways) => {
        scorer.put_back(left, right, score - numbered.candidates[candidate].score, ways)
        continue
      }
    }

    proof links_meet(scorer.neighbors, history, left, right, ties)
    merge = Merge {
      index: merges.size,
      candidate: catalog.candidates[candidate],
      evidence: evidence.from_ties(ties, catalog, numbered, history),
      score,
    }

    proof one_candidate(scored, partition, numbered, stage, candidate)
    proof ties_are_true(scorer.neighbors, stage, merge.candidate, left, right, ties, merge.evidence)
    proof earlier_merges_are_right(history, numbered, stage, ties, merge.evidence)
    prove is_strongest(merge.candidate, stage)

    spec before = partition.entity_of
    spec made = merge
    partition.join(kept, absorbed)
    history.add(kept, absorbed, merges.size, partition.entity_of)
    merges.push(merge)
    scorer.absorb(kept, absorbed, partition)
    proof one_more_merge(
      stage.merges, made, numbered.ids, before, partition.entity_of, kept, absorbed,
    )
    proof one_more_sound_merge(stage.merges, made, catalog, options)
  }

  Outcome { merges, partition, history, neighbors: scorer.neighbors }
}
