// Says what makes an account sound. None of this runs.
import ./account { Evidence, Merge, joins }
import ./confirmed_rules { merges_of }
import ./identifiers_rules { names_true_identifier, unscored_merges }
import ./input { Candidate, Catalog, Options, Pair, Score }
import ./score_rules { Stage, far, near }

// The confirmed merges come first, and then those that identifiers made. Each other one is
// justified by the catalog and the merges before it, and was the strongest one then.
pub spec fn is_sound_account(merges: [Merge], catalog: Catalog, options: Options) -> Bool {
  confirmed = merges_of(catalog.confirmed)
  unscored = unscored_merges(catalog)
  confirmed.size <= unscored.size <= merges.size and every at, merge in merges {
    stage = Stage { catalog, options, merges: merges[..at] }
    if at < confirmed.size {
      merge == confirmed[at] and is_confirmation(merge, stage)
    } else if at < unscored.size {
      merge == unscored[at] and is_identification(merge, stage)
    } else {
      is_justified(merge, stage) and is_strongest(merge.candidate, stage)
    }
  }
}

pub spec fn is_confirmation(merge: Merge, stage: Stage) -> Bool {
  Candidate { left, right, .. } = merge.candidate
  merge.index == stage.merges.size
    and merge.evidence.is_empty()
    and merge.identifier is none
    and stage.catalog.confirmed.has(Pair { left, right })
    and not stage.joins(left, right)
}

pub spec fn is_identification(merge: Merge, stage: Stage) -> Bool {
  merge.index == stage.merges.size
    and merge.evidence.is_empty()
    and not merge.is_confirmed
    and names_true_identifier(merge, stage.catalog.records)
    and not stage.joins(merge.candidate.left, merge.candidate.right)
}

pub spec fn is_justified(merge: Merge, stage: Stage) -> Bool {
  merge.index == stage.merges.size
    and not merge.is_confirmed
    and merge.identifier is none
    and stage.catalog.candidates.has(merge.candidate)
    and stage.may_merge(merge.candidate)
    and merge.score >= stage.options.threshold
    and has_true_score(merge.candidate, merge.evidence, merge.score, stage)
}

// The score is what the formula gives, and is the starting score plus true evidence.
pub spec fn has_true_score(
  candidate: Candidate,
  evidence: [Evidence],
  score: Score,
  stage: Stage,
) -> Bool {
  score.units == stage.score_of(candidate)
    and score.units == candidate.score.units + evidence.sum(item => item.support.units)
    and is_true_evidence(evidence, candidate, stage)
    and every item in evidence { names_earlier_merge(item, stage.merges) }
}

// No candidate that may merge scores more, and no earlier one scores as much.
pub spec fn is_strongest(candidate: Candidate, stage: Stage) -> Bool {
  any at, chosen in stage.catalog.candidates {
    chosen == candidate and every other, rival in stage.catalog.candidates {
      if stage.may_merge(rival) {
        stage.score_of(rival) < stage.score_of(chosen)
          or (stage.score_of(rival) == stage.score_of(chosen) and other >= at)
      }
    }
  }
}

// After these merges, no candidate that may merge meets the threshold.
pub spec fn is_finished(merges: [Merge], catalog: Catalog, options: Options) -> Bool {
  stage = Stage { catalog, options, merges }
  every candidate in catalog.candidates {
    if stage.may_merge(candidate) { stage.score_of(candidate) < options.threshold.units }
  }
}

// Each item is true, and no two are about the same neighbor, relation and direction.
pub spec fn is_true_evidence(evidence: [Evidence], candidate: Candidate, stage: Stage) -> Bool {
  (every item in evidence { is_true_item(item, candidate, stage) })
    and every b in 0..evidence.size {
      every a in 0..b {
        evidence[a].direction != evidence[b].direction
          or not stage.have_same_neighbor(
            evidence[a].left_link,
            evidence[b].left_link,
            evidence[a].direction,
          )
      }
    }
}

// The two links already tied the candidate's two entities to a third in the same way, the two had
// the minimum overlap in that way, and the item says just what the neighbor was worth.
pub spec fn is_true_item(item: Evidence, candidate: Candidate, stage: Stage) -> Bool {
  (first, second, direction) = (item.left_link, item.right_link, item.direction)
  stage.has_counted(first)
    and stage.has_counted(second)
    and stage.joins(near(first, direction), candidate.left)
    and stage.joins(near(second, direction), candidate.right)
    and stage.have_same_neighbor(first, second, direction)
    and not stage.joins(far(first, direction), candidate.left)
    and not stage.joins(far(first, direction), candidate.right)
    and not stage.falls_short(first.relation, direction, candidate)
    and item.shared_by == stage.shared_by(first, direction)
    and item.support.units == stage.support_of(first, direction)
    and item.support > 0
}

// `earlier_merge` is the one that joined the two links' ends at the neighbor.
pub spec fn names_earlier_merge(item: Evidence, merges: [Merge]) -> Bool {
  (a, b) = (far(item.left_link, item.direction), far(item.right_link, item.direction))
  index = item.earlier_merge else return a == b
  index < merges.size and joins(merges[..index + 1], a, b) and not joins(merges[..index], a, b)
}

// The records share an entity exactly when the merges join them.
pub spec fn adds_up_to(merges: [Merge], ids: Set<Text>, entity_of: [Size]) -> Bool {
  entity_of.size == ids.size and every a: Text {
    every b: Text {
      if ids.position(a) is some(first) and ids.position(b) is some(second) {
        joins(merges, a, b) == (entity_of[first] == entity_of[second])
      }
    }
  }
}

pub proof fn one_more_merge(
  earlier: [Merge],
  merge: Merge,
  ids: Set<Text>,
  before: [Size],
  after: [Size],
  kept: Size,
  absorbed: Size,
) {
  require adds_up_to(earlier, ids, before), after.size == before.size
  require every record, entity in before {
    after[record] == if entity == absorbed { kept } else { entity }
  }

  require ids.position(merge.candidate.left) is some(left)
    and ids.position(merge.candidate.right) is some(right)
    and ((before[left] == kept and before[right] == absorbed)
      or (before[left] == absorbed and before[right] == kept))
  claim adds_up_to(earlier + [merge], ids, after)
}

pub proof fn one_more_sound_merge(
  earlier: [Merge],
  merge: Merge,
  catalog: Catalog,
  options: Options,
) {
  require is_sound_account(earlier, catalog, options),
    is_justified(merge, Stage { catalog, options, merges: earlier })
  require is_strongest(merge.candidate, Stage { catalog, options, merges: earlier })
  claim is_sound_account(earlier + [merge], catalog, options)
}
