// Says what makes an account sound, and checks each merge against that before it's made. The search
// keeps its scores by running corrections, and this is what stops a slip there from merging
// records.
import ./account { Evidence, Merge, joins }
import ./input { Catalog, Link, Options }

// Each merge is justified by the catalog and the merges before it.
pub spec fn is_sound_account(merges: [Merge], catalog: Catalog, options: Options) -> Bool {
  every at, merge in merges { is_justified(merge, merges[..at], catalog, options) }
}

pub spec fn is_justified(
  merge: Merge,
  earlier: [Merge],
  catalog: Catalog,
  options: Options,
) -> Bool {
  merge.index == earlier.size
    and catalog.candidates.has(merge.candidate)
    and not joins(earlier, merge.candidate.left, merge.candidate.right)
    and merge.score >= options.threshold
    and merge.score.units
      == merge.candidate.score.units + merge.evidence.sum(item => item.support.units)
    and every item in merge.evidence {
      catalog.links.has(item.left_link)
        and catalog.links.has(item.right_link)
        and existed(item, merge, earlier)
    }
}

// The two links had the same relation, and already led from the two entities to one neighbor, or
// from one neighbor to them.
pub spec fn existed(evidence: Evidence, merge: Merge, earlier: [Merge]) -> Bool {
  (first, second) = (evidence.left_link, evidence.right_link)
  (left, right) = (merge.candidate.left, merge.candidate.right)
  first.relation == second.relation and match evidence.direction {
    :outgoing => joins(earlier, first.from, left)
      and joins(earlier, second.from, right)
      and joins(earlier, first.to, second.to)
    :incoming => joins(earlier, first.to, left)
      and joins(earlier, second.to, right)
      and joins(earlier, first.from, second.from)
  }
}

// Whether a merge meets the threshold on evidence that's there while the entities are as given.
pub fn holds_now(merge: Merge, ids: Set<Text>, entity_of: [Size], options: Options) -> Bool {
  merge.score >= options.threshold
    and merge.score == merge.candidate.score + merge.evidence.sum(item => item.support)
    and merge.evidence.all(item => is_there(item, merge, ids, entity_of))
}

fn is_there(evidence: Evidence, merge: Merge, ids: Set<Text>, entity_of: [Size]) -> Bool {
  (first, second) = (evidence.left_link, evidence.right_link)
  (left, left_neighbor) = evidence.direction.near_and_far(first.from[..], first.to[..])
  (right, right_neighbor) = evidence.direction.near_and_far(second.from[..], second.to[..])
  first.relation == second.relation
    and are_together(ids, entity_of, left, merge.candidate.left)
    and are_together(ids, entity_of, right, merge.candidate.right)
    and are_together(ids, entity_of, left_neighbor, right_neighbor)
}

fn are_together(ids: Set<Text>, entity_of: [Size], a: Str, b: Str) -> Bool {
  first = ids.position(a) else return false
  second = ids.position(b) else return false
  entity_of[first] == entity_of[second]
}

// The records share an entity exactly when the merges join them.
pub spec fn adds_up_to(merges: [Merge], ids: Set<Text>, entity_of: [Size]) -> Bool {
  entity_of.size == ids.size and every a: Text {
    every b: Text {
      if ids.position(a) is some(first) and ids.position(b) is some(second) {
        joins(merges, a, b) == (entity_of[first] == entity_of[second])
      }
    }
  }
}

pub proof fn one_more_merge(
  earlier: [Merge],
  merge: Merge,
  ids: Set<Text>,
  before: [Size],
  after: [Size],
  kept: Size,
  absorbed: Size,
) {
  require adds_up_to(earlier, ids, before), after.size == before.size
  require every record, entity in before {
    after[record] == if entity == absorbed { kept } else { entity }
  }

  require ids.position(merge.candidate.left) is some(left)
    and ids.position(merge.candidate.right) is some(right)
    and ((before[left] == kept and before[right] == absorbed)
      or (before[left] == absorbed and before[right] == kept))
  claim adds_up_to(earlier + [merge], ids, after)
}

pub proof fn one_more_sound_merge(
  earlier: [Merge],
  merge: Merge,
  catalog: Catalog,
  options: Options,
) {
  require is_sound_account(earlier, catalog, options),
    is_justified(merge, earlier, catalog, options)
  claim is_sound_account(earlier + [merge], catalog, options)
}
