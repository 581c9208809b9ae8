// Things that a user would never want, whatever the formula for a score is. They're worded without
// it, so a slip in score_rules.stet that the search shared would still break one of them.
import ./account { Direction, Evidence, Merge, joining_is_an_equivalence, joins }
import ./account_rules { is_finished, is_sound_account, is_true_item }
import ./confirmed_rules { merges_join_their_pairs, merges_of }
import ./explain_rules { more_merges_join_more }
import ./identifiers_rules { identifiers_follow_confirmed, none_is_left_over, unscored_merges }
import ./input { Candidate, Catalog, Link, Options }
import ./score_rules { Stage, far, near }

// Links never hold a pair back. One that meets the threshold by its starting score ends up
// together, unless that would join different kinds or distinct records.
pub spec fn misses_no_sure_pair(merges: [Merge], catalog: Catalog, options: Options) -> Bool {
  end = Stage { catalog, options, merges }
  every pair in catalog.candidates {
    if pair.score >= options.threshold {
      end.joins(pair.left, pair.right) or end.forbids(pair.left, pair.right)
    }
  }
}

// A merge that names an identifier joins two records that both really have it, and it isn't blank.
pub spec fn invents_no_identifier(merges: [Merge], catalog: Catalog) -> Bool {
  every merge in merges {
    every record in catalog.records {
      if merge.identifier is some(identifier)
          and (record.id == merge.candidate.left or record.id == merge.candidate.right) {
        record.identifier == identifier and not identifier.is_blank()
      }
    }
  }
}

// Two records with the same identifier end up together, unless it's blank, or that would join
// different kinds or distinct records.
pub spec fn misses_no_identifier(merges: [Merge], catalog: Catalog, options: Options) -> Bool {
  end = Stage { catalog, options, merges }
  every a in catalog.records {
    every b in catalog.records {
      if a.identifier is some(identifier)
          and not identifier.is_blank()
          and b.identifier == identifier {
        end.joins(a.id, b.id) or end.forbids(a.id, b.id)
      }
    }
  }
}

// A common neighbor never counts for much. If some n entities were linked to it in the same way
// when a merge was made, that way added at most its weight over n - 1.
pub spec fn discounts_crowds(merges: [Merge], catalog: Catalog, options: Options) -> Bool {
  every at, merge in merges {
    every item in merge.evidence {
      is_discounted(item, Stage { catalog, options, merges: merges[..at] })
    }
  }
}

pub spec fn is_discounted(item: Evidence, stage: Stage) -> Bool {
  every crowd: List<Link> {
    if is_crowd(crowd, item.left_link, item.direction, stage) {
      item.support.units * (crowd.size - 1) <= stage.weight_of(item.left_link)
    }
  }
}

// Whether these are links of the catalog that tie different entities to the given link's neighbor.
pub spec fn is_crowd(crowd: [Link], link: Link, direction: Direction, stage: Stage) -> Bool {
  (every other in crowd {
    stage.catalog.links.has(other)
      and other.relation == link.relation
      and stage.joins(far(other, direction), far(link, direction))
      and not stage.joins(other.from, other.to)
  })
    and every b in 0..crowd.size {
      every a in 0..b {
        not stage.joins(near(crowd[a], direction), near(crowd[b], direction))
      }
    }
}

// A few joint neighbors never support two entities that each have many others. If a way of being
// linked gave evidence, and both had some n neighbors in that way, they shared at least the minimum
// overlap times n.
pub spec fn needs_overlap(merges: [Merge], catalog: Catalog, options: Options) -> Bool {
  every at, merge in merges {
    every item in merge.evidence {
      has_overlap(item, Stage { catalog, options, merges: merges[..at] })
    }
  }
}

pub spec fn has_overlap(item: Evidence, stage: Stage) -> Bool {
  every lefts: List<Link> {
    every rights: List<Link> {
      every joint: List<Text> {
        if are_neighbors(lefts, rights, item, stage) and has_all_joint(joint, item, stage) {
          10_000 * joint.size >= stage.options.min_overlap.units * min(lefts.size, rights.size)
        }
      }
    }
  }
}

// Whether these links tie each of an item's two entities to different neighbors, in the item's way.
pub spec fn are_neighbors(lefts: [Link], rights: [Link], item: Evidence, stage: Stage) -> Bool {
  back = if item.direction is :outgoing { Direction.incoming } else { Direction.outgoing }
  is_crowd(lefts, item.left_link, back, stage) and is_crowd(rights, item.right_link, back, stage)
}

// Whether there's an id here from each third entity that both are linked to in the item's way.
pub spec fn has_all_joint(joint: [Text], item: Evidence, stage: Stage) -> Bool {
  direction = item.direction
  every a in stage.catalog.links {
    every b in stage.catalog.links {
      if is_alongside(a, item.left_link, direction, stage)
          and is_alongside(b, item.right_link, direction, stage)
          and stage.joins(far(a, direction), far(b, direction)) {
        any id in joint { stage.joins(far(a, direction), id) }
      }
    }
  }
}

// Whether a link ties the given one's entity to any other, by the same relation.
pub spec fn is_alongside(other: Link, link: Link, direction: Direction, stage: Stage) -> Bool {
  other.relation == link.relation
    and stage.joins(near(other, direction), near(link, direction))
    and not stage.joins(other.from, other.to)
}

pub proof fn confirmed_pairs_are_joined(merges: [Merge], catalog: Catalog, options: Options) {
  require is_sound_account(merges, catalog, options)
  claim every pair in catalog.confirmed { joins(merges, pair.left, pair.right) }

  merges_join_their_pairs(catalog.confirmed)
  more_merges_join_more(merges_of(catalog.confirmed), merges)
}

pub proof fn identifiers_are_kept(merges: [Merge], catalog: Catalog, options: Options) {
  require catalog.is_well_formed(), is_sound_account(merges, catalog, options)
  claim invents_no_identifier(merges, catalog) and misses_no_identifier(merges, catalog, options)

  identifiers_follow_confirmed(catalog, catalog.records.size)
  none_is_left_over(catalog, catalog.records.size)
  more_merges_join_more(unscored_merges(catalog), merges)
}

pub proof fn no_sure_pair_is_missed(merges: [Merge], catalog: Catalog, options: Options) {
  require options.is_well_formed(), is_finished(merges, catalog, options)
  claim misses_no_sure_pair(merges, catalog, options)

  end = Stage { catalog, options, merges }
  prove every link in catalog.links { end.weight_of(link) >= 0 }
}

pub proof fn crowds_are_discounted(merges: [Merge], catalog: Catalog, options: Options) {
  require is_sound_account(merges, catalog, options)
  claim discounts_crowds(merges, catalog, options)

  prove every at, merge in merges {
    every item in merge.evidence {
      is_discounted(item, Stage { catalog, options, merges: merges[..at] })
    }
  } by {
    item_is_discounted(item, Stage { catalog, options, merges: merges[..at] })
  }
}

proof fn item_is_discounted(item: Evidence, stage: Stage) {
  require item.support > 0, item.support.units == stage.support_of(item.left_link, item.direction)
  claim is_discounted(item, stage)

  prove every crowd: List<Link> {
    if is_crowd(crowd, item.left_link, item.direction, stage) {
      item.support.units * (crowd.size - 1) <= stage.weight_of(item.left_link)
    }
  } by {
    crowd_is_counted(crowd, item.left_link, item.direction, stage)
  }
}

proof fn crowd_is_counted(crowd: [Link], link: Link, direction: Direction, stage: Stage) {
  require is_crowd(crowd, link, direction, stage)
  claim crowd.size <= stage.shared_by(link, direction)

  links = stage.catalog.links
  firsts = crowd.map(other => first_like(other, stage))
  prove every at, first in firsts {
    stage.shares(first, link, direction) and stage.say_the_same(links[first], crowd[at])
  } by {
    first_one_counts(crowd[at], link, direction, stage)
  }

  prove firsts.all_distinct(first => first) by { joining_is_an_equivalence(stage.merges) }
  counted = range_list(0, links.size).filter(at => stage.shares(at, link, direction))
  prove every first in firsts {
    range_list(0, links.size)[first] == first and counted.has(first)
  }

  pigeonhole(firsts, first => first, counted)
}

proof fn first_one_counts(other: Link, link: Link, direction: Direction, stage: Stage) {
  require stage.catalog.links.has(other), not stage.joins(other.from, other.to)
  require stage.have_same_neighbor(other, link, direction)
  claim stage.shares(first_like(other, stage), link, direction)
  claim stage.say_the_same(stage.catalog.links[first_like(other, stage)], other)

  joining_is_an_equivalence(stage.merges)
}

spec fn first_like(link: Link, stage: Stage) -> Int {
  stage.catalog.links.find_where(other => stage.say_the_same(other, link)) else -1
}

pub proof fn overlap_is_needed(merges: [Merge], catalog: Catalog, options: Options) {
  require options.is_well_formed(), is_sound_account(merges, catalog, options)
  claim needs_overlap(merges, catalog, options)

  prove every at, merge in merges {
    every item in merge.evidence {
      has_overlap(item, Stage { catalog, options, merges: merges[..at] })
    }
  } by {
    item_has_overlap(item, merge.candidate, Stage { catalog, options, merges: merges[..at] })
  }
}

proof fn item_has_overlap(item: Evidence, pair: Candidate, stage: Stage) {
  require stage.options.min_overlap >= 0, is_true_item(item, pair, stage)
  claim has_overlap(item, stage)

  prove every lefts: List<Link> {
    every rights: List<Link> {
      every joint: List<Text> {
        if are_neighbors(lefts, rights, item, stage) and has_all_joint(joint, item, stage) {
          10_000 * joint.size >= stage.options.min_overlap.units * min(lefts.size, rights.size)
        }
      }
    }
  } by {
    neighbors_are_counted(lefts, item.left_link, item.direction, pair.left, stage)
    neighbors_are_counted(rights, item.right_link, item.direction, pair.right, stage)
    joint_are_listed(joint, item, pair, stage)
  }
}

proof fn neighbors_are_counted(
  own: [Link],
  link: Link,
  direction: Direction,
  id: Text,
  stage: Stage,
) {
  spec back = direction.opposite()

  require is_crowd(own, link, back, stage), stage.joins(near(link, direction), id)

  claim own.size <= stage.neighbor_count(link.relation, direction, id)

  crowd_is_counted(own, link, back, stage)
  joining_is_an_equivalence(stage.merges)
}

proof fn joint_are_listed(joint: [Text], item: Evidence, pair: Candidate, stage: Stage) {
  spec relation = item.left_link.relation
  spec direction = item.direction

  require has_all_joint(joint, item, stage), item.right_link.relation == relation
  require stage.joins(near(item.left_link, direction), pair.left)
  require stage.joins(near(item.right_link, direction), pair.right)

  claim stage.joint_count(relation, direction, pair) <= joint.size

  links = stage.catalog.links
  counted = range_list(0, links.size)
    .filter(at => stage.is_joint(at, direction, pair) and links.get(at)?.relation == relation)
  joining_is_an_equivalence(stage.merges)
  prove every at in counted {
    any id in joint { stage.joins(far(links[at], direction), id) }
  }

  prove counted.all_distinct(at => listed_at(joint, at, direction, stage))
  pigeonhole_in_range(counted, at => listed_at(joint, at, direction, stage), 0, joint.size)
}

spec fn listed_at(joint: [Text], at: Int, direction: Direction, stage: Stage) -> Int {
  link = stage.catalog.links.get(at) else return -1
  joint.find_where(id => stage.joins(far(link, direction), id)) else -1
}
