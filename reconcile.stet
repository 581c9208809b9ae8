// Resolves several kinds of linked record together, so that merging two papers strengthens the case
// for merging their venues.

pub module

must not panic
must terminate
must be proved

import ./core/account
import ./core/account_rules
import ./core/confirmed
import ./core/confirmed_rules
import ./core/entities
import ./core/explain { Forest }
import ./core/explain_rules
import ./core/harm_rules
import ./core/identifiers
import ./core/input
import ./core/numbered { Numbered }
import ./core/progress { Progress }
import ./core/review { Review }
import ./core/review_rules
import ./core/score_rules { Stage }
import ./core/search

pub type Score = input.Score
pub type Record = input.Record
pub type Link = input.Link
pub type Candidate = input.Candidate
pub type Pair = input.Pair
pub type Catalog = input.Catalog
pub type Options = input.Options
pub type InputError = input.InputError
pub type Entity = entities.Entity
pub type EntityLink = entities.EntityLink
pub type Merge = account.Merge
pub type NearMiss = account.NearMiss
pub type BlockedPair = account.BlockedPair
pub type Evidence = account.Evidence
pub type Direction = account.Direction

pub type Resolution {
  // These are in the order of their first records, and each has its records in the catalog's order.
  pub readonly entities: List<Entity>,
  // These are in the order of their first originals.
  pub readonly links: List<EntityLink>,
  // These are in the order that they were made.
  pub readonly merges: List<Merge>,
  // These two are empty unless there's a review floor. Each has the highest score first, and the
  // earlier candidate first on a tie.
  pub readonly near_misses: List<NearMiss>,
  pub readonly blocked: List<BlockedPair>,
  ids: Set<Text>,
  entity_by_record: List<Size>,
  forest: Forest,
}
  claim @entity_by_record.size == @ids.size and @forest.roots.size == @ids.size
  // `explain` finds a path between any two records of one entity, and for all that it rests on.
  claim @forest.can_trace(@ids, @merges) and @forest.is_made_of(@ids, @merges)
  claim explain_rules.builds_up(@merges)
  claim every a in 0..@ids.size {
    every b in 0..@ids.size {
      if @entity_by_record[a] == @entity_by_record[b] { @forest.roots[a] == @forest.roots[b] }
    }
  }

// Joins the confirmed pairs, and then the records that have the same identifier. After that it
// merges the strongest pair that meets the threshold and may be joined, until there is none.
pub fn resolve(catalog: Catalog, options: Options = Options {}) -> Resolution fails InputError {
  // The search is never told the floor, so these are the options that its account goes by.
  spec rules = input.without_floor(options)
  claim never panics
  claim terminates
  claim succeeds
    == (catalog.is_well_formed()
      and options.is_well_formed()
      and confirmed_rules.refuses_none(catalog))
  claim if fails InputError(error) {
    catalog.has_fault(error)
      or options.has_fault(error)
      or confirmed_rules.has_fault(catalog, error)
  }

  claim if succeeds { result.partitions(catalog.records) }
  claim if succeeds { result.knows_only(catalog) }
  claim if succeeds { result.keeps_kinds(catalog.records) }
  claim if succeeds { result.keeps_apart(catalog.distinct) }
  claim if succeeds { result.keeps_together(catalog.confirmed) }
  claim if succeeds { result.keeps_links(catalog.links) }
  claim if succeeds { entities.are_combined(result.links) }
  claim if succeeds { result.follows_from_merges(catalog.records) }
  claim if succeeds {
    account_rules.is_sound_account(result.merges, catalog, rules)
  }

  claim if succeeds { account_rules.is_finished(result.merges, catalog, rules) }
  claim if succeeds {
    harm_rules.misses_no_sure_pair(result.merges, catalog, rules)
  }

  claim if succeeds {
    harm_rules.misses_no_identifier(result.merges, catalog, rules)
  }

  claim if succeeds { harm_rules.invents_no_identifier(result.merges, catalog) }
  claim if succeeds { harm_rules.discounts_crowds(result.merges, catalog, rules) }
  claim if succeeds { harm_rules.needs_overlap(result.merges, catalog, rules) }
  claim if succeeds {
    review_rules.are_the_lists(result.near_misses, result.blocked, options.review_floor, Stage {
      catalog,
      options: rules,
      merges: result.merges,
    })
  }

  input.check_options(options)
  numbered = Numbered(catalog)
  var progress = Progress(numbered)
  confirmed.join_all(catalog, numbered, edit progress)
  identifiers.join_all(catalog, numbered, edit progress)
  neighbors = search.run(catalog, numbered, input.without_floor(options), edit progress)
  Review { near_misses, blocked } = review.gather(catalog, numbered, options, progress, neighbors)

  Progress { merges, partition, .. } = take progress
  proof harm_rules.confirmed_pairs_are_joined(merges, catalog, rules)
  proof harm_rules.identifiers_are_kept(merges, catalog, rules)
  proof harm_rules.no_sure_pair_is_missed(merges, catalog, rules)
  proof harm_rules.crowds_are_discounted(merges, catalog, rules)
  proof harm_rules.overlap_is_needed(merges, catalog, rules)
  entity_by_record = entities.renumber(partition.entity_of)
  forest = Forest(numbered.ids, merges)
  proof explain_rules.sound_account_builds_up(merges, catalog, rules)
  proof explain.account_is_traceable(forest, numbered.ids, merges, catalog, rules)
  proof explain.joined_records_share_a_root(forest, numbered.ids, merges)
  prove every a in 0..numbered.ids.size {
    every b in 0..numbered.ids.size {
      if entity_by_record[a] == entity_by_record[b] { forest.roots[a] == forest.roots[b] }
    }
  }

  Resolution {
    entities: entities.gather(catalog.records, entity_by_record),
    links: entities.relink(catalog.links, numbered.links, entity_by_record),
    merges,
    near_misses,
    blocked,
    ids: numbered.ids,
    entity_by_record,
    forest,
  }
}

// Returns the position in `entities` of a record's entity, or none if no record has this id.
pub fn Resolution.entity_of(self, id: Str) -> Size? {
  claim never panics

  @entity_by_record[try @ids.position(id)]
}

// Returns the merges that connect two records, along with those that made the links in their
// evidence meet, in the order that they were made. A merge that only changed a count, as by making
// a neighbor less common or an overlap larger, is left out. Returns none unless both ids are in the
// same entity.
pub fn Resolution.explain(self, left: Str, right: Str) -> List<Merge>? {
  claim never panics
  claim terminates
  claim (result is not none)
    == (@entity_of(left) is not none and @entity_of(left) == @entity_of(right))
  claim if result is some(merges) { explain_rules.explains(merges, @merges, left, right) }

  if try @entity_of(left) != try @entity_of(right) { return none }

  @forest.trace(@ids, @merges, left, right)
}

// The rules that `resolve` keeps.

// A review floor never changes the entities, the links or the account.
pub proof fn floor_only_adds_lists(catalog: Catalog, options: Options, floor: Score?) {
  claim if resolve(catalog, options) returns plain
      and resolve(catalog, Options { ..options, review_floor: floor }) returns reviewed {
    plain.merges == reviewed.merges
      and plain.entities == reviewed.entities
      and plain.links == reviewed.links
  }
}

// Each record is listed once, in the entity that `entity_of` gives, and entities have nothing else.
pub spec fn Resolution.partitions(self, records: [Record]) -> Bool {
  (every record in records {
    @entity_of(record.id) is some(at)
      and at < @entities.size
      and @entities[at].records.has(record.id)
  })
    and every at, entity in @entities {
      entity.records.size > 0
        and input.has_no_repeats(entity.records)
        and every id in entity.records {
          @entity_of(id) == at and any record in records { record.id == id }
        }
    }
}

// An id that isn't in the catalog has no entity.
pub spec fn Resolution.knows_only(self, catalog: Catalog) -> Bool {
  every id: Text { @entity_of(id) is none or catalog.has_id(id) }
}

// Each record is of its entity's kind.
pub spec fn Resolution.keeps_kinds(self, records: [Record]) -> Bool {
  every record in records {
    @entity_of(record.id) is some(at) and at < @entities.size and @entities[at].kind == record.kind
  }
}

pub spec fn Resolution.keeps_apart(self, distinct: [List<Text>]) -> Bool {
  every group in distinct {
    every a in group {
      every b in group { a == b or @entity_of(a) != @entity_of(b) }
    }
  }
}

pub spec fn Resolution.keeps_together(self, confirmed: [Pair]) -> Bool {
  every pair in confirmed {
    @entity_of(pair.left) is not none and @entity_of(pair.left) == @entity_of(pair.right)
  }
}

// Each link is among the originals of a resolved one, and no resolved link is made up or misplaced.
pub spec fn Resolution.keeps_links(self, links: [Link]) -> Bool {
  (every at in 0..links.size {
    any link in @links { link.originals.has(at) }
  })
    and every link in @links {
      link.originals.size > 0 and every at in link.originals {
        links.get(at) is some(original)
          and original.relation == link.relation
          and @entity_of(original.from) == link.from
          and @entity_of(original.to) == link.to
      }
    }
}

// Two records are together exactly when the account's merges connect them.
pub spec fn Resolution.follows_from_merges(self, records: [Record]) -> Bool {
  every a in records {
    every b in records {
      (@entity_of(a.id) == @entity_of(b.id)) == account.joins(@merges, a.id, b.id)
    }
  }
}
