// Says what the records' identifiers amount to. None of this runs.
import ./account { Merge, joining_is_an_equivalence, joins }
import ./confirmed_rules { merges_join_their_pairs, merges_of }
import ./input { Candidate, Catalog, Options, Record, has_unique_ids }
import ./score_rules { Stage }

pub spec fn share_identifier(a: Record, b: Record) -> Bool {
  a.identifier is some(identifier) and not identifier.is_blank() and b.identifier == identifier
}

// The confirmed merges, and then one for each of the first so many records that has a partner.
pub spec fn merges_through(catalog: Catalog, count: Int) -> [Merge] {
  if count <= 0 { return merges_of(catalog.confirmed) }

  earlier = merges_through(catalog, count - 1)
  record = catalog.records.get(count - 1) else return earlier
  first = partner_of(count - 1, Stage { catalog, options: Options {}, merges: earlier })
    else return earlier
  candidate = Candidate { left: catalog.records[first].id, right: record.id, score: 1 }
  index = Size.of(earlier.size) else 0
  earlier + [Merge { index, candidate, evidence: [], score: 1, identifier: record.identifier }]
}

// All the merges that are made before anything is scored.
pub spec fn unscored_merges(catalog: Catalog) -> [Merge] {
  merges_through(catalog, catalog.records.size)
}

// What's been joined when the record at this position has its turn. No option bears on that.
pub spec fn stage_before(catalog: Catalog, at: Int) -> Stage {
  Stage { catalog, options: Options {}, merges: merges_through(catalog, at) }
}

// The first earlier record that this one should be joined to.
pub spec fn partner_of(at: Int, stage: Stage) -> Int? {
  record = try stage.catalog.records.get(at)
  stage.catalog.records[..at].find_where(other => should_join(other, record, stage))
}

// Whether two records have the same identifier, are still apart, and are allowed to merge.
pub spec fn should_join(a: Record, b: Record, stage: Stage) -> Bool {
  share_identifier(a, b) and not stage.joins(a.id, b.id) and not stage.forbids(a.id, b.id)
}

// Whether this merge names an identifier, and its two records both have that.
pub spec fn names_true_identifier(merge: Merge, records: [Record]) -> Bool {
  merge.identifier is some(identifier)
    and not identifier.is_blank()
    and (any record in records {
      record.id == merge.candidate.left and record.identifier == identifier
    })
    and any record in records {
      record.id == merge.candidate.right and record.identifier == identifier
    }
}

// The confirmed merges come first. Each later one joins two entities that were apart, by a true
// identifier.
pub proof fn identifiers_follow_confirmed(catalog: Catalog, count: Int) {
  spec confirmed = merges_of(catalog.confirmed)
  spec merges = merges_through(catalog, count)

  require 0 <= count <= catalog.records.size

  claim confirmed.size <= merges.size <= catalog.confirmed.size + count
  claim merges[..confirmed.size] == confirmed
  claim every at in confirmed.size..merges.size {
    merges[at].index == at
      and not merges[at].is_confirmed
      and merges[at].evidence.is_empty()
      and not joins(merges[..at], merges[at].candidate.left, merges[at].candidate.right)
      and names_true_identifier(merges[at], catalog.records)
  }

  decreases count

  merges_join_their_pairs(catalog.confirmed)
  if count > 0 { identifiers_follow_confirmed(catalog, count - 1) }
}

// Once some records have had their turns, no two of them should still be joined.
pub proof fn none_is_left_over(catalog: Catalog, count: Int) {
  require 0 <= count <= catalog.records.size, has_unique_ids(catalog.records)
  claim every b in 0..count {
    every a in 0..count {
      not should_join(catalog.records[a], catalog.records[b], stage_before(catalog, count))
    }
  }

  decreases count

  if count > 0 {
    none_is_left_over(catalog, count - 1)
    prove every b in 0..count {
      every a in 0..count {
        not should_join(catalog.records[a], catalog.records[b], stage_before(catalog, count))
      }
    } by {
      settled_after_turn(catalog, count - 1, min(a, b), max(a, b))
      joining_is_an_equivalence(merges_through(catalog, count))
    }
  }
}

// A record that had the choice of two partners is kept from the later one just as the first was.
proof fn settled_after_turn(catalog: Catalog, at: Int, a: Int, b: Int) {
  spec records = catalog.records
  spec before = stage_before(catalog, at)
  spec after = stage_before(catalog, at + 1)

  require 0 <= a <= b <= at < records.size, has_unique_ids(records)
  require every y in 0..at {
    every x in 0..at { not should_join(records[x], records[y], before) }
  }

  claim not should_join(records[a], records[b], after)

  joining_is_an_equivalence(after.merges)
  prove every x: Text {
    every y: Text {
      if before.joins(x, y) { after.joins(x, y) }
    }
  }

  if a < b and should_join(records[a], records[b], before) {
    first = partner_of(at, before) else never
    prove after.joins(records[first].id, records[b].id)
    prove not should_join(records[a], records[first], before)
    prove not catalog.differ_in_kind(records[a].id, records[first].id)
  }
}
