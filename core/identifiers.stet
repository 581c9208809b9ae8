// Joins the records that have the same identifier. Like the confirmed pairs, that's done before
// anything is scored.
import ./account { Merge }
import ./account_rules { adds_up_to }
import ./anchors { Anchors, is_placed, share_a_list }
import ./confirmed_rules { merges_of }
import ./identifiers_rules {
  merges_through, none_is_left_over, partner_of, should_join, stage_before, unscored_merges,
}
import ./input { Candidate, Catalog, Record }
import ./numbered { Numbered }
import ./partition { Partition }
import ./progress { Progress, keeps_together }
import ./search_proofs { same_clashes }

// Joins each record to the first one with its identifier that it's allowed to join.
pub fn join_all(catalog: Catalog, numbered: Numbered, edit progress: Progress) {
  proved require numbered.stands_for(catalog) and catalog.is_well_formed()
  proved require progress.merges == merges_of(catalog.confirmed)
  proved require progress.is_up_to_date(numbered)
  claim progress.merges == unscored_merges(catalog) and progress.is_up_to_date(numbered)

  var anchors_of = Map<(Str, Size), Anchors>()
  for at, record in catalog.records {
    invariant progress.merges == merges_through(catalog, at)
    invariant progress.is_up_to_date(numbered)
    invariant every key, anchors in anchors_of {
      stand_for(anchors, key, at, catalog.records, progress.partition)
    }

    invariant every earlier in 0..at {
      if catalog.records[earlier].identifier is some(identifier) and not identifier.is_blank() {
        anchors_of.has((identifier, numbered.kinds[earlier]))
      }
    }

    identifier = record.identifier else continue
    if identifier.is_blank() { continue }

    key: (Str, Size) = (identifier, numbered.kinds[at])
    edit anchors = anchors_of.get_or_insert(key, Anchors())
    spec before = anchors
    spec partition = progress.partition
    prove stand_for(before, key, at, catalog.records, partition)
    found = anchors.place(at, progress.partition)
    proof partner_is_found(catalog, numbered, partition, key, at, found, before, anchors)
    first = found else continue
    merge = Merge {
      index: progress.merges.size,
      candidate: Candidate { left: catalog.records[first].id, right: record.id, score: 1 },
      evidence: [],
      score: 1,
      identifier,
    }

    progress.add_unscored(merge, first, at, numbered)
    prove every other, kept in anchors_of {
      stand_for(kept, other, at + 1, catalog.records, progress.partition)
    } by {
      still_stand_for(kept, other, at, catalog.records, partition, progress.partition)
    }
  }
}

// The anchors are in order, and are among the first so many records that have this identifier and
// kind. Each of those is together with an anchor that's no later.
spec fn stand_for(
  anchors: Anchors,
  key: (Str, Size),
  count: Int,
  records: [Record],
  partition: Partition,
) -> Bool {
  anchors.fits(partition)
    and (every anchor in anchors.records {
      anchor < count and has_key(anchor, key, records, partition)
    })
    and (every b in 0..anchors.records.size {
      every a in 0..b { anchors.records[a] < anchors.records[b] }
    })
    and every at in 0..count {
      if has_key(at, key, records, partition) {
        any anchor in anchors.records {
          anchor <= at and partition.entity_of.get(anchor) == partition.entity_of.get(at)
        }
      }
    }
}

spec fn has_key(at: Int, key: (Str, Size), records: [Record], partition: Partition) -> Bool {
  records.get(at) is some(record)
    and record.identifier == key.0
    and not key.0.is_blank()
    and partition.kinds.get(at) == key.1
}

// The anchors are enough to find a record's partner among all the records before it.
proof fn partner_is_found(
  catalog: Catalog,
  numbered: Numbered,
  partition: Partition,
  key: (Str, Size),
  at: Size,
  found: Size?,
  before: Anchors,
  after: Anchors,
) {
  spec records = catalog.records
  spec stage = stage_before(catalog, at)

  require numbered.stands_for(catalog), catalog.is_well_formed()
  require adds_up_to(stage.merges, numbered.ids, partition.entity_of)
  require partition.kinds == numbered.kinds, partition.distinct == numbered.distinct
  require has_key(at, key, records, partition), stand_for(before, key, at, records, partition)
  require is_placed(at, found, before.records, after.records, partition), after.fits(partition)

  claim partner_of(at, stage) == found
  claim if found is none { stand_for(after, key, at + 1, records, partition) }

  prove every b in 0..=at {
    every a in 0..at {
      if has_key(b, key, records, partition) {
        should_join(records[a], records[b], stage) == is_open(a, b, key, records, partition)
      }
    }
  } by {
    same_clashes(partition, numbered, stage, records[a].id, records[b].id, a, b)
  }

  if found is some(first) {
    prove every a in 0..first { not is_open(a, at, key, records, partition) }
  } else {
    // A record that's together with an anchor has no partner, since that anchor has none left.
    none_is_left_over(catalog, at)
    prove every a in 0..at { not is_open(a, at, key, records, partition) }
  }
}

// Whether record a has this identifier and kind, and is neither with b nor kept apart from it.
spec fn is_open(
  a: Size,
  b: Size,
  key: (Str, Size),
  records: [Record],
  partition: Partition,
) -> Bool {
  has_key(a, key, records, partition)
    and partition.entity_of.get(a) != partition.entity_of.get(b)
    and not share_a_list(a, b, partition)
}

proof fn still_stand_for(
  anchors: Anchors,
  key: (Str, Size),
  at: Size,
  records: [Record],
  before: Partition,
  after: Partition,
) {
  require stand_for(anchors, key, at, records, before), keeps_together(before, after)
  require if has_key(at, key, records, before) {
    any anchor in anchors.records { after.entity_of.get(anchor) == after.entity_of.get(at) }
  }

  claim stand_for(anchors, key, at + 1, records, after)
}
