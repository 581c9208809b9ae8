// Says what the confirmed pairs amount to, and when they're refused. None of this runs.
import ./account { Merge, joining_is_an_equivalence, joins }
import ./input { Candidate, Catalog, InputError, Options, Pair }
import ./score_rules { Stage }

// There's a merge for each pair, in order, unless the ones before it have joined it already.
pub spec fn merges_of(pairs: [Pair]) -> [Merge] {
  last = pairs.last() else return []
  earlier = merges_of(pairs[..pairs.size - 1])
  if joins(earlier, last.left, last.right) { return earlier }

  candidate = Candidate { left: last.left, right: last.right, score: 1 }
  index = Size.of(earlier.size) else 0
  earlier + [Merge { index, candidate, evidence: [], score: 1, is_confirmed: true }]
}

// What the pairs before this position have joined. No option has a bearing on that.
pub spec fn stage_before(catalog: Catalog, at: Int) -> Stage {
  Stage { catalog, options: Options {}, merges: merges_of(catalog.confirmed.first_items(at)) }
}

// Whether the pair at this position would join different kinds or distinct records.
pub spec fn is_refused(catalog: Catalog, at: Int) -> Bool {
  stage = stage_before(catalog, at)
  catalog.confirmed.get(at) is some(pair)
    and not stage.joins(pair.left, pair.right)
    and stage.forbids(pair.left, pair.right)
}

pub spec fn refuses_none(catalog: Catalog) -> Bool {
  every at in 0..catalog.confirmed.size { not is_refused(catalog, at) }
}

// Whether an error names the first pair that's refused, and what that would really join.
pub spec fn has_fault(catalog: Catalog, error: InputError) -> Bool {
  any at in 0..catalog.confirmed.size {
    is_refused(catalog, at)
      and (every earlier in 0..at { not is_refused(catalog, earlier) })
      and names_clash(error, catalog.confirmed[at], stage_before(catalog, at))
  }
}

pub spec fn names_clash(error: InputError, pair: Pair, stage: Stage) -> Bool {
  match error {
    :joins_kinds(named, left, right) => named == pair
      and left != right
      and stage.catalog.has_kind(pair.left, left)
      and stage.catalog.has_kind(pair.right, right)
    :joins_distinct(named, records) =>
      named == pair and stage.is_kept_apart_by(records, pair.left, pair.right)
    else => false
  }
}

// These merges join every pair and nothing else, and each joins two entities that were apart.
pub proof fn merges_join_their_pairs(pairs: [Pair]) {
  spec merges = merges_of(pairs)

  require pairs.size <= Size.max_items()

  claim merges.size <= pairs.size
  claim every pair in pairs { joins(merges, pair.left, pair.right) }
  claim every at, merge in merges {
    merge.index == at
      and merge.identifier is none
      and merge.evidence.is_empty()
      and not joins(merges[..at], merge.candidate.left, merge.candidate.right)
      and pairs.has(Pair { left: merge.candidate.left, right: merge.candidate.right })
  }

  if pairs.size > 0 {
    merges_join_their_pairs(pairs[..pairs.size - 1])
    joining_is_an_equivalence(merges_of(pairs[..pairs.size - 1]))
  }
}
