# Notes

## Open questions about the spec
- **How do links add to a score?** SPEC.md gives no formula. Each neighbor that a pair shares adds
  its relation's weight, divided by the number of other entities that are linked to it in that way.
  Links that two records don't share never count against them, so two large publishers that are a
  candidate pair can merge over a few joint books. A lower weight, or declaring them distinct, stops that.
- **Is a merge undone when its evidence later weakens?** No. SPEC.md judges a merge by the evidence
  before it, so it stands even if the neighbor that it relied on turns out to be common.
- **Can links alone merge two records?** Only if a candidate pair connects their entities. The
  package proposes no pairs of its own.

## Rules that must always hold
1. Records of different kinds never end up together, even through other records.
2. Records that I declared distinct never end up together, even through other records.
3. Every merge meets my threshold, using only evidence that existed before it.
4. Each of my records is in exactly one entity, and the account of merges says how it got there.
5. Each of my links survives, between the entities that its two records ended up in.
6. The strongest pair is merged first, and merging goes on until no pair qualifies.
7. Links to very common records count for little.

## Other rules
- A candidate between different kinds, between distinct records or from a record to itself isn't an
  error. It's never merged, and the account doesn't mention it.
- Several candidates between two entities don't add up, and nor do repeated links to one neighbor.
- A link within one entity survives as a loop, and is no evidence.
- A neighbor whose support rounds down to 0 is left out of the evidence. At the default weight, that's
  one that more than 2,501 entities share.
- `explain` leaves out a merge that only helped by making a neighbor less common.
- Entities are in the order of their first records, and links in the order of their first originals.
- Ids, kinds and relations are compared exactly as they're spelled.
- A printed merge or error shows each line break, control character or direction mark in your text
  as its code, such as `\u{a}`. The fields themselves keep your spelling.
- Any threshold is accepted, and so is a weight for a relation that no link has.
