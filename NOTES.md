# Notes

## Open questions about the spec
- **What makes a record "very common"?** SPEC.md gives no formula. A shared neighbor adds its
  relation's weight, divided by the number of other entities that are linked to it *in that way*. So
  rule 7 below holds for each relation and direction, and not for a record's links as a whole. Two
  papers "about" a venue that a thousand others are "in" get the whole weight. Counting all its links
  would stop that, but then a much-cited paper would no longer reveal its own venue.
- **Should links that a pair doesn't share count against it?** They never do. Two venues with a
  thousand papers each merge over four joint ones, even from a starting score of 0, though those are
  links to very common records. A lower weight, or declaring them distinct, stops that. Scaling support
  by the share of links in common would too, but a small duplicate of a large publisher could be missed.
- **Should one neighbor count more than once?** It counts for each relation and direction. Two people
  who both wrote, edited, illustrated and translated one book gain 1 from it, and a catalog that has both
  "wrote" and "written by" counts each book twice. The alternative is to count only its strongest relation.
- **Should `explain` include a merge that only made a neighbor less common?** It doesn't, even if the
  pair would have missed the threshold without it. `merges` has it, but nothing points to it. Including
  them would bring in the duplicates among all of a publisher's books, and all that those rest on.
- **Is a merge undone when its evidence later weakens?** No. SPEC.md judges a merge by the evidence
  before it, so it stands even if the neighbor that it relied on turns out to be common.
- **Can links alone merge two records?** Only if a candidate pair connects their entities. The
  package proposes no pairs of its own.

## Rules that must always hold
1. Records of different kinds never end up together, even through other records.
2. Records that I declared distinct never end up together, even through other records.
3. Every merge meets my threshold, using only evidence that existed before it.
4. Each of my records is in exactly one entity, and the account of merges says how it got there.
5. Each of my links survives, between the entities that its two records ended up in.
6. The strongest pair is merged first, and merging goes on until no pair qualifies.
7. Links to very common records count for little.

## Other rules
- A candidate between different kinds, between distinct records or from a record to itself isn't an
  error. It's never merged, and the account doesn't mention it.
- Several candidates between two entities don't add up, and nor do links that say the same thing.
- A link within one entity survives as a loop, and is no evidence.
- A neighbor whose support rounds down to 0 is left out of the evidence. At the default weight, that's
  one that more than 2,501 entities share.
- Entities are in the order of their first records, and links in the order of their first originals.
- Ids, kinds and relations are compared exactly as they're spelled.
- A printed merge or error shows each line break, control character or direction mark in your text
  as its code, such as `\u{a}`. The fields themselves keep your spelling.
- Any threshold is accepted, and so is a weight for a relation that no link has.
