# Notes

## Open questions about the spec
None.

## Rules that must always hold
1. Records of different kinds, and records that I declared distinct, never end up together, even
   through other records.
2. Each of my records is in exactly one entity, and the account of merges says how it got there.
3. Each of my links survives, between the entities that its two records ended up in.
4. Records that I confirmed always end up together, unless the catalog is refused.
5. Records with the same identifier end up together, unless rule 1 forbids it, and a merge that
   names an identifier joins two records that both really have it. A blank identifier is the same as
   none, and different identifiers say nothing against a pair.
6. My confirmed pairs are joined first, in my order, and then records with the same identifier, in
   the catalog's order. After them the strongest pair is merged first, and merging goes on until no
   pair qualifies.
7. Each score is its start plus its listed evidence. Every merge that isn't confirmed or made by an
   identifier meets my threshold, using only evidence that existed before it.
8. Links never hold back a pair whose starting score meets the threshold.
9. Links to very common records count for little. A record is common or rare for each relation and
   direction separately.
10. No merge gets any support from a way of being linked in which the pair falls short of my minimum
    overlap, going by the counts just before that merge.
11. Setting a review floor never changes the entities, the links or the account. Its two lists hide
    nothing and invent nothing: each pair that belongs in the near misses or the blocked pairs is
    there once, with its true score.

## Other rules
- A confirmed merge, or one made by an identifier, has a start of 1 even if I also supplied a
  candidate for its two records.
- If a confirmed pair would join several distinct records, the error names the two of the earliest
  list.
- A merge is never undone, even if its evidence later weakens.
- A candidate between different kinds, between distinct records or from a record to itself isn't an
  error. It's never merged, and the account doesn't mention it.
- Several candidates between two entities don't add up, and nor do links that say the same thing.
- A link within one entity survives as a loop, and is no evidence.
- Entities are in the order of their first records, and each has its records in the catalog's order.
  Links are in the order of their first originals, and evidence in that of the left entity's links.
- Ids, kinds and relations are compared exactly as they're spelled.
- The zero-width spaces that a blank identifier may have are U+200B to U+200D, U+2060 and U+FEFF.
  Other invisible characters, such as direction marks and soft hyphens, aren't white space.
- A printed merge, near miss, blocked pair or error shows each line break, control character or
  direction mark in my text as its code, such as `\u{a}`. The fields themselves keep my spelling.
- Any threshold is accepted, and so is a weight for a relation that no link has.
