# Notes

## Open questions about the spec
None.

## Rules that must always hold
1. Records of different kinds never end up together, even through other records.
2. Records that I declared distinct never end up together, even through other records.
3. Every merge that isn't confirmed or made by an identifier meets my threshold, using only evidence
   that existed before it.
4. Each of my records is in exactly one entity, and the account of merges says how it got there.
5. Each of my links survives, between the entities that its two records ended up in.
6. My confirmed pairs are joined first, in my order, and then records with the same identifier, in
   the catalog's order. After them the strongest pair is merged first, and merging goes on until no
   pair qualifies.
7. Links to very common records count for little. A record is common or rare for each relation and
   direction separately.
8. No merge gets any support from a way of being linked in which the pair falls short of my minimum
   overlap, going by the counts just before that merge.
9. Links never hold back a pair whose starting score meets the threshold.
10. Each score is its start plus its listed evidence.
11. Records that I confirmed always end up together, unless the catalog is refused.
12. The near misses and the blocked pairs hide nothing and invent nothing: each pair that belongs in
    one of those lists is there once, with its true score.
13. Setting a review floor never changes the entities, the links or the account.
14. Records with the same identifier end up together, unless it's blank, or rule 1 or 2 forbids it.
    Different identifiers say nothing against a pair.
15. A merge that names an identifier joins two records that both really have it.
16. A catalog with no identifiers gets the answer that it got before records could have them.
17. A blank identifier never joins anything: the answer is the same as if that record had none.

## Other rules
- Only a supplied candidate, a confirmed pair or a shared identifier merges two entities. The
  package proposes no pairs of its own, even for review.
- A confirmed merge, or one made by an identifier, has its two records as its candidate, with a
  start and a score of 1, even if I also supplied a candidate for them.
- If a confirmed pair would join both different kinds and distinct records, the error names the
  kinds. If it would join several distinct records, it names the two of the earliest list.
- A merge is never undone, even if its evidence later weakens.
- One neighbor counts once for each relation and direction.
- An explanation leaves out merges that only changed a count: how common a neighbor is, or how many
  neighbors a pair has or shares.
- A candidate between different kinds, between distinct records or from a record to itself isn't an
  error. It's never merged, and the account doesn't mention it.
- Several candidates between two entities don't add up, and nor do links that say the same thing.
- A link within one entity survives as a loop, and is no evidence.
- A neighbor whose support rounds down to 0 is left out of the evidence. At the default weight,
  that's one that more than 2,501 entities share. It still counts toward the overlap.
- Entities are in the order of their first records, and links in the order of their first originals.
- Ids, kinds, relations and identifiers are compared exactly as they're spelled.
- The zero-width spaces that a blank identifier may have are U+200B to U+200D, U+2060 and U+FEFF.
  Other invisible characters, such as direction marks and soft hyphens, aren't white space.
- A printed merge, near miss, blocked pair or error shows each line break, control character or
  direction mark in your text as its code, such as `\u{a}`. The fields themselves keep your
  spelling.
- Any threshold or review floor is accepted, and so is a weight for a relation that no link has.
- The six slow shapes that README.md lists may stay slow, and so may a review in which very many
  pairs each share hundreds of neighbors.
