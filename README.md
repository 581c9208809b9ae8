# reconcile
This Stet package finds the duplicates in a catalog of linked records, where one duplicate can
reveal another. If two papers turn out to be the same, then the venues that they appeared in
probably are too.

You supply records, their links, and candidate pairs with starting scores. The package merges the
strongest pair, scores the pairs linked to it again, and goes on until none qualifies. You get the
resulting entities, their links, and an account of the evidence for each merge. It can also join
records by an ISBN or a DOI, and list the doubtful pairs for a person to review.

## A first run
In an empty folder, start a project and add the package to it. If you have a project already, you
only need the second line.

```sh
echo 'stet 2' > package.stet
stet add PATH/TO/THIS/FOLDER local/reconcile
```
Save this as main.stet, and run it with `stet run main.stet`.

```stet
import local/reconcile { Candidate, Catalog, Link, Options, Record }

fn main() {
  catalog = Catalog {
    records: [
      Record { id: "p1", kind: "paper" },
      Record { id: "p2", kind: "paper" },
      Record { id: "VLDB", kind: "venue" },
      Record { id: "Very Large DBs", kind: "venue" },
    ],
    links: [
      Link { from: "p1", relation: "appeared in", to: "VLDB" },
      Link { from: "p2", relation: "appeared in", to: "Very Large DBs" },
    ],
    candidates: [
      Candidate { left: "p1", right: "p2", score: 0.9 },
      Candidate { left: "VLDB", right: "Very Large DBs", score: 0.6 },  // Too weak by itself.
    ],
  }

  resolution = reconcile.resolve(catalog, Options { threshold: 0.8 })
  for entity in resolution.entities { Console.print("{entity.kind}: {entity.records.join(", ")}") }
  for merge in resolution.merges { Console.print("{merge}") }
}
```
It prints the entities, and then the account.
```text
paper: p1, p2
venue: VLDB, Very Large DBs
#0 p1 = p2, scoring 0.9 from a start of 0.9
#1 VLDB = Very Large DBs, scoring 0.85 from a start of 0.6
  +0.25 p1 appeared in VLDB, and p2 appeared in Very Large DBs (see #0)
```
For a longer example, in which books reveal a publisher and that reveals a city, run
`stet run demo/main.stet` in this folder.

## What goes in
| Field | Meaning |
|-|-|
| `Catalog.records` | Each record has a kind, and an id that's unique in the whole catalog. It may have an outside `identifier` too. |
| `Catalog.links` | Each link has a relation and a direction. For a mutual one, such as "married to", give both directions and half the weight. |
| `Catalog.candidates` | These pairs may be the same, and each has a starting score from 0 to 1. The package proposes none of its own, so only these, confirmed pairs and identifiers can merge two entities. |
| `Catalog.distinct` | No two ids in one of these lists are the same thing. A list can be a pair, or a whole source that has no duplicates. |
| `Catalog.confirmed` | You know each `Pair` here to be the same thing. They needn't be candidates, and are joined first, in your order, whatever the threshold. |
| `Options.threshold` | A pair needs this score to merge. The default is 0.8. |
| `Options.link_weight` | A shared neighbor adds at most this by one relation and direction. It's from 0 to 1, and the default is 0.25. |
| `Options.relation_weights` | These replace that weight for the relations that you name, as in `Map.of_pairs([("cites", Score(0.05))])`. |
| `Options.min_overlap` | Two entities have to share this much of their neighbors for those to add anything. It's from 0 to 1, and the default is 0.2. |
| `Options.review_floor` | A near miss needs this score, which can be any score. Unless it's set, nothing is listed for review. |

A `Score` is an exact decimal with four places, and `Score.from_float(x, :half_even)` converts a
similarity.

`resolve` fails with an `InputError` for a repeated or unknown id, a record that's distinct from
itself, or a starting score, weight or minimum overlap that isn't from 0 to 1. It also fails for the
first confirmed pair that would join different kinds (`joins_kinds`) or distinct records
(`joins_distinct`), even through earlier pairs. That error names the pair, and the two kinds or
records. If both apply, it names the kinds.

## What comes out
| Field or method | Meaning |
|-|-|
| `entities` | Each entity has a kind and the ids of its records. A record that never merged is an entity too. |
| `entity_of(id)` | This gives the position of that record's entity, or none for an unknown id. |
| `links` | These lie between entities. Links that now say the same thing are combined, and `originals` has their positions in your catalog. |
| `merges` | This is the account, in order. Each merge has its candidate, score and evidence. A piece of evidence has two of your links, what they added, and the `earlier_merge` that gave them a common neighbor. |
| `near_misses`, `blocked` | These are the pairs to review, which are described below. |
| `explain(a, b)` | This gives just the merges that connect two records, with those that made the links in their evidence meet. It's none if the two aren't together. |

A merge that you confirmed has `is_confirmed` set, and one that an identifier made has that
`identifier` set. Neither has evidence, and its two records stand as its candidate, scoring 1.

## How a pair is scored
    score = the best starting score of any candidate between the two entities
          + weight / (n - 1), rounded down, for each way that they share a neighbor,
            if they have the minimum overlap in that way

A way is a relation and a direction. A neighbor is shared if it's a third entity, and both are
linked to it in the same way. n is the number of entities that are linked to it in that way,
counting these two. So a book that only these two publishers issued adds the whole weight, and a
city that has 101 publishers adds a hundredth of it. A score can pass 1, and the earlier candidate
wins a tie.

Two entities have the minimum overlap in a way if

    the neighbors that they share >= min_overlap × the neighbors of the one that has fewer

Otherwise that way adds nothing, and gives no evidence. So 4 joint books support two publishers if
either has 20 books or fewer, but not if each has 1,000. Neighbors are entities as they stand just
before the merge, so other merges can raise or lower a score. A loop gives no neighbor, and the
pair's other entity can be one but is never shared.

### What the scores can't tell
- More sources that agree give less support, since a record's own copies make their neighbor look
  common. Say that each library has the same book, and its own record of the publisher, and that
  those start at 0.6. With two libraries the publishers merge at 0.85. With three they score 0.725,
  with ten they score 0.6277, and none of them merge. A review floor of 0.6 lists them.
- A very common neighbor can decide a merge without being in its evidence. At the default weight,
  one that more than 2,501 entities share adds 0, and so isn't listed. It still counts toward the
  overlap, and may be the reason that the pair's other shared neighbors count at all.
- An explanation leaves out merges that only changed a count, such as how common a neighbor is, or
  how many neighbors a pair has or shares. A score may still depend on them.
- A press whose only book was co-published looks like its partner, so declare the two distinct if
  you know better.
- If your sources have little in common, a publisher that's in both may share too few of its books
  to be recognized. Lower the minimum overlap, or set it to 0 so that every way has enough.
- Each way counts separately, so give each fact once, and not as both "wrote" and "written by".
  Spell each relation one way, or a common record will look rare under its other name.

## Joining by an identifier
If a record has an ISBN, a DOI or the like, give it as in
`Record { id: "b1", kind: "book", identifier: "9780262510875" }`. Records with the same identifier
are joined whatever the threshold, and needn't be candidates. That comes after your confirmed pairs,
and before any scored merge. Different identifiers say nothing against a pair.

An identifier is any text. A blank one, which is empty or has nothing but Unicode spaces, tabs, line
breaks and zero-width spaces, counts as none. The others are compared exactly as they're spelled,
with no trimming, so write them all one way, and leave out a stand-in such as "unknown".

In the catalog's order, each record is joined to the first earlier one with its identifier that it's
allowed to join, unless they're together already. An identifier never joins different kinds or
distinct records, even through other records, and such a join is left out with no error. To find
those, look for records that have the same identifier but a different `entity_of`.

Where distinct lists leave a choice, the catalog's order decides, whatever the candidates score.
That has two consequences:
- To overrule a wrong ISBN, remove it, or declare its record distinct from each other one that has
  it, with a list of two for each. One such pair isn't enough. If w, b and c all have X, and only w
  and b are distinct, w joins c.
- If two libraries are each a distinct list, and their volumes share a set's ISBN, those are paired
  in the order that they're listed. Leave that ISBN out, or confirm the right pairs.

## Reviewing the doubtful pairs
Set a review floor to get two lists:
- `near_misses` has the pairs that are allowed to merge, and score at least the floor.
- `blocked` has the pairs that score at least the threshold, whatever the floor is, but hold records
  that you declared distinct. It shows where a record may have gone to the wrong entity.
  `kept_apart_by` has those two records, from the earliest such list, the left entity's first.

Both lists hold pairs of final entities that are of one kind and have a candidate between them,
scored as they stand at the end. A candidate whose own two records are in one distinct list is
ignored, since you've answered it. Each pair is listed once, with its best `candidate`, `score` and
`evidence`. The highest score is first, and the earlier candidate wins a tie.

Answer yes by adding a pair to `confirmed`, or no by adding it to `distinct`, and resolve again.
`stet run demo/review.stet` shows one round of that. If you confirm a blocked pair, it's joined
before the merges that blocked it. But if only your own confirmed pairs and distinct lists keep it
apart, the catalog is refused until you take one back.

## What's proved
These hold for every catalog and all options, short of running out of memory. The rules about scores
are proved for a copy of your options, and it's only tested that the copy has your threshold,
weights and minimum overlap.

- **It always answers.** `resolve` and `explain` always end, and neither they nor `entity_of` can
  panic. `resolve` refuses the bad input that's listed above, and nothing else. Its error names a
  fault that your input really has, and if that's a confirmed pair, the first that can't be joined.
- **The entities are right.** Each record is in exactly one, they hold nothing else, and `entity_of`
  knows no other id. Two records are together exactly when the listed merges connect them. Different
  kinds and distinct records are never together, and confirmed pairs always are. Two records are
  also together if they share an identifier that isn't blank, or are a candidate that starts at the
  threshold or above, unless that would join different kinds or distinct records.
- **Every link survives,** with its relation and direction, between the entities of its two records.
  None is made up, no two say the same thing, and each original is listed once.
- **The account begins as described above.** There's a merge for each confirmed pair that wasn't
  together already, in your order. The identifiers' merges come next, each with the earlier record
  on the left, and each names an identifier that both its records really have. No other merge is
  marked as confirmed, or names an identifier.
- **Each scored merge is justified** by your input and the merges before it. Its score meets the
  threshold, is exactly what the formula gives, and is its starting score plus its listed evidence.
  No candidate that was allowed to merge scored more, and no earlier one scored as much. At the end,
  none that's allowed to merge meets the threshold.
- **The evidence is true.** Each piece is two of your links that already tied the pair to a third
  entity in the same way, and its `shared_by`, `support` and `earlier_merge` are right. No neighbor
  is listed twice for one way, or adds more than weight / (n - 1) by it. No evidence comes from a
  way in which the pair fell short of the minimum overlap.
- **The review is complete.** Each list has just the pairs described above, once each and in order,
  with their best candidates, true scores, true evidence and the right `kept_apart_by`. Both are
  empty without a floor, and setting one never changes the entities, the links or the account.
- **Each explanation is enough.** There is one exactly when both ids are in one entity. It has only
  merges from the account, once each and in order. They connect the two records, and show that the
  links in their evidence belong to the pair and lead to one neighbor.

The claims are on the functions in reconcile.stet. The proofs take Stet's own libraries as given,
and no rule relies on a check at run time. `stet add` still reports some loops that may not end,
because it doesn't read the claims that rule those out.

## What's only tested
These are tested on examples and random catalogs, mostly against a slow, plain model:
- `explain` returns no merges that it doesn't need.
- Taking out the blank identifiers leaves the whole answer the same.
- Entities, records, links and evidence come in the order that NOTES.md gives.
- A confirmed pair that's both of different kinds and distinct is refused for its kinds.
- Errors, merges and pairs to review are printed as they should be.

If your input has several faults, nothing else says which one you're told about.

## Speed
Everything is held in memory, and one core is used. An ordinary catalog's time grows about in step
with its size. One of 1.3 million records, 3 million links and 750,000 candidates takes 5 to 10
seconds and about 2 GB. Long cascades, huge entities, very common records, confirmed pairs,
identifiers and a review floor usually add little. The scripts in test/ time such catalogs.

These shapes are much slower than their size suggests, and can take a minute or more:
- A record has dozens of copies, and every two are a candidate. Its time grows with the cube of its
  copies, so 1,000 papers of 50 copies each take from 5 to 20 seconds.
- Many large entities are all candidates with each other, and either fall short of the minimum
  overlap or become pairs one merge at a time. Each such pair's links are gone through separately.
- Merges keep moving a neighbor's support up and down, or keep tipping overlaps back and forth. Each
  of those merges scores all of the affected pairs again.
- A pair falls short in thousands of different relations, which merges reveal one at a time.
- Many records have one identifier, and either several long distinct lists keep them apart by turns,
  or their entities are each in thousands of lists.
- In a review, very many pairs each share hundreds of neighbors, whether or not they're listed.

## Changing the package
core/README.md is a map of the code, and NOTES.md has the rules that must always hold, and some
finer ones. Check a change with `stet prove --thorough` and `stet test --thorough --scripts`.
