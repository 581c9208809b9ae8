# reconcile
A Stet package that resolves several kinds of linked record together, so that merging two papers
strengthens the case for merging their venues. You supply typed records, their links, and candidate
pairs with starting scores. It merges the strongest pair, scores the pairs linked to it again, and
goes on until none qualifies. You get the entities, their links, and the evidence for each merge.
It can also join records by an ISBN or a DOI, list the doubtful pairs for a person to review, and
take their answers back.

Add it to your project with `stet add PATH/TO/THIS/FOLDER local/reconcile`.

```stet
import local/reconcile { Candidate, Catalog, Link, Options, Record }

fn main() {
  catalog = Catalog {
    records: [
      Record { id: "p1", kind: "paper" },
      Record { id: "p2", kind: "paper" },
      Record { id: "VLDB", kind: "venue" },
      Record { id: "Very Large DBs", kind: "venue" },
    ],
    links: [
      Link { from: "p1", relation: "appeared in", to: "VLDB" },
      Link { from: "p2", relation: "appeared in", to: "Very Large DBs" },
    ],
    candidates: [
      Candidate { left: "p1", right: "p2", score: 0.9 },
      Candidate { left: "VLDB", right: "Very Large DBs", score: 0.6 },  // Too weak by itself.
    ],
  }

  resolution = reconcile.resolve(catalog, Options { threshold: 0.8 })
  for entity in resolution.entities { Console.print("{entity.kind}: {entity.records.join(", ")}") }
  for merge in resolution.merges { Console.print("{merge}") }
}
```
```text
paper: p1, p2
venue: VLDB, Very Large DBs
#0 p1 = p2, scoring 0.9 from a start of 0.9
#1 VLDB = Very Large DBs, scoring 0.85 from a start of 0.6
  +0.25 p1 appeared in VLDB, and p2 appeared in Very Large DBs (see #0)
```
demo/main.stet is a longer example, in which books reveal a publisher and that reveals a city.

## What goes in
| | |
|-|-|
| `Catalog.records` | Each has a kind, and an id that's unique in the whole catalog. It may have an outside `identifier` too. |
| `Catalog.links` | Each has a relation and a direction. For a mutual one, such as "married to", give both directions and half the weight. |
| `Catalog.candidates` | The pairs that may be the same, each with a starting score from 0 to 1. Only these, confirmed pairs and identifiers can merge two entities. |
| `Catalog.distinct` | Lists of ids, no two of which in one list are the same thing. A list can be a pair, or a whole source that has no duplicates. |
| `Catalog.confirmed` | Each is a `Pair` of ids that you know to be the same thing. They needn't be candidates, and are joined first, in your order, whatever the threshold. |
| `Options.threshold` | The score that a pair needs, 0.8 by default. |
| `Options.link_weight` | The most that a shared neighbor adds by one relation and direction, from 0 to 1, and 0.25 by default. |
| `Options.relation_weights` | Other weights for the relations that you name, as in `Map.of_pairs([("cites", Score(0.05))])`. |
| `Options.min_overlap` | How much of their neighbors two entities have to share by one relation and direction, for those to add anything. It's from 0 to 1, and 0.2 by default. |
| `Options.review_floor` | The least score of a near miss. It's any score, and unless it's set, nothing is listed for review. |

A `Score` is an exact decimal with four places, and `Score.from_float(x, :half_even)` converts a
similarity. `resolve` fails with an `InputError` for a repeated or unknown id, a record that's
distinct from itself, or a starting score, weight or minimum overlap that isn't from 0 to 1. It
also fails for the first confirmed pair that would join different kinds (`joins_kinds`) or distinct
records (`joins_distinct`), even through earlier pairs. That error names the pair, and the two kinds
or records.

## Joining by an identifier
If a record has an ISBN, a DOI or the like, give it as the `identifier`:

```stet
import local/reconcile { Catalog, Record }

fn main() {
  catalog = Catalog {
    records: [
      Record { id: "b1", kind: "book", identifier: "9780262510875" },
      Record { id: "b2", kind: "book" },
      Record { id: "b3", kind: "book", identifier: "9780262510875" },
    ],
  }

  for merge in reconcile.resolve(catalog).merges { Console.print("{merge}") }
}
```
```text
#0 b1 = b3, same identifier 9780262510875
```
Records with the same identifier are joined whatever the threshold, and needn't be candidates. That
comes after your confirmed pairs, and before any scored merge. In the catalog's order, each record
is joined to the first that has its identifier, unless they're together already. Different
identifiers say nothing against a pair.

An identifier is any text. A blank one counts as none: that's one that's empty, or has nothing but
Unicode spaces, tabs, line breaks and zero-width spaces. The others are compared exactly as they're
spelled, with no trimming, so write them all one way, and leave out a stand-in such as "unknown".

An identifier never joins different kinds or distinct records, even through other records. Such a
join is left out with no error, and the record goes to the first earlier one with its identifier
that it's allowed to join, if there is one. To find the joins that were left out, look for records
that have the same identifier but a different `entity_of`.

To overrule a wrong ISBN, remove that record's identifier, or declare it distinct from each other
record that has it, with a list of two for each. One such pair isn't enough, since it doesn't say
whose identifier is wrong. If w, b and c all have X, and only w and b are distinct, w joins c.

Where distinct lists leave a choice, the catalog's order decides, whatever the candidates score. So
if two libraries are each a distinct list, and their volumes share a set's ISBN, those are paired in
the order that they're listed. Leave that ISBN out, or confirm the right pairs.

## How a pair is scored
    score = the best starting score of any candidate between the two entities
          + weight / (n - 1), rounded down, for each way that they share a neighbor,
            if they have the minimum overlap in that way

A neighbor is shared if it's a third entity, and both are linked to it by the same relation in the
same direction. n is the number of entities that are linked to it in that way, counting these two.
So a book that only these two publishers issued adds the whole weight, and a city that has 101
publishers adds a hundredth of it. A score can pass 1. The earlier candidate wins a tie.

A way is a relation and a direction. Two entities have the minimum overlap in a way if

    the neighbors that they share >= min_overlap × the neighbors of the one that has fewer

Otherwise that way adds nothing, and gives no evidence. So 4 joint books support two publishers if
either has 20 books or fewer, but not if each has 1,000. Neighbors are entities as they stand just
before the merge, so other merges can raise or lower a score. A loop gives no neighbor, the pair's
other entity can be one but is never shared, and a shared one counts even if it's too common to add
anything. With a minimum overlap of 0, every way has enough.

Counts can't always tell. A press whose only book was co-published still looks like its partner, so
declare the two distinct if you know better. And if your sources have little in common, lower the
minimum overlap, or a publisher that's in both may share too few of its books to be recognized.

Each relation and direction counts separately, so give each fact once, and not as both "wrote" and
"written by". Spell each relation one way, or a common record will look rare under its other name.

## What comes out
| | |
|-|-|
| `entities` | Each has a kind and the ids of its records. A record that never merged is an entity too. |
| `entity_of(id)` | The position of that record's entity, or none for an unknown id. |
| `links` | The links between entities. Those that now say the same thing are combined, and `originals` has their positions in your catalog. |
| `merges` | Every merge in order, with its candidate, score and evidence. Each piece of evidence has two of your links, what they added, and the `earlier_merge` that gave them a common neighbor. A confirmed pair that joins two entities is a merge with `is_confirmed` set. It has no evidence, and stands as its own candidate, with a score of 1. So does a merge that an identifier made, which has that `identifier` set instead. |
| `near_misses` | The pairs of final entities that are allowed to merge, and score at least the review floor. |
| `blocked` | The pairs that score at least the threshold, whatever the floor is set to, but hold records that you declared distinct. `kept_apart_by` has two of those, from the earliest such list, the left entity's first. |
| `explain(a, b)` | Just the merges that connect two records, with those that made the links in their evidence meet. It leaves out merges that only changed a count, such as how common a neighbor is or how many a pair has or shares, though a score may depend on them. It's none if they aren't together. |

## Reviewing the doubtful pairs
Set a review floor to get `near_misses` and `blocked`. A blocked pair shows where a record may have
gone to the wrong one of two rivals. Both lists hold pairs of final entities that are of one kind
and have a candidate between them, scored as those entities stand at the end. A candidate whose own
two records are in one distinct list is ignored, since you've answered it. Each pair is listed once,
with its best `candidate`, `score` and `evidence`. The highest score is first, and the earlier
candidate wins a tie.

Answer yes by confirming a pair, or no by declaring it distinct, and resolve again. This is
demo/review.stet:

```stet
import local/reconcile { Candidate, Catalog, Link, Options, Pair, Record }

// This stands in for the person, who knows that p3 is another paper.
fn says_yes(pair: Candidate) -> Bool { pair.right != "p3" }

fn main() {
  var catalog = Catalog {
    records: ["p1", "p2", "p3"].map(id => Record { id, kind: "paper" })
      + ["V1", "V2"].map(id => Record { id, kind: "venue" }),
    links: [
      Link { from: "p1", relation: "appeared in", to: "V1" },
      Link { from: "p2", relation: "appeared in", to: "V2" },
    ],
    candidates: [
      Candidate { left: "p1", right: "p2", score: 0.7 },
      Candidate { left: "p1", right: "p3", score: 0.65 },
      Candidate { left: "V1", right: "V2", score: 0.55 },
    ],
  }

  options = Options { review_floor: 0.6 }
  for miss in reconcile.resolve(catalog, options).near_misses {
    Console.print("{miss}")
    Candidate { left, right, .. } = miss.candidate
    if says_yes(miss.candidate) {
      catalog.confirmed.push(Pair { left, right })
    } else {
      catalog.distinct.push([left, right])
    }
  }

  resolution = reconcile.resolve(catalog, options)
  for merge in resolution.merges { Console.print("{merge}") }
  Console.print("{resolution.near_misses.size + resolution.blocked.size} left to review")
}
```
```text
near miss: p1 = p2, scoring 0.7 from a start of 0.7
near miss: p1 = p3, scoring 0.65 from a start of 0.65
#0 p1 = p2, confirmed
#1 V1 = V2, scoring 0.8 from a start of 0.55
  +0.25 p1 appeared in V1, and p2 appeared in V2 (see #0)
0 left to review
```
A blocked pair prints as `blocked: a = b, scoring 1.25 from a start of 1, kept apart by c and b`.
If you confirm one, your pair is joined before the merges that blocked it. But if only your own
confirmed pairs and distinct lists keep it apart, the catalog is refused until you take one back.

## What's proved
These hold for every catalog and all options, short of running out of memory. The rules about scores
share one gap: they're proved for a copy of your options. That the copy has your threshold, weights
and minimum overlap is only tested.

**It always answers.** `resolve` and `explain` always end, and neither they nor `entity_of` can
panic. `resolve` refuses the bad input that's listed above, and nothing else. Its error names a
fault that your input really has. If it names a confirmed pair, that's the first that can't be
joined.

**The entities**
- Records of different kinds never end up together, and nor do those declared distinct.
- Records that you confirmed always end up together.
- Records with the same identifier end up together, unless it's blank, or that would join different
  kinds or distinct records.
- Each record is in exactly one entity, once, and entities hold nothing else. `entity_of` is none
  for any other id.
- Two records are together exactly when the listed merges connect them.
- Every link survives, with its relation and direction, between the entities of its two records.
  No link is made up, no two say the same thing, and each original is listed once.

**The confirmed merges** begin the account, in your order. There's one for each pair that wasn't
together already. They have no evidence, and no other merge is marked as confirmed.

**The identifiers' merges** come next, in the catalog's order. Each record is joined to the first
earlier one that has its identifier, isn't together with it yet, and is allowed to join it. That
earlier record is on the left. These merges have no evidence. Each names an identifier that isn't
blank and that both its records really have, and no other merge names one.

**Each scored merge,** going only by your input and the merges before it
- Its score meets the threshold, and is exactly what the formula above gives. It's also its
  candidate's starting score plus its listed evidence, so no support is hidden or left out.
- Each piece of evidence is two of your links that already tied the two entities to a third in the
  same way. No neighbor is listed twice for one relation and direction, and `shared_by`, `support`
  and `earlier_merge` are right.
- A neighbor that n entities were linked to added at most weight / (n - 1). That limit is for each
  neighbor, relation and direction separately, so together they can add much more.
- It has no evidence from a relation and direction in which the pair fell short of the minimum
  overlap.
- No candidate that was allowed to merge scored more, and no earlier one scored as much.

**At the end**
- No candidate that's allowed to merge meets the threshold.
- A candidate whose starting score meets the threshold has its records together, unless that would
  join different kinds or distinct records.

**The review**
- Each pair that belongs in `near_misses` or `blocked` is there once, with its best candidate, in
  the order given above. No other pair is, and both are empty without a floor.
- Each score is exactly what the formula gives for the final entities. It's also its candidate's
  starting score plus its listed evidence, which is true in the same way as a merge's.
- `kept_apart_by` has a record of each entity, the left one's first, from the earliest distinct list
  that has a record of both.
- Setting a floor never changes the entities, the links or the account.

**Each explanation**
- `explain` has an answer exactly when both ids are in one entity.
- It has only merges from the account, each once and in order, and they connect the two records.
- It has the earlier merges that its evidence needs, to show that both links belong to the pair and
  lead to one neighbor. It needn't have those that only changed a count, even if they decided a
  merge.

The claims are on the functions in reconcile.stet, and the files in core/ that end in `_rules` define
their terms. The proofs take Stet's own libraries as given. None of these
rules relies on a check at run time. `stet add` still reports some loops that may not end, because
it doesn't read the claims that rule those out.

**Only tested,** on examples and random catalogs, mostly against a slow, plain model:
- that `explain` returns no other merges
- that taking out the blank identifiers leaves the whole answer the same
- the order of entities, records, links and evidence
- that a confirmed pair that's both of different kinds and distinct is refused for its kinds
- how errors, merges and pairs to review are printed

If your input has several faults, nothing else says which one you're told about.

## Speed
Everything is held in memory. A catalog of 1.3 million records, 3 million links and 750,000
candidates took about 11 seconds on one core, and about 2 GB. test/large.stet also tries long
cascades, huge entities, very common records and overlaps that keep changing, whose time grows about
in step with their size. One publisher that took in 200,000 small ones, and gained a book with each,
took 1 second.

A review floor added little to those times. 200,000 confirmed pairs in one chain took half a
second. One publisher of 200,000 books that was a near miss, or blocked, with each of 200,000 small
ones took 1 second. The review's time also grows with the neighbors that each pair shares, whether
or not the pair is listed.

200,000 records with one identifier, or 200,000 pairs that each have their own, took no longer than
that chain of confirmed pairs. Nor did 200,000 with one identifier in two long distinct lists.

test/dense.stet has three catalogs with millions of candidates, and test/drawn.stet draws others of
their kinds. Both check the time as well as the answer.
- 1,000 papers of 50 copies each, which cite the same 30 works, with every two copies a candidate,
  took 5 seconds. With the whole catalog shuffled they took 18, and 8 of those with no link weight.
  Each merge scores the remaining pairs of copies again, so the time for a paper grows with the cube
  of its copies.
- 1,000 libraries of the same 2,000 journals, each a distinct list, with 4 million candidates, took
  3 seconds with a review floor, and 2 without.
- Two libraries of 1,000 publishers with 1,000 books each, and each publisher a candidate with all
  of the other's, took 4 seconds. It's slower if such pairs arise one at a time: 1,000 publishers of
  that size, which each took in an imprint that resembled each earlier one, took 8.

Six shapes take much longer than their size suggests. The first three need many candidates for a
record.
- Judging a pair that's about to merge goes through the links of its smaller entity. With 800
  publishers, and every two a candidate with one joint book, so that all turn out to fall short of
  the minimum overlap, that took 50 seconds. Such pairs also cost more at each later merge: papers
  of 50 copies, as above, took 17 seconds when most pairs fell short.
- Whenever a merge changes a neighbor's support, every pair that shares it is scored again. If
  merges keep moving it up and down, the time is merges × pairs. With 501 papers in one venue, every
  two a candidate, and 32,000 spellings of the venue that each brought a duplicate paper, that took
  65 seconds. With 500 papers the support rounds to the same value throughout, and it took 0.1.
- If a chain of merges keeps tipping many pairs' overlaps back and forth, each time just before
  those pairs would merge, the time is merges × pairs again. With 20,000 merges and 1,000 pairs,
  that took 3 seconds.
- A pair's links are gone through again whenever merges give it a new way in which it falls short.
  With 5,000 different relations and 60,000 links, that took 2 seconds.
- If many records have one identifier, and several long distinct lists keep them apart by turns,
  each is tried against all the earlier ones. With 20,000 records, each in two of three lists, that
  took 4 seconds.
- If two entities are each in very many distinct lists, and only a late one keeps them apart, those
  lists are gone through for each record whose identifier would join them. With 10,000 records and
  10,000 lists for each, that took 0.3 seconds.
