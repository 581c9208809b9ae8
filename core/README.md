# A map of core/
`resolve`, in ../reconcile.stet, calls the steps in order. A file whose name ends in `_rules` states
a rule in terms of the caller's input, and one that ends in `_proofs` has lemmas. Nothing in either
runs, and a rule never shares code with what it checks. All the other files run.

| Step | It runs in | With the help of | Its rule is in |
|-|-|-|-|
| Check the input, and number it | input, numbered | | input |
| Join the confirmed pairs | confirmed | | confirmed_rules |
| Join by identifier | identifiers | anchors | identifiers_rules |
| Merge the strongest pair, until none qualifies | search | scorer, evidence | account_rules, score_rules, harm_rules |
| List the pairs to review | review | batches, blockers, evidence | review_rules |
| Build the entities and their links | entities | | ../reconcile.stet |
| Answer `explain` | explain | | explain_rules |

The three steps that merge all add to one `Progress` (progress). That has the merges (account),
which records are together (partition), and when they came together (history). Text is made safe to
print in printing.

The top of scorer.stet says when a pair is scored, and by which route. The scorer rests on:
- placing, which gives a new pair its first score
- neighbors and batches, which find what two entities share
- circles and shifts, which keep the scores up to date as entities merge
- overlap and holds, which apply the minimum overlap
- pairs, queue and tournament, which find the strongest pair

## Words
| Word | What it means here |
|-|-|
| way | A relation and a direction, such as "issued, outgoing". |
| tie | A way and a neighbor, such as "issued this book". It's *joint* if both of a pair have it. |
| circle | The entities that have one tie. Its size decides what that neighbor adds to each two of them. |
| arm | A link, as seen from one of its ends. |
| side | An entity and a way. |
| partner | An entity that another is paired with. In identifiers_rules, it's the record to join. |
| rival | A candidate that competes with another. |
| kept, absorbed | The larger and the smaller entity of a merge. The result goes by the kept one's number. |
| true score | What the formula gives now. |
| running score | What the search ranks a pair by. It may be above the true score, but is never below. |
| hold | A note that a pair falls short of the minimum overlap in one way. That way adds nothing to its running score until the hold is *released*. |
| tally | How many neighbors a pair shares in a way that was once held, and what they add. |
| shift | A merge's change to what one circle adds. |
| batch | An entity and many of its partners, which are scored in one pass through its links. |
| closed pair | One that has been taken from the queue, and not put back. |
| anchor | A record that later ones with its identifier are joined to. |
| blockers | The two distinct records that keep a pair apart. |
| doubt | A pair that belongs in the review, as a near miss or a blocked pair. |
| stage | In a rule, the input and the merges so far. |
