# Reviews

## 2027-01-08, of ca47c12
I found one bug, which is about time. I saw no wrong answer, lost link or panic.

I called the package from a separate project, and tried:
- 12,000 random catalogs against a new model of the rules, with many ties, identifiers, distinct
  lists, confirmed pairs and review floors. Every entity, link, printed merge, pair to review,
  explanation and refused confirmation matched.
- README's examples, an empty catalog, an empty id, line breaks, direction marks, and extreme
  thresholds and floors.
- Made-up bibliographies of 2 or 8 sources, with up to 1.8 million links and a few very common
  authors and venues. They took 2 to 18 s. The ticket's two sizes took 0.15 s and 0.3 s, against
  0.16 s for 200,000 confirmed pairs.
- The gaps that README.md and NOTES.md name, apart from the two slow shapes that NOTES.md accepts.

### Bug: matching two libraries' publishers takes minutes if every cross pair is a candidate
**Input.** The options are the defaults. Libraries x and y each list the same K publishers, and the
same K × B books. For each library s:
- Publishers `p{s}{k}` are records, for k in 0..K.
- Books `b{s}{n}` are records with the identifier `{n}`, for n in 0..K × B.
- `p{s}{n % K}` "issued" `b{s}{n}`.

Each `px{i}` and `py{j}` are a candidate, at 0.5 if i is j, and otherwise at 0.1. A user would do
this when the names are too vague to rule any pair out, which is the case that SPEC.md describes.

**Right answer.** Each book and each publisher joins its copy, in seconds. No wrong pair shares a
book or comes near the threshold, so this is none of README's six slow shapes. README gives 11 s for
a catalog like the table's second row, with more links. With the K true pairs also confirmed, the
same catalog gives as many entities and merges in the last column's time.

**What it did.** The counts were right, but the time grew at least as fast as K × K × B.

| K | B | Records | Candidates | Time | With the K pairs confirmed |
|-|-|-|-|-|-|
| 400 | 400 | 320,800 | 160,000 | 2.1 s | 0.2 s |
| 800 | 800 | 1,281,600 | 640,000 | 27 s, and 45 s on a second run | 1.4 s and 1.9 s |
| 1,000 | 1,000 | 2,002,000 | 1,000,000 | 64 s | 3.3 s |
| 2,000 | 500 | 2,004,000 | 4,000,000 | 165 s | 3.5 s |

With the books listed publisher by publisher, the second row took 12 s. Listed that way, it took
14 s if the books were candidates at 0.9 and had no identifiers, 2.6 s with only the 800 true pairs
as candidates, and 1.9 s with a threshold that no pair met.

### For the owner to decide
Each of these follows README.md or NOTES.md, but could hurt a user. I ran each one.

1. **Overruling a wrong ISBN can split the true duplicates.** The books `wrong`, `b` and `c`, in that
   order, all have X. I declare `wrong` and `b` distinct, as README advises. The account is
   `#0 wrong = c, same identifier X`, and `b` is left alone. Both review lists are empty at a floor
   of 0, even if b-c is a candidate at 0.7. With `b` listed first, `b` and `c` are joined. Should a
   join that's left out be reported, as NOTES.md asks? Until then, README could say to declare the
   wrong record distinct from every other that has the identifier.
2. **An identifier of one space joins all the records of a kind that have it,** whatever the
   threshold. A blank field in an export can look like that. Should it count as none?
3. **One identifier in overlapping distinct lists can take minutes.** With each record in two of
   three lists, README reports 4 s for 20,000 records. 100,000 took 266 s. The ticket wants 200,000
   with one identifier to be fast, though it doesn't mention lists. Is this shape allowed to be slow?
4. **README's first two slow shapes are still slow.** The 800 publishers with joint books took 20 s,
   and the venue with 32,000 spellings 138 s. NOTES.md doesn't accept these, as it does the next two.
5. **A one-book press merges into its co-publisher** from a start of 0.55, on that one book.
6. **A common record counts in full under a rare relation.** Two papers "about" a venue that 1,000
   others are "in" gain 0.25, and merge from 0.55. SPEC.md says that such links count for little.
7. **An explanation can leave out the deciding merge.** One book is by p1, p2, p3 and p4. p1-p2 at
   0.7 only qualifies once p3 and p4 have merged, but `explain` of p1 and p2 doesn't list that merge.
8. **A merge stands after its evidence has weakened.** p-q at 0.6 merges on one book that only they
   issued. That book then merges with one that two others issued, which would have left p-q below
   the threshold. Nothing is listed for review.

## 2027-01-08, of 7a2cab7
I found two more bugs, both about time. I saw no wrong answer or panic. The code is the same as in
the review above, so its bug is still open.

I called the package from a separate project, and tried what that review didn't:
- 3,000 random catalogs of up to 159 records, each against four variants that were resolved as
  concurrent tasks: links, candidates and lists given twice, with the links shuffled; every link and
  candidate reversed; the account's first merges confirmed; and every listed pair answered no. The
  entities never changed. Each of the 77,397 merges had the same explanation from either end.
- Catalogs built from a known answer, of up to 270,000 records. No entity mixed two things. README's
  review loop, answered truthfully, left nothing to review within four rounds. Printing the account,
  `entity_of` for every record and 1,000 explanations took under 2 s together.
- Printing scores of 10 and 100, errors with the largest and least scores, and terminal escapes.
- Many sources, many copies of each record, and the time with and without a review floor.

### Bug: a small catalog takes minutes if each paper has dozens of copies
**Input.** The options are the defaults. Each of P papers has S copies, which cite the same 30 works.
For n in 0..P:
- Works `w{n}-{r}` are records, for r in 0..30.
- Papers `p{n}-{s}` are records, for s in 0..S, and each "cites" all 30 of those works.
- Every two of those S copies are a candidate, as they would be for a user who pairs up equal titles.
  The scores are all 0.9, or else random from 0.8 to 0.9999.

**Right answer.** Each paper's copies become one entity, in seconds. Every candidate is true, and
starts at or above the threshold. README gives 11 s for 1.3 million records, 3 million links and
750,000 candidates. Its second slow shape is the nearest, but that warns of support that keeps moving
"up and down", and here it only rises.

**What it did.** The counts were right, but it took up to three minutes for 80,000 records.

| P | S | Scores | Records | Links | Candidates | Time | With a link weight of 0 |
|-|-|-|-|-|-|-|-|
| 5,000 | 10 | 0.9 | 200,000 | 1,500,000 | 225,000 | 1.8 s | 0.5 s |
| 1,000 | 50 | 0.9 | 80,000 | 1,500,000 | 1,225,000 | 75 s, then 68 s | 1.1 s |
| 1,000 | 50 | random | 80,000 | 1,500,000 | 1,225,000 | 185 s, then 186 s | 3.7 s |
| 250 | 100 | 0.9 | 32,500 | 750,000 | 1,237,500 | 81 s | 0.7 s |

With each copy paired only with the first, the second row gave as many entities, merges and pieces
of evidence in 2.4 s.

### Bug: a review floor turns seconds into minutes if many sources are each a distinct list
**Input.** L libraries each list the same J journals, and there are no links.
- Journals `j{s}-{n}` are records with the identifier `{n}`, for s in 0..L and n in 0..J.
- Each library's J records are one distinct list, as README suggests for a source with no duplicates.
- `j0-{a}` and `j1-{b}` are a candidate at 0.1, for each a and b that differ.

The options are the defaults, with and without a review floor of 0.6.

**Right answer.** J entities and nothing to review, in about the same time either way. The ticket
that added the floor (827d347) says that with one, "catalogs that are fast today must stay fast".
README says that a floor added little, and warns only of shared neighbors, and there are none here.

**What it did.** The counts were right, but the floor made it about 30 to 90 times slower.

| L | J | Records | Candidates | No floor | Floor | Floor, but no distinct lists |
|-|-|-|-|-|-|-|
| 500 | 500 | 250,000 | 249,500 | 0.15 s | 4.3 s | 0.1 s |
| 100 | 2,000 | 200,000 | 3,998,000 | 0.4 s | 20 s | 0.6 s |
| 1,000 | 1,000 | 1,000,000 | 999,000 | 1.1 s, then 0.4 s | 41 s, then 24 s | 0.6 s |
| 1,000 | 2,000 | 2,000,000 | 3,998,000 | 2.5 s, then 2.2 s | 234 s, then 201 s | 1.6 s |

It doesn't need identifiers. With each copy a candidate of library 0's at 0.9 instead, the third row
took 1.5 s without the floor, and 39 s with it.

### For the owner to decide
These add to the eight above. Each follows README.md or NOTES.md, and I ran each one.

9. **More sources that agree give less support.** Each library has one book with the ISBN X, issued
   by its own record of the publisher, and every two of those are a candidate at 0.6. With two
   libraries the publishers merge at 0.85. With three they score 0.725, with ten 0.6277, and none
   merge, since the publisher's own copies make the book look common. Should README warn of that?
10. **Volumes that share a set's ISBN are paired by their order.** The records `x1`, `x2`, `y2` and
    `y1` have one identifier, and each library is a distinct list. x1-y1 and x2-y2 are candidates at
    1, but the account joins `x1` to `y2`, and `x2` to `y1`. Without the identifier it's right. Only
    a review floor shows the mistake, as a blocked pair.
11. **A very common record can decide a merge, and isn't in its evidence.** p-q starts at 0.55. Each
    cites eight works of its own and one that they share, and they stay apart. If both also cite a
    work that 3,000 others cite, they reach the minimum overlap and merge at 0.8.
12. **Neighbors that add nothing still slow the review.** 3,000 authors are each merged from 500
    mentions at 0.9, one on each of the same 500 topics. Each is a candidate at 0.1 with the next
    500 authors. That took 3.8 s, and 74 s with a floor of 0.6, which listed nothing. README says
    that the review's time grows with shared neighbors, but the floor's ticket wants it to stay fast.
