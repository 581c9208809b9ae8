# Reviews

## 2027-01-08, of ca47c12
I found one bug, which is about time. I saw no wrong answer, lost link or panic.

I called the package from a separate project, and tried:
- 12,000 random catalogs against a new model of the rules, with many ties, identifiers, distinct
  lists, confirmed pairs and review floors. Every entity, link, printed merge, pair to review,
  explanation and refused confirmation matched.
- README's examples, an empty catalog, an empty id, line breaks, direction marks, and extreme
  thresholds and floors.
- Made-up bibliographies of 2 or 8 sources, with up to 1.8 million links and a few very common
  authors and venues. They took 2 to 18 s. The ticket's two sizes took 0.15 s and 0.3 s, against
  0.16 s for 200,000 confirmed pairs.
- The gaps that README.md and NOTES.md name, apart from the two slow shapes that NOTES.md accepts.

### Bug: matching two libraries' publishers takes minutes if every cross pair is a candidate
**Input.** The options are the defaults. Libraries x and y each list the same K publishers, and the
same K × B books. For each library s:
- Publishers `p{s}{k}` are records, for k in 0..K.
- Books `b{s}{n}` are records with the identifier `{n}`, for n in 0..K × B.
- `p{s}{n % K}` "issued" `b{s}{n}`.

Each `px{i}` and `py{j}` are a candidate, at 0.5 if i is j, and otherwise at 0.1. A user would do
this when the names are too vague to rule any pair out, which is the case that SPEC.md describes.

**Right answer.** Each book and each publisher joins its copy, in seconds. No wrong pair shares a
book or comes near the threshold, so this is none of README's six slow shapes. README gives 11 s for
a catalog like the table's second row, with more links. With the K true pairs also confirmed, the
same catalog gives as many entities and merges in the last column's time.

**What it did.** The counts were right, but the time grew at least as fast as K × K × B.

| K | B | Records | Candidates | Time | With the K pairs confirmed |
|-|-|-|-|-|-|
| 400 | 400 | 320,800 | 160,000 | 2.1 s | 0.2 s |
| 800 | 800 | 1,281,600 | 640,000 | 27 s, and 45 s on a second run | 1.4 s and 1.9 s |
| 1,000 | 1,000 | 2,002,000 | 1,000,000 | 64 s | 3.3 s |
| 2,000 | 500 | 2,004,000 | 4,000,000 | 165 s | 3.5 s |

With the books listed publisher by publisher, the second row took 12 s. Listed that way, it took
14 s if the books were candidates at 0.9 and had no identifiers, 2.6 s with only the 800 true pairs
as candidates, and 1.9 s with a threshold that no pair met.

### For the owner to decide
Each of these follows README.md or NOTES.md, but could hurt a user. I ran each one.

1. **Overruling a wrong ISBN can split the true duplicates.** The books `wrong`, `b` and `c`, in that
   order, all have X. I declare `wrong` and `b` distinct, as README advises. The account is
   `#0 wrong = c, same identifier X`, and `b` is left alone. Both review lists are empty at a floor
   of 0, even if b-c is a candidate at 0.7. With `b` listed first, `b` and `c` are joined. Should a
   join that's left out be reported, as NOTES.md asks? Until then, README could say to declare the
   wrong record distinct from every other that has the identifier.
2. **An identifier of one space joins all the records of a kind that have it,** whatever the
   threshold. A blank field in an export can look like that. Should it count as none?
3. **One identifier in overlapping distinct lists can take minutes.** With each record in two of
   three lists, README reports 4 s for 20,000 records. 100,000 took 266 s. The ticket wants 200,000
   with one identifier to be fast, though it doesn't mention lists. Is this shape allowed to be slow?
4. **README's first two slow shapes are still slow.** The 800 publishers with joint books took 20 s,
   and the venue with 32,000 spellings 138 s. NOTES.md doesn't accept these, as it does the next two.
5. **A one-book press merges into its co-publisher** from a start of 0.55, on that one book.
6. **A common record counts in full under a rare relation.** Two papers "about" a venue that 1,000
   others are "in" gain 0.25, and merge from 0.55. SPEC.md says that such links count for little.
7. **An explanation can leave out the deciding merge.** One book is by p1, p2, p3 and p4. p1-p2 at
   0.7 only qualifies once p3 and p4 have merged, but `explain` of p1 and p2 doesn't list that merge.
8. **A merge stands after its evidence has weakened.** p-q at 0.6 merges on one book that only they
   issued. That book then merges with one that two others issued, which would have left p-q below
   the threshold. Nothing is listed for review.
