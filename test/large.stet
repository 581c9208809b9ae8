// Resolves large catalogs, in the shapes that would make a careless search take quadratic time, and
// checks each answer. An argument sets the number of duplicates in each.
import reconcile { Catalog, Options, Pair, Record, Score }
import ./shapes { add, link, pair }
import ./trials { Trial }

// Two libraries list the same books. Only the books show which authors and publishers match, and
// each author has an equally likely false match.
fn two_libraries(count: Int) {
  (authors, publishers) = (count / 4, count / 100)
  var catalog = Catalog { records: [] }
  add(edit catalog, ["language"])
  for side in ["x", "y"] {
    add(edit catalog, List.filled_by(authors, n => "a{side}{n}"))
    add(edit catalog, List.filled_by(publishers, n => "p{side}{n}"))
    for n in 0..count {
      book = "b{side}{n}"
      add(edit catalog, [book])
      link(edit catalog, book, "by", "a{side}{n % authors}")
      link(edit catalog, book, "from", "p{side}{n % publishers}")
      link(edit catalog, book, "in", "language")
    }
  }

  for n in 0..count { pair(edit catalog, "bx{n}", "by{n}", 0.9) }
  for n in 0..publishers { pair(edit catalog, "px{n}", "py{n}", 0.1) }
  for n in 0..authors {
    pair(edit catalog, "ax{n}", "ay{(n + 1) % authors}", 0.4)
    pair(edit catalog, "ax{n}", "ay{n}", 0.4)
  }

  reviewed("two libraries", catalog).check(answer => {
    answer.entities.size == count + authors + publishers + 1 and answer.links.size == 3 * count
  })
}

// Each merge reveals the next one.
fn cascade(count: Int) {
  var catalog = Catalog { records: [] }
  for n in 0..count {
    add(edit catalog, ["px{n}", "py{n}"])
    pair(edit catalog, "px{n}", "py{n}", if n == 0 { 1 } else { 0.6 })
    if n == 0 { continue }
    for side in ["x", "y"] { link(edit catalog, "p{side}{n}", "cites", "p{side}{n - 1}") }
  }

  reviewed("cascade", catalog)
    .check(answer => answer.explain("px{count - 1}", "py{count - 1}")?.size == count)
}

// One venue has many spellings in a long chain, and each of its papers rests on all of that chain.
fn one_huge_entity(count: Int) {
  var catalog = Catalog { records: [] }
  add(edit catalog, ["ax", "ay"])
  pair(edit catalog, "ax", "ay", 0)
  for n in 0..count {
    add(edit catalog, ["v{n}", "px{n}", "py{n}"])
    if n > 0 { pair(edit catalog, "v{n}", "v{n - 1}", 1) }
    pair(edit catalog, "px{n}", "py{n}", 0.9)
    link(edit catalog, "px{n}", "in", "v{n}")
    link(edit catalog, "py{n}", "in", "v{count - 1 - n}")
    for side in ["x", "y"] { link(edit catalog, "p{side}{n}", "by", "a{side}") }
  }

  // The two authors gain a little support with every paper, and only qualify after 9,000.
  options = Options { threshold: 0.9, relation_weights: Map.of_pairs([("by", Score(0.0001))]) }
  reviewed("one huge entity", catalog, options).check(answer => {
    answer.entities.size == count + 2 and answer.explain("ax", "ay") is not none
  })
}

// Two distinct entities each take in many records, all of which resemble the other one too.
fn two_distinct_entities(count: Int) {
  var catalog = Catalog { records: [], distinct: [["px", "py"]] }
  add(edit catalog, ["px", "py"])
  for n in 0..count {
    (own, other) = if n % 2 == 0 { ("px", "py") } else { ("py", "px") }
    add(edit catalog, ["p{n}", "b{n}"])
    link(edit catalog, "b{n}", "from", "p{n}")
    link(edit catalog, "b{n}", "from", other)
    pair(edit catalog, "p{n}", own, 1)
    pair(edit catalog, "p{n}", other, 0.6)
  }

  reviewed("two distinct entities", catalog).check(answer => answer.entities.size == count + 2)
}

// Neither library has duplicates of its own, so a chain of candidates breaks into pairs.
fn long_distinct_lists(count: Int) {
  lists = ["x", "y"].map(side => List.filled_by(count, n => "b{side}{n}"))
  var catalog = Catalog { records: [], distinct: lists }
  for ids in lists { add(edit catalog, ids) }
  for n in 0..count {
    pair(edit catalog, "bx{n}", "by{n}", 1)
    pair(edit catalog, "bx{n}", "by{(n + 1) % count}", 0.9)
  }

  reviewed("long distinct lists", catalog).check(answer => answer.entities.size == count)
}

// Every two of these records are a candidate, and they all share three neighbors.
fn every_pair(count: Int) {
  var catalog = Catalog { records: [] }
  add(edit catalog, ["a0", "a1", "a2"])
  for n in 0..(2 * count).isqrt() {
    add(edit catalog, ["p{n}"])
    for author in 0..3 { link(edit catalog, "p{n}", "by", "a{author}") }
    for other in 0..n { pair(edit catalog, "p{other}", "p{n}", 0.9) }
  }

  reviewed("every pair", catalog).check(answer => answer.entities.size == 4)
}

fn add_book(edit catalog: Catalog, book: Str, publishers: [Text]) {
  add(edit catalog, [book])
  for publisher in publishers { link(edit catalog, book, "from", publisher) }
}

// One publisher is a candidate with many small ones, and gains a book with each merge.
fn growing_publisher(count: Int) {
  var catalog = Catalog { records: [] }
  add(edit catalog, ["p"])
  for n in 0..count {
    add(edit catalog, ["p{n}"])
    add_book(edit catalog, "b{n}", ["p{n}"])
    add_book(edit catalog, "bj{n}", ["p", "p{n}"])
    pair(edit catalog, "p", "p{n}", 0.6)
  }

  reviewed("growing publisher", catalog).check(answer => answer.merges.size == count)
}

// One publisher has a joint book with each of many small ones, which is too few. It then gains and
// loses books by turns, and at last each small one's duplicates make its joint book enough.
fn many_partners(count: Int) {
  var catalog = Catalog { records: [] }
  add(edit catalog, ["p"])
  for n in 0..count {
    add(edit catalog, ["p{n}", "px{n}"])
    add_book(edit catalog, "bj{n}", ["p", "p{n}"])
    for own in 0..5 { add_book(edit catalog, "b{n}-{own}", ["p{n}"]) }
    pair(edit catalog, "p", "p{n}", 0.7)
    add_book(edit catalog, "bx{n}", ["px{n}"])
    pair(edit catalog, "p", "px{n}", 0.9)
    if n > 0 { pair(edit catalog, "bx{n}", "bx{n - 1}", 0.9) }
    pair(edit catalog, "b{n}-0", "b{n}-1", 0.8)
  }

  reviewed("many partners", catalog).check(answer => answer.merges.size == 4 * count - 1)
}

// Two large publishers stay one joint book short while their books merge, until the last merge.
fn almost_enough(count: Int) {
  var catalog = Catalog { records: [] }
  add(edit catalog, ["px", "py"])
  pair(edit catalog, "px", "py", 0)
  for n in 0..5 * count {
    if n < count - 1 {
      add_book(edit catalog, "bj{n}", ["px", "py"])
    } else {
      for side in ["x", "y"] { add_book(edit catalog, "b{side}{n}", ["p{side}"]) }
    }
  }

  for n in 0..count - 1 {
    add_book(edit catalog, "b{n}", [])
    pair(edit catalog, "b{n}", "bj{n}", 0.9)
  }

  pair(edit catalog, "bx{count}", "by{count}", 0.8)
  reviewed("almost enough", catalog).check(answer => {
    answer.merges.size == count + 1 and answer.merges[count].evidence.size == count
  })
}

// Two large publishers fall short in very many ways, each of which a merge brings to light.
fn many_relations(count: Int) {
  var catalog = Catalog { records: [] }
  add(edit catalog, ["px", "py"])
  pair(edit catalog, "px", "py", 0.7)
  for n in 0..count / 2 {
    for side in ["x", "y"] {
      for own in 0..6 {
        add(edit catalog, ["b{side}{n}-{own}"])
        link(edit catalog, "b{side}{n}-{own}", "r{n}", "p{side}")
      }
    }

    pair(edit catalog, "bx{n}-0", "by{n}-0", 0.9)
  }

  reviewed("many relations", catalog).check(answer => answer.merges.size == count / 2)
}

// Two large publishers share one of their few cities. Each merge tips that overlap the other way,
// and reveals the next one just in time to keep them apart.
fn seesaw(count: Int) {
  var catalog = Catalog { records: [] }
  add(edit catalog, ["px", "py", "c"])
  pair(edit catalog, "px", "py", 0.6)
  for (side, own) in [("x", 4), ("y", 5)] {
    link(edit catalog, "p{side}", "in", "c")
    for n in 0..own {
      add(edit catalog, ["c{side}{n}"])
      link(edit catalog, "p{side}", "in", "c{side}{n}")
    }
  }

  link(edit catalog, "px", "near", "cx0")
  for n in 0..count {
    for side in ["x", "y"] { add_book(edit catalog, "b{side}{n}", ["p{side}"]) }
    add(edit catalog, ["p{n}", "c{n}"])
    link(edit catalog, "p{n}", "in", "c{n}")
    link(edit catalog, "p{n}", "near", if n == 0 { "cx0" } else { "c{n - 1}" })
    pair(edit catalog, "px", "p{n}", 0.7)
    pair(edit catalog, "cx0", "c{n}", 0.75)
  }

  reviewed("seesaw", catalog).check(answer => {
    answer.merges.size == 2 * count + 1 and answer.merges[2 * count].candidate.right == "py"
  })
}

// One venue's spellings are confirmed in a chain, with the large entity on the left or the right.
// Each spelling has a paper, and is a near miss with one other venue.
fn confirmed_chain(count: Int, is_reversed: Bool) {
  var catalog = Catalog { records: [] }
  add(edit catalog, ["vx", "v{count}"])
  for n in 0..count {
    add(edit catalog, ["v{n}", "p{n}"])
    link(edit catalog, "p{n}", "in", "v{n}")
    pair(edit catalog, "v{n}", "vx", 0.7)
    (left, right) = if is_reversed { (n + 1, n) } else { (n, n + 1) }
    catalog.confirmed.push(Pair { left: "v{left}", right: "v{right}" })
  }

  shape = if is_reversed { "reversed confirmed chain" } else { "confirmed chain" }
  reviewed(shape, catalog).check(answer => {
    answer.explain("v0", "v{count}")?.size == count and answer.near_misses.size == 1
  })
}

// Two libraries list the same books, which have this many identifiers between them.
fn identified_books(count: Int, identifiers: Int) -> Catalog {
  var catalog = Catalog { records: [] }
  for side in ["x", "y"] {
    for n in 0..count {
      catalog.records.push(Record { id: "b{side}{n}", kind: "b", identifier: "{n % identifiers}" })
    }
  }

  catalog
}

fn own_identifiers(count: Int) {
  reviewed("own identifiers", identified_books(count, count)).check(answer => {
    answer.merges.size == count
      and answer.merges.all(merge => merge.candidate.left == "bx{merge.index}")
  })
}

fn one_identifier(count: Int) {
  reviewed("one identifier", identified_books(count / 2, 1)).check(answer => {
    answer.entities.size == 1 and answer.merges.all(merge => merge.candidate.left == "bx0")
  })
}

// Every book has the same stand-in for an identifier, but neither library has duplicates of its
// own.
fn one_identifier_in_long_lists(count: Int) {
  var catalog = identified_books(count / 2, 1)
  catalog.distinct = ["x", "y"].map(side => List.filled_by(count / 2, n => "b{side}{n}"))
  reviewed("one identifier in long lists", catalog).check(answer => {
    answer.merges.size == count / 2
      and answer.merges.all(merge => merge.candidate.left == "bx{merge.index}")
  })
}

// Or each book is only distinct from its copy, and each library's books may be confirmed as one.
fn one_identifier_in_short_lists(count: Int, is_confirmed: Bool) {
  var catalog = identified_books(count / 2, 1)
  for n in 0..count / 2 {
    catalog.distinct.push(["bx{n}", "by{n}"])
    if not is_confirmed { continue }
    for side in ["x", "y"] {
      catalog.confirmed.push(Pair { left: "b{side}0", right: "b{side}{n}" })
    }
  }

  shape = if is_confirmed {
    "one identifier in short lists, confirmed"
  } else {
    "one identifier in short lists"
  }

  reviewed(shape, catalog).check(answer => answer.entities.size == 2)
}

fn one_identifier_of_many_kinds(count: Int) {
  var catalog = identified_books(count / 2, 1)
  for at, edit record in catalog.records { record.kind = "k{at % (count / 2)}" }
  reviewed("one identifier of many kinds", catalog)
    .check(answer => answer.entities.size == count / 2)
}

// One publisher has a joint book with each of many small ones.
fn publisher_and_presses(count: Int, score: Score) -> Catalog {
  var catalog = Catalog { records: [] }
  add(edit catalog, ["p"])
  for n in 0..count {
    add(edit catalog, ["p{n}"])
    add_book(edit catalog, "b{n}", ["p", "p{n}"])
    if n % 2 == 0 {
      pair(edit catalog, "p", "p{n}", score)
    } else {
      pair(edit catalog, "p{n}", "p", score)
    }
  }

  catalog
}

fn many_near_misses(count: Int) {
  reviewed("many near misses", publisher_and_presses(count, 0.5)).check(answer => {
    answer.near_misses.size == count
      and answer.near_misses.all(miss => miss.score == 0.75 and miss.evidence.size == 1)
  })
}

// The publisher's other name is distinct from each small one, by one long list or many short ones.
fn many_blocked(count: Int, is_one_list: Bool) {
  var catalog = publisher_and_presses(count, 0.6)
  add(edit catalog, ["px"])
  catalog.confirmed.push(Pair { left: "p", right: "px" })
  presses = List.filled_by(count, n => "p{n}")
  catalog.distinct = if is_one_list { [presses + ["px"]] } else { presses.map(id => [id, "px"]) }
  shape = if is_one_list { "many blocked by one list" } else { "many blocked by short lists" }
  reviewed(shape, catalog).check(answer => {
    answer.blocked.size == count
      and answer.blocked.all(entry => entry.score == 0.85 and entry.evidence.size == 1)
  })
}

// Publishers take in many imprints, each with a book. Every two of them have a joint book too,
// which is too few, and are a near miss.
fn grown_publishers(count: Int, is_confirmed: Bool) {
  var catalog = Catalog { records: [] }
  publishers = count.isqrt()
  for n in 0..publishers {
    add(edit catalog, ["p{n}"])
    for other in 0..publishers {
      imprint = "p{n}-{other}"
      add(edit catalog, [imprint])
      pair(edit catalog, "p{n}", imprint, 1)
      if is_confirmed {
        catalog.confirmed.push(Pair { left: "p{n}", right: imprint })
      }

      add_book(edit catalog, "b{n}-{other}", [imprint])
      if other >= n { continue }
      add_book(edit catalog, "bj{n}-{other}", [imprint, "p{other}-{n}"])
      pair(edit catalog, "p{n}", "p{other}", 0.5)
    }
  }

  shape = if is_confirmed { "confirmed grown publishers" } else { "grown publishers" }
  reviewed(shape, catalog).check(answer => {
    answer.near_misses.size == publishers * (publishers - 1) / 2
      and answer.near_misses.all(miss => miss.score == 0.5)
  })
}

// Two records that are each in very many distinct lists are a candidate very many times.
fn repeated_candidate(count: Int) {
  var catalog = Catalog { records: [] }
  add(edit catalog, ["px", "py"])
  for n in 0..count {
    add(edit catalog, ["p{n}"])
    for side in ["x", "y"] { catalog.distinct.push(["p{side}", "p{n}"]) }
    pair(edit catalog, "px", "py", 0.7)
  }

  reviewed("repeated candidate", catalog).check(answer => answer.near_misses.size == 1)
}

// Every two of these records are a candidate, and a reviewer has answered no to each.
fn all_answered(count: Int) {
  var catalog = Catalog { records: [] }
  for n in 0..(2 * count).isqrt() {
    add(edit catalog, ["p{n}"])
    for other in 0..n {
      pair(edit catalog, "p{other}", "p{n}", 0.7)
      catalog.distinct.push(["p{other}", "p{n}"])
    }
  }

  reviewed("all answered", catalog).check(answer => answer.near_misses.is_empty())
}

// Resolves a catalog without a review floor, and then with one that lets every near miss through.
fn reviewed(shape: Str, catalog: Catalog, options: Options = Options {}) -> Trial {
  plain = Trial(shape, catalog, options).resolution
  trial = Trial("{shape}, with a floor", catalog, Options { ..options, review_floor: 0 })
  trial.check(answer => {
    answer.merges == plain.merges
      and answer.entities == plain.entities
      and answer.links == plain.links
  })

  trial
}

fn main() {
  count = Env.args().first()?.to_int() else 20_000
  two_libraries(count)
  cascade(count)
  one_huge_entity(count)
  two_distinct_entities(count)
  long_distinct_lists(count)
  every_pair(count)
  growing_publisher(count)
  many_partners(count)
  almost_enough(count)
  many_relations(count)
  seesaw(count)
  for flag in [false, true] {
    confirmed_chain(count, flag)
    many_blocked(count, flag)
    grown_publishers(count, flag)
    one_identifier_in_short_lists(count, flag)
  }

  own_identifiers(count)
  one_identifier(count)
  one_identifier_in_long_lists(count)
  one_identifier_of_many_kinds(count)
  many_near_misses(count)
  repeated_candidate(count)
  all_answered(count)
}
