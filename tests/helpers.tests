import random
import reconcile {
  Candidate, Catalog, InputError, Link, Merge, Options, Pair, Record, Resolution, Score, resolve,
}

// Reads records such as "p1 p2:X v1". An id's first letter is its kind, and its identifier comes
// after a colon. Those that have no colon get the identifier that's given here.
pub fn records(text: Str, identifier: Text? = none) -> List<Record> {
  text.words().map(word => {
    (id, own) = word.cut(':')
    Record { id, kind: id.first_bytes(1), identifier: if own is none { identifier } else { own } }
  })
}

// Reads links such as "p1 in v1, p1 cites p2".
pub fn links(text: Str) -> List<Link> {
  text.split(',').map(part => {
    [from, relation, to] = part.words().list() else panic("a link is three words")
    Link { from, relation, to }
  })
}

pub fn pair(left: Str, right: Str, score: Score) -> Candidate { Candidate { left, right, score } }

// Reads pairs such as "p1 p2, v1 v2".
pub fn pairs(text: Str) -> List<Pair> {
  text.split(',').map(part => {
    [left, right] = part.words().list() else panic("a pair is two words")
    Pair { left, right }
  })
}

// Each of two venues has one of two papers. These are the starting scores of the two pairs.
pub fn two_venues(venues: Score = 0.6, papers: Score? = 0.9) -> Catalog {
  var catalog = Catalog {
    records: records("p1 p2 v1 v2"),
    links: links("p1 in v1, p2 in v2"),
    candidates: [pair("v1", "v2", venues)],
  }

  if papers is some(score) { catalog.candidates.push(pair("p1", "p2", score)) }
  catalog
}

pub fn failure(catalog: Catalog, options: Options = Options {}) -> InputError? {
  _ = resolve(catalog, options) catch error { return error }
  none
}

// Lists the entities, as in "p1+p2 v1".
pub fn groups(resolution: Resolution) -> Text {
  resolution.entities.map(entity => entity.records.join("+")).join(" ")
}

// Lists the merges, as in "p1+p2@0.9 v1+v2@0.85".
pub fn steps(resolution: Resolution) -> Text {
  resolution.merges.map(merge => scored(merge.candidate, merge.score)).join(" ")
}

pub fn lines(merges: [Merge]) -> List<Text> { merges.map(merge => "{merge}") }

pub fn scored(candidate: Candidate, score: Score) -> Text {
  "{candidate.left}+{candidate.right}@{score.text().without_trailing_zeros()}"
}

// Makes a crowded catalog, with tied scores, loops, repeats and candidates of different kinds.
pub fn random_catalog(edit rng: random.Rng, max_records: Int) -> Catalog {
  count = 1 + rng.below(max_records)
  kind_count = 1 + rng.below(3)
  relation_count = 1 + rng.below(3)
  var catalog = Catalog {
    records: List.filled_by(count, n => Record { id: "{n}", kind: "k{rng.below(kind_count)}" }),
  }

  for _ in 0..rng.below(4 * count) {
    relation = "r{rng.below(relation_count)}"
    catalog.links.push(Link { from: "{rng.below(count)}", relation, to: "{rng.below(count)}" })
  }

  for _ in 0..rng.below(4 * count) {
    score = Score.units(1000 * rng.below(11))
    catalog.candidates.push(pair("{rng.below(count)}", "{rng.below(count)}", score))
  }

  for _ in 0..rng.below(1 + count / 2) {
    ids = List.filled_by(rng.below(5), _ => "{rng.below(count)}")
    catalog.distinct.push(Set.of(ids).keys())
  }

  catalog
}

// Draws up to this many pairs of any records, so some are repeats and some can't be joined.
pub fn random_pairs(edit rng: random.Rng, records: [Record], most: Int) -> List<Pair> {
  List.filled_by(rng.below(most + 1), _ => Pair {
    left: records[rng.below(records.size)].id,
    right: records[rng.below(records.size)].id,
  })
}

// Confirms some pairs, leaving out those that would be refused.
pub fn with_confirmed(edit rng: random.Rng, take catalog: Catalog) -> Catalog {
  for drawn in random_pairs(edit rng, catalog.records, catalog.records.size) {
    catalog.confirmed.push(drawn)
    if failure(Catalog { ..catalog, links: [], candidates: [] }) is not none {
      _ = catalog.confirmed.pop()
    }
  }

  catalog
}

// Gives most of the records one of a few identifiers, whatever their kinds and distinct lists. Some
// are blank, and some are padded.
pub fn with_identifiers(edit rng: random.Rng, take catalog: Catalog) -> Catalog {
  count = 1 + rng.below(catalog.records.size)
  for edit record in catalog.records {
    record.identifier = match rng.below(10) {
      0 => none
      1 => ""
      2 => [" ", "\t\r\n", "\u{a0}\u{200b}"][rng.below(3)]
      3 => " i{rng.below(count)}"
      else => "i{rng.below(count)}"
    }
  }

  catalog
}

// Makes a catalog in which half of the links lead to one of four records, which may merge too.
pub fn catalog_with_hubs(edit rng: random.Rng, count: Size) -> Catalog {
  var catalog = Catalog { records: List.filled_by(count, n => Record { id: "{n}", kind: "k" }) }
  for n in 0..count {
    catalog.links.push(Link { from: "{n}", relation: "r0", to: "{rng.below(count)}" })
    catalog.links.push(Link { from: "{n}", relation: "r1", to: "{rng.below(4)}" })
    score = Score.units(1000 * rng.below(11))
    catalog.candidates.push(pair("{n}", "{(n + 1 + rng.below(3)) % count}", score))
  }

  catalog
}

// Makes a few venues that start just short of 0.5, with papers that start at about 0.5. So a pair
// of venues tends to be judged first, and again as the papers merge.
pub fn catalog_of_venues(edit rng: random.Rng) -> Catalog {
  (venues, papers) = (2 + rng.below(4), 6 + rng.below(14))
  var catalog = Catalog { records: List.filled_by(venues, n => Record { id: "v{n}", kind: "v" }) }
  for n in 0..venues {
    for other in 0..n {
      catalog.candidates.push(pair("v{other}", "v{n}", [Score(0.3), 0.45, 0.4999][rng.below(3)]))
    }
  }

  for n in 0..papers {
    catalog.records.push(Record { id: "p{n}", kind: "p" })
    for _ in 0..1 + rng.below(3) {
      relation = if rng.below(4) == 0 { "about" } else { "in" }
      catalog.links.push(Link { from: "p{n}", relation, to: "v{rng.below(venues)}" })
    }

    score = [Score(0.4), 0.4999, 0.5, 0.5][rng.below(4)]
    catalog.candidates.push(pair("p{n}", "p{rng.below(papers)}", score))
  }

  catalog
}

// Makes copies of a paper that each cite most of a few works. Many pairs of copies are candidates,
// and so are a few of the works.
pub fn catalog_of_copies(edit rng: random.Rng) -> Catalog {
  (copies, works, density) = (3 + rng.below(7), 2 + rng.below(5), 1 + rng.below(5))
  var catalog = Catalog { records: List.filled_by(works, n => Record { id: "w{n}", kind: "w" }) }
  for n in 0..copies {
    catalog.records.push(Record { id: "p{n}", kind: "p" })
    for work in 0..works {
      if rng.below(4) == 0 { continue }
      catalog.links.push(Link { from: "p{n}", relation: "r{work % 2}", to: "w{work}" })
    }

    for other in 0..n {
      if rng.below(5) >= density { continue }
      catalog.candidates.push(pair("p{other}", "p{n}", Score.units(1000 * rng.below(10))))
    }
  }

  for _ in 0..rng.below(3) {
    catalog.candidates.push(pair("w{rng.below(works)}", "w{rng.below(works)}", 0.5))
  }

  catalog
}

// Makes publishers that have dozens of books each, a few of them joint ones. The first is the
// largest, and is sure to take in the second, which is a candidate with all the others.
pub fn catalog_of_publishers(edit rng: random.Rng) -> Catalog {
  var catalog = Catalog { records: List.filled_by(400, n => Record { id: "b{n}", kind: "b" }) }
  for n in 0..14 {
    catalog.records.push(Record { id: "p{n}", kind: "p" })
    for _ in 0..if n == 0 { 55 } else { 35 } {
      catalog.links.push(Link { from: "p{n}", relation: "issued", to: "b{rng.below(400)}" })
    }

    score = if n == 0 { Score(1) } else { Score.units(1000 * rng.below(6)) }
    catalog.candidates.push(pair("p1", "p{n}", score))
  }

  catalog
}
