// Builds the catalogs that the scripts here share.
import reconcile { Candidate, Catalog, Link, Record, Score }

// An id's first letter is its kind.
pub fn add(edit catalog: Catalog, ids: [Text]) {
  for id in ids { catalog.records.push(Record { id, kind: id.first_bytes(1) }) }
}

pub fn link(edit catalog: Catalog, from: Str, relation: Str, to: Str) {
  catalog.links.push(Link { from, relation, to })
}

pub fn pair(edit catalog: Catalog, left: Str, right: Str, score: Score) {
  catalog.candidates.push(Candidate { left, right, score })
}

// Each paper's copies all cite the same works, and every two of them are a candidate at 0.9.
pub fn copied_papers(papers: Int, copies: Int, works: Int) -> Catalog {
  var catalog = Catalog { records: [] }
  for n in 0..papers {
    for work in 0..works { add(edit catalog, ["w{n}-{work}"]) }
    for own in 0..copies {
      paper = "p{n}-{own}"
      add(edit catalog, [paper])
      for work in 0..works { link(edit catalog, paper, "cites", "w{n}-{work}") }
      for other in own + 1..copies { pair(edit catalog, paper, "p{n}-{other}", 0.9) }
    }
  }

  catalog
}

// Adds a library that lists these journals, by their numbers, and has no duplicates of its own.
pub fn add_library(edit catalog: Catalog, library: Int, journals: [Int]) {
  records = journals.map(n => Record { id: "j{library}-{n}", kind: "j", identifier: "{n}" })
  catalog.distinct.push(records.map(record => record.id))
  catalog.records.append(records)
}

// Adds a library's own record of each publisher, and of each book. Books have their numbers as
// identifiers, and `issuers` has the publisher of each.
pub fn add_publishers(edit catalog: Catalog, library: Str, publishers: Int, issuers: [Int]) {
  for n in 0..publishers { add(edit catalog, ["p{library}{n}"]) }
  for n, issuer in issuers {
    catalog.records.push(Record { id: "b{library}{n}", kind: "b", identifier: "{n}" })
    link(edit catalog, "p{library}{issuer}", "issued", "b{library}{n}")
  }
}

// Each publisher of one library is a candidate with all of another's, and likeliest with its copy.
pub fn pair_publishers(edit catalog: Catalog, first: Str, second: Str, publishers: Int) {
  for a in 0..publishers {
    for b in 0..publishers {
      pair(edit catalog, "p{first}{a}", "p{second}{b}", if a == b { 0.5 } else { 0.1 })
    }
  }
}
