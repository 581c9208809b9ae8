import reconcile { Catalog, InputError, Link, Options, Record, Score, resolve }
import ./helpers { pair, records, steps }

// Venues vA and vB are the only candidate. Of their papers, j0, j1… are in both, and a0, a1… and
// b0, b1… are in one.
fn venues(a_count: Size, b_count: Size, joint: Size, start: Score) -> Catalog {
  var catalog = Catalog { records: records("vA vB"), candidates: [pair("vA", "vB", start)] }
  for n in 0..joint { add_paper(edit catalog, "j{n}", ["vA", "vB"]) }
  for n in 0..a_count - joint { add_paper(edit catalog, "a{n}", ["vA"]) }
  for n in 0..b_count - joint { add_paper(edit catalog, "b{n}", ["vB"]) }
  catalog
}

fn add_paper(edit catalog: Catalog, id: Str, homes: [Text]) {
  catalog.records.push(Record { id, kind: "paper" })
  for to in homes { catalog.links.push(Link { from: id, relation: "in", to }) }
}

test "a few joint papers don't merge two large venues" {
  expect steps(resolve(venues(1000, 1000, 4, 0))) == ""
}

test "two libraries' publishers pair off, though 3% of their books are co-published" {
  var catalog = Catalog { records: [] }
  for side in ["x", "y"] {
    for n in 0..61 { catalog.records.push(Record { id: "v{side}{n}", kind: "v" }) }
    for n in 0..4000 {
      var homes: List<Text> = ["v{side}{n % 61}"]
      if n % 100 < 3 { homes += ["v{side}{(n + 1 + n / 100) % 61}"] }
      add_paper(edit catalog, "p{side}{n}", homes)
    }
  }

  for n in 0..4000 { catalog.candidates.push(pair("px{n}", "py{n}", 0.9)) }
  for x in 0..61 {
    for y in 0..61 { catalog.candidates.push(pair("vx{x}", "vy{y}", 0.6)) }
  }

  publishers = resolve(catalog).entities.filter(entity => entity.kind == "v")
  expect publishers.size == 61
  for n, publisher in publishers { expect publisher.records == ["vx{n}", "vy{n}"] }
}

test "the minimum overlap is from 0 to 1, even for an empty catalog" {
  empty = Catalog { records: [] }
  expect resolve(empty, Options { min_overlap: each(0, 1) }).entities.is_empty()

  min_overlap: Score = each(-0.0001, 1.0001)
  error = InputError.overlap_out_of_range(min_overlap)
  expect resolve(empty, Options { min_overlap }) fails InputError.overlap_out_of_range(named)
    and named == min_overlap
  expect "{error}" == "the minimum overlap {min_overlap} isn't from 0 to 1"
}
