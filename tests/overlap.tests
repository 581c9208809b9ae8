import reconcile { Catalog, InputError, Link, Options, Record, Score, resolve }
import ./helpers { links, pair, records, steps }

// Venues vA and vB are the only candidate. Of their papers, j0, j1… are in both, and a0, a1… and
// b0, b1… are in one.
fn venues(a_count: Size, b_count: Size, joint: Size, start: Score) -> Catalog {
  var catalog = Catalog { records: records("vA vB"), candidates: [pair("vA", "vB", start)] }
  for n in 0..joint { add_paper(edit catalog, "j{n}", ["vA", "vB"]) }
  for n in 0..a_count - joint { add_paper(edit catalog, "a{n}", ["vA"]) }
  for n in 0..b_count - joint { add_paper(edit catalog, "b{n}", ["vB"]) }
  catalog
}

fn add_paper(edit catalog: Catalog, id: Str, homes: [Text]) {
  catalog.records.push(Record { id, kind: "paper" })
  for to in homes { catalog.links.push(Link { from: id, relation: "in", to }) }
}

test "a few joint papers don't merge two large venues" {
  expect steps(resolve(venues(1000, 1000, 4, 0))) == ""
}

test "two libraries' publishers pair off, though 3% of their books are co-published" {
  var catalog = Catalog { records: [] }
  for side in ["x", "y"] {
    for n in 0..61 { catalog.records.push(Record { id: "v{side}{n}", kind: "v" }) }
    for n in 0..4000 {
      var homes: List<Text> = ["v{side}{n % 61}"]
      if n % 100 < 3 { homes += ["v{side}{(n + 1 + n / 100) % 61}"] }
      add_paper(edit catalog, "p{side}{n}", homes)
    }
  }

  for n in 0..4000 { catalog.candidates.push(pair("px{n}", "py{n}", 0.9)) }
  for x in 0..61 {
    for y in 0..61 { catalog.candidates.push(pair("vx{x}", "vy{y}", 0.6)) }
  }

  publishers = resolve(catalog).entities.filter(entity => entity.kind == "v")
  expect publishers.size == 61
  for n, publisher in publishers { expect publisher.records == ["vx{n}", "vy{n}"] }
}

test "with a minimum overlap of 0, every shared neighbor is evidence" {
  resolution = resolve(venues(1000, 1000, 4, 0), Options { min_overlap: 0 })
  expect steps(resolution) == "vA+vB@1" and resolution.merges[0].evidence.size == 4
}

test "a pair that falls short still merges by its starting score, with no evidence" {
  resolution = resolve(venues(1000, 1000, 4, 0.8))
  expect steps(resolution) == "vA+vB@0.8" and resolution.merges[0].evidence.is_empty()
}

test "exactly the minimum overlap of the smaller count is enough" {
  expect steps(resolve(venues(20, 21, 4, 0))) == "vA+vB@1"
  expect steps(resolve(venues(21, 20, 4, 0))) == "vA+vB@1"
  expect steps(resolve(venues(21, 21, 4, 0))) == ""
}

test "the overlap is compared without rounding" {
  catalog = venues(3, 3, 1, 0.6)
  expect steps(resolve(catalog, Options { min_overlap: 0.3333 })) == "vA+vB@0.85"
  expect steps(resolve(catalog, Options { min_overlap: 0.3334 })) == ""
}

test "a small duplicate of a large venue is found" {
  options = each(Options {}, Options { min_overlap: 1 })
  expect steps(resolve(venues(1000, 2, 2, 0.3), options)) == "vA+vB@0.8"
  expect steps(resolve(venues(1000, 3, 2, 0.3), Options { min_overlap: 1 })) == ""
}

test "each way of being linked is judged by itself" {
  var catalog = venues(1000, 1000, 4, 0.6)
  catalog.records += records("city")
  catalog.links += ["vA", "vB"].map(from => Link { from, relation: "based in", to: "city" })
  resolution = resolve(catalog)
  expect steps(resolution) == "vA+vB@0.85"
  expect resolution.merges[0].evidence.map(item => item.left_link.to) == ["city"]
}

test "a merge that lowers a count can let a pair merge, and isn't in its explanation" {
  var catalog = venues(21, 21, 4, 0)
  catalog.candidates.push(pair("a0", "a1", 0.9))
  resolution = resolve(catalog)
  expect steps(resolution) == "a0+a1@0.9125 vA+vB@1"
  expect resolution.explain("vA", "vB") == [resolution.merges[1]]
}

test "a merge that raises a count can keep a pair apart" {
  var catalog = venues(5, 6, 1, 0.6)
  expect steps(resolve(catalog)) == "vA+vB@0.85"

  catalog.records += records("vC")
  add_paper(edit catalog, "c0", ["vC"])
  catalog.candidates.push(pair("vA", "vC", 0.9))
  expect steps(resolve(catalog)) == "vA+vC@0.9"
}

test "a loop gives no neighbor, but the pair's other entity is one" {
  (more, expected) = each(
    ("pP cites x1, pQ cites x5", "pP+pQ@0.85"),
    ("pP cites pP, pQ cites pQ", "pP+pQ@0.85"),
    ("pP cites pQ, pQ cites pP", ""),
  )

  catalog = Catalog {
    records: records("pP pQ x x1 x2 x3 x4 x5 x6 x7 x8"),
    links: links("pP cites x, pP cites x1, pP cites x2, pP cites x3, pP cites x4")
      + links("pQ cites x, pQ cites x5, pQ cites x6, pQ cites x7, pQ cites x8, {more}"),
    candidates: [pair("pP", "pQ", 0.6)],
  }

  expect steps(resolve(catalog)) == expected
}

test "a shared neighbor that adds nothing counts, even if a later merge reveals it" {
  var catalog = venues(6, 6, 1, 0.7999)
  catalog.records += records("vC")
  catalog.links += links("a0 in vC")
  options = Options { link_weight: 0.0001 }
  expect steps(resolve(catalog, options)) == ""

  catalog.candidates.push(pair("a0", "b0", 0.8))
  resolution = resolve(catalog, options)
  expect steps(resolution) == "a0+b0@0.8 vA+vB@0.8"
  expect resolution.merges[1].evidence.map(item => item.left_link.from) == ["j0"]
}

test "the minimum overlap is from 0 to 1, even for an empty catalog" {
  empty = Catalog { records: [] }
  expect resolve(empty, Options { min_overlap: each(0, 1) }).entities.is_empty()

  min_overlap: Score = each(-0.0001, 1.0001)
  error = InputError.overlap_out_of_range(min_overlap)
  expect resolve(empty, Options { min_overlap }) fails InputError.overlap_out_of_range(named)
    and named == min_overlap
  expect "{error}" == "the minimum overlap {min_overlap} isn't from 0 to 1"
}
