import random
import reconcile { Catalog, Options, Record, Score, resolve }
import ./helpers { groups, lines, links, pair, pairs, random_catalog, scored, with_identifiers }

// Reads papers such as "a:X b", of which a has the identifier X and b has none.
fn papers(text: Str) -> List<Record> {
  text.words().map(word => {
    (id, identifier) = word.cut(':')
    Record { id, kind: "paper", identifier }
  })
}

fn venues(text: Str) -> List<Record> {
  papers(text).map(record => Record { ..record, kind: "venue" })
}

test "records with the same identifier are joined, whatever the threshold" {
  resolution =
    resolve(Catalog { records: papers("a:X b:X c") }, Options { threshold: each(0.8, 2) })
  expect lines(resolution.merges) == ["#0 a = b, same identifier X"]
  expect groups(resolution) == "a+b c"
}

test "their merge names the identifier, scores 1, has no evidence and isn't confirmed" {
  [merge] = resolve(Catalog {
    records: papers("a:X b:X c"),
    links: links("a cites c, b cites c"),
    candidates: [pair("b", "a", 0.7)],
  }).merges else panic("there's one merge")

  expect merge.identifier == "X" and not merge.is_confirmed
  expect merge.candidate == pair("a", "b", 1) and merge.score == 1 and merge.evidence.is_empty()
}

test "each record is joined to the first with its identifier, in the catalog's order" {
  resolution = resolve(Catalog { records: papers("a:X b:Y c:Y d:X e:X") })
  expect lines(resolution.merges)
    == ["#0 b = c, same identifier Y", "#1 a = d, same identifier X", "#2 a = e, same identifier X"]
  expect resolution.explain("d", "e") == resolution.merges[1..]
}

test "confirmed pairs come first, and a record that's already together adds nothing" {
  resolution = resolve(Catalog { records: papers("a:X b:Y c:Y d:X e:X"), confirmed: pairs("d e") })
  expect lines(resolution.merges)
    == ["#0 d = e, confirmed", "#1 b = c, same identifier Y", "#2 a = d, same identifier X"]
  expect resolution.merges[0].identifier is none
  expect resolution.explain("d", "e") == resolution.merges[..1]
}

fn two_venues(start: Score) -> Catalog {
  Catalog {
    records: papers("p1:X p2:X") + venues("V1 V2"),
    links: links("p1 in V1, p2 in V2"),
    candidates: [pair("V1", "V2", start)],
  }
}

test "later evidence and explanations rest on an identifier's merge" {
  resolution = resolve(two_venues(0.6))
  expect lines(resolution.merges) == [
    "#0 p1 = p2, same identifier X",
    "#1 V1 = V2, scoring 0.85 from a start of 0.6\n  +0.25 p1 in V1, and p2 in V2 (see #0)",
  ]
  expect resolution.explain("V1", "V2") == resolution.merges
}

test "so does a near miss" {
  resolution = resolve(two_venues(0.5), Options { review_floor: 0.7 })
  expect lines(resolution.merges) == ["#0 p1 = p2, same identifier X"]
  expect resolution.near_misses.map(miss => scored(miss.candidate, miss.score)) == ["V1+V2@0.75"]
}

test "identifiers are compared as they're spelled, and an empty one is none" {
  expect resolve(Catalog { records: papers("a:X b:x c: d: e f") }).merges.is_empty()
}

// Makes the books a, b and so on, with these identifiers.
fn books(identifiers: [Text]) -> List<Record> {
  List.filled_by(identifiers.size, at => Record {
    id: "abc"[at..at + 1],
    kind: "book",
    identifier: identifiers[at],
  })
}

test "an identifier that's only white space joins nothing" {
  blank: Text = each(" ", "   ", "\t", "\r\n", "\u{a0}", "\u{3000}", "\u{200b}")
  expect resolve(Catalog { records: books([blank, blank, blank]) }).merges.is_empty()
}

test "an identifier that's only a zero-width space joins nothing" {
  identifier: Text = each("\u{200c}", "\u{200d}", "\u{2060}", "\u{feff}")
  expect resolve(two_books(identifier)).merges.is_empty()
}

test "a direction mark or a soft hyphen isn't blank" {
  expect lines(resolve(two_books("\u{200e}")).merges) == [`#0 b1 = b2, same identifier \u{200e}`]
  expect groups(resolve(two_books("\u{ad}"))) == "b1+b2"
}

fn two_books(identifier: Text) -> Catalog {
  Catalog { records: ["b1", "b2"].map(id => Record { id, kind: "b", identifier }) }
}

test "records with blank identifiers are scored and reviewed like any others" {
  records = books([" ", " "])
  weak =
    resolve(Catalog { records, candidates: [pair("a", "b", 0.7)] }, Options { review_floor: 0.6 })
  expect weak.merges.is_empty()
  expect weak.near_misses.map(miss => scored(miss.candidate, miss.score)) == ["a+b@0.7"]

  merges = resolve(Catalog { records, candidates: [pair("a", "b", 0.9)] }).merges
  expect lines(merges) == ["#0 a = b, scoring 0.9 from a start of 0.9"]
  expect merges[0].identifier is none
}

test "any catalog gets the same answer as it would without its blank identifiers" (seed: u64) {
  var rng = random.new(seed)
  catalog = with_identifiers(edit rng, random_catalog(edit rng, 20))
  var cleared = copy catalog
  for edit record in cleared.records {
    if not (record.identifier else "").contains("i") { record.identifier = none }
  }

  options = Options { review_floor: 0 }
  (given, expected) = (resolve(catalog, options), resolve(cleared, options))
  expect given.merges == expected.merges and given.entities == expected.entities
  expect given.links == expected.links
  expect given.near_misses == expected.near_misses and given.blocked == expected.blocked
}

test "any other identifier keeps its white space" {
  resolution = resolve(Catalog { records: books([" X", "X", " X"]) })
  expect lines(resolution.merges) == ["#0 a = c, same identifier  X"]
  expect resolution.merges[0].identifier == " X" and groups(resolution) == "a+c b"
}

test "different identifiers say nothing against a pair" {
  resolution =
    resolve(Catalog { records: papers("a:X b:Y c:Y"), candidates: [pair("a", "b", 0.9)] })

  expect lines(resolution.merges)
    == ["#0 b = c, same identifier Y", "#1 a = b, scoring 0.9 from a start of 0.9"]
  expect resolution.merges[1].identifier is none and groups(resolution) == "a+b+c"
}

test "a candidate that an identifier has joined is no near miss" {
  catalog = Catalog {
    records: papers("a:X b:X c"),
    candidates: [pair("a", "b", 0.7), pair("b", "c", 0.65)],
  }

  resolution = resolve(catalog, Options { review_floor: 0.6 })
  expect lines(resolution.merges) == ["#0 a = b, same identifier X"]
  expect resolution.near_misses.map(miss => scored(miss.candidate, miss.score)) == ["b+c@0.65"]
}

test "a line break in an identifier prints as its code, and is kept in the field" {
  records = ["a", "b"].map(id => Record { id, kind: "paper", identifier: "X\nY" })
  merges = resolve(Catalog { records }).merges
  expect lines(merges) == [`#0 a = b, same identifier X\u{a}Y`] and merges[0].identifier == "X\nY"
}

test "an identifier never joins different kinds, but still joins the records of each" {
  resolution = resolve(Catalog { records: venues("v:X") + papers("a:X b:X") + venues("w:X") })
  expect lines(resolution.merges) == ["#0 a = b, same identifier X", "#1 v = w, same identifier X"]
}

test "nor does it join distinct records, and each goes to the first that it's allowed to join" {
  resolution =
    resolve(Catalog { records: papers("a:X b:X c:X d:X"), distinct: [["a", "b"], ["c", "d"]] })

  expect lines(resolution.merges) == ["#0 a = c, same identifier X", "#1 b = d, same identifier X"]
}

test "nor through confirmed pairs and other identifiers, and such a candidate is blocked" {
  catalog = Catalog {
    records: papers("a:X b:X c:Y d:Y"),
    candidates: [pair("c", "d", 0.9)],
    distinct: [["a", "d"]],
    confirmed: pairs("b c"),
  }

  resolution = resolve(catalog, Options { review_floor: 0 })
  expect groups(resolution) == "a+b+c d"
  expect resolution.blocked.map(entry => entry.kept_apart_by) == pairs("a d")
}

test "a wrong identifier is overruled by removing it, or by a list with each other record" {
  catalog = each(
    Catalog { records: papers("w b:X c:X") },
    Catalog { records: papers("w:X b:X c:X"), distinct: [["w", "b"], ["w", "c"]] },
  )

  expect lines(resolve(catalog).merges) == ["#0 b = c, same identifier X"]
}

test "a list with only one of them leaves the choice to the catalog's order, and lists nothing" {
  catalog = Catalog { records: papers("w:X b:X c:X"), distinct: [["w", "b"]] }
  resolution = resolve(catalog, Options { review_floor: 0 })
  expect lines(resolution.merges) == ["#0 w = c, same identifier X"]
  expect resolution.near_misses.is_empty() and resolution.blocked.is_empty()
}

test "volumes that share a set's identifier are paired in order, unless their pairs are confirmed" {
  catalog = Catalog {
    records: papers("x1:X x2:X y2:X y1:X"),
    candidates: [pair("x1", "y1", 1), pair("x2", "y2", 1)],
    distinct: [["x1", "x2"], ["y1", "y2"]],
  }

  expect groups(resolve(catalog)) == "x1+y2 x2+y1"
  expect groups(resolve(Catalog { ..catalog, confirmed: pairs("x1 y1, x2 y2") })) == "x1+y1 x2+y2"
}
