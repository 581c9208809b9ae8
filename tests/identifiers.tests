import random
import reconcile { Catalog, Options, Score, resolve }
import ./helpers {
  groups, lines, links, pair, pairs, random_catalog, records, scored, two_venues, with_identifiers,
}

test "records with the same identifier are joined, whatever the threshold" {
  resolution =
    resolve(Catalog { records: records("pa:X pb:X pc") }, Options { threshold: each(0.8, 2) })
  expect lines(resolution.merges) == ["#0 pa = pb, same identifier X"]
  expect groups(resolution) == "pa+pb pc"
}

test "an identifier's merge names it, scores 1, has no evidence and isn't confirmed" {
  [merge] = resolve(Catalog {
    records: records("pa:X pb:X pc"),
    links: links("pa cites pc, pb cites pc"),
    candidates: [pair("pb", "pa", 0.7)],
  }).merges else panic("there's one merge")

  expect merge.identifier == "X" and not merge.is_confirmed
  expect merge.candidate == pair("pa", "pb", 1) and merge.score == 1 and merge.evidence.is_empty()
}

test "each record is joined to the first with its identifier, in the catalog's order" {
  resolution = resolve(Catalog { records: records("pa:X pb:Y pc:Y pd:X pe:X") })
  expect lines(resolution.merges) == [
    "#0 pb = pc, same identifier Y",
    "#1 pa = pd, same identifier X",
    "#2 pa = pe, same identifier X",
  ]
  expect resolution.explain("pd", "pe") == resolution.merges[1..]
}

test "confirmed pairs come first, and a record that's already together adds nothing" {
  resolution =
    resolve(Catalog { records: records("pa:X pb:Y pc:Y pd:X pe:X"), confirmed: pairs("pd pe") })
  expect lines(resolution.merges)
    == ["#0 pd = pe, confirmed", "#1 pb = pc, same identifier Y", "#2 pa = pd, same identifier X"]
  expect resolution.merges[0].identifier is none
  expect resolution.explain("pd", "pe") == resolution.merges[..1]
}

fn with_identified_papers(start: Score) -> Catalog {
  Catalog { ..two_venues(start, papers: none), records: records("p1:X p2:X v1 v2") }
}

test "later evidence and explanations rest on an identifier's merge" {
  resolution = resolve(with_identified_papers(0.6))
  expect lines(resolution.merges) == [
    "#0 p1 = p2, same identifier X",
    "#1 v1 = v2, scoring 0.85 from a start of 0.6\n  +0.25 p1 in v1, and p2 in v2 (see #0)",
  ]
  expect resolution.explain("v1", "v2") == resolution.merges
}

test "a near miss can rest on an identifier's merge" {
  resolution = resolve(with_identified_papers(0.5), Options { review_floor: 0.7 })
  expect lines(resolution.merges) == ["#0 p1 = p2, same identifier X"]
  expect resolution.near_misses.map(miss => scored(miss.candidate, miss.score)) == ["v1+v2@0.75"]
}

test "identifiers are compared as they're spelled, and an empty one is none" {
  expect resolve(Catalog { records: records("pa:X pb:x pc: pd: pe pf") }).merges.is_empty()
}

test "an identifier that's only white space joins nothing" {
  blank: Text = each(" ", "   ", "\t", "\r\n", "\u{a0}", "\u{3000}", "\u{200b}")
  expect resolve(Catalog { records: records("pa pb pc", blank) }).merges.is_empty()
}

test "an identifier that's only a zero-width space joins nothing" {
  identifier: Text = each("\u{200c}", "\u{200d}", "\u{2060}", "\u{feff}")
  expect resolve(Catalog { records: records("b1 b2", identifier) }).merges.is_empty()
}

test "a direction mark or a soft hyphen isn't blank" {
  expect lines(resolve(Catalog { records: records("b1 b2", "\u{200e}") }).merges)
    == [`#0 b1 = b2, same identifier \u{200e}`]
  expect groups(resolve(Catalog { records: records("b1 b2", "\u{ad}") })) == "b1+b2"
}

test "records with blank identifiers are scored and reviewed like any others" {
  var catalog = Catalog { records: records("pa pb", " "), candidates: [pair("pa", "pb", 0.7)] }
  weak = resolve(catalog, Options { review_floor: 0.6 })
  expect weak.merges.is_empty()
  expect weak.near_misses.map(miss => scored(miss.candidate, miss.score)) == ["pa+pb@0.7"]

  catalog.candidates = [pair("pa", "pb", 0.9)]
  merges = resolve(catalog).merges
  expect lines(merges) == ["#0 pa = pb, scoring 0.9 from a start of 0.9"]
  expect merges[0].identifier is none
}

test "any catalog gets the same answer as it would without its blank identifiers" (seed: u64) {
  var rng = random.new(seed)
  catalog = with_identifiers(edit rng, random_catalog(edit rng, 20))
  var cleared = copy catalog
  for edit record in cleared.records {
    if not (record.identifier else "").contains("i") { record.identifier = none }
  }

  options = Options { review_floor: 0 }
  (given, expected) = (resolve(catalog, options), resolve(cleared, options))
  expect given.merges == expected.merges and given.entities == expected.entities
  expect given.links == expected.links
  expect given.near_misses == expected.near_misses and given.blocked == expected.blocked
}

test "an identifier that isn't blank keeps its white space" {
  resolution = resolve(Catalog { records: records("pa pb:X pc", " X") })
  expect lines(resolution.merges) == ["#0 pa = pc, same identifier  X"]
  expect resolution.merges[0].identifier == " X" and groups(resolution) == "pa+pc pb"
}

test "different identifiers say nothing against a pair" {
  resolution =
    resolve(Catalog { records: records("pa:X pb:Y pc:Y"), candidates: [pair("pa", "pb", 0.9)] })

  expect lines(resolution.merges)
    == ["#0 pb = pc, same identifier Y", "#1 pa = pb, scoring 0.9 from a start of 0.9"]
  expect resolution.merges[1].identifier is none and groups(resolution) == "pa+pb+pc"
}

test "a candidate that an identifier has joined is no near miss" {
  catalog = Catalog {
    records: records("pa:X pb:X pc"),
    candidates: [pair("pa", "pb", 0.7), pair("pb", "pc", 0.65)],
  }

  resolution = resolve(catalog, Options { review_floor: 0.6 })
  expect lines(resolution.merges) == ["#0 pa = pb, same identifier X"]
  expect resolution.near_misses.map(miss => scored(miss.candidate, miss.score)) == ["pb+pc@0.65"]
}

test "an identifier never joins different kinds, but still joins the records of each" {
  resolution = resolve(Catalog { records: records("v1:X pa:X pb:X v2:X") })
  expect lines(resolution.merges)
    == ["#0 pa = pb, same identifier X", "#1 v1 = v2, same identifier X"]
}

test "an identifier never joins distinct records, and each goes to the first that it may join" {
  resolution = resolve(Catalog {
    records: records("pa:X pb:X pc:X pd:X"),
    distinct: [["pa", "pb"], ["pc", "pd"]],
  })

  expect lines(resolution.merges)
    == ["#0 pa = pc, same identifier X", "#1 pb = pd, same identifier X"]
}

test "an identifier never joins distinct records through others, and such a candidate is blocked" {
  catalog = Catalog {
    records: records("pa:X pb:X pc:Y pd:Y"),
    candidates: [pair("pc", "pd", 0.9)],
    distinct: [["pa", "pd"]],
    confirmed: pairs("pb pc"),
  }

  resolution = resolve(catalog, Options { review_floor: 0 })
  expect groups(resolution) == "pa+pb+pc pd"
  expect resolution.blocked.map(entry => entry.kept_apart_by) == pairs("pa pd")
}

test "a wrong identifier is overruled by removing it, or by a list with each other record" {
  catalog = each(
    Catalog { records: records("pw pb:X pc:X") },
    Catalog { records: records("pw:X pb:X pc:X"), distinct: [["pw", "pb"], ["pw", "pc"]] },
  )

  expect lines(resolve(catalog).merges) == ["#0 pb = pc, same identifier X"]
}

test "one distinct pair leaves a wrong identifier to the catalog's order, and lists nothing" {
  catalog = Catalog { records: records("pw:X pb:X pc:X"), distinct: [["pw", "pb"]] }
  resolution = resolve(catalog, Options { review_floor: 0 })
  expect lines(resolution.merges) == ["#0 pw = pc, same identifier X"]
  expect resolution.near_misses.is_empty() and resolution.blocked.is_empty()
}

test "volumes that share a set's identifier are paired in order, unless their pairs are confirmed" {
  catalog = Catalog {
    records: records("px1:X px2:X py2:X py1:X"),
    candidates: [pair("px1", "py1", 1), pair("px2", "py2", 1)],
    distinct: [["px1", "px2"], ["py1", "py2"]],
  }

  expect groups(resolve(catalog)) == "px1+py2 px2+py1"
  expect groups(resolve(Catalog { ..catalog, confirmed: pairs("px1 py1, px2 py2") }))
    == "px1+py1 px2+py2"
}
