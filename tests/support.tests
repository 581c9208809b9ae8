import reconcile { Catalog, Evidence, InputError, Link, Options, Record, Score, resolve }
import ./helpers { groups, links, pair, records, steps, two_venues }

// What the links add to the score of v1 and v2, where nothing else merges.
fn support(text: Str, options: Options = Options {}) -> Score {
  catalog = Catalog {
    records: records("p1 p2 v1 v2 v3"),
    links: links(text),
    candidates: [pair("v1", "v2", 0)],
  }

  resolve(catalog, Options { ..options, threshold: 0 }).merges[0].score
}

test "merging two papers reveals that their venues are the same" {
  resolution = resolve(two_venues())
  expect steps(resolution) == "p1+p2@0.9 v1+v2@0.85"
  expect resolution.merges[1].evidence == [
    Evidence {
      left_link: Link { from: "p1", relation: "in", to: "v1" },
      right_link: Link { from: "p2", relation: "in", to: "v2" },
      direction: :incoming,
      earlier_merge: 0,
      shared_by: 2,
      support: 0.25,
    },
  ]
}

test "evidence names the merge that first joined its neighbors, and not a later one" {
  resolution = resolve(Catalog {
    records: records("p1 p2 p3 p4 v1 v2"),
    links: links("p1 in v1, p3 in v2"),
    candidates: [
      pair("p1", "p2", 1),
      pair("p2", "p3", 0.95),
      pair("p3", "p4", 0.9),
      pair("v1", "v2", 0.6),
    ],
  })

  expect resolution.merges[3].evidence.map(evidence => evidence.earlier_merge) == [some(1)]
}

test "two pairs can't each be the other's evidence" {
  candidates = [pair("v1", "v2", 0.7), pair("p1", "p2", 0.7)]
  expect groups(resolve(Catalog { ..two_venues(), candidates })) == "p1 p2 v1 v2"
}

test "papers that are kept apart don't support their venues" {
  expect groups(resolve(Catalog { ..two_venues(), distinct: [["p1", "p2"]] })) == "p1 p2 v1 v2"
}

test "no amount of evidence joins distinct records" {
  catalog = Catalog { ..two_venues(), distinct: [["v1", "v2"]] }
  expect groups(resolve(catalog, Options { link_weight: 1 })) == "p1+p2 v1 v2"
}

test "each shared neighbor counts once" {
  expect support("p1 in v1, p1 in v2, p1 in v1, p1 in v2") == 0.25
  expect support("p1 in v1, p1 in v2, p2 in v1, p2 in v2") == 0.5
}

test "a neighbor is only shared by the same relation and direction" {
  expect support("p1 in v1, p1 cites v2") == 0
  expect support("p1 in v1, v2 in p1") == 0
}

test "a neighbor has to be a third entity" {
  expect support("v1 cites v2, v2 cites v2, v2 cites v1, v1 cites v1") == 0
}

test "a neighbor counts for less when others are linked to it in the same way" {
  expect support("p1 in v1, p1 in v2, p1 in v3") == 0.125
  expect support("p1 in v1, p1 in v2, p1 cites v3") == 0.25
}

test "a link to a very common record counts for little" {
  (count, expected) = each((11, "0.025"), (101, "0.0025"), (2501, "0.0001"), (2502, "0"))
  var catalog = Catalog { records: records("v1"), candidates: [pair("p0", "p1", 0)] }
  for n in 0..count {
    catalog.records.push(Record { id: "p{n}", kind: "p" })
    catalog.links.push(Link { from: "p{n}", relation: "in", to: "v1" })
  }

  expect steps(resolve(catalog, Options { threshold: 0 })) == "p0+p1@{expected}"
}

test "a neighbor counts for more once its other entities turn out to be duplicates" {
  catalog = Catalog {
    records: records("p1 v1 v2 v3"),
    links: links("p1 in v1, p1 in v2, p1 in v3"),
    candidates: [pair("v1", "v2", 0.6), pair("v2", "v3", 0.7)],
  }

  expect steps(resolve(catalog)) == "v2+v3@0.825 v1+v2@0.85"
}

test "a pair stops qualifying when its neighbor turns out to be common" {
  catalog = Catalog {
    records: records("p1 p2 p3 v1 v2"),
    links: links("p1 in v1, p2 in v1, p3 in v2"),
    candidates: [pair("p1", "p2", 0.6), pair("v1", "v2", 0.9)],
  }

  expect groups(resolve(catalog)) == "p1 p2 p3 v1+v2"
}

test "one neighbor counts once for each relation and direction that ties it to both" {
  expect support("p1 in v1, p1 in v2, p1 cites v1, p1 cites v2, v1 has p1, v2 has p1") == 0.75
}

test "a mutual relation with half the weight gives evidence in each direction" {
  ends: List<(Text, Text)> = [("a1", "a3"), ("a3", "a1"), ("a2", "a3"), ("a3", "a2")]
  catalog = Catalog {
    records: records("a1 a2 a3"),
    links: ends.map(((from, to)) => Link { from, relation: "married to", to }),
    candidates: [pair("a1", "a2", 0.55)],
  }

  resolution =
    resolve(catalog, Options { relation_weights: Map.of_pairs([("married to", Score(0.125))]) })
  expect steps(resolution) == "a1+a2@0.8"
  expect resolution.merges[0].evidence.map(item => (item.direction, item.support))
    == [(:outgoing, 0.125), (:incoming, 0.125)]
}

// Each of the two venues has a thousand papers of its own.
fn two_busy_venues() -> Catalog {
  var catalog = Catalog { records: records("v1 v2") }
  for n in 0..2000 {
    catalog.records.push(Record { id: "p{n}", kind: "p" })
    catalog.links.push(Link { from: "p{n}", relation: "in", to: "v{1 + n % 2}" })
  }

  catalog
}

test "a very common record counts in full by a relation that's rare for it" {
  var catalog = two_busy_venues()
  catalog.links += links("p0 about v1, p1 about v1")
  catalog.candidates.push(pair("p0", "p1", 0.55))
  expect steps(resolve(catalog)) == "p0+p1@0.8"
}

test "a relation can have its own weight" {
  options = Options { link_weight: 0.1, relation_weights: Map.of_pairs([("in", Score(0.5))]) }
  expect support("p1 in v1, p1 in v2, p2 cites v1, p2 cites v2", options) == 0.6
}

test "a weight is from 0 to 1" {
  weight: Score = each(-0.0001, 1.0001)
  options = each(
    Options { link_weight: weight },
    Options { relation_weights: Map.of_pairs([("unused", weight)]) },
  )

  expect resolve(two_venues(), options) fails InputError.weight_out_of_range(_)
}
