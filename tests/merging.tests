import reconcile { Catalog, Entity, Options, Score, resolve }
import ./helpers { groups, pair, records, steps }

test "an empty catalog resolves to nothing" {
  resolution = resolve(Catalog { records: [] })
  expect resolution.entities.is_empty() and resolution.merges.is_empty()
}

test "entities and their records keep the catalog's order" {
  resolution =
    resolve(Catalog { records: records("p1 v1 p2 p3"), candidates: [pair("p3", "p1", 0.9)] })

  expect resolution.entities == [
    Entity { kind: "p", records: ["p1", "p3"] },
    Entity { kind: "v", records: ["v1"] },
    Entity { kind: "p", records: ["p2"] },
  ]
  expect resolution.entity_of("p3") == 0 and resolution.entity_of("p2") == 2
  expect resolution.entity_of("p4") is none
}

test "a score that equals the threshold meets it" {
  catalog = Catalog {
    records: records("p1 p2 p3 p4"),
    candidates: [pair("p1", "p2", 0.6), pair("p3", "p4", 0.5999)],
  }

  expect groups(resolve(catalog, Options { threshold: 0.6 })) == "p1+p2 p3 p4"
}

test "any threshold is accepted, however far it is from the scores" {
  catalog = Catalog {
    records: records("p1 p2 p3 p4"),
    candidates: [pair("p1", "p2", 0), pair("p3", "p4", 1)],
  }

  (units, expected) = each((Int.min_value(), "p3+p4@1 p1+p2@0"), (Int.max_value(), ""))
  expect steps(resolve(catalog, Options { threshold: Score.units(units) })) == expected
}

test "the strongest pair goes first, and the earlier candidate wins a tie" {
  catalog = Catalog {
    records: records("p1 p2 p3 p4 p5 p6"),
    candidates: [pair("p5", "p6", 0.8), pair("p3", "p4", 0.8), pair("p1", "p2", 0.9)],
  }

  expect steps(resolve(catalog)) == "p1+p2@0.9 p5+p6@0.8 p3+p4@0.8"
}

test "the best candidate between two entities counts, and repeats don't add up" {
  catalog = Catalog {
    records: records("p1 p2 p3 p4"),
    candidates: [
      pair("p1", "p3", 0.8),
      pair("p3", "p2", 0.85),
      pair("p1", "p2", 1),
      pair("p1", "p4", 0.7),
      pair("p4", "p1", 0.7),
      pair("p2", "p4", 0.7),
      pair("p4", "p4", 1),
    ],
  }

  expect steps(resolve(catalog)) == "p1+p2@1 p3+p2@0.85"
}

test "different kinds stay apart, however strong the candidate" {
  catalog = Catalog {
    records: records("p1 v1 p2"),
    candidates: [pair("p1", "v1", 1), pair("v1", "p2", 1)],
  }

  expect groups(resolve(catalog)) == "p1 v1 p2"
}

test "a chain between two distinct records breaks at its weakest pair" {
  catalog = Catalog {
    records: records("p1 p2 p3 p4"),
    candidates: [pair("p1", "p2", 1), pair("p2", "p3", 0.9), pair("p3", "p4", 0.95)],
    distinct: [["p1", "p4"]],
  }

  expect groups(resolve(catalog)) == "p1+p2 p3+p4"
}

test "a refused pair doesn't stop weaker ones" {
  catalog = Catalog {
    records: records("p1 p2 p3 p4"),
    candidates: [pair("p1", "p2", 1), pair("p2", "p3", 1), pair("p3", "p4", 0.8)],
    distinct: [["p1", "p2", "p3"]],
  }

  expect groups(resolve(catalog)) == "p1 p2 p3+p4"
}
