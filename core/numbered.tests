import ./input { Record }

fn records() -> List<Record> {
  [
    Record { id: "p1", kind: "paper" },
    Record { id: "v", kind: "venue" },
    Record { id: "p2", kind: "paper" },
  ]
}

fn with_candidate(left: Str, right: Str, score: Score) -> Catalog {
  Catalog { records: records(), candidates: [input.Candidate { left, right, score }] }
}

fn with_link(from: Str, to: Str) -> Catalog {
  Catalog { records: records(), links: [input.Link { from, relation: "in", to }] }
}

test "ids, kinds and relations are numbered in the order that they come" {
  numbered = Numbered(Catalog {
    records: records(),
    links: [
      input.Link { from: "p2", relation: "in", to: "v" },
      input.Link { from: "p2", relation: "cites", to: "p1" },
      input.Link { from: "p1", relation: "in", to: "v" },
    ],
    candidates: [input.Candidate { left: "p2", right: "p1", score: 0.5 }],
    distinct: [["v", "p1"], []],
  })

  expect numbered.kinds == [0, 1, 0]
  expect numbered.links.map(link => (link.from, link.relation, link.to))
    == [(2, 0, 1), (2, 1, 0), (0, 0, 1)]
  expect numbered.candidates == [Candidate { left: 2, right: 0, score: 0.5 }]
  expect numbered.distinct == [[1, 0], []]
}

test "an id can't be used twice, even for another kind" {
  catalog = Catalog { records: records() + [Record { id: "v", kind: "author" }] }
  expect Numbered(catalog) fails InputError.duplicate_id("v")
}

test "an unknown id is refused wherever it is" {
  catalog = each(
    with_link("x", "v"),
    with_link("p1", "x"),
    with_candidate("x", "p1", 1),
    with_candidate("p1", "x", 1),
    Catalog { records: records(), distinct: [["p1", "x"]] },
  )

  expect Numbered(catalog) fails InputError.unknown_id("x")
}

test "a record can't be distinct from itself" {
  catalog = Catalog { records: records(), distinct: [["p1", "p2", "p1"]] }
  expect Numbered(catalog) fails InputError.distinct_from_itself("p1")
}

test "a starting score is from 0 to 1" {
  expect Numbered(with_candidate("p1", "p2", each(0, 1))).candidates.size == 1
  expect Numbered(
    with_candidate("p1", "p2", each(-0.0001, 1.0001))
  ) fails InputError.score_out_of_range(_)
}
