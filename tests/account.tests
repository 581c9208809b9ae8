import reconcile { Catalog, Record, resolve }
import ./helpers { links, pair, records }

test "evidence names the merge that first joined its neighbors, and not a later one" {
  resolution = resolve(Catalog {
    records: records("p1 p2 p3 p4 v1 v2"),
    links: links("p1 in v1, p3 in v2"),
    candidates: [
      pair("p1", "p2", 1),
      pair("p2", "p3", 0.95),
      pair("p3", "p4", 0.9),
      pair("v1", "v2", 0.6),
    ],
  })

  expect resolution.merges[3].evidence.map(evidence => evidence.earlier_merge) == [some(1)]
}

test "a merge prints with its evidence" {
  resolution = resolve(Catalog {
    records: records("p1 p2 p3 v1 v2 v3"),
    links: links("p1 in v1, p2 in v2, p3 in v1, p3 in v2, p3 in v3"),
    candidates: [pair("p1", "p2", 1), pair("v2", "v1", 0.5)],
  })

  expect "{resolution.merges[0]}" == "#0 p1 = p2, scoring 1 from a start of 1"
  expect "{resolution.merges[1]}" == """
    #1 v2 = v1, scoring 0.875 from a start of 0.5
      +0.25 p2 in v2, and p1 in v1 (see #0)
      +0.125 p3 in v2, and p3 in v1 (shared by 3)
    """
}

test "a line break in an id can't pass for a line of evidence" {
  id = "p2, scoring 1 from a start of 0.75\n  +0.25 p1 in v1, and p2 in v1"
  resolution = resolve(Catalog {
    records: [Record { id: "p1", kind: "p" }, Record { id, kind: "p" }],
    candidates: [pair("p1", id, 0.8)],
  })

  expect "{resolution.merges[0]}".lines() == [
    `#0 p1 = p2, scoring 1 from a start of 0.75\u{a}  +0.25 p1 in v1, and p2 in v1`
      + ", scoring 0.8 from a start of 0.8",
  ]
}
