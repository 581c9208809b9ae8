import reconcile { Catalog, Link, Options, Pair, Record, Resolution, Score, resolve }
import ./helpers { failure, groups, lines, links, pair, pairs, records, scored, steps, two_venues }

fn reviewed(catalog: Catalog, floor: Score = 0.6) -> Resolution {
  resolve(catalog, Options { review_floor: floor })
}

// Lists the near misses, as in "p1+p2@0.7 v1+v2@0.65".
fn near_misses(resolution: Resolution) -> Text {
  resolution.near_misses.map(miss => scored(miss.candidate, miss.score)).join(" ")
}

// Lists the blocked pairs and what blocks them, as in "p1+p2@0.9 by p3,p2".
fn blocked(resolution: Resolution) -> Text {
  resolution.blocked
    .map(entry => {
      Pair { left, right } = entry.kept_apart_by
      "{scored(entry.candidate, entry.score)} by {left},{right}"
    })
    .join(" ")
}

test "a pair that ends at the floor is a near miss, with its evidence" {
  resolution = reviewed(two_venues(0.5), 0.75)
  expect groups(resolution) == "p1+p2 v1 v2"
  expect resolution.near_misses.map(miss => "{miss}") == [
    "near miss: v1 = v2, scoring 0.75 from a start of 0.5\n  +0.25 p1 in v1, and p2 in v2 (see #0)",
  ]
}

test "there's nothing to review below the floor, or without one" {
  resolution = each(reviewed(two_venues(0.5), 0.7501), resolve(two_venues(0.5)))
  expect resolution.near_misses.is_empty() and resolution.blocked.is_empty()
}

test "any floor is accepted, however far it is from the scores" {
  (units, expected) = each((Int.min_value(), "v1+v2@0.75"), (Int.max_value(), ""))
  expect near_misses(reviewed(two_venues(0.5), Score.units(units))) == expected
}

fn many_doubts() -> Catalog {
  Catalog {
    records: records("pa pb pc pd pe pf pg V"),
    candidates: [
      pair("pa", "pb", 0.9),
      pair("pa", "pc", 0.6),
      pair("pd", "pe", 0.7),
      pair("pc", "pb", 0.7),
      pair("pa", "pc", 0.7),
      pair("pf", "pg", 0.75),
      pair("pa", "V", 0.79),
      pair("pc", "pc", 0.79),
    ],
  }
}

test "each pair is listed once with its best candidate, by score and then by candidate" {
  resolution = reviewed(many_doubts())
  expect groups(resolution) == "pa+pb pc pd pe pf pg V"
  expect near_misses(resolution) == "pf+pg@0.75 pd+pe@0.7 pc+pb@0.7"
}

test "a pair that has been answered isn't asked about again" {
  answered = Catalog { ..many_doubts(), confirmed: pairs("pf pg"), distinct: [["pa", "pc"]] }
  expect near_misses(reviewed(answered)) == "pd+pe@0.7" and blocked(reviewed(answered)) == ""
}

test "a near miss is scored on the final entities, where its overlap may fall short" {
  catalog = Catalog {
    records: records("vA vB vC p0 p1 p2 p3 p4 p5 p6 p7 p8 p9 pc"),
    links: links("p0 in vA, p1 in vA, p2 in vA, p3 in vA, p4 in vA, pc in vC")
      + links("p4 in vB, p5 in vB, p6 in vB, p7 in vB, p8 in vB, p9 in vB"),
    candidates: [pair("vA", "vB", 0.6), pair("vA", "vC", 0.9)],
  }

  expect reviewed(catalog).near_misses.map(miss => "{miss}")
    == ["near miss: vA = vB, scoring 0.6 from a start of 0.6"]
  expect reviewed(catalog, 0.61).near_misses.is_empty()
  expect resolve(Catalog { ..catalog, candidates: [catalog.candidates[0]] }).merges[0].score == 0.85
}

test "a strong pair that a confirmed one rules out is blocked, with its evidence" {
  catalog = Catalog {
    records: records("pa pb pc px"),
    links: links("pa cites px, pb cites px"),
    candidates: [pair("pa", "pb", 1)],
    distinct: [["pb", "pc"]],
    confirmed: pairs("pa pc"),
  }

  resolution = reviewed(catalog)
  expect groups(resolution) == "pa+pc pb px" and resolution.near_misses.is_empty()
  expect resolution.blocked.map(entry => "{entry}") == [
    "blocked: pa = pb, scoring 1.25 from a start of 1, kept apart by pc and pb\n"
      + "  +0.25 pa cites px, and pb cites px",
  ]
  expect resolve(catalog).blocked.is_empty()
}

fn two_rivals(score: Score) -> Catalog {
  Catalog {
    records: records("px py pz"),
    candidates: [pair("py", "pz", 0.95), pair("px", "py", 0.85), pair("px", "pz", score)],
    distinct: [["py", "pz"]],
  }
}

test "a record's other rival is blocked whatever the floor, by a candidate that's unanswered" {
  resolution = reviewed(two_rivals(0.85), each(0.6, 5))
  expect groups(resolution) == "px+py pz" and resolution.near_misses.is_empty()
  expect blocked(resolution) == "px+pz@0.85 by py,pz"
}

test "a rival that's below the threshold, or has been answered, is in neither list" {
  answered = Catalog { ..two_rivals(0.85), distinct: [["py", "pz"], ["px", "pz"]] }
  resolution = reviewed(each(two_rivals(0.7), answered))
  expect resolution.near_misses.is_empty() and resolution.blocked.is_empty()
}

test "a blocked pair names the records of the earliest list, the left entity's first" {
  resolution = reviewed(Catalog {
    records: records("pa pb pc pd pe"),
    candidates: [pair("pa", "pb", 0.9), pair("pc", "pd", 0.9), pair("pa", "pc", 0.85)],
    distinct: [["pd", "pe", "pa"], ["pb", "pc"]],
  })

  expect groups(resolution) == "pa+pb pc+pd pe"
  expect blocked(resolution) == "pa+pc@0.85 by pa,pd"
}

test "confirming a blocked pair blocks the merge that was in its way, and both can't be confirmed" {
  var catalog = Catalog {
    records: records("px py pz"),
    candidates: [pair("px", "py", 0.9), pair("px", "pz", 0.85)],
    distinct: [["py", "pz"]],
  }

  expect steps(reviewed(catalog)) == "px+py@0.9"
  expect blocked(reviewed(catalog)) == "px+pz@0.85 by py,pz"

  catalog.confirmed = pairs("px pz")
  resolution = reviewed(catalog)
  expect lines(resolution.merges) == ["#0 px = pz, confirmed"] and resolution.near_misses.is_empty()
  expect resolution.blocked.map(entry => "{entry}")
    == ["blocked: px = py, scoring 0.9 from a start of 0.9, kept apart by pz and py"]

  catalog.confirmed = pairs("px pz, px py")
  expect failure(catalog).map(error => "{error}")
    == `confirming "px" and "py" would join "pz" and "py", which are distinct`
}

// Each library has the same book, and its own record of the publisher.
fn libraries(count: Int) -> Catalog {
  var catalog = Catalog { records: [] }
  for n in 1..=count {
    catalog.records.push(Record { id: "b{n}", kind: "b", identifier: "X" })
    catalog.records.push(Record { id: "p{n}", kind: "p" })
    catalog.links.push(Link { from: "p{n}", relation: "issued", to: "b{n}" })
    for other in 1..n { catalog.candidates.push(pair("p{other}", "p{n}", 0.6)) }
  }

  catalog
}

test "two sources that agree on a book merge its publishers, but more leave only near misses" {
  expect steps(reviewed(libraries(2))) == "b1+b2@1 p1+p2@0.85"

  (count, pair_count, score) = each((3, 3, Score(0.725)), (10, 45, Score(0.6277)))
  resolution = reviewed(libraries(count))
  expect resolution.entities.count(entity => entity.kind == "p") == count
  expect resolution.near_misses.map(miss => miss.score) == List.filled(pair_count, score)
}

// Two publishers issued each of two books, which are a candidate with this score.
fn two_joint_books(score: Score) -> Catalog {
  Catalog {
    records: records("p1 p2 p3 p4 b1 b2"),
    links: links("p1 issued b1, p2 issued b1, p3 issued b2, p4 issued b2"),
    candidates: [pair("p1", "p2", 0.6), pair("b1", "b2", score)],
  }
}

test "a merge stands, and isn't listed, though its evidence weakens afterward" {
  resolution = reviewed(two_joint_books(0.8))
  expect steps(resolution) == "p1+p2@0.85 b1+b2@0.8"
  expect resolution.near_misses.is_empty() and resolution.blocked.is_empty()
}

test "a pair whose evidence weakens before its turn is only a near miss" {
  resolution = reviewed(two_joint_books(0.9))
  expect steps(resolution) == "b1+b2@0.9" and near_misses(resolution) == "p1+p2@0.6833"
}
