import reconcile { Catalog, InputError, Options, Pair, resolve }
import ./helpers { failure, groups, lines, links, pair, pairs, records, steps, two_venues }

fn with_confirmed_papers() -> Catalog {
  Catalog { ..two_venues(papers: none), confirmed: pairs("p1 p2") }
}

test "a confirmed pair is a merge that later evidence and explanations rest on" {
  resolution = resolve(with_confirmed_papers())
  expect lines(resolution.merges) == [
    "#0 p1 = p2, confirmed",
    "#1 v1 = v2, scoring 0.85 from a start of 0.6\n  +0.25 p1 in v1, and p2 in v2 (see #0)",
  ]
  expect resolution.merges.map(merge => merge.is_confirmed) == [true, false]
  expect resolution.explain("v1", "v2") == resolution.merges
}

test "a confirmed pair is joined whatever the threshold, and no other is" {
  expect lines(resolve(with_confirmed_papers(), Options { threshold: 2 }).merges)
    == ["#0 p1 = p2, confirmed"]
}

test "a confirmed pair goes before the strongest candidate, and can rule it out" {
  resolution = resolve(Catalog {
    records: records("pa pb pc px"),
    links: links("pa cites px, pb cites px"),
    candidates: [pair("pa", "pb", 1)],
    distinct: [["pb", "pc"]],
    confirmed: pairs("pa pc"),
  })

  expect groups(resolution) == "pa+pc pb px"
}

test "a confirmed merge scores 1, even if its pair is a candidate with a shared neighbor" {
  resolution = resolve(Catalog {
    records: records("p1 p2 v1"),
    links: links("p1 in v1, p2 in v1"),
    candidates: [pair("p1", "p2", 0.3)],
    confirmed: pairs("p2 p1"),
  })

  expect steps(resolution) == "p2+p1@1" and resolution.merges[0].evidence.is_empty()
}

fn repeats() -> Catalog {
  Catalog { records: records("pa pb pc"), confirmed: pairs("pa pb, pb pa, pc pc, pb pc, pa pc") }
}

test "a pair that's already together adds nothing" {
  resolution = resolve(repeats())
  expect lines(resolution.merges) == ["#0 pa = pb, confirmed", "#1 pb = pc, confirmed"]
  expect resolution.explain("pa", "pc") == resolution.merges
}

test "the first pair that would join distinct records is refused, with those records" {
  catalog = Catalog { ..repeats(), distinct: [each(["pa", "pc"], ["pc", "pa"])] }
  error =
    InputError.joins_distinct(Pair { left: "pb", right: "pc" }, Pair { left: "pa", right: "pc" })
  expect failure(catalog) == error
  expect "{error}" == `confirming "pb" and "pc" would join "pa" and "pc", which are distinct`
}

test "a pair of different kinds is refused with its kinds, even if it's distinct too" {
  catalog = Catalog {
    records: records("p1 p2 v1"),
    distinct: [each(["p1"], ["p1", "v1"])],
    confirmed: pairs("p1 p2, v1 p2, p1 v1"),
  }

  error = InputError.joins_kinds(Pair { left: "v1", right: "p2" }, "v", "p")
  expect failure(catalog) == error
  expect "{error}" == `confirming "v1" and "p2" would join the kinds "v" and "p"`
}

test "an unknown id can't be confirmed, even with itself" {
  catalog = Catalog { records: records("p1"), confirmed: pairs(each("p1 x", "x p1", "x x")) }
  expect resolve(catalog) fails InputError.unknown_id("x")
}
