// How merges, pairs to review and errors are printed. Whatever text a catalog has, a reader can
// trust those lines.
import reconcile { Catalog, InputError, Link, Options, Pair, Record, resolve }
import ./helpers { failure, lines, links, pair, records }

test "a merge prints with its evidence" {
  resolution = resolve(Catalog {
    records: records("p1 p2 p3 v1 v2 v3"),
    links: links("p1 in v1, p2 in v2, p3 in v1, p3 in v2, p3 in v3"),
    candidates: [pair("p1", "p2", 1), pair("v2", "v1", 0.5)],
  })

  expect "{resolution.merges[0]}" == "#0 p1 = p2, scoring 1 from a start of 1"
  expect "{resolution.merges[1]}" == """
    #1 v2 = v1, scoring 0.875 from a start of 0.5
      +0.25 p2 in v2, and p1 in v1 (see #0)
      +0.125 p3 in v2, and p3 in v1 (shared by 3)
    """
}

test "a line break in an id can't pass for a line of evidence" {
  id = "p2, scoring 1 from a start of 0.75\n  +0.25 p1 in v1, and p2 in v1"
  resolution = resolve(Catalog {
    records: [Record { id: "p1", kind: "p" }, Record { id, kind: "p" }],
    candidates: [pair("p1", id, 0.8)],
  })

  expect "{resolution.merges[0]}".lines() == [
    `#0 p1 = p2, scoring 1 from a start of 0.75\u{a}  +0.25 p1 in v1, and p2 in v1`
      + ", scoring 0.8 from a start of 0.8",
  ]
}

test "a line break in an identifier prints as its code, and is kept in the field" {
  merges = resolve(Catalog { records: records("pa pb", "X\nY") }).merges
  expect lines(merges) == [`#0 pa = pb, same identifier X\u{a}Y`] and merges[0].identifier == "X\nY"
}

fn is_safe_line(line: Str) -> Bool { line.char_list().all(c => not c.is_unsafe_to_print()) }

test "a merge prints one safe line, and one for each piece of evidence" (
  name: Text,
  relation: Text,
) {
  (left, right, book) = ("l{name}", "r{name}", "b{name}")
  catalog = Catalog {
    records: [left, right, book].map(id => Record { id, kind: "k" }),
    links: [left, right].map(from => Link { from, relation, to: book }),
    candidates: [pair(left, right, 0.75)],
  }

  printed = "{resolve(catalog).merges[0]}"
  expect printed.split('\n').count() == 2 and printed.split('\n').all(line => is_safe_line(line))

  // Ordinary text is printed as it's spelled.
  if is_safe_line(name) and is_safe_line(relation) {
    expect printed.lines() == [
      "#0 {left} = {right}, scoring 1 from a start of 0.75",
      "  +0.25 {left} {relation} {book}, and {right} {relation} {book}",
    ]
  }
}

test "a confirmed merge prints as one safe line" (name: Text) {
  (left, right) = ("l{name}", "r{name}")
  catalog = Catalog {
    records: [left, right].map(id => Record { id, kind: "k" }),
    confirmed: [Pair { left, right }],
  }

  expect is_safe_line("{resolve(catalog).merges[0]}")
}

test "an identifier's merge prints as one safe line" (name: Text, identifier: Text) {
  both = ["l{name}", "r{name}"].map(id => Record { id, kind: "k", identifier })
  merges = resolve(Catalog { records: both }).merges
  expect merges.size == if identifier.is_blank() { 0 } else { 1 }
  expect merges.all(merge => is_safe_line("{merge}") and merge.identifier == identifier)
}

test "a pair to review prints as safely as a merge" (name: Text, relation: Text) {
  (left, right, blocker, book) = ("l{name}", "r{name}", "x{name}", "b{name}")
  catalog = Catalog {
    records: [left, right, blocker, book].map(id => Record { id, kind: "k" }),
    links: [left, right].map(from => Link { from, relation, to: book }),
    candidates: [pair(left, right, 0.5)],
  }

  kept_apart = Catalog {
    ..catalog,
    distinct: [[blocker, right]],
    confirmed: [Pair { left, right: blocker }],
  }

  for printed in [
    "{resolve(catalog, Options { review_floor: 0 }).near_misses[0]}",
    "{resolve(kept_apart, Options { threshold: 0, review_floor: 0 }).blocked[0]}",
  ] {
    expect printed.split('\n').count() == 2 and printed.split('\n').all(line => is_safe_line(line))
  }
}

test "an error prints as one safe line" (error: InputError) { expect is_safe_line("{error}") }

test "a bad catalog is refused with a message that names the record" {
  catalog = Catalog { records: records("p1"), candidates: [pair("p1", "p2", 1)] }
  expect resolve(catalog) fails InputError.unknown_id("p2")
  expect "{InputError.unknown_id("p2")}" == `no record has the id "p2"`
}

test "a message shows a stray carriage return in an id" {
  expect "{InputError.unknown_id("p2\r")}" == `no record has the id "p2\u{d}"`
}

fn message(catalog: Catalog, options: Options = Options {}) -> Text? {
  failure(catalog, options).map(error => "{error}")
}

test "an error's message says what's wrong with the input" {
  catalog = Catalog { records: records("p1 p2") }
  expect message(Catalog { records: records("p1 p1") }) == `two records have the id "p1"`
  expect message(Catalog { ..catalog, distinct: [["p1", "p1"]] })
    == `"p1" is declared distinct from itself`
  expect message(Catalog { ..catalog, candidates: [pair("p1", "p2", 1.0001)] })
    == `the score of "p1" and "p2" is 1.0001, which isn't from 0 to 1`
  expect message(catalog, Options { link_weight: -0.0001 })
    == "the weight -0.0001 isn't from 0 to 1"
}
