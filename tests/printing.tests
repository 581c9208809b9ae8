// Whatever text a catalog has, a reader can trust the lines that are printed about it.
import reconcile { Catalog, InputError, Link, Options, Pair, Record, resolve }
import ./helpers { failure, pair, records }

fn is_safe_line(line: Str) -> Bool { line.char_list().all(c => not c.is_unsafe_to_print()) }

test "a merge prints one safe line, and one for each piece of evidence" (
  name: Text,
  relation: Text,
) {
  (left, right, book) = ("l{name}", "r{name}", "b{name}")
  catalog = Catalog {
    records: [left, right, book].map(id => Record { id, kind: "k" }),
    links: [left, right].map(from => Link { from, relation, to: book }),
    candidates: [pair(left, right, 0.75)],
  }

  printed = "{resolve(catalog).merges[0]}"
  expect printed.split('\n').count() == 2 and printed.split('\n').all(line => is_safe_line(line))

  // Ordinary text is printed as it's spelled.
  if is_safe_line(name) and is_safe_line(relation) {
    expect printed.lines() == [
      "#0 {left} = {right}, scoring 1 from a start of 0.75",
      "  +0.25 {left} {relation} {book}, and {right} {relation} {book}",
    ]
  }
}

test "a confirmed merge prints as one safe line" (name: Text) {
  (left, right) = ("l{name}", "r{name}")
  catalog = Catalog {
    records: [left, right].map(id => Record { id, kind: "k" }),
    confirmed: [Pair { left, right }],
  }

  expect is_safe_line("{resolve(catalog).merges[0]}")
}

test "so does an identifier's merge, whatever the identifier is" (name: Text, identifier: Text) {
  both = ["l{name}", "r{name}"].map(id => Record { id, kind: "k", identifier })
  merges = resolve(Catalog { records: both }).merges
  expect merges.size == if identifier.is_blank() { 0 } else { 1 }
  expect merges.all(merge => is_safe_line("{merge}") and merge.identifier == identifier)
}

test "a pair to review prints as safely as a merge" (name: Text, relation: Text) {
  (left, right, blocker, book) = ("l{name}", "r{name}", "x{name}", "b{name}")
  catalog = Catalog {
    records: [left, right, blocker, book].map(id => Record { id, kind: "k" }),
    links: [left, right].map(from => Link { from, relation, to: book }),
    candidates: [pair(left, right, 0.5)],
  }

  kept_apart = Catalog {
    ..catalog,
    distinct: [[blocker, right]],
    confirmed: [Pair { left, right: blocker }],
  }

  for printed in [
    "{resolve(catalog, Options { review_floor: 0 }).near_misses[0]}",
    "{resolve(kept_apart, Options { threshold: 0, review_floor: 0 }).blocked[0]}",
  ] {
    expect printed.split('\n').count() == 2 and printed.split('\n').all(line => is_safe_line(line))
  }
}

test "an error prints as one safe line" (error: InputError) { expect is_safe_line("{error}") }

fn message(catalog: Catalog, options: Options = Options {}) -> Text? {
  failure(catalog, options).map(error => "{error}")
}

test "an error's message says what's wrong with the input" {
  catalog = Catalog { records: records("p1 p2") }
  expect message(Catalog { records: records("p1 p1") }) == `two records have the id "p1"`
  expect message(Catalog { ..catalog, distinct: [["p1", "p1"]] })
    == `"p1" is declared distinct from itself`
  expect message(Catalog { ..catalog, candidates: [pair("p1", "p2", 1.0001)] })
    == `the score of "p1" and "p2" is 1.0001, which isn't from 0 to 1`
  expect message(catalog, Options { link_weight: -0.0001 })
    == "the weight -0.0001 isn't from 0 to 1"
}
