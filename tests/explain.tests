import random
import reconcile { Catalog, Merge, Options, Resolution, resolve }
import ./helpers {
  catalog_with_hubs, links, pair, random_catalog, records, with_confirmed, with_identifiers,
}

// Books reveal a publisher, which reveals a city. The merges of b3 and b4 have no part in that.
fn cascade() -> Resolution {
  resolve(Catalog {
    records: records("b1 b2 b3 b4 p1 p2 c1 c2 c3"),
    links: links("b1 by p1, b2 by p2, p1 in c1, p2 in c2"),
    candidates: [
      pair("b1", "b2", 1),
      pair("b2", "b3", 0.95),
      pair("b3", "b4", 0.9),
      pair("p1", "p2", 0.6),
      pair("c1", "c2", 0.6),
    ],
  })
}

fn chain(resolution: Resolution, left: Str, right: Str) -> List<Size>? {
  (try resolution.explain(left, right)).map(merge => merge.index)
}

test "an explanation follows the evidence back, and leaves out other merges" {
  expect chain(cascade(), "c2", "c1") == [0, 3, 4]
}

test "records that were joined through others are explained by the path between them" {
  expect chain(cascade(), "b2", "b4") == [1, 2]
}

test "an explanation shows how a link came to belong to the merged entity" {
  resolution = resolve(Catalog {
    records: records("b1 p1 p2 p3"),
    links: links("b1 by p1, b1 by p3"),
    candidates: [pair("p1", "p2", 1), pair("p2", "p3", 0.6)],
  })

  expect chain(resolution, "p2", "p3") == [0, 1]
}

test "an explanation leaves out a merge that made a neighbor rarer, even if that was decisive" {
  catalog = Catalog {
    records: records("b1 p1 p2 p3 p4"),
    links: links("b1 by p1, b1 by p2, b1 by p3, b1 by p4"),
    candidates: [pair("p1", "p2", 0.7), pair("p3", "p4", 1)],
  }

  expect chain(resolve(catalog), "p1", "p2") == [1]
  expect resolve(Catalog { ..catalog, candidates: [catalog.candidates[0]] }).merges.is_empty()
}

test "there's nothing to explain for one record, and no explanation for two that are apart" {
  expect chain(cascade(), "c3", "c3") == []
  (left, right) = each(("c1", "c3"), ("c1", "x"), ("x", "c1"), ("x", "x"))
  expect cascade().explain(left, right) is none
}

fn are_joined(merges: [Merge], left: Str, right: Str) -> Bool {
  var reached = Set.of([Text(left)])
  for _ in merges {
    for merge in merges {
      ends = [merge.candidate.left, merge.candidate.right]
      if ends.any(id => reached.has(id)) { reached.extend(ends) }
    }
  }

  reached.has(right)
}

// Whether these merges join the two records, each with evidence that the ones before it establish.
fn stands_alone(merges: [Merge], left: Str, right: Str) -> Bool {
  for at, merge in merges {
    for item in merge.evidence {
      (first, second) = (item.left_link, item.right_link)
      (own, far) = match item.direction {
        :outgoing => ((first.from, second.from), (first.to, second.to))
        :incoming => ((first.to, second.to), (first.from, second.from))
      }

      needed = [far, (own.0, merge.candidate.left), (own.1, merge.candidate.right)]
      if not needed.all(((a, b)) => are_joined(merges[..at], a, b)) { return false }
    }
  }

  are_joined(merges, left, right)
}

fn check_explanation(resolution: Resolution, left: Str, right: Str) -> Size {
  merges = resolution.explain(left, right) else panic("they're in the same entity")
  expect merges.is_sorted_by(merge => merge.index)
  expect stands_alone(merges, left, right)
  for at in 0..merges.size {
    expect not stands_alone(merges[..at] + merges[at + 1..], left, right)
  }

  merges.size
}

test "an explanation stands alone, and needs every merge that it has" (seed: u64) {
  var rng = random.new(seed)
  plain = random_catalog(edit rng, 14)
  for catalog in [plain, with_confirmed(edit rng, plain), with_identifiers(edit rng, plain)] {
    resolution = resolve(catalog, Options { threshold: 0.7 })
    for entity in resolution.entities {
      left = entity.records[rng.below(entity.records.size)]
      for right in entity.records { _ = check_explanation(resolution, left, right) }
    }
  }
}

test "a long explanation stands alone, and needs every merge that it has" {
  set_time_limit(120s)
  var longest = 0
  for seed in 0..5 {
    var rng = random.new(u64(seed))
    resolution = resolve(catalog_with_hubs(edit rng, 80), Options { threshold: 0.4 })
    for entity in resolution.entities {
      ends = (entity.records[0], entity.records[entity.records.size - 1])
      longest = max(longest, check_explanation(resolution, ends.0, ends.1))
    }
  }

  expect longest >= 20
}
