import reconcile { Catalog, EntityLink, resolve }
import ./helpers { links, pair, records }

fn resolved_links(text: Str) -> List<EntityLink> {
  resolve(Catalog {
    records: records("p1 p2 p3 v1"),
    links: links(text),
    candidates: [pair("p1", "p2", 1)],
  }).links
}

test "links that come to say the same thing are combined, and list their originals" {
  expect resolved_links("p1 in v1, p3 in v1, p2 in v1, p1 in v1") == [
    EntityLink { from: 0, relation: "in", to: 2, originals: [0, 2, 3] },
    EntityLink { from: 1, relation: "in", to: 2, originals: [1] },
  ]
}

test "links that differ in relation or direction stay separate" {
  expect resolved_links("p1 cites p3, p3 cites p2, p2 corrects p3") == [
    EntityLink { from: 0, relation: "cites", to: 1, originals: [0] },
    EntityLink { from: 1, relation: "cites", to: 0, originals: [1] },
    EntityLink { from: 0, relation: "corrects", to: 1, originals: [2] },
  ]
}

test "a link between two merged records survives as a loop" {
  expect resolved_links("p1 cites p2")
    == [EntityLink { from: 0, relation: "cites", to: 0, originals: [0] }]
}
