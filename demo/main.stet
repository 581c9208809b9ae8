// Two libraries merge their catalogs. One calls a publisher "University Press" and the other calls
// it "The Press", and only the books that they issued show that the two are the same.
import reconcile { Candidate, Catalog, Link, Options, Record }

fn merged_catalog() -> Catalog {
  Catalog {
    records: [
      Record { id: "Tide Tables", kind: "book" },
      Record { id: "Tide tables (1921)", kind: "book" },
      Record { id: "Salt Marshes", kind: "book" },
      Record { id: "The Salt Marshes", kind: "book" },
      Record { id: "Salt Marshes II", kind: "book" },
      Record { id: "Alpine Flora", kind: "book" },
      Record { id: "University Press", kind: "publisher" },
      Record { id: "The Press", kind: "publisher" },
      Record { id: "Univ. Press", kind: "publisher" },
      Record { id: "Cambridge", kind: "city" },
      Record { id: "Cantab.", kind: "city" },
    ],
    links: [
      Link { from: "University Press", relation: "issued", to: "Tide Tables" },
      Link { from: "University Press", relation: "issued", to: "Salt Marshes" },
      Link { from: "University Press", relation: "is in", to: "Cambridge" },
      Link { from: "The Press", relation: "issued", to: "Tide tables (1921)" },
      Link { from: "The Press", relation: "issued", to: "The Salt Marshes" },
      Link { from: "The Press", relation: "issued", to: "Salt Marshes II" },
      Link { from: "The Press", relation: "is in", to: "Cantab." },
      Link { from: "Univ. Press", relation: "issued", to: "Alpine Flora" },
    ],
    // These scores would come from comparing names. "Univ. Press" looks like the better match.
    candidates: [
      Candidate { left: "Tide Tables", right: "Tide tables (1921)", score: 0.9 },
      Candidate { left: "Salt Marshes", right: "The Salt Marshes", score: 0.95 },
      Candidate { left: "Salt Marshes", right: "Salt Marshes II", score: 0.85 },
      Candidate { left: "University Press", right: "The Press", score: 0.35 },
      Candidate { left: "University Press", right: "Univ. Press", score: 0.7 },
      Candidate { left: "Cambridge", right: "Cantab.", score: 0.6 },
    ],
    // One library has both volumes, so they can't be the same book.
    distinct: [["The Salt Marshes", "Salt Marshes II"]],
  }
}

fn main() {
  resolution = reconcile.resolve(merged_catalog(), Options { threshold: 0.8 })
  names = resolution.entities.map(entity => entity.records[0])

  Console.print("Entities")
  for entity in resolution.entities { Console.print("{entity.kind}: {entity.records.join(" = ")}") }

  Console.print("\nLinks")
  for link in resolution.links {
    Console.print("{names[link.from]} {link.relation} {names[link.to]}")
  }

  if resolution.explain("Cambridge", "Cantab.") is some(merges) {
    Console.print("\nWhy Cantab. is Cambridge")
    for merge in merges { Console.print("{merge}") }
  }
}
