// A person reviews the doubtful pairs, and the catalog is resolved again with their answers.
import reconcile { Candidate, Catalog, Link, Options, Pair, Record }

// This stands in for the person, who knows that p3 is another paper.
fn says_yes(pair: Candidate) -> Bool { pair.right != "p3" }

fn main() {
  var catalog = Catalog {
    records: ["p1", "p2", "p3"].map(id => Record { id, kind: "paper" })
      + ["V1", "V2"].map(id => Record { id, kind: "venue" }),
    links: [
      Link { from: "p1", relation: "appeared in", to: "V1" },
      Link { from: "p2", relation: "appeared in", to: "V2" },
    ],
    candidates: [
      Candidate { left: "p1", right: "p2", score: 0.7 },
      Candidate { left: "p1", right: "p3", score: 0.65 },
      Candidate { left: "V1", right: "V2", score: 0.55 },
    ],
  }

  options = Options { review_floor: 0.6 }
  for miss in reconcile.resolve(catalog, options).near_misses {
    Console.print("{miss}")
    Candidate { left, right, .. } = miss.candidate
    if says_yes(miss.candidate) {
      catalog.confirmed.push(Pair { left, right })
    } else {
      catalog.distinct.push([left, right])
    }
  }

  resolution = reconcile.resolve(catalog, options)
  for merge in resolution.merges { Console.print("{merge}") }
  Console.print("{resolution.near_misses.size + resolution.blocked.size} left to review")
}
