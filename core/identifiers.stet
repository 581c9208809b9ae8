// Joins the records that have the same identifier. Like the confirmed pairs, that's done before
// anything is scored.
import ./account { Merge }
import ./holders { Holders }
import ./input { Candidate, Catalog }
import ./numbered { Numbered }
import ./progress { Progress }

// Joins each record to the first one with its identifier that it's allowed to join.
pub fn join_all(catalog: Catalog, numbered: Numbered, take start: Progress) -> Progress {
  var progress = start, holders_of = Map<(Str, Size), Holders>()
  for at, record in catalog.records {
    identifier = record.identifier else continue
    if identifier.is_empty() { continue }

    edit holders = holders_of.get_or_insert((identifier, numbered.kinds[at]), Holders())
    first = holders.place(at, progress.partition) else continue
    merge = Merge {
      index: progress.merges.size,
      candidate: Candidate { left: catalog.records[first].id, right: record.id, score: 1 },
      evidence: [],
      score: 1,
      identifier,
    }

    progress.add(merge, first, at, numbered)
  }

  progress
}
