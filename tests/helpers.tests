import reconcile { Candidate, Link, Record, Resolution, Score }

// Makes a record of each word. Its first letter is its kind.
pub fn records(ids: Str) -> List<Record> {
  ids.words().map(id => Record { id, kind: id.first_bytes(1) })
}

// Reads links such as "p1 in v1, p1 cites p2".
pub fn links(text: Str) -> List<Link> {
  text.split(',').map(part => {
    [from, relation, to] = part.words().list() else panic("a link is three words")
    Link { from, relation, to }
  })
}

pub fn pair(left: Str, right: Str, score: Score) -> Candidate { Candidate { left, right, score } }

// Lists the entities, as in "p1+p2 v1".
pub fn groups(resolution: Resolution) -> Text {
  resolution.entities.map(entity => entity.records.join("+")).join(" ")
}

// Lists the merges, as in "p1+p2@0.9 v1+v2@0.85".
pub fn steps(resolution: Resolution) -> Text {
  resolution.merges
    .map(merge => {
      score = merge.score.text().without_trailing_zeros()
      "{merge.candidate.left}+{merge.candidate.right}@{score}"
    })
    .join(" ")
}
