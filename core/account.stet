// What's recorded about each merge.
import ./input { Candidate, Score }

pub data Merge {
  // This merge's position in the account.
  index: Size,
  // The best candidate between the two entities, as it was supplied.
  candidate: Candidate,
  score: Score,
}
