// What's recorded about each merge.
import ./input { Candidate, Link, Score }

// Whether links lead from the merged entities to their neighbor, or from the neighbor to them.
pub type Direction = outgoing | incoming

pub fn Direction.opposite(self) -> Direction {
  match self {
    :outgoing => :incoming
    :incoming => :outgoing
  }
}

// Puts a link's two ends in order, with the neighbor's last.
pub fn Direction.near_and_far(self, from: Size, to: Size) -> (Size, Size) {
  match self {
    :outgoing => (from, to)
    :incoming => (to, from)
  }
}

// One neighbor that both entities were linked to, by the same relation and in the same direction.
pub data Evidence {
  // The earliest such link of the candidate's left entity, and of its right one.
  left_link: Link,
  right_link: Link,
  direction: Direction,
  // How many entities were then linked to the neighbor in this way, counting these two.
  shared_by: Size,
  support: Score,
}

pub data Merge {
  // This merge's position in the account.
  index: Size,
  // The best candidate between the two entities, as it was supplied.
  candidate: Candidate,
  evidence: List<Evidence>,
  // The candidate's starting score, plus the support of all the evidence.
  score: Score,
}
