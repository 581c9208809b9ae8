// What's recorded about each merge, and each pair to review.
import ./input { Candidate, Link, Pair, Score }
import ./printing { safe_line }

// Whether links lead from the merged entities to their neighbor, or from the neighbor to them.
pub type Direction = outgoing | incoming

internal fn Direction.opposite(self) -> Direction {
  match self {
    :outgoing => :incoming
    :incoming => :outgoing
  }
}

// Puts a link's two ends in order, with the neighbor's last.
internal fn Direction.near_and_far<T>(self, take from: T, take to: T) -> (T, T) {
  match self {
    :outgoing => (from, to)
    :incoming => (to, from)
  }
}

// One neighbor that both entities were linked to, by the same relation and in the same direction.
pub data Evidence {
  // The earliest such link of the candidate's left entity, and of its right one.
  left_link: Link,
  right_link: Link,
  direction: Direction,
  // The merge that had made the neighbor's ends of those links one entity. It's none if both links
  // name the same record there.
  earlier_merge: Size?,
  // How many entities were then linked to the neighbor in this way, counting these two.
  shared_by: Size,
  support: Score,
}

pub data Merge {
  // This merge's position in the account.
  index: Size,
  // The best candidate between the two entities, as it was supplied.
  candidate: Candidate,
  evidence: List<Evidence>,
  // The candidate's starting score, plus the support of all the evidence.
  score: Score,
  // A confirmed pair has no evidence, and stands as its own candidate, with a score of 1.
  is_confirmed: Bool = false,
  // The identifier that made this merge, if one did. Its two records then stand as the candidate in
  // the same way.
  identifier: Text? = none,
}

// Two final entities that are allowed to merge, and score at least the review floor. The fields are
// as in a merge.
pub data NearMiss { candidate: Candidate, evidence: List<Evidence>, score: Score }

// Two final entities that score at least the threshold, but hold records that are distinct.
pub data BlockedPair {
  candidate: Candidate,
  evidence: List<Evidence>,
  score: Score,
  // The record of each entity that's in the earliest distinct list to have one of both.
  kept_apart_by: Pair,
}

// Whether these merges put two records together.
pub spec fn joins(merges: [Merge], a: Text, b: Text) -> Bool {
  last = merges.last() else return a == b
  earlier = merges[..merges.size - 1]
  (left, right) = (last.candidate.left, last.candidate.right)
  joins(earlier, a, b)
    or (joins(earlier, a, left) and joins(earlier, right, b))
    or (joins(earlier, a, right) and joins(earlier, left, b))
}

pub proof fn joining_is_an_equivalence(merges: [Merge]) {
  claim every a: Text { joins(merges, a, a) }
  claim every a: Text {
    every b: Text { joins(merges, a, b) == joins(merges, b, a) }
  }

  claim every a: Text {
    every b: Text {
      every c: Text {
        if joins(merges, a, b) and joins(merges, b, c) { joins(merges, a, c) }
      }
    }
  }

  if merges.size > 0 { joining_is_an_equivalence(merges[..merges.size - 1]) }
}

Merge is Shown {
  fn text(self) -> Text {
    if @is_confirmed {
      lines("#{@index} {@candidate.left} = {@candidate.right}, confirmed", [])
    } else if @identifier is some(identifier) {
      lines("#{@index} {@candidate.left} = {@candidate.right}, same identifier {identifier}", [])
    } else {
      lines("#{@index} {scored(@candidate, @score)}", @evidence)
    }
  }
}

NearMiss is Shown {
  fn text(self) -> Text { lines("near miss: {scored(@candidate, @score)}", @evidence) }
}

BlockedPair is Shown {
  fn text(self) -> Text {
    Pair { left, right } = @kept_apart_by
    lines("blocked: {scored(@candidate, @score)}, kept apart by {left} and {right}", @evidence)
  }
}

Evidence is Shown {
  fn text(self) -> Text {
    var text = "+{brief(@support)} {describe(@left_link)}, and {describe(@right_link)}"
    if @earlier_merge is some(index) { text.add(" (see #{index})") }
    if @shared_by > 2 { text.add(" (shared by {@shared_by})") }
    safe_line(text)
  }
}

// A line for the heading, and an indented one for each piece of evidence.
fn lines(heading: Str, evidence: [Evidence]) -> Text {
  ([safe_line(heading)] + evidence.map(item => "  {item}")).join("\n")
}

fn scored(pair: Candidate, score: Score) -> Text {
  "{pair.left} = {pair.right}, scoring {brief(score)} from a start of {brief(pair.score)}"
}

fn brief(score: Score) -> Text { score.text().without_trailing_zeros() }

fn describe(link: Link) -> Text { "{link.from} {link.relation} {link.to}" }
