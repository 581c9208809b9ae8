// What a caller supplies.

// Scores are exact, so a sum that equals the threshold meets it, in whatever order it's added up.
pub type Score = Decimal(4)

// The id has to be unique in the whole catalog, and not just within its kind.
pub data Record { id: Text, kind: Text }

// A link has a direction, so "a cites b" isn't "b cites a".
pub data Link { from: Text, relation: Text, to: Text }

// Two records that may be the same thing, with a starting score from 0 to 1.
pub data Candidate { left: Text, right: Text, score: Score }

pub data Catalog {
  records: List<Record>,
  links: List<Link> = [],
  candidates: List<Candidate> = [],
  // No two of the ids in any one of these lists are the same thing.
  distinct: List<List<Text>> = [],
}

pub data Options {
  // A pair merges if its score is at least this.
  threshold: Score = 0.8,
}

pub type InputError =
  | duplicate_id(Text)
  | unknown_id(Text)
  | distinct_from_itself(Text)
  | score_out_of_range(Candidate)

InputError is Shown {
  fn text(self) -> Text {
    match self {
      :duplicate_id(id) => "two records have the id \"{id}\""
      :unknown_id(id) => "no record has the id \"{id}\""
      :distinct_from_itself(id) => "\"{id}\" is declared distinct from itself"
      :score_out_of_range(Candidate { left, right, score }) =>
        "the score of \"{left}\" and \"{right}\" is {score}, which isn't from 0 to 1"
    }
  }
}
