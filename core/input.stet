// What a caller supplies.
import ./printing { safe_line }

// Scores are exact, so a sum that equals the threshold meets it, in whatever order it's added up.
pub type Score = Decimal(4)

pub data Record {
  // This has to be unique in the whole catalog, and not just within its kind.
  id: Text,
  kind: Text,
  // An outside one, such as an ISBN. Records that have the same one are joined, unless it's blank.
  identifier: Text? = none,
}

// A link has a direction, so "a cites b" isn't "b cites a".
pub data Link { from: Text, relation: Text, to: Text }

// Two records that may be the same thing, with a starting score from 0 to 1.
pub data Candidate { left: Text, right: Text, score: Score }

// The ids of two records.
pub data Pair { left: Text, right: Text }

pub data Catalog {
  records: List<Record>,
  links: List<Link> = [],
  candidates: List<Candidate> = [],
  // No two of the ids in any one of these lists are the same thing.
  distinct: List<List<Text>> = [],
  // These are known to be the same thing. They're joined first, in order, whatever the threshold.
  confirmed: List<Pair> = [],
}

pub data Options {
  // A pair merges if its score is at least this.
  threshold: Score = 0.8,
  // What a pair gains for each way of sharing a neighbor that no other entity has, from 0 to 1.
  link_weight: Score = 0.25,
  // These take the place of link_weight for the relations that they name.
  relation_weights: Map<Text, Score> = Map(),
  // A relation and direction only supports a pair if they share at least this much of their
  // neighbors in it, going by the entity that has fewer. It's from 0 to 1.
  min_overlap: Score = 0.2,
  // The least score of a near miss. Unless it's set, nothing is listed for review.
  review_floor: Score? = none,
}

internal fn Options.weight_of(self, relation: Str) -> Score {
  @relation_weights.get(relation) else @link_weight
}

pub fn without_floor(options: Options) -> Options { Options { ..options, review_floor: none } }

pub fn check_options(options: Options) {
  claim succeeds == options.is_well_formed()
  claim if fails InputError(error) { options.has_fault(error) }

  for weight in [options.link_weight] + options.relation_weights.values() {
    if not 0 <= weight <= 1 { fail InputError.weight_out_of_range(weight) }
  }

  if not 0 <= options.min_overlap <= 1 { fail InputError.overlap_out_of_range(options.min_overlap) }
}

pub type InputError =
  | duplicate_id(Text)
  | unknown_id(Text)
  | distinct_from_itself(Text)
  | score_out_of_range(Candidate)
  | weight_out_of_range(Score)
  | overlap_out_of_range(Score)
  // A confirmed pair, and the kinds of its left and right records.
  | joins_kinds(Pair, Text, Text)
  // A confirmed pair, and two distinct records that it would join, the one on its left first.
  | joins_distinct(Pair, Pair)

InputError is Shown {
  fn text(self) -> Text {
    safe_line(match self {
      :duplicate_id(id) => "two records have the id \"{id}\""
      :unknown_id(id) => "no record has the id \"{id}\""
      :distinct_from_itself(id) => "\"{id}\" is declared distinct from itself"
      :score_out_of_range(Candidate { left, right, score }) =>
        "the score of \"{left}\" and \"{right}\" is {score}, which isn't from 0 to 1"
      :weight_out_of_range(weight) => "the weight {weight} isn't from 0 to 1"
      :overlap_out_of_range(overlap) => "the minimum overlap {overlap} isn't from 0 to 1"
      :joins_kinds(pair, left, right) =>
        "{confirming(pair)} would join the kinds \"{left}\" and \"{right}\""
      :joins_distinct(pair, Pair { left, right }) =>
        "{confirming(pair)} would join \"{left}\" and \"{right}\", which are distinct"
    })
  }
}

fn confirming(pair: Pair) -> Text { "confirming \"{pair.left}\" and \"{pair.right}\"" }

// These say what input is accepted.

pub spec fn Catalog.is_well_formed(self) -> Bool {
  has_unique_ids(@records)
    and (every link in @links { @has_id(link.from) and @has_id(link.to) })
    and (every pair in @candidates {
      @has_id(pair.left) and @has_id(pair.right) and 0 <= pair.score <= 1
    })
    and (every pair in @confirmed { @has_id(pair.left) and @has_id(pair.right) })
    and every group in @distinct {
      has_no_repeats(group) and every id in group { @has_id(id) }
    }
}

pub spec fn Options.is_well_formed(self) -> Bool {
  0 <= @link_weight <= 1
    and 0 <= @min_overlap <= 1
    and every weight in @relation_weights.values() { 0 <= weight <= 1 }
}

// Whether the catalog really has the fault that an error names.
pub spec fn Catalog.has_fault(self, error: InputError) -> Bool {
  match error {
    :duplicate_id(id) => has_id_twice(@records, id)
    :unknown_id(id) => @mentions(id) and not @has_id(id)
    :distinct_from_itself(id) => any group in @distinct { has_twice(group, id) }
    :score_out_of_range(pair) => @candidates.has(pair) and not 0 <= pair.score <= 1
    else => false
  }
}

pub spec fn Options.has_fault(self, error: InputError) -> Bool {
  match error {
    :weight_out_of_range(weight) =>
      not 0 <= weight <= 1 and (weight == @link_weight or @relation_weights.values().has(weight))
    :overlap_out_of_range(overlap) => not 0 <= overlap <= 1 and overlap == @min_overlap
    else => false
  }
}

pub spec fn Catalog.mentions(self, id: Text) -> Bool {
  (any link in @links { link.from == id or link.to == id })
    or (any pair in @candidates { pair.left == id or pair.right == id })
    or (any pair in @confirmed { pair.left == id or pair.right == id })
    or any group in @distinct { group.has(id) }
}

pub spec fn has_id_twice(records: [Record], id: Text) -> Bool {
  any b in 0..records.size {
    any a in 0..b { records[a].id == id and records[b].id == id }
  }
}

pub spec fn has_twice(ids: [Text], id: Text) -> Bool {
  any b in 0..ids.size {
    any a in 0..b { ids[a] == id and ids[b] == id }
  }
}

pub spec fn Catalog.has_id(self, id: Text) -> Bool {
  any record in @records { record.id == id }
}

pub spec fn Catalog.has_kind(self, id: Text, kind: Text) -> Bool {
  any record in @records { record.id == id and record.kind == kind }
}

pub spec fn Catalog.differ_in_kind(self, left: Text, right: Text) -> Bool {
  any a in @records {
    any b in @records { a.id == left and b.id == right and a.kind != b.kind }
  }
}

pub spec fn has_unique_ids(records: [Record]) -> Bool {
  every b in 0..records.size {
    every a in 0..b { records[a].id != records[b].id }
  }
}

pub spec fn has_no_repeats(ids: [Text]) -> Bool {
  every b in 0..ids.size {
    every a in 0..b { ids[a] != ids[b] }
  }
}
