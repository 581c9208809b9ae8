// Checks a catalog, and replaces its ids with the records' positions, so that the search never
// has to look at text. Every list keeps the catalog's order.
import ./input {
  Catalog, InputError, Options, Pair, Record, Score, has_id_twice, has_no_repeats, has_twice,
  has_unique_ids,
}

pub data Link { from: Size, relation: Size, to: Size }
pub data Candidate { left: Size, right: Size, score: Score }

// Entities, records, links and candidates all go by numbers, so these say which a map leads to.
pub type LinkByEntity = Map<Size, Size>
pub type CandidateByEntity = Map<Size, Size>
pub type RecordByEntity = Map<Size, Size>

pub data Numbered {
  // A record's number is its position in this set, and so is a relation's in the next.
  ids: Set<Text>,
  relations: Set<Text>,
  kinds: List<Size>,
  links: List<Link>,
  candidates: List<Candidate>,
  distinct: List<List<Size>>,
  confirmed: List<(Size, Size)>,
}

pub fn Numbered.new(catalog: Catalog) -> Numbered {
  claim succeeds == catalog.is_well_formed()
  claim if fails InputError(error) { catalog.has_fault(error) }
  claim if succeeds { result.stands_for(catalog) }

  ids = number_records(catalog.records)
  prove every id: Text { ids.has(id) == catalog.has_id(id) }

  (_, kinds) = number_names(catalog.records.map(record => record.kind))
  (relations, relation_numbers) = number_names(catalog.links.map(link => link.relation))
  links = number_links(ids, catalog.links, relation_numbers)
  candidates = number_candidates(ids, catalog.candidates)
  distinct = number_distinct(ids, catalog.distinct)
  confirmed = number_pairs(ids, catalog.confirmed)
  Numbered { ids, relations, kinds, links, candidates, distinct, confirmed }
}

fn number_records(records: [Record]) -> Set<Text> {
  claim succeeds == has_unique_ids(records)
  claim if fails InputError(error) { error is :duplicate_id(id) and has_id_twice(records, id) }

  claim if succeeds { numbers_records(result, records) }
  claim if succeeds {
    every at, record in records { result.key_at(at) == record.id }
  }

  var ids = Set<Text>()
  for record in records {
    if not ids.add(record.id) { fail InputError.duplicate_id(record.id) }
  }

  ids
}

// Returns the different names, and the position of each name among them.
fn number_names(names: [Text]) -> (Set<Text>, List<Size>) {
  claim result.1.size == names.size
  claim every at, name in names { result.0.position(name) == result.1[at] }

  different = Set.of(names)
  (different, names.map(name => different.position(name) else never))
}

fn number_of(ids: Set<Text>, id: Str) -> Size {
  ids.position(id) else fail InputError.unknown_id(id)
}

fn number_links(ids: Set<Text>, links: [input.Link], relations: [Size]) -> List<Link> {
  require relations.size == links.size
  claim succeeds == every link in links { ids.has(link.from) and ids.has(link.to) }
  claim if succeeds { numbers_links(ids, links, result) }
  claim if succeeds {
    every at, link in result { link.relation == relations[at] }
  }

  var numbered = List<Link>()
  for at, link in links {
    (from, to) = (number_of(ids, link.from), number_of(ids, link.to))
    numbered.push(Link { from, relation: relations[at], to })
  }

  numbered
}

fn number_candidates(ids: Set<Text>, candidates: [input.Candidate]) -> List<Candidate> {
  claim succeeds == every pair in candidates {
    ids.has(pair.left) and ids.has(pair.right) and 0 <= pair.score <= 1
  }

  claim if succeeds { numbers_candidates(ids, candidates, result) }

  candidates.map(pair => {
    if not 0 <= pair.score <= 1 { fail InputError.score_out_of_range(pair) }

    Candidate {
      left: number_of(ids, pair.left),
      right: number_of(ids, pair.right),
      score: pair.score,
    }
  })
}

fn number_pairs(ids: Set<Text>, pairs: [Pair]) -> List<(Size, Size)> {
  claim succeeds == every pair in pairs { ids.has(pair.left) and ids.has(pair.right) }
  claim if succeeds { numbers_pairs(ids, pairs, result) }

  pairs.map(pair => (number_of(ids, pair.left), number_of(ids, pair.right)))
}

fn number_distinct(ids: Set<Text>, groups: [List<Text>]) -> List<List<Size>> {
  claim succeeds == every group in groups {
    has_no_repeats(group) and every id in group { ids.has(id) }
  }

  claim if succeeds {
    result.size == groups.size and every at, group in result { numbers_ids(ids, groups[at], group) }
  }

  claim if fails InputError(error) {
    any group in groups { group_has_fault(ids, group, error) }
  }

  groups.map(group => number_group(ids, group))
}

fn number_group(ids: Set<Text>, group: [Text]) -> List<Size> {
  claim succeeds == (has_no_repeats(group) and every id in group { ids.has(id) })
  claim if succeeds { numbers_ids(ids, group, result) }
  claim if fails InputError(error) { group_has_fault(ids, group, error) }

  var seen = Set<Text>()
  for at, id in group {
    invariant every known in seen { group[..at].has(known) }

    if not seen.add(id) { fail InputError.distinct_from_itself(id) }
  }

  group.map(id => number_of(ids, id))
}

// Every number here stands for what the catalog has in the same place.
pub spec fn Numbered.stands_for(self, catalog: Catalog) -> Bool {
  numbers_records(@ids, catalog.records)
    and numbers_kinds(catalog.records, @kinds)
    and numbers_links(@ids, catalog.links, @links)
    and (every at, link in @links {
      @relations.position(catalog.links[at].relation) == link.relation
    })
    and numbers_candidates(@ids, catalog.candidates, @candidates)
    and numbers_pairs(@ids, catalog.confirmed, @confirmed)
    and @distinct.size == catalog.distinct.size
    and every at, group in @distinct { numbers_ids(@ids, catalog.distinct[at], group) }
}

// Every number here is the position of a record or a relation, and every score is from 0 to 1.
pub spec fn Numbered.is_in_range(self) -> Bool {
  (every link in @links {
    link.from < @kinds.size and link.to < @kinds.size and link.relation < @relations.size
  })
    and every pair in @candidates {
      pair.left < @kinds.size and pair.right < @kinds.size and 0 <= pair.score <= 1
    }
}

// Whether these are the weights of the relations, by their numbers.
pub spec fn Numbered.has_weights(self, weights: [Score], options: Options) -> Bool {
  weights.size == @relations.size and every at, weight in weights {
    weight == (options.relation_weights.get(@relations.key_at(at)) else options.link_weight)
  }
}

pub spec fn numbers_records(ids: Set<Text>, records: [Record]) -> Bool {
  ids.size == records.size and every at, record in records { ids.position(record.id) == at }
}

pub spec fn numbers_kinds(records: [Record], kinds: [Size]) -> Bool {
  kinds.size == records.size and every a in 0..kinds.size {
    every b in 0..kinds.size {
      (kinds[a] == kinds[b]) == (records[a].kind == records[b].kind)
    }
  }
}

pub spec fn numbers_links(ids: Set<Text>, links: [input.Link], numbered: [Link]) -> Bool {
  numbered.size == links.size and every at, link in numbered {
    ids.position(links[at].from) == link.from and ids.position(links[at].to) == link.to
  }
}

spec fn numbers_candidates(
  ids: Set<Text>,
  candidates: [input.Candidate],
  numbered: [Candidate],
) -> Bool {
  numbered.size == candidates.size and every at, pair in numbered {
    ids.position(candidates[at].left) == pair.left
      and ids.position(candidates[at].right) == pair.right
      and candidates[at].score == pair.score
  }
}

spec fn numbers_pairs(ids: Set<Text>, pairs: [Pair], numbered: [(Size, Size)]) -> Bool {
  numbered.size == pairs.size and every at, (left, right) in numbered {
    ids.position(pairs[at].left) == left and ids.position(pairs[at].right) == right
  }
}

spec fn group_has_fault(ids: Set<Text>, group: [Text], error: InputError) -> Bool {
  match error {
    :distinct_from_itself(id) => has_twice(group, id)
    :unknown_id(id) => group.has(id) and not ids.has(id)
    else => false
  }
}

spec fn numbers_ids(ids: Set<Text>, group: [Text], numbered: [Size]) -> Bool {
  numbered.size == group.size and every at, record in numbered { ids.position(group[at]) == record }
}
