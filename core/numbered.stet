// Checks a catalog, and replaces its ids with the records' positions, so that the search never
// has to look at text. Every list keeps the catalog's order.
import ./input { Catalog, InputError, Score }

pub data Link { from: Size, relation: Size, to: Size }
pub data Candidate { left: Size, right: Size, score: Score }

pub data Numbered {
  // A record's number is its position in this set, and so is a relation's in the next.
  ids: Set<Text>,
  relations: Set<Text>,
  kinds: List<Size>,
  links: List<Link>,
  candidates: List<Candidate>,
  distinct: List<List<Size>>,
}

pub fn Numbered.new(catalog: Catalog) -> Numbered {
  var ids = Set<Text>()
  for record in catalog.records {
    if not ids.add(record.id) { fail InputError.duplicate_id(record.id) }
  }

  var kind_names = Set<Text>(), kinds = List<Size>()
  for record in catalog.records { kinds.push(number_name(edit kind_names, record.kind)) }

  var relations = Set<Text>(), links = List<Link>()
  for link in catalog.links {
    relation = number_name(edit relations, link.relation)
    links.push(Link { from: number_of(ids, link.from), relation, to: number_of(ids, link.to) })
  }

  candidates = catalog.candidates.map(candidate => number_candidate(ids, candidate))
  distinct = catalog.distinct.map(group => number_distinct(ids, group))
  Numbered { ids, relations, kinds, links, candidates, distinct }
}

// Returns the name's position, adding it first if it's new.
fn number_name(edit names: Set<Text>, name: Str) -> Size {
  names.add(name)
  names.position(name) else panic("the name was just added")
}

fn number_of(ids: Set<Text>, id: Str) -> Size {
  ids.position(id) else fail InputError.unknown_id(id)
}

fn number_candidate(ids: Set<Text>, candidate: input.Candidate) -> Candidate {
  if not 0 <= candidate.score <= 1 { fail InputError.score_out_of_range(candidate) }

  Candidate {
    left: number_of(ids, candidate.left),
    right: number_of(ids, candidate.right),
    score: candidate.score,
  }
}

fn number_distinct(ids: Set<Text>, group: [Text]) -> List<Size> {
  var seen = Set<Text>()
  for id in group {
    if not seen.add(id) { fail InputError.distinct_from_itself(id) }
  }

  group.map(id => number_of(ids, id))
}
