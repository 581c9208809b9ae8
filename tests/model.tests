// Compares the package with a slow, plain version that scores every candidate afresh for each
// merge.
import random
import reconcile {
  BlockedPair, Candidate, Catalog, Direction, Entity, EntityLink, Evidence, InputError, Link, Merge,
  NearMiss, Options, Pair, Record, Score, resolve,
}
import ./helpers {
  catalog_of_copies, catalog_of_publishers, catalog_of_venues, catalog_with_hubs, failure,
  random_catalog, random_pairs, with_confirmed, with_identifiers,
}

type Model {
  catalog: Catalog,
  options: Options,
  group_of: Map<Text, Text>,
  merges: List<Merge>,
  // What group_of was after each merge.
  snapshots: List<Map<Text, Text>> = [],
}

fn Model.run(catalog: Catalog, options: Options) -> Model {
  group_of = Map.of(catalog.records, record => (record.id, record.id))
  var model = Model { catalog, options, group_of, merges: [] }
  for pair in catalog.confirmed { model.confirm(pair) }
  for at in 0..catalog.records.size { model.identify(at) }
  while model.strongest() is some(merge) { model.add(merge) }
  model
}

fn Model.add(edit self, merge: Merge) {
  @group_of = @groups_after(merge.candidate)
  @merges.push(merge)
  @snapshots.push(@group_of)
}

fn Model.confirm(edit self, pair: Pair) {
  if @group_of[pair.left] == @group_of[pair.right] { return }

  candidate = Candidate { left: pair.left, right: pair.right, score: 1 }
  (left_kind, right_kind) = (@kind_of(pair.left), @kind_of(pair.right))
  if left_kind != right_kind { fail InputError.joins_kinds(pair, left_kind, right_kind) }
  if @kept_apart_by(candidate) is some(records) { fail InputError.joins_distinct(pair, records) }
  @add(Merge { index: @merges.size, candidate, evidence: [], score: 1, is_confirmed: true })
}

fn Model.identify(edit self, at: Size) {
  record = @catalog.records[at]
  if (record.identifier else "").chars.all(c => c.is_space() or c == '\u{200b}') { return }

  for earlier in copy @catalog.records[..at] {
    if earlier.identifier != record.identifier { continue }
    if @group_of[earlier.id] == @group_of[record.id] { return }

    candidate = Candidate { left: earlier.id, right: record.id, score: 1 }
    if not @is_allowed(candidate) { continue }

    identifier = record.identifier
    @add(Merge { index: @merges.size, candidate, evidence: [], score: 1, identifier })
    return
  }
}

fn Model.kind_of(self, id: Str) -> Text {
  @catalog.records.first_where(record => record.id == id)?.kind else panic("the id is known")
}

fn Model.kept_apart_by(self, pair: Candidate) -> Pair? {
  for ids in @catalog.distinct {
    left = ids.first_where(id => @group_of[id] == @group_of[pair.left]) else continue
    right = ids.first_where(id => @group_of[id] == @group_of[pair.right]) else continue
    return Pair { left, right }
  }

  none
}

fn Model.strongest(self) -> Merge? {
  var merges = @catalog.candidates.filter(pair => @is_allowed(pair)).map(pair => @scored(pair))
  merges.sort_with((a, b) => a.score > b.score)
  merges.first_where(merge => merge.score >= @options.threshold)
}

fn Model.groups_after(self, pair: Candidate) -> Map<Text, Text> {
  var after = copy @group_of
  for _, edit group in after {
    if group == @group_of[pair.right] { group = @group_of[pair.left] }
  }

  after
}

fn Model.is_allowed(self, pair: Candidate) -> Bool {
  if @group_of[pair.left] == @group_of[pair.right] { return false }

  after = @groups_after(pair)
  merged = @catalog.records.filter(record => after[record.id] == after[pair.left])
  merged.all(record => record.kind == merged[0].kind)
    and @catalog.distinct.all(ids => merged.count(record => ids.has(record.id)) <= 1)
}

// The groups at a link's two ends, as it's seen in one direction.
fn Model.ends(self, link: Link, direction: Direction) -> (Text, Text) {
  (from, to) = (@group_of[link.from], @group_of[link.to])
  if direction == :outgoing { (from, to) } else { (to, from) }
}

// The groups that a group is linked to in one way.
fn Model.neighbors(self, group: Str, relation: Str, direction: Direction) -> Set<Text> {
  var found = Set<Text>()
  for link in @catalog.links {
    if link.relation != relation { continue }
    (near, far) = @ends(link, direction)
    if near == group and far != group { found.add(far) }
  }

  found
}

fn Model.overlaps(self, left: Str, right: Str, relation: Str, direction: Direction) -> Bool {
  (a, b) = (@neighbors(left, relation, direction), @neighbors(right, relation, direction))
  Score(a.intersection(b).size) >= @options.min_overlap * min(a.size, b.size)
}

fn Model.scored(self, candidate: Candidate) -> Merge {
  (left, right) = (@group_of[candidate.left], @group_of[candidate.right])
  var evidence = List<Evidence>(), seen = List<(Text, Text, Direction)>()
  for left_link in @catalog.links {
    for direction in Direction.all {
      (near, neighbor) = @ends(left_link, direction)
      tie = (neighbor, left_link.relation, direction)
      if near != left or neighbor == left or seen.has(tie) { continue }
      seen.push(tie)

      alike = @catalog.links.filter(link => {
        (other, far) = @ends(link, direction)
        link.relation == left_link.relation and far == neighbor and other != neighbor
      })

      right_link = alike.first_where(link => @ends(link, direction).0 == right) else continue
      shared_by = Set.of(alike.map(link => @ends(link, direction).0)).size
      weight = @options.relation_weights.get(left_link.relation) else @options.link_weight
      support = Score.units(weight.units / (shared_by - 1))
      if support == 0 or not @overlaps(left, right, left_link.relation, direction) { continue }

      (a, b) = if direction == :outgoing {
        (left_link.to, right_link.to)
      } else {
        (left_link.from, right_link.from)
      }

      earlier_merge: Size? = if a == b {
        none
      } else {
        @snapshots.find_where(then => then[a] == then[b])
      }

      evidence.push(Evidence {
        left_link,
        right_link,
        direction,
        earlier_merge,
        shared_by,
        support,
      })
    }
  }

  score = candidate.score + evidence.sum(item => item.support)
  Merge { index: @merges.size, candidate, evidence, score }
}

// Scores each pair of groups of one kind by its best candidate, and puts the strongest first.
fn Model.final_pairs(self) -> List<Merge> {
  var scored = @catalog.candidates
    .filter(pair => @group_of[pair.left] != @group_of[pair.right])
    .filter(pair => @kind_of(pair.left) == @kind_of(pair.right))
    .filter(pair => not @catalog.distinct.any(ids => ids.has(pair.left) and ids.has(pair.right)))
    .map(pair => @scored(pair))
  scored.sort_with((a, b) => a.score > b.score)

  var seen = Set<List<Text>>(), best = List<Merge>()
  for merge in scored {
    groups: List<Text> = [@group_of[merge.candidate.left], @group_of[merge.candidate.right]]
    if seen.add(groups.sorted()) { best.push(merge) }
  }

  best
}

fn Model.near_misses(self, floor: Score) -> List<NearMiss> {
  @final_pairs()
    .filter(pair => @is_allowed(pair.candidate) and pair.score >= floor)
    .map(pair => NearMiss { candidate: pair.candidate, evidence: pair.evidence, score: pair.score })
}

fn Model.blocked(self) -> List<BlockedPair> {
  @final_pairs().filter(pair => pair.score >= @options.threshold).filter_map(pair => BlockedPair {
    candidate: pair.candidate,
    evidence: pair.evidence,
    score: pair.score,
    kept_apart_by: try @kept_apart_by(pair.candidate),
  })
}

// The groups, in the order of their first records.
fn Model.groups(self) -> Set<Text> { Set.of(@catalog.records.map(record => @group_of[record.id])) }

fn Model.position(self, id: Str) -> Size {
  @groups().position(@group_of[id]) else panic("every record has a group")
}

fn Model.entities(self) -> List<Entity> {
  @groups().map(group => {
    records = @catalog.records.filter(record => @group_of[record.id] == group)
    Entity { kind: records[0].kind, records: records.map(record => record.id) }
  })
}

fn Model.links(self) -> List<EntityLink> {
  moved = @catalog.links.map(link => (@position(link.from), link.relation, @position(link.to)))
  Set.of(moved).map(((from, relation, to)) => {
    var originals = List<Size>()
    for at, link in moved {
      if link == (from, relation, to) { originals.push(at) }
    }

    EntityLink { from, relation, to, originals }
  })
}

// Returns the merges, once it has compared them.
fn compare(catalog: Catalog, edit rng: random.Rng) -> List<Merge> {
  options = Options {
    threshold: Score.units(500 * rng.below(25)),
    // The small weights round down to nothing once a few entities share a neighbor.
    link_weight: Score.units([0, 2, 5, 1000, 2500, 10_000][rng.below(6)]),
    relation_weights: Map.of_pairs([("r0", Score.units(1000 * rng.below(5)))]),
    min_overlap: Score.units([0, 2000, 3333, 3334, 5000, 10_000][rng.below(6)]),
  }

  compare_at(catalog, options)
}

fn compare_at(catalog: Catalog, options: Options) -> List<Merge> {
  model = Model.run(catalog, options)
  resolution = resolve(catalog, options)
  expect resolution.merges == model.merges
  expect resolution.entities == model.entities()
  expect resolution.links == model.links()
  expect catalog.records.all(record => resolution.entity_of(record.id) == model.position(record.id))
  expect resolution.near_misses.is_empty() and resolution.blocked.is_empty()

  // At the first floor every pair is listed, and the second cuts the list short.
  for floor in [Score(0), options.threshold - 0.1] {
    reviewed = resolve(catalog, Options { ..options, review_floor: floor })
    expect reviewed.merges == resolution.merges and reviewed.links == resolution.links
    expect reviewed.entities == resolution.entities
    expect reviewed.near_misses == model.near_misses(floor) and reviewed.blocked == model.blocked()
  }

  model.merges
}

test "small catalogs match the model" (seed: u64) {
  var rng = random.new(seed)
  _ = compare(random_catalog(edit rng, 10), edit rng)
}

test "larger catalogs match the model, and many of their merges rest on evidence" {
  set_time_limit(120s)
  var supported = 0
  for seed in 0..200 {
    var rng = random.new(u64(seed))
    supported += compare(random_catalog(edit rng, 40), edit rng)
      .count(merge => merge.evidence.size > 0)
  }

  expect supported > 300
}

test "catalogs of 150 records, some of which are very common, match the model" {
  set_time_limit(120s)
  var crowded = 0
  for seed in 0..6 {
    var rng = random.new(u64(seed))
    merges = compare(catalog_with_hubs(edit rng, 150), edit rng)
    crowded += merges.count(merge => merge.evidence.any(item => item.shared_by > 20))
  }

  expect crowded > 10
}

test "venues whose overlaps rise and fall as their papers merge match the model" (seed: u64) {
  var rng = random.new(seed)
  _ = compare_at(catalog_of_venues(edit rng), demanding_options(edit rng))
}

test "venues match the model with and without a minimum overlap, which changes most answers" {
  set_time_limit(120s)
  var changed = 0
  for seed in 0..200 {
    var rng = random.new(u64(seed))
    (catalog, options) = (catalog_of_venues(edit rng), demanding_options(edit rng))
    if compare_at(catalog, options) != compare_at(catalog, Options { ..options, min_overlap: 0 }) {
      changed += 1
    }
  }

  expect changed > 100
}

test "copies, where one merge changes many neighbors' support, match the model" (seed: u64) {
  var rng = random.new(seed)
  _ = compare(catalog_of_copies(edit rng), edit rng)
  _ = compare_at(catalog_of_copies(edit rng), demanding_options(edit rng))
}

test "catalogs with confirmed pairs match the model" (seed: u64) {
  var rng = random.new(seed)
  _ = compare(with_confirmed(edit rng, random_catalog(edit rng, 14)), edit rng)
  _ = compare_at(with_confirmed(edit rng, catalog_of_venues(edit rng)), demanding_options(edit rng))
}

test "confirmed pairs are refused just when the model refuses them, with its error" (seed: u64) {
  var rng = random.new(seed), catalog = random_catalog(edit rng, 10)
  catalog.confirmed = random_pairs(edit rng, catalog.records, 6)
  _ = Model.run(catalog, Options {}) catch error {
    expect failure(catalog) == error
    return
  }

  expect failure(catalog) is none
}

test "catalogs with many distinct lists and blocked pairs match the model" {
  set_time_limit(120s)
  var blocked = 0
  for seed in 0..100 {
    var rng = random.new(u64(seed)), catalog = random_catalog(edit rng, 20)
    for drawn in random_pairs(edit rng, catalog.records, 30) {
      if drawn.left != drawn.right { catalog.distinct.push([drawn.left, drawn.right]) }
    }

    catalog = with_confirmed(edit rng, catalog)
    _ = compare_at(catalog, Options { threshold: 0.5 })
    blocked += resolve(catalog, Options { threshold: 0.5, review_floor: 0 }).blocked.size
  }

  expect blocked > 100
}

test "entities that confirmed pairs have given many links each match the model" {
  set_time_limit(120s)
  var supported = 0
  for seed in 0..10 {
    var rng = random.new(u64(seed)), catalog = catalog_with_hubs(edit rng, 120)
    for n in 8..120 {
      catalog.confirmed.push(Pair { left: "{n % 8}", right: "{n}" })
    }

    catalog.candidates.truncate(20)
    supported += compare_at(catalog, Options { threshold: 1.2 })
      .count(merge => merge.evidence.size > 0)
  }

  expect supported > 10
}

test "large publishers that gain new partners when they merge match the model" {
  set_time_limit(120s)
  var supported = 0
  for seed in 0..10 {
    var rng = random.new(u64(seed))
    options = Options { link_weight: 0.1, min_overlap: Score.units(500 * rng.below(4)) }
    supported += compare_at(catalog_of_publishers(edit rng), options)
      .count(merge => { merge.candidate.score < 1 and merge.evidence.size > 0 })
  }

  expect supported > 10
}

test "catalogs with identifiers, alone or after confirmed pairs, match the model" (seed: u64) {
  var rng = random.new(seed)
  catalog = with_identifiers(edit rng, random_catalog(edit rng, 14))
  _ = compare(catalog, edit rng)
  _ = compare(with_confirmed(edit rng, catalog), edit rng)
  venues = with_identifiers(edit rng, catalog_of_venues(edit rng))
  _ = compare_at(venues, demanding_options(edit rng))
}

test "records of two identifiers that long and short distinct lists keep apart match the model" {
  set_time_limit(120s)
  var diverted = 0
  for seed in 0..400 {
    var rng = random.new(u64(seed))
    ids = List.filled_by(20, n => "{n}")
    records = ids.map(id => Record { id, kind: "k", identifier: "i{rng.below(2)}" })
    var catalog = Catalog { records }
    for _ in 0..1 + rng.below(5) {
      tenths = 1 + rng.below(9)
      catalog.distinct.push(ids.filter(_ => rng.below(10) < tenths))
    }

    _ = compare_at(with_confirmed(edit rng, catalog), Options {})

    // These merges passed over the first record that has their identifier.
    diverted += compare_at(catalog, Options {}).count(merge => {
      records.first_where(record => record.identifier == merge.identifier) is some(first)
        and first.id != merge.candidate.left
    })
  }

  expect diverted > 200
}

// At the smallest weight, a neighbor of three entities adds nothing, but is still a shared one.
fn demanding_options(edit rng: random.Rng) -> Options {
  Options {
    threshold: 0.5,
    link_weight: Score.units([1, 500, 2500][rng.below(3)]),
    min_overlap: Score.units([4000, 5000, 6667, 10_000][rng.below(4)]),
  }
}
