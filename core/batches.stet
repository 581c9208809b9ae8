// Scores a batch: one entity against many partners, in one pass through its links. That pass finds
// each pair's joint ties. The scorer takes a running score from those, and the review a true one.

part of neighbors

// For each entity, the partners to score it against, and a candidate for each.
pub type Batches = Map<Size, CandidateByEntity>

// Returns the best of the chosen candidates between each two entities. Each pair is in the batch of
// the entity that has fewer links.
pub fn Neighbors.batches_of(
  self,
  chosen: [Size],
  candidates: [Candidate],
  entity_of: [Size],
) -> Batches {
  spec filing = Filing { neighbors: self, candidates }
  proved require entity_of == @entity_of
  proved require every at in chosen {
    candidates.get(at) is some(pair)
      and max(pair.left, pair.right) < entity_of.size
      and entity_of[pair.left] != entity_of[pair.right]
  }

  claim filing.has_filed(result, chosen)

  var batches = Batches()
  for done, at in chosen {
    invariant filing.has_filed(batches, chosen[..done])

    pair = candidates[at]
    (left, right) = (entity_of[pair.left], entity_of[pair.right])
    entity = @less_linked(min(left, right), max(left, right))
    partner = if entity == left { right } else { left }
    prove @files_under(entity, partner) and filing.is_between(at, entity, partner)
    spec before = batches
    edit partners = batches.get_or_insert(entity, Map())
    if partners.get(partner) is some(rival) {
      prove filed(before, entity, partner) == rival
      if not beats(at, pair.score, rival, candidates[rival].score) { continue }
    }

    partners[partner] = at
    prove every a: Size {
      every b: Size {
        filed(batches, a, b)
          == if a == entity and b == partner { some(at) } else { filed(before, a, b) }
      }
    }
  }

  batches
}

// Returns the ties that an entity shares with each of these partners, however little they add. It
// goes through the entity's links once, and through the smaller of each circle and the partners.
pub fn Neighbors.joint_ties_by_partner(
  self,
  entity: Size,
  partners: CandidateByEntity,
  entity_of: [Size],
) -> Map<Size, List<Tie>> {
  proved require entity_of == @entity_of and entity < entity_of.size
  claim every partner, _ in partners { @are_joint(ties_with(result, partner), entity, partner) }

  var joint = Map<Size, List<Tie>>()
  spec var added = List<Tie>()
  for at, arm in @arms[entity] {
    invariant every partner, _ in partners {
      ties_with(joint, partner) == added.filter(tie => @circles.link_of(tie, partner) is not none)
    }

    invariant added.all_distinct(tie => tie)
    invariant every tie: Tie {
      added.has(tie)
        == (@circles.link_of(tie, entity) is some(link)
          and @arms[entity][..at].has(Arm { link, direction: tie.direction }))
    }

    tie = tie_of(@links, entity_of, arm)
    circle = @circles.by_tie.get(tie) else continue

    // Several links can make the same tie, and it only counts once.
    if circle.members.get(entity) != arm.link { continue }

    add_tie(edit joint, tie, circle.members, partners)
    spec added = added + [tie]
  }

  prove every tie: Tie {
    added.has(tie) == (@circles.link_of(tie, entity) is not none)
  } by {
    if @circles.link_of(tie, entity) is some(link) {
      prove makes(@links, entity_of, link, tie, entity)
      prove is_listed(@arms, @links, entity_of, Arm { link, direction: tie.direction })
    }
  }

  joint
}

// Whether `joint_ties_by_partner` would take fewer steps than `running_evidence` for each partner.
// It may take far more, if the entity is huge or its neighbors are common. This stops as soon as it
// can tell.
pub fn Neighbors.is_quicker_as_batch(
  self,
  entity: Size,
  partners: CandidateByEntity,
  entity_of: [Size],
) -> Bool {
  proved require entity_of == @entity_of and entity < entity_of.size
  proved require every partner, _ in partners { partner < entity_of.size }

  if partners.size < 2 { return false }

  var spare: i128 = partners.keys().sum(partner => i128(@bulk(@less_linked(entity, partner))))
  for arm in @arms[entity] {
    members = @circles.by_tie.get(tie_of(@links, entity_of, arm))?.members.size else 0
    spare -= 1 + min(members, partners.size)
    if spare <= 0 { return false }
  }

  true
}

fn add_tie(
  edit joint: Map<Size, List<Tie>>,
  tie: Tie,
  members: LinkByEntity,
  partners: CandidateByEntity,
) {
  claim every other: Size {
    was = ties_with(old joint, other)
    ties_with(joint, other)
      == if partners.has(other) and members.has(other) { was + [tie] } else { was }
  }

  fewer = if partners.size <= members.size { partners } else { members }
  for other, _ in fewer {
    invariant every done: Size {
      was = ties_with(old joint, done)
      is_added = partners.has(done) and members.has(done) and not _rest.has(done)
      ties_with(joint, done) == if is_added { was + [tie] } else { was }
    }

    if partners.has(other) and members.has(other) { joint.get_or_insert(other, []).push(tie) }
  }
}

// Given all of a pair's joint ties, returns what they add to its running score.
pub fn Neighbors.running_support(self, left: Size, right: Size, joint: [Tie]) -> Score {
  proved require @are_joint(joint, left, right)
  claim result.units == @circles.support_between(left, right)
    and 0 <= result.units <= 10_000 * joint.size

  var total = Score(0)
  for at, tie in joint {
    invariant total.units == joint[..at].sum(done => @running_share(done, left, right))
      and 0 <= total.units <= 10_000 * at

    prove @circles.link_of(tie, left) is not none
    if not @circles.holds.has(left, right, tie.way()) { total += @circles.by_tie[tie].support }
  }

  prove every tie, circle in @circles.by_tie {
    if circle.members.has(left) and circle.members.has(right) { joint.has(tie) }
  }

  proof matched_sums(
    joint,
    @circles.by_tie.entry_list(),
    tie => @running_share(tie, left, right),
    entry => unheld_support(entry, @circles.holds, left, right),
    tie => @circles.by_tie.position(tie) else -1,
  )

  total
}

// Given all of a pair's joint ties, returns those that add to its true score, in the order of the
// left entity's links. It judges the overlap in every way, and takes no notice of holds.
pub fn Neighbors.true_evidence(self, left: Size, right: Size, joint: [Tie]) -> List<Shared> {
  proved require @are_joint(joint, left, right)
  claim @truly_support(result, left, right)

  var counts = Map<Way, Int>()
  for at, tie in joint {
    invariant every way: Way {
      (counts.get(way) else 0) == joint[..at].count(done => done.way() == way)
    }

    counts.increment(tie.way())
  }

  prove every tie in joint {
    counts.get(tie.way()) == @circles.shared_count(left, right, tie.way())
  } by {
    joint_ties_are_counted(self, joint, left, right, tie.way())
  }

  var found = List<Shared>()
  for at, tie in joint {
    invariant every item in found {
      @shows(item, left, right)
        and not @circles.falls_short(left, right, @tie_behind(item).way())
        and joint[..at].has(@tie_behind(item))
    }

    invariant found.all_distinct(item => (item.left_link, item.direction))
    invariant found.sum(item => item.support.units)
      == joint[..at].sum(done => @true_share(done, left, right))

    prove @circles.link_of(tie, left) is some(link) and makes(@links, @entity_of, link, tie, left)
    prove @circles.link_of(tie, right) is not none
    proof holds_fall_short(@circles, left, right)
    circle = @circles.by_tie[tie]
    is_short = counts[tie.way()] < @circles.needed(left, right, tie.way())
    prove is_short == @circles.falls_short(left, right, tie.way())
    if circle.support == 0 or is_short { continue }

    found.push(Shared {
      left_link: circle.members[left],
      right_link: circle.members[right],
      direction: tie.direction,
      shared_by: circle.members.size,
      support: circle.support,
    })
  }

  proof joint_ties_add_up(self, joint, left, right)
  found.sort_by(item => item.left_link)
  found
}

pub spec fn filed(batches: Batches, entity: Size, partner: Size) -> Size? {
  if batches.get(entity) is some(partners) { partners.get(partner) } else { none }
}

// Whether a pair belongs in the batch of its first entity.
pub spec fn Neighbors.files_under(self, a: Size, b: Size) -> Bool {
  (first, second) = (@link_count(a), @link_count(b))
  first < second or (first == second and a < b)
}

// The candidates, and the entities that they lie between.
pub spec data Filing { neighbors: Neighbors, candidates: List<Candidate> }

// Each of these candidates' pairs is filed once, with one of them that's at least as good.
pub spec fn Filing.has_filed(self, batches: Batches, chosen: [Size]) -> Bool {
  (every entity, _ in batches { entity < @neighbors.entity_of.size })
    and (every a: Size {
      every b: Size {
        if filed(batches, a, b) is some(at) {
          at < @candidates.size
            and chosen.has(at)
            and @is_between(at, a, b)
            and @neighbors.files_under(a, b)
        }
      }
    })
    and every at in chosen {
      (left, right) = (@left_of(at), @right_of(at))
      best = if @neighbors.files_under(left, right) {
        filed(batches, left, right)
      } else {
        filed(batches, right, left)
      }

      best is some(other) and @is_as_good(other, at)
    }
}

spec fn Filing.left_of(self, at: Size) -> Size {
  @neighbors.entity_of.get(@candidates.get(at)?.left else 0) else 0
}

spec fn Filing.right_of(self, at: Size) -> Size {
  @neighbors.entity_of.get(@candidates.get(at)?.right else 0) else 0
}

spec fn Filing.is_between(self, at: Size, a: Size, b: Size) -> Bool {
  is_same_pair(a, b, @left_of(at), @right_of(at))
}

spec fn Filing.is_as_good(self, at: Size, other: Size) -> Bool {
  start = @candidates.get(at)?.score.units else 0
  other_start = @candidates.get(other)?.score.units else 0
  start > other_start or (start == other_start and at <= other)
}

pub spec fn ties_with(joint: Map<Size, List<Tie>>, partner: Size) -> [Tie] {
  joint.get(partner) else []
}

// Whether these are the ties that both entities have, each once.
pub spec fn Neighbors.are_joint(self, ties: [Tie], a: Size, b: Size) -> Bool {
  ties.all_distinct(tie => tie) and every tie: Tie {
    ties.has(tie) == (@circles.link_of(tie, a) is not none and @circles.link_of(tie, b) is not none)
  }
}

// Whether each item is true and counts once, and they add up to the pair's true support.
pub spec fn Neighbors.truly_support(self, ties: [Shared], left: Size, right: Size) -> Bool {
  (every item in ties {
    @shows(item, left, right) and not @circles.falls_short(left, right, @tie_behind(item).way())
  })
    and ties.all_distinct(item => (item.left_link, item.direction))
    and ties.sum(item => item.support.units) == @circles.true_support(left, right)
}

// What a joint tie adds to a pair's true score, in a Score's units.
spec fn Neighbors.true_share(self, tie: Tie, a: Size, b: Size) -> Int {
  if @circles.falls_short(a, b, tie.way()) {
    0
  } else {
    @circles.by_tie.get(tie)?.support.units else 0
  }
}

spec fn Neighbors.running_share(self, tie: Tie, a: Size, b: Size) -> Int {
  if @circles.holds.has(a, b, tie.way()) {
    0
  } else {
    @circles.by_tie.get(tie)?.support.units else 0
  }
}

proof fn joint_ties_are_counted(neighbors: Neighbors, joint: [Tie], a: Size, b: Size, way: Way) {
  spec circles = neighbors.circles

  require neighbors.are_joint(joint, a, b)

  claim joint.count(tie => tie.way() == way) == circles.shared_count(a, b, way)

  matched_sums(
    joint,
    circles.by_tie.entry_list(),
    tie => Int(tie.way() == way),
    entry => Int(is_joint(entry, a, b, way)),
    tie => circles.by_tie.position(tie) else -1,
  )
}

proof fn joint_ties_add_up(neighbors: Neighbors, joint: [Tie], a: Size, b: Size) {
  spec circles = neighbors.circles

  require neighbors.are_joint(joint, a, b)

  claim joint.sum(tie => neighbors.true_share(tie, a, b)) == circles.true_support(a, b)

  prove every tie, circle in circles.by_tie {
    if circle.members.has(a) and circle.members.has(b) { joint.has(tie) }
  }

  matched_sums(
    joint,
    circles.by_tie.entry_list(),
    tie => neighbors.true_share(tie, a, b),
    entry => circles.true_part(entry, a, b),
    tie => circles.by_tie.position(tie) else -1,
  )
}
