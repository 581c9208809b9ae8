// Says what a pair scores, in terms of the input and a list of merges alone. None of this runs.
// It's what the search's running scores are proved against, so it mustn't share their code.
import ./account { Direction, Merge, joins }
import ./input { Candidate, Catalog, Link, Options, Pair }

// The input, and the merges that have been made so far.
pub spec data Stage { catalog: Catalog, options: Options, merges: List<Merge> }

pub spec fn Stage.joins(self, a: Text, b: Text) -> Bool { joins(@merges, a, b) }

// A link's end at the entity that's being scored.
pub spec fn near(link: Link, direction: Direction) -> Text {
  if direction is :outgoing { link.from } else { link.to }
}

// A link's end at the neighbor.
pub spec fn far(link: Link, direction: Direction) -> Text {
  if direction is :outgoing { link.to } else { link.from }
}

// A link counts unless it's within one entity, or an earlier link now says the same thing.
pub spec fn Stage.counts(self, at: Int) -> Bool {
  @catalog.links.get(at) is some(link)
    and not @joins(link.from, link.to)
    and every earlier in 0..at { not @say_the_same(@catalog.links[earlier], link) }
}

// Whether the catalog has this link, and it counts.
pub spec fn Stage.has_counted(self, link: Link) -> Bool {
  any at, other in @catalog.links { other == link and @counts(at) }
}

pub spec fn Stage.say_the_same(self, a: Link, b: Link) -> Bool {
  a.relation == b.relation and @joins(a.from, b.from) and @joins(a.to, b.to)
}

pub spec fn Stage.have_same_neighbor(self, a: Link, b: Link, direction: Direction) -> Bool {
  a.relation == b.relation and @joins(far(a, direction), far(b, direction))
}

// Whether the link at this position counts, and has the given one's neighbor.
pub spec fn Stage.shares(self, at: Int, link: Link, direction: Direction) -> Bool {
  @counts(at) and @have_same_neighbor(@catalog.links[at], link, direction)
}

// How many entities are linked to this link's neighbor in the same way.
pub spec fn Stage.shared_by(self, link: Link, direction: Direction) -> Int {
  range_list(0, @catalog.links.size).count(at => @shares(at, link, direction))
}

// Weights and supports are in a Score's units here, which are ten-thousandths.
pub spec fn Stage.weight_of(self, link: Link) -> Int {
  (@options.relation_weights.get(link.relation) else @options.link_weight).units
}

// What this link's neighbor adds to a pair that shares it.
pub spec fn Stage.support_of(self, link: Link, direction: Direction) -> Int {
  shared_by = @shared_by(link, direction)
  if shared_by < 2 { 0 } else { @weight_of(link) / (shared_by - 1) }
}

// Whether the link at this position counts, and ties this id's entity to a neighbor in this way.
pub spec fn Stage.is_own(self, at: Int, relation: Text, direction: Direction, id: Text) -> Bool {
  @counts(at)
    and @catalog.links[at].relation == relation
    and @joins(near(@catalog.links[at], direction), id)
}

// Whether the link at this position ties the left entity to a neighbor that the right one has too.
pub spec fn Stage.is_joint(self, at: Int, direction: Direction, candidate: Candidate) -> Bool {
  link = @catalog.links.get(at) else return false
  @counts(at)
    and @joins(near(link, direction), candidate.left)
    and any other, other_link in @catalog.links {
      @shares(other, link, direction) and @joins(near(other_link, direction), candidate.right)
    }
}

pub spec fn Stage.neighbor_count(self, relation: Text, direction: Direction, id: Text) -> Int {
  range_list(0, @catalog.links.size).count(at => @is_own(at, relation, direction, id))
}

pub spec fn Stage.joint_count(self, relation: Text, direction: Direction, pair: Candidate) -> Int {
  range_list(0, @catalog.links.size)
    .count(at => @is_joint(at, direction, pair) and @catalog.links.get(at)?.relation == relation)
}

// Whether a pair shares less than the minimum overlap of its neighbors in this way.
pub spec fn Stage.falls_short(self, relation: Text, direction: Direction, pair: Candidate) -> Bool {
  fewer = min(
    @neighbor_count(relation, direction, pair.left),
    @neighbor_count(relation, direction, pair.right),
  )

  10_000 * @joint_count(relation, direction, pair) < @options.min_overlap.units * fewer
}

// What the link at this position adds to a candidate.
pub spec fn Stage.support_at(self, at: Int, direction: Direction, candidate: Candidate) -> Int {
  link = @catalog.links.get(at) else return 0
  if @is_joint(at, direction, candidate) and not @falls_short(link.relation, direction, candidate) {
    @support_of(link, direction)
  } else {
    0
  }
}

pub spec fn Stage.support_toward(self, direction: Direction, candidate: Candidate) -> Int {
  range_list(0, @catalog.links.size).sum(at => @support_at(at, direction, candidate))
}

pub spec fn Stage.score_of(self, candidate: Candidate) -> Int {
  candidate.score.units
    + @support_toward(:outgoing, candidate)
    + @support_toward(:incoming, candidate)
}

// Whether a candidate's entities are two of one kind, with no records that were declared distinct.
pub spec fn Stage.may_merge(self, candidate: Candidate) -> Bool {
  not @joins(candidate.left, candidate.right) and not @forbids(candidate.left, candidate.right)
}

pub spec fn Stage.forbids(self, left: Text, right: Text) -> Bool {
  @catalog.differ_in_kind(left, right)
    or any group in @catalog.distinct { @spans(group, left, right) }
}

// Whether these records are in the left entity and the right one, and in the earliest distinct list
// that has a record of each.
pub spec fn Stage.is_kept_apart_by(self, records: Pair, left: Text, right: Text) -> Bool {
  @joins(records.left, left)
    and @joins(records.right, right)
    and any at, group in @catalog.distinct {
      group.has(records.left)
        and group.has(records.right)
        and every earlier in 0..at { not @spans(@catalog.distinct[earlier], left, right) }
    }
}

pub spec fn Stage.spans(self, group: [Text], left: Text, right: Text) -> Bool {
  (any id in group { @joins(id, left) }) and (any id in group { @joins(id, right) })
}
