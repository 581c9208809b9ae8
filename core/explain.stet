// Traces why two records are together.
//
// Each merge's candidate connects two records that weren't yet connected, so the candidates form a
// tree over each entity, and there's exactly one path of merges between any two of its records.
import ./account { Evidence, Merge, joins }
import ./account_rules { adds_up_to, is_sound_account, is_true_item, one_more_merge }
import ./explain_rules { builds_up, closed_chain_explains, explains, more_merges_join_more }
import ./input { Catalog, Options }
import ./pairs { is_same_pair }
import ./score_rules { Stage, far, near }

// A merge, and the record that it leads to.
data Edge { merge: Size, record: Size }

// A tree's root has no edge up.
data Node { depth: Size, up: Edge? }

// Each leads from a record to one above it in its tree.
type Shortcuts = Map<Size, Size>

pub type Forest {
  nodes: List<Node>,
  // The root of each record's tree.
  pub readonly roots: ProofOnly<List<Size>>,
  pub readonly merge_count: Size,
}
  claim @roots.size == @nodes.size
  claim every record in 0..@nodes.size { is_planted(@nodes, @roots, record, @merge_count) }

pub fn Forest.new(ids: Set<Text>, merges: [Merge]) -> Forest {
  proved require every merge in merges {
    ids.has(merge.candidate.left) and ids.has(merge.candidate.right)
  }

  claim result.roots.size == ids.size and result.merge_count == merges.size
  claim result.is_made_of(ids, merges)
  claim every merge in merges {
    result.connects(ids, merge.candidate.left, merge.candidate.right)
  }

  edges = edges_of(ids, merges)
  var nodes = List.filled(ids.size, Node { depth: 0, up: none }), pending = List<Size>()
  var is_reached = List.filled(ids.size, false)
  spec var roots = List.filled(ids.size, Size(0))
  for root in 0..ids.size {
    invariant is_grown(edges, nodes, roots, is_reached, merges.size) and pending.is_empty()
    invariant has_true_edges(nodes, ids, merges)
    invariant every record in 0..root { is_reached[record] }
    invariant every record in 0..ids.size { is_closed(edges, is_reached, record) }

    if is_reached[root] { continue }

    is_reached[root] = true
    spec roots[root] = root
    pending.push(root)
    while pending.pop() is some(record) {
      invariant is_grown(edges, nodes, roots, is_reached, merges.size)
      invariant has_true_edges(nodes, ids, merges)
      invariant every other in 0..=root { is_reached[other] }
      invariant every other in pending {
        other < ids.size and is_reached[other] and roots[other] == root
      }

      invariant every other in 0..ids.size {
        is_closed(edges, is_reached, other) or pending.has(other)
      }

      decreases pending.size + count_unreached(is_reached)

      spec work = pending.size + count_unreached(is_reached)
      for at, edge in edges[record] {
        invariant is_grown(edges, nodes, roots, is_reached, merges.size)
        invariant has_true_edges(nodes, ids, merges)
        invariant every other in 0..=root { is_reached[other] }
        invariant is_reached[record] and roots[record] == root
        invariant every other in pending {
          other < ids.size and is_reached[other] and roots[other] == root
        }

        invariant every other in 0..ids.size {
          is_closed(edges, is_reached, other) or pending.has(other) or other == record
        }

        invariant every done in edges[record][..at] { is_reached[done.record] }
        invariant pending.size + count_unreached(is_reached) == work

        if is_reached[edge.record] { continue }

        is_reached[edge.record] = true
        nodes[edge.record] = Node { depth: nodes[record].depth + 1, up: Edge { ..edge, record } }
        spec roots[edge.record] = root
        pending.push(edge.record)
      }
    }
  }

  Forest { nodes, roots: proof_only(roots), merge_count: merges.size }
}

// Returns the edges at each record.
fn edges_of(ids: Set<Text>, merges: [Merge]) -> List<List<Edge>> {
  proved require every merge in merges {
    ids.has(merge.candidate.left) and ids.has(merge.candidate.right)
  }

  claim result.size == ids.size and has_edges(result, ids, merges)

  var edges = List.filled(ids.size, List<Edge>())
  for at, merge in merges {
    invariant edges.size == ids.size and has_edges(edges, ids, merges[..at])

    (left, right) = (number(ids, merge.candidate.left), number(ids, merge.candidate.right))
    edges[left].push(Edge { merge: at, record: right })
    edges[right].push(Edge { merge: at, record: left })
  }

  edges
}

// Returns the merges that connect two records of one entity, and all those that they rest on.
pub fn Forest.trace(self, ids: Set<Text>, merges: [Merge], left: Str, right: Str) -> List<Merge> {
  proved require @can_trace(ids, merges) and @connects(ids, left, right)
  proved require builds_up(merges) and @is_made_of(ids, merges)
  claim explains(result, merges, left, right)

  var chain = List<Size>(), pending: List<(Str, Str)> = [(left, right)]

  // The edges that are in the chain are skipped from then on, or long paths would be walked again
  // for each piece of evidence.
  var shortcuts = Shortcuts()
  spec var traced = Traced { merges: [], groups: List.filled_by(ids.size, record => Size(record)) }
  while pending.pop() is some((first, second)) {
    invariant @lead_up(shortcuts) and @has_walked(shortcuts, chain)
    invariant every (a, b) in pending { @connects(ids, a, b) }
    invariant traced.follows(ids, merges, chain) and stay_within(shortcuts, traced.groups)
    invariant traced.owes_only(ids, pending, left, right)
    decreases (@nodes.size - shortcuts.size, pending.size)

    spec (skipped, waiting) = (shortcuts.size, pending.size)
    spec (start, goal) = (number(ids, first), number(ids, second))
    var deeper = @skip(edit shortcuts, number(ids, first), proof_only(traced.groups))
    var other = @skip(edit shortcuts, number(ids, second), proof_only(traced.groups))
    while deeper != other {
      invariant @lead_up(shortcuts) and @has_walked(shortcuts, chain)
      invariant every (a, b) in pending { @connects(ids, a, b) }
      invariant deeper < @nodes.size and other < @nodes.size and @roots[deeper] == @roots[other]
      invariant not shortcuts.has(deeper) and not shortcuts.has(other)
      invariant shortcuts.size > skipped or (shortcuts.size == skipped and pending.size == waiting)
      invariant traced.follows(ids, merges, chain) and stay_within(shortcuts, traced.groups)
      invariant traced.owes_only(ids, pending + [(first, second)], left, right)
      invariant is_same_pair(
        traced.groups[deeper],
        traced.groups[other],
        traced.groups[start],
        traced.groups[goal],
      )
      decreases @nodes[deeper].depth + @nodes[other].depth

      if @nodes[deeper].depth < @nodes[other].depth { swap(edit deeper, edit other) }
      up = @nodes[deeper].up else never
      chain.push(up.merge)
      pending.extend(premises(merges[up.merge]))
      shortcuts[deeper] = up.record

      spec before = traced
      spec (kept, absorbed) = (traced.groups[up.record], traced.groups[deeper])
      spec traced = Traced {
        merges: before.merges + [merges[up.merge]],
        groups: before.groups.map(group => if group == absorbed { kept } else { group }),
      }

      proof one_more_merge(
        before.merges,
        merges[up.merge],
        ids,
        before.groups,
        traced.groups,
        kept,
        absorbed,
      )
      deeper = @skip(edit shortcuts, deeper, proof_only(traced.groups))
      other = @skip(edit shortcuts, other, proof_only(traced.groups))
    }

    proof pigeonhole_in_range(shortcuts.keys(), record => record, 0, @nodes.size)
  }

  in_order = chain.sorted().map(index => merges[index])
  proof more_merges_join_more(traced.merges, in_order)
  proof closed_chain_explains(in_order, merges, left, right)
  in_order
}

// The pairs of records that had to be together already, for a merge's evidence to count.
fn premises(merge: Merge) -> List<(Str, Str)> {
  claim every (a, b) in result {
    any item in merge.evidence { is_premise(a, b, item, merge) }
  }

  claim every item in merge.evidence { has_premises(result, item, merge) }

  var pairs = List<(Str, Str)>()
  for evidence in merge.evidence {
    (left, left_neighbor) =
      evidence.direction.near_and_far(evidence.left_link.from[..], evidence.left_link.to[..])
    (right, right_neighbor) =
      evidence.direction.near_and_far(evidence.right_link.from[..], evidence.right_link.to[..])
    pairs.push((left, merge.candidate.left))
    pairs.push((right, merge.candidate.right))
    pairs.push((left_neighbor, right_neighbor))
  }

  pairs
}

// Follows the shortcuts from a record to their end, and points each of them straight at it.
fn Forest.skip(
  self,
  edit shortcuts: Shortcuts,
  record: Size,
  groups: ProofOnly<List<Size>>,
) -> Size {
  proved require record < @nodes.size and @lead_up(shortcuts) and stay_within(shortcuts, groups)
  claim stay_within(shortcuts, groups) and groups.get(result) == groups.get(record)
  claim @lead_up(shortcuts) and shortcuts.size == old shortcuts.size
  claim every other: Size { shortcuts.has(other) == (old shortcuts).has(other) }
  claim not shortcuts.has(result)
    and if (old shortcuts).has(record) { @is_above(result, record) } else { result == record }

  var end = record
  spec var path: List<Size> = [record]
  while shortcuts.get(end) is some(next) {
    invariant end == record or (shortcuts.has(record) and @is_above(end, record))
    invariant path.has(record) and path.has(end)
    invariant every step in path { groups.get(step) == groups.get(record) }
    invariant every step in path {
      step == end
        or (@is_above(end, step) and shortcuts.get(step) is some(after) and path.has(after))
    }

    decreases @nodes[end].depth

    end = next
    spec path = path + [next]
  }

  var at = record
  while at != end {
    invariant at < @nodes.size and path.has(at) and stay_within(shortcuts, groups)
    invariant every other: Size {
      @is_above(at, other) or shortcuts.get(other) == (old shortcuts).get(other)
    }

    invariant @lead_up(shortcuts) and shortcuts.size == old shortcuts.size
    invariant every other: Size { shortcuts.has(other) == (old shortcuts).has(other) }
    decreases @nodes[at].depth

    at = replace(edit shortcuts[at], end)
  }

  end
}

fn number(ids: Set<Text>, id: Str) -> Size {
  proved require ids.has(id)

  ids.position(id) else never
}

// The forest of a sound account has a path for all that the account joins or rests on.
pub proof fn account_is_traceable(
  forest: Forest,
  ids: Set<Text>,
  merges: [Merge],
  catalog: Catalog,
  options: Options,
) {
  require is_sound_account(merges, catalog, options)
  require forest.roots.size == ids.size, forest.merge_count == merges.size
  require every link in catalog.links { ids.has(link.from) and ids.has(link.to) }
  require every merge in merges {
    forest.connects(ids, merge.candidate.left, merge.candidate.right)
  }

  claim forest.can_trace(ids, merges)

  prove every at, merge in merges {
    every item in merge.evidence { forest.connects_premises(ids, item, merge) }
  } by {
    prove is_true_item(item, merge.candidate, Stage { catalog, options, merges: merges[..at] })
    joined_records_share_a_root(forest, ids, merges[..at])
  }
}

pub proof fn joined_records_share_a_root(forest: Forest, ids: Set<Text>, merges: [Merge]) {
  require every merge in merges {
    forest.connects(ids, merge.candidate.left, merge.candidate.right)
  }

  claim every a: Text {
    every b: Text {
      if joins(merges, a, b) { forest.root_of(ids, a) == forest.root_of(ids, b) }
    }
  }

  if merges.size > 0 {
    joined_records_share_a_root(forest, ids, merges[..merges.size - 1])
  }
}

// Whether both ids are known, and are in one tree.
pub spec fn Forest.connects(self, ids: Set<Text>, a: Text, b: Text) -> Bool {
  @root_of(ids, a) is not none and @root_of(ids, a) == @root_of(ids, b)
}

pub spec fn Forest.root_of(self, ids: Set<Text>, id: Text) -> Size? {
  if ids.position(id) is some(record) { @roots.get(record) } else { none }
}

// Whether there's a path for all that these merges rest on.
pub spec fn Forest.can_trace(self, ids: Set<Text>, merges: [Merge]) -> Bool {
  @merge_count == merges.size and every merge in merges {
    every item in merge.evidence { @connects_premises(ids, item, merge) }
  }
}

spec fn Forest.connects_premises(self, ids: Set<Text>, item: Evidence, merge: Merge) -> Bool {
  (first, second, direction) = (item.left_link, item.right_link, item.direction)
  @connects(ids, near(first, direction), merge.candidate.left)
    and @connects(ids, near(second, direction), merge.candidate.right)
    and @connects(ids, far(first, direction), far(second, direction))
}

spec fn is_premise(a: Text, b: Text, item: Evidence, merge: Merge) -> Bool {
  (a == near(item.left_link, item.direction) and b == merge.candidate.left)
    or (a == near(item.right_link, item.direction) and b == merge.candidate.right)
    or (a == far(item.left_link, item.direction) and b == far(item.right_link, item.direction))
}

// Each edge of the forest is the candidate of one of these merges.
pub spec fn Forest.is_made_of(self, ids: Set<Text>, merges: [Merge]) -> Bool {
  @nodes.size == ids.size and has_true_edges(@nodes, ids, merges)
}

spec fn has_true_edges(nodes: [Node], ids: Set<Text>, merges: [Merge]) -> Bool {
  every record, node in nodes {
    if node.up is some(up) { is_true_edge(up, record, ids, merges) }
  }
}

spec fn is_true_edge(edge: Edge, record: Int, ids: Set<Text>, merges: [Merge]) -> Bool {
  merges.get(edge.merge) is some(merge)
    and ids.position(merge.candidate.left) is some(left)
    and ids.position(merge.candidate.right) is some(right)
    and ((left == record and right == edge.record) or (right == record and left == edge.record))
}

spec fn Forest.is_above(self, upper: Size, lower: Size) -> Bool {
  upper < @nodes.size
    and lower < @nodes.size
    and @roots.get(upper) == @roots.get(lower)
    and @nodes[upper].depth < @nodes[lower].depth
}

spec fn Forest.lead_up(self, shortcuts: Shortcuts) -> Bool {
  every lower, upper in shortcuts { @is_above(upper, lower) }
}

// A record is its tree's root, or is one level below another record of that tree.
spec fn is_planted(nodes: [Node], roots: [Size], record: Int, merge_count: Int) -> Bool {
  nodes.get(record) is some(node)
    and if node.up is some(up) {
      up.merge < merge_count
        and roots.get(up.record) == roots.get(record)
        and nodes.get(up.record) is some(parent)
        and parent.depth + 1 == node.depth
    } else {
      node.depth == 0 and roots.get(record) is some(root) and root == record
    }
}

// These describe the work of `Forest.trace`.

// The merges that have been found, and a number for each record that says which ones they join.
spec data Traced { merges: List<Merge>, groups: List<Size> }

spec fn Traced.follows(self, ids: Set<Text>, merges: [Merge], chain: [Size]) -> Bool {
  adds_up_to(@merges, ids, @groups)
    and @merges.size == chain.size
    and every at, index in chain { merges.get(index) == @merges[at] }
}

// Each pair that has to be joined either is, or is pending.
spec fn Traced.owes_only(
  self,
  ids: Set<Text>,
  pending: [(Str, Str)],
  left: Text,
  right: Text,
) -> Bool {
  @covers(ids, pending, left, right) and every merge in @merges {
    every item in merge.evidence {
      (first, second, direction) = (item.left_link, item.right_link, item.direction)
      @covers(ids, pending, near(first, direction), merge.candidate.left)
        and @covers(ids, pending, near(second, direction), merge.candidate.right)
        and @covers(ids, pending, far(first, direction), far(second, direction))
    }
  }
}

spec fn Traced.covers(self, ids: Set<Text>, pending: [(Str, Str)], a: Text, b: Text) -> Bool {
  has_pair(pending, a, b)
    or (ids.position(a) is some(first)
      and ids.position(b) is some(second)
      and @groups.get(first) == @groups.get(second))
}

spec fn has_premises(pairs: [(Str, Str)], item: Evidence, merge: Merge) -> Bool {
  (first, second, direction) = (item.left_link, item.right_link, item.direction)
  has_pair(pairs, near(first, direction), merge.candidate.left)
    and has_pair(pairs, near(second, direction), merge.candidate.right)
    and has_pair(pairs, far(first, direction), far(second, direction))
}

spec fn has_pair(pairs: [(Str, Str)], a: Text, b: Text) -> Bool {
  any (first, second) in pairs { first == a and second == b }
}

spec fn stay_within(shortcuts: Shortcuts, groups: [Size]) -> Bool {
  every lower, upper in shortcuts { groups.get(lower) == groups.get(upper) }
}

// Each merge is in the chain once, as the edge up from a record that's skipped from then on.
spec fn Forest.has_walked(self, shortcuts: Shortcuts, chain: [Size]) -> Bool {
  chain.all_distinct(index => index) and every index in chain {
    any record, node in @nodes { node.up?.merge == index and shortcuts.has(record) }
  }
}

// These describe the work of `Forest.new`.

spec fn has_edges(edges: [List<Edge>], ids: Set<Text>, merges: [Merge]) -> Bool {
  (every record, own in edges {
    every edge in own {
      is_true_edge(edge, record, ids, merges) and leads_to(edges, edge.record, record)
    }
  })
    and every merge in merges {
      ids.position(merge.candidate.left) is some(left)
        and ids.position(merge.candidate.right) is some(right)
        and leads_to(edges, left, right)
    }
}

spec fn leads_to(edges: [List<Edge>], from: Int, to: Int) -> Bool {
  edges.get(from) is some(own) and any edge in own { edge.record == to }
}

spec fn count_unreached(is_reached: [Bool]) -> Int { is_reached.count(reached => not reached) }

// A record that's been reached has no edge to one that hasn't.
spec fn is_closed(edges: [List<Edge>], is_reached: [Bool], record: Int) -> Bool {
  if edges.get(record) is some(own) and is_reached.get(record) == true {
    every edge in own { is_reached.get(edge.record) == true }
  }
}

spec fn is_grown(
  edges: [List<Edge>],
  nodes: [Node],
  roots: [Size],
  is_reached: [Bool],
  merge_count: Int,
) -> Bool {
  nodes.size == edges.size
    and roots.size == edges.size
    and is_reached.size == edges.size
    and every record, node in nodes {
      if is_reached[record] {
        is_planted(nodes, roots, record, merge_count)
          and node.depth + count_unreached(is_reached) < nodes.size
          and (if node.up is some(up) { is_reached.get(up.record) == true })
          and every edge in edges[record] {
            is_reached.get(edge.record) != true or roots.get(edge.record) == roots[record]
          }
      } else {
        node.depth == 0 and node.up is none
      }
    }
}
