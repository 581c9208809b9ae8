// Traces why two records are together.
//
// Each merge's candidate connects two records that weren't yet connected, so the candidates form a
// tree over each entity, and there's exactly one path of merges between any two of its records.
import ./account { Merge }

// A merge, and the record that it leads to.
data Edge { merge: Size, record: Size }

// A tree's root has no edge up.
data Node { depth: Size, up: Edge? }

pub type Forest { nodes: List<Node> }

pub fn Forest.new(ids: Set<Text>, merges: [Merge]) -> Forest {
  var edges = List.filled(ids.size, List<Edge>())
  for merge in merges {
    (left, right) = (number(ids, merge.candidate.left), number(ids, merge.candidate.right))
    edges[left].push(Edge { merge: merge.index, record: right })
    edges[right].push(Edge { merge: merge.index, record: left })
  }

  var nodes = List.filled(ids.size, Node { depth: 0, up: none }), pending = List<Size>()
  for root in 0..ids.size {
    if nodes[root].up is none { pending.push(root) }
    while pending.pop() is some(record) {
      for edge in edges[record] {
        if edge.merge == nodes[record].up?.merge { continue }
        nodes[edge.record] = Node { depth: nodes[record].depth + 1, up: Edge { ..edge, record } }
        pending.push(edge.record)
      }
    }
  }

  Forest { nodes }
}

// Returns the positions, in order, of the merges that connect two records of one entity, and of all
// those that they rest on.
pub fn Forest.trace(self, ids: Set<Text>, merges: [Merge], left: Str, right: Str) -> List<Size> {
  var chain = List<Size>(), pending: List<(Str, Str)> = [(left, right)]

  // The edges that are in the chain are skipped from then on, or long paths would be walked again
  // for each piece of evidence.
  var shortcuts = Map<Size, Size>()
  while pending.pop() is some((first, second)) {
    var deeper = skip(edit shortcuts, number(ids, first))
    var other = skip(edit shortcuts, number(ids, second))
    while deeper != other {
      if @nodes[deeper].depth < @nodes[other].depth { swap(edit deeper, edit other) }
      up = @nodes[deeper].up else panic("the records are in the same tree")
      chain.push(up.merge)
      pending.extend(premises(merges[up.merge]))
      shortcuts[deeper] = up.record
      deeper = skip(edit shortcuts, deeper)
      other = skip(edit shortcuts, other)
    }
  }

  chain.sorted()
}

// The pairs of records that had to be together already, for a merge's evidence to count.
fn premises(merge: Merge) -> List<(Str, Str)> {
  var pairs = List<(Str, Str)>()
  for evidence in merge.evidence {
    (left, left_neighbor) =
      evidence.direction.near_and_far(evidence.left_link.from[..], evidence.left_link.to[..])
    (right, right_neighbor) =
      evidence.direction.near_and_far(evidence.right_link.from[..], evidence.right_link.to[..])
    pairs.push((left, merge.candidate.left))
    pairs.push((right, merge.candidate.right))
    pairs.push((left_neighbor, right_neighbor))
  }

  pairs
}

// Follows the shortcuts from a record to their end, and points each of them straight at it.
fn skip(edit shortcuts: Map<Size, Size>, record: Size) -> Size {
  var end = record
  while shortcuts.get(end) is some(next) { end = next }

  var at = record
  while at != end { at = replace(edit shortcuts[at], end) }
  end
}

fn number(ids: Set<Text>, id: Str) -> Size {
  ids.position(id) else panic("merges only name known records")
}
