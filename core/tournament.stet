// Finds the least of a fixed number of ranks, any of which may change.

pub type Rank = (Int, Size)

// The second half of the nodes are the places. Each earlier node has the lesser of its two
// children, so node 1 has the least of all. Most changes stop after a level or two, and none
// allocates.
pub type Tournament { pub readonly size: Size, nodes: List<Rank?> }
  claim @nodes.size == 2 * @size
  claim every node in 1..@size { is_decided(@nodes, node) }

// Every place starts empty.
pub fn Tournament.new(size: Size) -> Tournament {
  proved require size <= Size.max_items()
  claim result.size == size and every place in 0..size { result.rank_at(place) is none }

  Tournament { size, nodes: List<Rank?>.filled(2 * size, none) }
}

pub fn Tournament.set(edit self, place: Size, rank: Rank?) {
  proved require place < @size
  claim @size == old @size and every other in 0..@size {
    @rank_at(other) == if other == place { rank } else { (old self).rank_at(other) }
  }

  @nodes[@size + place] = rank
  var node = (@size + place) / 2
  while node > 0 {
    invariant every other in 1..@size { other == node or is_decided(@nodes, other) }
    decreases node

    winner = lesser(@nodes[2 * node], @nodes[2 * node + 1])
    if winner == @nodes[node] { break }

    @nodes[node] = winner
    node /= 2
  }
}

// Returns none if every place is empty.
pub fn Tournament.least(self) -> Rank? {
  claim every place in 0..@size { lesser(result, @rank_at(place)) == result }
  claim result is none or any place in 0..@size { @rank_at(place) == result }

  if @size == 0 { return none }

  prove every place in 0..@size { lesser(@nodes[1], @rank_at(place)) == @nodes[1] } by {
    first_is_least(self, @size + place)
  }

  proof has_a_place(self, 1)
  @nodes[1]
}

fn lesser(a: Rank?, b: Rank?) -> Rank? {
  first = a else return b
  second = b else return a
  if first <= second { a } else { b }
}

pub spec fn Tournament.rank_at(self, place: Int) -> Rank? { @nodes.get(@size + place) else none }

spec fn is_decided(nodes: [Rank?], node: Int) -> Bool {
  0 <= node
    and 2 * node + 1 < nodes.size
    and nodes[node] == lesser(nodes[2 * node], nodes[2 * node + 1])
}

proof fn first_is_least(tournament: Tournament, node: Int) {
  spec nodes = tournament.nodes

  require 1 <= node < nodes.size

  claim lesser(nodes[1], nodes[node]) == nodes[1]

  decreases node

  if node > 1 { first_is_least(tournament, node / 2) }
}

proof fn has_a_place(tournament: Tournament, node: Int) {
  spec nodes = tournament.nodes

  require 1 <= node < nodes.size

  claim any place in 0..tournament.size { tournament.rank_at(place) == nodes[node] }

  decreases nodes.size - node

  if node < tournament.size {
    has_a_place(tournament, 2 * node)
    has_a_place(tournament, 2 * node + 1)
  }
}
