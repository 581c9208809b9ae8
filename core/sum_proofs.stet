// Lemmas for showing that two ways of adding something up agree.

// Two sums are equal if their terms that aren't 0 match one to one. `position` says where an item
// of xs has its match in ys.
pub proof fn matched_sums<X: Exact, Y: Exact>(
  xs: [X],
  ys: [Y],
  f: fn(X) -> Int,
  g: fn(Y) -> Int,
  position: fn(X) -> Int,
) {
  require every x in xs {
    f(x) == 0 or (0 <= position(x) < ys.size and g(ys[position(x)]) == f(x))
  }

  require every at, y in ys {
    g(y) == 0 or any x in xs { f(x) != 0 and position(x) == at }
  }

  require every b in 0..xs.size {
    every a in 0..b {
      f(xs[a]) == 0 or f(xs[b]) == 0 or position(xs[a]) != position(xs[b])
    }
  }

  claim xs.sum(f) == ys.sum(g)

  matched_terms(xs.map(f), ys.map(g), xs.map(position))
}

proof fn matched_terms(xs: [Int], ys: [Int], positions: [Int]) {
  require positions.size == xs.size
  require every at, x in xs { x == 0 or ys.get(positions[at]) == x }
  require every position, y in ys {
    y == 0 or any at, x in xs { x != 0 and positions[at] == position }
  }

  require every b in 0..xs.size {
    every a in 0..b { xs[a] == 0 or xs[b] == 0 or positions[a] != positions[b] }
  }

  claim xs.sum() == ys.sum()
  decreases xs.size

  if xs.size > 0 {
    last = xs.size - 1
    rest = if xs[last] == 0 { ys } else { ys.with_item_at(positions[last], 0) }
    matched_terms(xs[..last], rest, positions[..last])
  }
}
