type Small = Int where 0 <= it < 4

data Step { left: Small, right: Small, direction: Direction, shared: Small? }

test "both entities find a hold by its latest count, until it's released" (steps: List<Step>) {
  var holds = Holds.new(), model = Map<(Side, Size), Size?>()
  for Step { left, right, direction, shared } in steps {
    way = Way { relation: 0, direction }
    count = shared.map(n => Size(n))
    holds.set(left, right, way, count)
    model[(Side { entity: left, way }, right)] = count
    model[(Side { entity: right, way }, left)] = count
  }

  for (side, partner), shared in model {
    expect holds.shared_of(side.entity, partner, side.way) == shared
    expect holds.partners_among(side, Map.of_pairs([(partner, Size(0)), (9, 0)]))
      == if shared is none { List<Size>() } else { [partner] }

    for least in 0..5 {
      expect holds.partners_sharing(side, least).count(found => found == partner)
        == Int(shared is some(count) and count >= least)
    }
  }
}
