type Small = Int where 0 <= it < 4

data Step { left: Small, right: Small, direction: Direction, shared: Small, is_held: Bool }

test "both entities find a hold by its latest count, until it's released" (steps: List<Step>) {
  var holds = Holds.new(), model = Map<(Side, Size), Tally>()
  for Step { left, right, direction, shared, is_held } in steps {
    (way, tally) = (Way { relation: 0, direction }, Tally { shared, support: 0.25, is_held })
    holds.set(left, right, way, tally)
    model[(Side { entity: left, way }, right)] = tally
    model[(Side { entity: right, way }, left)] = tally
  }

  for (side, partner), tally in model {
    expect holds.tally_of(side.entity, partner, side.way) == tally
    expect holds.released_ways(side.entity, partner).has(side.way) != tally.is_held
    expect holds.partners_among(side, Map.of_pairs([(partner, Size(0)), (9, 0)])) == [partner]
    for least in 0..5 {
      expect holds.partners_sharing(side, least).count(found => found == partner)
        == Int(tally.is_held and tally.shared >= least)
    }
  }
}
