type Few = Int where 0 <= it < 12

data Change { place: Few, score: Few? }

test "the least rank is found after any changes, at any size" (size: Few, changes: List<Change>) {
  var tournament = Tournament(size), model = Map<Size, Rank>()
  expect tournament.least() is none
  for Change { place, score } in changes {
    if place >= size { continue }

    tournament.set(place, score.map(amount => (-amount, Size(place))))
    if score is some(amount) { model[place] = (-amount, place) } else { model.swap_remove(place) }
    expect tournament.least() == model.values().min()
  }
}
