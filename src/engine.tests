import ./samples { truck, without_teeth }

test "a gap comes round on every turn, and before the start" {
  engine = without_teeth(truck, [5, 58, 59])
  turn = 60 * each(-1, 0, 1, 1000)
  places = [0, 1, 4, 5, 6, 57, 58, 59]
  expect places.filter(place => not engine.has_tooth(turn + place)) == [5, 58, 59]
  expect places.map(place => engine.places_to_tooth(turn + place)) == [0, 0, 0, 1, 0, 0, 2, 1]
  expect [0, 1, 4, 6, 7].map(place => engine.span_at(turn + place)) == [3, 1, 1, 2, 1]
}

test "a lone tooth spans a whole turn" {
  engine = without_teeth(Engine { places: 1000, limit: 1 }, List.filled_by(999, at => at + 1))
  expect engine.places_to_tooth(1) == 999 and engine.span_at(1000) == 1000
}
