test "a card lifts the balloon two turns later, and only then" {
  first = Balloon { space: 1, height: 9 }.after_burn(6).after_drift()
  second = first.after_drift()
  third = second.after_drift()
  expect [first, second, third].map(it => (it.space, it.height)) == [(2, 5), (3, 7), (4, 3)]
}

test "the landing counts the heat that's on its way" {
  cold = Balloon { space: 1, height: 8 }
  expect cold.landing() == 3
  expect cold.after_burn(4).landing() == 4
  expect cold.after_burn(5).landing() == 5
}

test "heat that comes too late doesn't move the landing" {
  expect Balloon { space: 5, height: 4 }.after_burn(6).landing() == 6
}

test "a balloon that's still up at the end of the lawn lands in the lake" {
  expect Balloon { space: 10, height: 9 }.landing() == lake
}

test "the path and the heat are at the heights that the balloon will have" {
  balloon = Balloon { space: 2, height: 4, heat_next_turn: 6, heat_in_two_turns: 5 }
  expect balloon.path().map(it => (it.space, it.height)) == [(3, 6), (4, 7), (5, 3), (6, 0)]
  expect balloon.lifts()
    == [Lift { heat: 6, space: 3, height: 6 }, Lift { heat: 5, space: 4, height: 7 }]
}
