test "the odds count each copy of a safe card" {
  party = Lawn { band: 1, couple: 2, marquee: 4, cake: 9 }
  last_turn = Game { board: Board(Flight { space: 5, height: 3 }, party), hand: [3, 4, 5, 5] }
  expect survey(last_turn) == Survey { odds: 0.5, first_landing: 6 }
}

test "the scout finds deals that can be won, with different hands" {
  [first, second] = find_season(0, 1, 1) else panic("two deals were asked for")
  expect solver.can_land(first) and solver.can_land(second) and first.hand != second.hand
}
