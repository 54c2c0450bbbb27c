test "the odds count each copy of a safe card" {
  party = Lawn { band: 1, couple: 2, marquee: 4, cake: 9 }
  last_turn = Game {
    board: Board(:first, Flight { space: 5, height: 3 }, party),
    hand: [3, 4, 5, 5],
  }

  expect survey(last_turn)
    == Survey { odds: 0.5, first_landing: 6, fewest_moves: 0, can_skim_cake: false }
}

test "the scout finds deals, and they can be won" {
  found = search(1, 400)
  expect not found.is_empty() and found.all(deal => solver.can_land(deal))
}
