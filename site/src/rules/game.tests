const wedding = Lawn { couple: 2, marquee: 3, cake: 8, band: 10 }

fn start(season: Season = :first) -> Game {
  Game { board: Board(season, Balloon { space: 1, height: 9 }, wedding), hand: [2, 3, 3] }
}

test "one copy of a burned card goes to the photographer" {
  game = start().after_burn(3)
  expect game.hand == [2, 3] and game.board.held == [3]
}

test "a card that isn't in the hand can't be burned" { expect start().after_burn(6) == start() }

test "the photographer can spend a card only once" {
  board = start().after_burn(3).board
  moved = board.after_move(Move { piece: :cake, card: 3 }) else panic("the cake can move")
  expect moved.lawn.cake == 5 and moved.held.is_empty() and moved.moves().is_empty()
}

test "the photographer's moves are those that the held cards allow" {
  expect start().board.moves().is_empty()
  expect start().after_burn(2).board.moves()
    == [Move { piece: :couple, card: 2 }, Move { piece: :cake, card: 2 }]
}

test "each move's walk says where it begins and ends" {
  expect start().after_burn(2).board.walks() == [
    Walk { piece: :couple, card: 2, from: 2, to: 4 },
    Walk { piece: :cake, card: 2, from: 8, to: 6 },
  ]
}

test "a move leaves the photographer's other cards as they were" {
  board = start().after_burn(3).after_burn(2).after_burn(3).board
  expect board.after_move(Move { piece: :cake, card: 3 })?.held == [2, 3]
  expect board.after_move(Move { piece: :cake, card: 2 })?.held == [3, 3]
}

test "the party runs only in the second season" {
  past_the_cake = Move { piece: :band, card: 3 }
  expect not start().after_burn(3).board.moves().has(past_the_cake)
  expect start(season: :second).after_burn(3).board.moves().has(past_the_cake)
}

test "a third card drops the oldest in the second season, and nothing in the first" {
  (season, held) = each((Season.first, [2, 3, 3][..]), (Season.second, [3, 3][..]))
  board = start(season: season).after_burn(2).after_burn(3).after_burn(3).board
  expect board.held == held and board.spent == [2, 3, 3]
  expect board.moves().any(it => it.card == 2) == (season == :first)
}

test "of two equal cards, only the older is dropped" {
  expect start(season: :second).after_burn(3).after_burn(2).after_burn(3).board.held == [2, 3]
}

test "a card that's used frees a hand, and a drift drops nothing" {
  full = start(season: :second).after_burn(2).after_burn(3)
  expect full.after_reply(none).board.held == [2, 3]
  expect full.after_reply(Move { piece: :cake, card: 3 }).after_burn(3).board.held == [2, 3]
}
