// These set up their own boards. The tests that play the real deals are in ../photographer.tests.
import ./balloon { Balloon }
import ./lawn { Lawn }

fn burned(balloon: Balloon, lawn: Lawn, card: Card) -> Board {
  Game { board: Board(:first, balloon, lawn), hand: [card] }.after_burn(card).board
}

test "the photographer takes the move that wins" {
  board =
    burned(Balloon { space: 5, height: 3 }, Lawn { band: 1, couple: 2, marquee: 4, cake: 9 }, 3)
  expect board.moves().size == 2
  expect choose(board) == Move { piece: :cake, card: 3 }
}

test "given two ways to win, the photographer picks the cake" {
  board =
    burned(Balloon { space: 5, height: 3 }, Lawn { band: 1, couple: 3, marquee: 4, cake: 9 }, 3)
  expect choose(board) == Move { piece: :cake, card: 3 }
}

test "the photographer waits when no card fits" {
  board =
    burned(Balloon { space: 5, height: 3 }, Lawn { band: 1, couple: 2, marquee: 4, cake: 9 }, 6)
  expect choose(board) is none
}

test "a dropped card still counts as seen" {
  lawn = Lawn { band: 1, couple: 2, marquee: 4, cake: 9 }
  dealt = Game { board: Board(:second, Balloon { space: 1, height: 9 }, lawn), hand: [4, 5, 6, 6] }
  board = dealt.after_burn(6).after_burn(6).after_burn(4).after_burn(5).board
  hands = possible_hands(board)
  expect board.held == [4, 5] and hands.has([3, 4, 5]) and not hands.any(it => it.has(6))
}
