import ./flight { Flight }
import ./lawn { Lawn }

fn burned(balloon: Flight, party: Lawn, card: Card) -> Board {
  Game { board: Board(:first, balloon, party), hand: [card] }.after_burn(card).board
}

test "the photographer takes the move that wins" {
  board =
    burned(Flight { space: 5, height: 3 }, Lawn { band: 1, couple: 2, marquee: 4, cake: 9 }, 3)
  expect board.moves().size == 2
  expect choose(board) == Move { piece: :cake, card: 3 }
}

test "given two ways to win, the photographer picks the cake" {
  board =
    burned(Flight { space: 5, height: 3 }, Lawn { band: 1, couple: 3, marquee: 4, cake: 9 }, 3)
  expect choose(board) == Move { piece: :cake, card: 3 }
}

test "the photographer waits when no card fits" {
  board =
    burned(Flight { space: 5, height: 3 }, Lawn { band: 1, couple: 2, marquee: 4, cake: 9 }, 6)
  expect choose(board) is none
}
