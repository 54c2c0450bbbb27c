import ./flight { Flight }
import ./lawn { Lawn }
import ./season { Wedding }

fn burned(balloon: Flight, party: Lawn, card: Card) -> Board {
  Game { board: Board(balloon, party), hand: [card] }.after_burn(card).board
}

test "the photographer takes the move that wins" {
  board =
    burned(Flight { space: 5, height: 3 }, Lawn { band: 1, couple: 2, marquee: 4, cake: 9 }, 3)
  expect board.moves().size == 2
  expect choose(board) == Move { piece: :cake, card: 3 }
}

test "given two ways to win, the photographer picks the cake" {
  board =
    burned(Flight { space: 5, height: 3 }, Lawn { band: 1, couple: 3, marquee: 4, cake: 9 }, 3)
  expect choose(board) == Move { piece: :cake, card: 3 }
}

test "the photographer waits when no card fits" {
  board =
    burned(Flight { space: 5, height: 3 }, Lawn { band: 1, couple: 2, marquee: 4, cake: 9 }, 6)
  expect choose(board) is none
}

test "the real hand is always imagined, and a crash is never passed up" (
  wedding: Wedding,
  picks: [u8; 7],
) {
  set_time_limit(120s)
  check_flight(wedding, picks)
}

test "a crash now beats one that could be forced later" {
  check_flight(:fern, [5, 29, 216, 17, 7, 0, 0])
}

fn check_flight(wedding: Wedding, picks: [u8]) {
  var position = wedding.deal()
  for pick in picks {
    if position.board.ending() is not none { break }
    lit = position.after_burn(position.hand[Int(pick) % position.hand.size])
    expect possible_hands(lit.board).count(it => it == lit.hand) == 1

    can_crash = lit.board.moves().any(move => is_crash(lit.after_reply(move)))
    position = lit.after_reply(choose(lit.board))
    if can_crash { expect is_crash(position) }
  }
}

fn is_crash(position: Game) -> Bool { position.board.ending() is some(ending) and ending != :grass }
