// After a crash, which card threw the landing away, and what the photographer did with its number.
import rules/balloon { Card, lake }
import rules/game { Game, Walk }
import rules/photographer
import rules/solver
import ./flight { Flight, follows }

// The turn whose card threw the landing away. Every deal can be won, so every crash has one.
pub fn blamed_turn(flight: Flight) -> Int? {
  claim (result is not none) == (flight.ending() is some(ending) and ending != :grass)
  claim if result is some(turn) {
    0 <= turn < flight.position.board.spent.size
      and solver.is_winnable(flight.earlier[turn])
      and every later in turn + 1..flight.earlier.size {
        not solver.is_winnable(flight.earlier[later])
      }
  }

  if try flight.ending() == :grass { return none }
  turn = solver.last_sure_turn(flight.earlier) else panic("the deal could be won")

  spec before = flight.earlier[turn]
  spec next = flight.at(turn + 1)
  prove not solver.is_winnable(next)
  prove follows(next, before, :resting)
  prove not before.hand.is_empty() by { coasting_is_blameless(next, before) }
  turn
}

// What the photographer did on this turn, if that was to spend the number that was just burned.
pub fn comeback(flight: Flight, turn: Int) -> Walk? {
  require flight.phase == :resting and 0 <= turn < flight.position.board.spent.size
  spec card = flight.position.board.spent[turn]
  spec lit = flight.earlier[turn].after_burn(card).board
  claim (result is not none) == (photographer.choose(lit)?.card == card)
  claim if result is some(walk) {
    answer = game.Move { piece: walk.piece, card }
    photographer.choose(lit) == answer
      and lit.lawn.space_of(walk.piece) == walk.from
      and lit.after_move(answer)?.lawn.space_of(walk.piece) == walk.to
  }

  spec next = flight.at(turn + 1)
  prove follows(next, flight.earlier[turn], :resting)
  proof spent_cards_stay(flight, turn + 1)
  proof the_lawn_shows_the_reply(next, flight.earlier[turn], card)

  walk = try flight.walk_on(turn)
  if walk.card == flight.position.board.spent[turn] { walk } else { none }
}

proof fn spent_cards_stay(flight: Flight, turn: Int) {
  require 0 <= turn <= flight.earlier.size
  decreases flight.earlier.size - turn

  spec then = flight.at(turn).board.spent
  spec now = flight.position.board.spent
  claim then.size <= now.size and every i, card in then { now[i] == card }

  if turn < flight.earlier.size { spent_cards_stay(flight, turn + 1) }
}

// The limit on the spent cards tells the prover that a burn has room for one more.
proof fn the_lawn_shows_the_reply(next: Game, before: Game, card: Card) {
  require follows(next, before, :resting) and before.board.spent.size <= lake
  require not before.hand.is_empty() and next.board.spent.last() == card

  spec lit = before.after_burn(card).board
  spec seen = game.walk_between(before.board.lawn, next.board.lawn)
  claim seen?.piece == photographer.choose(lit)?.piece
  claim seen?.card == photographer.choose(lit)?.card
  claim lit.lawn == before.board.lawn
  claim if photographer.choose(lit) is some(move) { lit.after_move(move)?.lawn == next.board.lawn }

  if photographer.choose(lit) is some(move) { game.a_move_can_be_read_from_the_lawn(lit, move) }
}

// With no cards left, there's no mistake left to make.
proof fn coasting_is_blameless(next: Game, before: Game) {
  require follows(next, before, :resting) and solver.is_winnable(before)
  claim if before.hand.is_empty() { solver.is_winnable(next) }
}
