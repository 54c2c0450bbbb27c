// The words in which a Flight's claims are stated, and what's proved of a whole flight. None of
// this runs on the page.
part of flight

spec fn makes_up(position: Game, deal: [Card]) -> Bool {
  position.hand.size + position.board.spent.size == deal.size and every card: Card {
    position.hand.count(it => it == card) + position.board.spent.count(it => it == card)
      == deal.count(it => it == card)
  }
}

// Whether a turn that began at `before` has come to `now` in this phase, or by its end if that's
// :resting. The photographer's reply depends on the board alone.
pub spec fn follows(now: Game, before: Game, phase: Phase) -> Bool {
  card = now.board.spent.last() else return false
  lit = if before.hand.is_empty() { before } else { before.after_burn(card) }
  chosen = photographer.choose(lit.board)
  allowed = if chosen is some(move) { lit.board.after_move(move) } else { some(lit.board) }
  moved = allowed else return false
  before.board.ending() is none
    and (before.hand.is_empty() or before.hand.has(card))
    and now.hand == lit.hand
    and now.board == match phase {
      :burning => lit.board
      :replying | :drifting => moved
      :resting => moved.after_drift()
    }
}

// A card has been burned on each of these turns until the hand ran out, the first over space 1.
spec fn keeps_time(position: Game, turns: Int) -> Bool {
  (balloon, spent) = (position.board.balloon, position.board.spent)
  (spent.size == turns or spent.size < turns and position.hand.is_empty())
    and balloon.heat_next_turn == (spent.get(balloon.space - 2) else 0)
    and balloon.heat_in_two_turns == (spent.get(balloon.space - 1) else 0)
}

// The page never announces an ending and then flies on: time changes nothing, and no card burns.
pub proof fn an_ending_is_final(ended: Flight, card: Card) {
  require ended.ending() is not none
  claim after_flying_on(ended, card) == (ended, false)
}

// The flight after a phase has passed and a card has been tried, and whether that card was burned.
spec fn after_flying_on(flight: Flight, card: Card) -> (Flight, Bool) {
  var later = copy flight
  later.advance()
  is_burned = later.burn(card)
  (later, is_burned)
}

// Each burned card is exactly one of held, used or dropped.
pub proof fn every_card_is_accounted_for(flight: Flight, card: Card) {
  spec board = flight.position.board
  claim copies(board.spent, card)
    == copies(board.held, card) + flight.gone(card, flight.earlier.size)
  claim if flight.wedding.number() > 30 { board.held.size <= 2 }

  cards_add_up(flight, card, flight.earlier.size)
}

spec fn copies(cards: [Card], card: Card) -> Int { cards.count(it => it == card) }

// How many of this card were used or dropped on the first so many turns.
spec fn Flight.gone(self, card: Card, turns: Int) -> Int {
  decreases max(turns, 0)

  if turns <= 0 { return 0 }
  (before, after) = (@at(turns - 1), @at(turns))
  @gone(card, turns - 1) + used(after, before, card) + dropped(before, card)
}

// A card was used if someone moved that far.
spec fn used(now: Game, before: Game, card: Card) -> Int {
  if any piece: Piece {
    (now.board.lawn.space_of(piece) - before.board.lawn.space_of(piece)).abs() == card
  } {
    1
  } else {
    0
  }
}

// Only the older of two is dropped, in the second season, and never while coasting.
spec fn dropped(before: Game, card: Card) -> Int {
  board = before.board
  is_third = board.season == :second and board.held.size == 2 and not before.hand.is_empty()
  if is_third and board.held[0] == card { 1 } else { 0 }
}

proof fn cards_add_up(flight: Flight, card: Card, turns: Int) {
  require 0 <= turns <= flight.earlier.size
  decreases turns

  spec board = flight.at(turns).board
  claim copies(board.spent, card) == copies(board.held, card) + flight.gone(card, turns)

  if turns > 0 {
    cards_add_up(flight, card, turns - 1)
    phase = if turns < flight.earlier.size { Phase.resting } else { flight.phase }
    a_turn_adds_up(flight.at(turns), flight.at(turns - 1), phase, card)
  }
}

// The limit on the spent cards tells the prover that a burn has room for one more.
proof fn a_turn_adds_up(now: Game, before: Game, phase: Phase, card: Card) {
  require follows(now, before, phase) and before.board.spent.size <= lake

  spec burned = copies(now.board.spent, card) - copies(before.board.spent, card)
  claim copies(before.board.held, card) + burned
    == copies(now.board.held, card) + used(now, before, card) + dropped(before, card)

  last = now.board.spent.last() else return
  lit = if before.hand.is_empty() { before } else { before.after_burn(last) }
  prove copies(before.board.held, card) + burned
    == copies(lit.board.held, card) + dropped(before, card)
  prove copies(lit.board.held, card) == copies(now.board.held, card) + used(now, before, card)
}
