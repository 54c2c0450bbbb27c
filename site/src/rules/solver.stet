// Works out whether the pilot can be sure of landing, even against a photographer who sees the
// hand.
pub module

import ./balloon { Card, biggest_card, lake }
import ./game { Game, Move }

// What "a safe landing against the best play" means: the pilot has a card such that, whatever the
// reply, the same is true a turn later, and so on until the basket is on empty grass.
pub spec fn is_winnable(position: Game) -> Bool { lands_within(position, turns_left(position)) }

spec fn lands_within(position: Game, turns: Int) -> Bool {
  decreases (max(turns, 0), 1)

  if position.board.ending() is some(ending) { return ending == :grass }
  if position.hand.is_empty() { return lands_after_every_reply(position, turns) }
  any card in position.hand { lands_after_every_reply(position.after_burn(card), turns) }
}

spec fn lands_after_every_reply(position: Game, turns: Int) -> Bool {
  decreases (max(turns, 0), 0)

  turns > 0 and every reply: Move? { lands_within(position.after_reply(reply), turns - 1) }
}

spec fn turns_left(position: Game) -> Int { lake - position.board.balloon.space }

// This is asked at the start of a turn.
pub fn can_land(position: Game) -> Bool {
  decreases (lake - position.board.balloon.space, 1)
  claim result == is_winnable(position)

  if position.board.ending() is some(ending) { return ending == :grass }
  if position.hand.is_empty() { return survives_every_reply(position) }
  for card in 1..=biggest_card {
    if position.hand.has(card) and survives_every_reply(position.after_burn(card)) { return true }
  }

  false
}

fn survives_every_reply(position: Game) -> Bool {
  require position.board.balloon.space < lake
  decreases (lake - position.board.balloon.space, 0)
  claim result == lands_after_every_reply(position, turns_left(position))

  if not can_land(position.after_reply(none)) { return false }
  for move in position.board.moves() {
    if not can_land(position.after_reply(move)) { return false }
  }

  true
}

// Whether the landing is still certain after burning this card.
pub fn is_safe(position: Game, card: Card) -> Bool {
  require position.board.ending() is none
  claim result
    == (position.hand.has(card)
      and lands_after_every_reply(position.after_burn(card), turns_left(position)))

  position.hand.has(card) and survives_every_reply(position.after_burn(card))
}

pub fn safe_card(position: Game) -> Card? {
  require position.board.ending() is none
  claim (result is not none) == (is_winnable(position) and not position.hand.is_empty())
  claim if result is some(card) {
    position.hand.has(card)
      and lands_after_every_reply(position.after_burn(card), turns_left(position))
  }

  for card in position.hand {
    if is_safe(position, card) { return card }
  }

  none
}

// The last of a flight's turns on which the landing was still certain.
pub fn last_sure_turn(turns: [Game]) -> Int? {
  claim if result is some(turn) { 0 <= turn < turns.size and is_winnable(turns[turn]) }
  claim every later in 0..turns.size { later <= (result else -1) or not is_winnable(turns[later]) }

  for turn in reverse 0..turns.size {
    if can_land(turns[turn]) { return turn }
  }

  none
}
