// Measures a deal by its safe lines of play. The page doesn't import this file. season.tests holds
// the second season's deals to it, and scout.stet judges its proposals by it.
import rules/balloon { Card, biggest_card, lake }
import rules/game { Game, hand_size }
import rules/photographer
import rules/solver

// What a deal's safe lines of play are like. The odds are those of picking a safe card blindly on
// every turn, and the moves are the photographer's.
pub data Survey {
  odds: F64,
  first_landing: Int,
  fewest_moves: Int,
  can_skim_cake: Bool,

  // The cards that are a trap on some turn.
  traps: Set<Card> = Set(),
}

// Follows every line of safe cards, against the page's own photographer.
pub fn survey(position: Game) -> Survey {
  if position.board.ending() is not none {
    first_landing = position.board.balloon.space
    return Survey { odds: 1.0, first_landing, fewest_moves: 0, can_skim_cake: false }
  }

  if position.hand.is_empty() { return survey_reply(position) }

  var total = Survey {
    odds: 0.0,
    first_landing: lake,
    fewest_moves: hand_size,
    can_skim_cake: false,
  }

  for card in 1..=biggest_card {
    if is_trap(position, card) { _ = total.traps.add(card) }
    if not solver.is_safe(position, card) { continue }
    rest = survey_reply(position.after_burn(card))
    total.odds += rest.odds * F64(position.hand.count(it => it == card)) / F64(position.hand.size)
    total.first_landing = min(total.first_landing, rest.first_landing)
    total.fewest_moves = min(total.fewest_moves, rest.fewest_moves)
    if rest.can_skim_cake { total.can_skim_cake = true }
    for trap in rest.traps { _ = total.traps.add(trap) }
  }

  total
}

fn survey_reply(position: Game) -> Survey {
  reply = photographer.choose(position.board)
  next = position.after_reply(reply)
  var found = survey(next)
  if reply is not none { found.fewest_moves += 1 }
  if next.board.lawn.near_miss(next.board.balloon) == :cake { found.can_skim_cake = true }
  found
}

// Whether this is a big burn that's unsafe only because of the move that it hands over.
pub fn is_trap(position: Game, card: Card) -> Bool {
  if card < 5 or not position.hand.has(card) or solver.is_safe(position, card) { return false }
  lit = position.after_burn(card)
  solver.can_land(lit.after_reply(none))
    and lit.board.moves().all(move => move.card == card or solver.can_land(lit.after_reply(move)))
}
