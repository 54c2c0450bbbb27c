// The computer's play. It's given only the Board, so it has no way to see the pilot's hand.
pub module

import ./balloon { Card, biggest_card }
import ./game { Board, Game, Move, deck, hand_size }
import ./lawn { Piece }
import ./solver

// Imagines every hand that the pilot might hold, and makes the move that leaves the fewest of them
// a sure landing. It's none if the best thing is to wait.
pub fn choose(board: Board) -> Move? {
  claim if result is some(move) {
    board.held.has(move.card) and board.after_move(move) is not none
  }

  // A crash on this drift is never passed up.
  claim every reply: Move? { not crashes(board, reply) or crashes(board, result) }

  moves = board.moves()
  if moves.is_empty() { return none }

  hands = possible_hands(board)
  var best: Move? = none
  var best_rank = rank(board, none, hands)
  for done, move in moves {
    invariant best_rank.0 == not crashes(board, best)
    invariant crashes(board, best) or not crashes(board, none)
    invariant crashes(board, best) or every tried in moves[..done] { not crashes(board, tried) }

    move_rank = rank(board, move, hands)
    if move_rank < best_rank { (best, best_rank) = (move, move_rank) }
  }

  best
}

spec fn crashes(board: Board, reply: Move?) -> Bool {
  moved = if reply is some(move) { board.after_move(move) else board } else { board }
  moved.lawn.ending(board.balloon.after_drift()) is some(ending) and ending != :grass
}

// Heat is called too late when the next drift would end the flight, and it never arrives after all.
pub proof fn a_last_turn_ends_the_flight(position: Game) {
  require position.board.after_drift().ending() is not none
  claim position.after_reply(choose(position.board)).board.ending() is not none

  prove crashes(position.board, none) or position.board.balloon.after_drift().is_down()
}

// Lower is better, and nothing beats a crash on this drift. The photographer hates standing still,
// and only waits if that ruins a quarter more of the hands. Between equal replies, the best puts
// someone near the landing, ideally the cake.
fn rank(board: Board, reply: Move?, hands: [List<Card>]) -> (Bool, Int, Int, Int) {
  claim result.0 == not crashes(board, reply)

  next = Game { board, hand: [] }.after_reply(reply).board
  landing = board.balloon.landing()
  escapes = hands.count(hand => solver.can_land(Game { board: next, hand }))
  nearest = Piece.all.map(piece => (next.lawn.space_of(piece) - landing).abs()).sorted()[0]
  impatience = if reply is none { hands.size } else { 0 }
  is_crash = next.ending() is some(ending) and ending != :grass
  (not is_crash, 4 * escapes + impatience, nearest, (next.lawn.cake - landing).abs())
}

// Every different hand of the right size that the unseen cards could make.
pub fn possible_hands(board: Board) -> List<List<Card>> {
  var hands: List<List<Card>> = [[]]
  for number in 1..=biggest_card {
    card: Card = number
    unseen = deck.count(it => it == card) - board.spent.count(it => it == card)
    hands = hands.flat_map(hand => List.filled_by(unseen + 1, n => hand + List.filled(n, card)))
  }

  hands.filter(hand => hand.size == hand_size - board.spent.size)
}
