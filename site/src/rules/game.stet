// The duel: who holds which cards, and the three steps of a turn.
pub module

import ./balloon { Balloon, Card, biggest_card }
import ./lawn { Ending, Lawn, Piece, Space }

// A hand is dealt from these. The photographer knows the deck, but not which cards were dealt.
pub const deck: List<Card> = [1, 1, 2, 2, 3, 3, 4, 4, 5, 5, 6, 6]
pub const hand_size = 7

// In the second season the party runs, and the photographer can hold only one card in each hand.
pub type Season = first | second

const photographer_hands = 2

pub data Move { piece: Piece, card: Card }

// Everything that's face up, and so all that the photographer is ever shown.
pub type Board {
  pub readonly season: Season,
  pub readonly balloon: Balloon,
  pub readonly lawn: Lawn,
  pub readonly spent: List<Card> = [],

  // The oldest comes first.
  pub readonly held: List<Card> = [],
}
  // The photographer holds only cards that the pilot has spent.
  claim every card: Card {
    @held.count(it => it == card) <= @spent.count(it => it == card)
  }

  claim @held.size <= @spent.size
  claim if @season == :second { @held.size <= 2 }

pub data Game { board: Board, hand: List<Card> }

pub fn Board.new(season: Season, balloon: Balloon, lawn: Lawn) -> Board {
  claim result.season == season and result.balloon == balloon and result.lawn == lawn
  claim result.spent.is_empty() and result.held.is_empty()

  Board { season, balloon, lawn }
}

pub fn Board.ending(self) -> Ending? { @lawn.ending(@balloon) }

// The card that the photographer would drop on being handed another.
pub fn Board.next_drop(self) -> Card? {
  claim result == if @season == :second and @held.size == 2 { some(@held[0]) } else { none }

  if @season == :second and @held.size == photographer_hands { @held[0] } else { none }
}

// The first step. The card goes from the pilot's hand to the photographer, and its heat sets off.
// Nothing happens if there's no such card in the hand.
pub fn Game.after_burn(self, card: Card) -> Game {
  spec kept = if @board.next_drop() is none { @board.held[..] } else { @board.held[1..] }
  claim if @hand.has(card) {
    result.board.balloon == @board.balloon.after_burn(card)
      and result.board.spent == @board.spent + [card]
      and result.board.held == kept + [card]
      and result.board.lawn == @board.lawn
      and result.board.season == @board.season
  } else {
    identical(result, self)
  }

  claim every other: Card {
    result.hand.count(it => it == other) + result.board.spent.count(it => it == other)
      == @hand.count(it => it == other) + @board.spent.count(it => it == other)
  }

  position = @hand.find(card) else return self
  var hand = @hand
  _ = hand.remove(position)
  dropped = if @board.next_drop() is none { 0 } else { 1 }
  board = Board {
    season: @board.season,
    balloon: @board.balloon.after_burn(card),
    lawn: @board.lawn,
    spent: @board.spent + [card],
    held: @board.held[dropped..] + [card],
  }

  Game { board, hand }
}

// The second step, if the photographer wants it. This is none for a move that isn't allowed.
pub fn Board.after_move(self, move: Move) -> Board? {
  spec moved = @lawn.after_move(move.piece, move.card, @balloon.landing(), runs: @season == :second)
  claim (result is not none) == (@held.has(move.card) and moved is not none)
  claim if result is some(next) {
    next.lawn == moved
      and next.season == @season
      and next.balloon == @balloon
      and next.spent == @spent
      and next.held.size == @held.size - 1
      and next.held.count(it => it == move.card) == @held.count(it => it == move.card) - 1
  }

  claim if result is some(next) {
    every other: Card {
      other == move.card or next.held.count(it => it == other) == @held.count(it => it == other)
    }
  }

  position = try @held.find(move.card)
  lawn = try @lawn.after_move(move.piece, move.card, @balloon.landing(), runs: @season == :second)
  var held = copy @held
  _ = held.remove(position)
  Board { season: @season, balloon: @balloon, lawn, spent: copy @spent, held }
}

// The third step.
pub fn Board.after_drift(self) -> Board {
  claim result.balloon == @balloon.after_drift() and result.season == @season
  claim result.lawn == @lawn and result.spent == @spent and result.held == @held

  Board { ..copy self, balloon: @balloon.after_drift() }
}

// The moves that the photographer could make now.
pub fn Board.moves(self) -> List<Move> {
  claim every move: Move { result.has(move) == (@after_move(move) is not none) }

  var moves = List<Move>()
  for done, piece in Piece.all {
    invariant every tried: Move {
      moves.has(tried) == (Int(tried.piece) < done and @after_move(tried) is not none)
    }

    for card in 1..=biggest_card {
      invariant every tried: Move {
        is_done = Int(tried.piece) < done or tried.piece == piece and tried.card < card
        moves.has(tried) == (is_done and @after_move(tried) is not none)
      }

      move = Move { piece, card }
      if @after_move(move) is not none { moves.push(move) }
    }
  }

  moves
}

// The second and third steps together. A move that isn't allowed counts as no move.
pub fn Game.after_reply(self, reply: Move?) -> Game {
  claim result.board.balloon == @board.balloon.after_drift()
  claim result.hand == @hand
  claim if reply is some(move) and @board.after_move(move) is some(next) {
    result.board == next.after_drift()
  } else {
    result.board == @board.after_drift()
  }

  moved = if reply is some(move) { @board.after_move(move) } else { none }
  Game { board: (moved else @board).after_drift(), hand: @hand }
}

// A move as it's seen on the lawn: who went from where to where, and the card that it took.
pub data Walk { piece: Piece, card: Card, from: Space, to: Space }

// The walk that made one lawn into the other, if they differ.
pub fn walk_between(before: Lawn, after: Lawn) -> Walk? {
  piece = try Piece.all.first_where(it => before.space_of(it) != after.space_of(it))
  (from, to) = (before.space_of(piece), after.space_of(piece))
  Walk { piece, card: (to - from).abs(), from, to }
}

// Where each of the photographer's possible moves would go.
pub fn Board.walks(self) -> List<Walk> {
  @moves().filter_map(move => walk_between(@lawn, (try @after_move(move)).lawn))
}

// The arrows, the smudges, the patter and the blame all learn of a move only from the lawn.
pub proof fn a_move_can_be_read_from_the_lawn(board: Board, move: Move) {
  claim walk_between(board.lawn, board.lawn) is none
  claim if board.after_move(move) is some(next) {
    (from, to) = (board.lawn.space_of(move.piece), next.lawn.space_of(move.piece))
    walk_between(board.lawn, next.lawn) == Walk { piece: move.piece, card: move.card, from, to }
  }
}
