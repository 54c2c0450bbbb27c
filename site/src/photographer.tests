// The photographer's play over the real deals. These can't be in rules/photographer.tests, since
// nothing in that folder may import the deals.
import rules/balloon { Card }
import rules/game { Board, Game, Move }
import rules/photographer
import rules/solver
import ./helpers { every_moment, starts_of }
import ./season { Wedding }

test "the real hand is always imagined, and a crash is never passed up" (
  wedding: Wedding,
  picks: [u8; 7],
) {
  set_time_limit(120s)
  check_flight(wedding, picks)
}

test "a crash now beats one that could be forced later" {
  check_flight(:fern, [5, 29, 216, 17, 7, 0, 0])
}

fn check_flight(wedding: Wedding, picks: [u8]) {
  var position = wedding.deal()
  for pick in picks {
    if position.board.ending() is not none { break }
    lit = position.after_burn(position.hand[Int(pick) % position.hand.size])
    expect photographer.possible_hands(lit.board).count(it => it == lit.hand) == 1

    can_crash = lit.board.moves().any(move => is_crash(lit.after_reply(move)))
    position = lit.after_reply(photographer.choose(lit.board))
    if can_crash { expect is_crash(position) }
  }
}

fn is_crash(position: Game) -> Bool { position.board.ending() is some(ending) and ending != :grass }

// This would catch knowledge of the deals that was copied into rules/, which no limit can.
test "on every board of either season, the photographer plays as someone who knows only the deck" {
  set_time_limit(120s)
  moments = every_moment(each(starts_of(each(Wedding.all))))
  burns = moments.filter(it => it.phase == :burning).map(it => it.position)
  coasts = moments.filter_map(it => it.earlier.last()).filter(it => it.hand.is_empty())
  for board in Set.of((burns + coasts).map(it => it.board)) {
    expect photographer.choose(board) == blind_choice(board)
  }
}

// A plain version of `photographer.choose`, which shares none of that file's code.
fn blind_choice(board: Board) -> Move? {
  if board.moves().is_empty() { return none }
  hands = hands_left_by(board.spent)
  replies: List<Move?> = [none] + board.moves().map(move => some(move))
  try replies.min_by(reply => {
    next = Game { board, hand: [] }.after_reply(reply)
    escapes = hands.count(hand => solver.can_land(Game { board: next.board, hand }))
    lawn = next.board.lawn
    gaps = [lawn.cake, lawn.couple, lawn.band].map(it => (it - board.balloon.landing()).abs())
    cost = 4 * escapes + if reply is none { hands.size } else { 0 }
    (not is_crash(next), cost, gaps.sorted()[0], gaps[0])
  })
}

// A deal has none, one or two of each card, so it's a number with six digits in base 3.
fn hands_left_by(spent: [Card]) -> List<List<Card>> {
  var hands = List<List<Card>>()
  for deal in 0..729 {
    var hand = List<Card>(), fits = true
    for card in 1..=6 {
      left = deal / Int(3).pow(card - 1) % 3 - spent.count(it => it == card)
      if left < 0 { fits = false } else { hand.grow_by(left, card) }
    }

    if fits and hand.size + spent.size == 7 { hands.push(hand) }
  }

  hands
}
