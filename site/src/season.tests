import rules/game { deck }
import rules/photographer

test "every wedding is dealt seven cards of the deck, and allows a safe landing" {
  dealt = each(Wedding.all).deal()
  expect dealt.hand.size == 7 and dealt.board.ending() is none
  expect dealt.hand.all(card => dealt.hand.count(it => it == card) <= deck.count(it => it == card))
  expect solver.can_land(dealt)
}

test "the weddings are numbered from 1 to 30" {
  expect numbered(1) == :ada and numbered(30) == :flora
  expect numbered(0) is none and numbered(31) is none
}

test "following the hints wins every wedding" {
  var position = each(Wedding.all).deal()
  while position.board.ending() is none {
    lit = if solver.safe_card(position) is some(card) {
      position.after_burn(card)
    } else {
      position
    }

    position = lit.after_reply(photographer.choose(lit.board))
  }

  expect position.board.ending() == :grass
}

test "the real hand is always imagined, and a crash is never passed up" (
  wedding: Wedding,
  picks: [u8; 7],
) {
  set_time_limit(120s)
  check_flight(wedding, picks)
}

test "a crash now beats one that could be forced later" {
  check_flight(:fern, [5, 29, 216, 17, 7, 0, 0])
}

fn check_flight(wedding: Wedding, picks: [u8]) {
  var position = wedding.deal()
  for pick in picks {
    if position.board.ending() is not none { break }
    lit = position.after_burn(position.hand[Int(pick) % position.hand.size])
    expect photographer.possible_hands(lit.board).count(it => it == lit.hand) == 1

    can_crash = lit.board.moves().any(move => is_crash(lit.after_reply(move)))
    position = lit.after_reply(photographer.choose(lit.board))
    if can_crash { expect is_crash(position) }
  }
}

fn is_crash(position: Game) -> Bool { position.board.ending() is some(ending) and ending != :grass }
