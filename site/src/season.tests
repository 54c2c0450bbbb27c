import ./game { deck }
import ./photographer

test "every wedding is dealt seven cards of the deck, and allows a safe landing" {
  dealt = each(Wedding.all).deal()
  expect dealt.hand.size == 7 and dealt.board.ending() is none
  expect dealt.hand.all(card => dealt.hand.count(it => it == card) <= deck.count(it => it == card))
  expect solver.can_land(dealt)
}

test "the weddings are numbered from 1 to 30" {
  expect numbered(1) == :ada and numbered(30) == :flora
  expect numbered(0) is none and numbered(31) is none
}

test "following the hints wins every wedding" {
  var position = each(Wedding.all).deal()
  while position.board.ending() is none {
    lit = if solver.safe_card(position) is some(card) {
      position.after_burn(card)
    } else {
      position
    }

    position = lit.after_reply(photographer.choose(lit.board))
  }

  expect position.board.ending() == :grass
}
