import codec
import sha256 { Sha256 }
import rules/game { Move, deck }
import rules/photographer
import ./flight { Flight }
import ./helpers { every_moment, starts_of }
import ./survey { is_trap, survey }

test "every wedding is dealt seven cards of the deck, and allows a safe landing" {
  dealt = each(Wedding.all).deal()
  expect dealt.hand.size == 7 and dealt.board.ending() is none
  expect dealt.hand.all(card => dealt.hand.count(it => it == card) <= deck.count(it => it == card))
  expect solver.can_land(dealt)
}

test "a lower start changes nothing but the height" {
  start = each(starts_of(each(Wedding.all)))
  (own, height) = (start.wedding.deal(), start.start_height)
  board = Board(own.board.season, Balloon { ..own.board.balloon, height }, own.board.lawn)
  expect start.position == Game { board, hand: own.hand }
}

test "a start is from 5 up to the wedding's own height" {
  for height in [Int.min_value(), -1, 0, 4, 8, 10, Int.max_value()] {
    expect Wedding.bea.deal_from(height) is none
  }

  expect Wedding.bea.deal_from(each(5, 6, 7)) is not none
}

fn refused_from(height: Int) -> List<Int> {
  Wedding.all
    .filter(it => height <= it.height and it.deal_from(height) is none)
    .map(it => it.number())
}

// README.md has a table of these, which has to change if they do.
test "51 of the 115 lower starts are refused, since no landing is certain from them" {
  starts = Wedding.all.flat_map(it => starts_of(it))
  expect Wedding.all.sum(it => it.height - 5) == 115 and starts.size == 50 + 115 - 51
  expect refused_from(8) == [2, 39] and refused_from(7) == [2, 39, 40, 48]
  expect refused_from(6) == [7, 8, 11, 21, 23, 36, 43, 46]
  expect starts.filter(it => it.start_height == 5).map(it => it.wedding.number())
    == [9, 15, 20, 29, 30, 31, 41, 42, 43, 44, 47, 48, 50]
}

test "the first season is numbered from 1 to 30, and the second from 31 to 50" {
  expect numbered(1) == :ada and numbered(30) == :flora
  expect numbered(31) == :vera and numbered(50) == :zelda
  expect numbered(0) is none and numbered(51) is none
  expect weddings_of(:first) == Wedding.all[..30] and weddings_of(:second) == Wedding.all[30..]
}

test "the second season's hands all differ, and its marquee stands twice on each of 3 to 7" {
  weddings = weddings_of(:second)
  expect Set.of(weddings.map(it => it.hand.sorted())).size == 20
  for space in 3..=7 { expect weddings.count(it => it.marquee == space) >= 2 }
}

test "each deal of the second season has a trap, and no early landing by safe cards" {
  wedding = each(weddings_of(:second))
  found = survey(wedding.deal())
  expect not found.traps.is_empty()
  expect found.first_landing >= 6 and found.first_landing > wedding.marquee
}

test "the second season has five traps on a 6 and ten landings before 10, and gets no easier" {
  set_time_limit(120s)
  surveys = weddings_of(:second).map(it => survey(it.deal()))
  expect surveys.count(it => it.traps.has(6)) >= 5
  expect surveys.count(it => it.first_landing < 10) >= 10
  for i in 1..surveys.size { expect surveys[i].odds <= surveys[i - 1].odds + rounding }
}

// Equal odds can be summed in different orders.
const rounding = 1e-12

test "wedding 31's trap is the 5 on its first turn, when only the 6 is safe" {
  dealt = Wedding.vera.deal()
  expect dealt.board.balloon.height == 5 and dealt.hand == [2, 2, 4, 4, 5, 6, 6]
  expect dealt.board.lawn == Lawn { marquee: 5, couple: 3, band: 7, cake: 9 }
  expect dealt.hand.filter(it => solver.is_safe(dealt, it)) == [6, 6]
  expect is_trap(dealt, 5)
}

test "wedding 32's trap is the 6 on its sixth turn" {
  var position = Wedding.asha.deal()
  expect position.board.balloon.height == 7 and position.hand == [2, 2, 3, 5, 5, 6, 6]
  expect position.board.lawn == Lawn { marquee: 5, couple: 8, band: 9, cake: 3 }
  for card in [3, 5, 6, 2, 2] {
    expect solver.is_safe(position, card)
    lit = position.after_burn(card)
    position = lit.after_reply(photographer.choose(lit.board))
  }

  expect position.board.lawn == Lawn { marquee: 5, couple: 8, band: 6, cake: 3 }
  expect position.board.held == [2, 2] and position.board.balloon.landing() == 8
  expect position.board.after_move(Move { piece: :band, card: 2 }) is none
  expect solver.safe_card(position) == 5 and is_trap(position, 6)

  trapped = position.after_burn(6).board
  expect trapped.held == [2, 6] and trapped.balloon.landing() == 9
  expect trapped.after_move(Move { piece: :cake, card: 6 })?.lawn.cake == 9
}

test "following the hints wins every wedding, from every start" {
  var position = each(starts_of(each(Wedding.all))).position
  while position.board.ending() is none {
    lit = if solver.safe_card(position) is some(card) {
      position.after_burn(card)
    } else {
      position
    }

    position = lit.after_reply(photographer.choose(lit.board))
  }

  expect position.board.ending() == :grass
}

// The first digest was taken before there was a second season, and the other before lower starts.
test "each season keeps its deals, its rules and the photographer's replies" {
  set_time_limit(120s)
  (which, expected) = each(
    (Season.first, "b1dc6f8b64c7064450ac7a710f2f829b5f8f0bb6dfee5e96e1e4118851ac3cd8"),
    (Season.second, "d37b80542720aa14fc87ec6de757b7911e4f5a70bbd648f972320410619c7201"),
  )

  var digest = Sha256()
  for wedding in weddings_of(which) {
    for moment in every_moment(Flight(wedding)) { digest.add(as_line(moment.position)) }
  }

  expect codec.hex(digest.digest()) == expected
}

fn as_line(position: Game) -> Text {
  (board, lawn) = (position.board, position.board.lawn)
  piles = [position.hand, board.spent, board.held].map(pile => pile.map(it => "{it}").join(""))
  moves = board.moves().map(it => "{it.piece.name} {it.card}")
  "{board.balloon.space} {board.balloon.height} {lawn.marquee} {lawn.couple} {lawn.band} "
    + "{lawn.cake} {piles.join("/")} {moves.join(",")}\n"
}
