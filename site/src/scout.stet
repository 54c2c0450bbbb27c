// Looks for deals that are worth playing. Good ones are too rare to find while someone waits, so
// the page doesn't import this file. The first season's rows were adapted from what this prints:
//
//     stet eval --for 10m site/src/scout.stet 'search(each(1..=60), 5000).map(as_row)'
import random { Rng }
import rules/balloon { Balloon, Card, biggest_card, highest_start, lake, last_space, sink }
import rules/game { Board, Game, deck, hand_size }
import rules/lawn { Lawn }
import rules/photographer
import rules/solver

// What a deal's safe lines of play are like. The odds are those of picking a safe card blindly on
// every turn, and the moves are the photographer's.
pub data Survey {
  odds: F64,
  first_landing: Int,
  fewest_moves: Int,
  can_skim_cake: Bool,

  // The cards that are a trap on some turn.
  traps: Set<Card> = Set(),
}

pub fn search(seed: Int, tries: Int) -> List<Game> {
  var rng = random.new(seed), found = List<Game>()
  for _ in 0..tries {
    proposal = propose(edit rng)
    if is_worth_playing(proposal) { found.push(proposal) }
  }

  found
}

pub fn as_row(deal: Game) -> Text {
  Lawn { marquee, couple, band, cake } = deal.board.lawn
  Survey { odds, first_landing, fewest_moves, can_skim_cake, .. } = survey(deal)
  cards = deal.hand.map(card => "{card}").join(", ")
  "{deal.board.balloon.height} | {marquee} | {couple} | {band} | {cake} | [{cards}]"
    + " // odds {odds.to_fixed(3)} lands {first_landing} moves {fewest_moves} skims {can_skim_cake}"
}

fn propose(edit rng: Rng) -> Game {
  marquee = 3 + rng.below(3)
  spaces = rng.sample(List.filled_by(last_space - 1, i => i + 2).filter(it => it != marquee), 3)
  lawn = Lawn { marquee, couple: spaces[0], band: spaces[1], cake: spaces[2] }
  balloon = Balloon { space: 1, height: sink + 1 + rng.below(highest_start - sink) }
  Game { board: Board(:first, balloon, lawn), hand: rng.sample(deck, hand_size).sorted() }
}

// The pilot has to clear the marquee and do better than just burning everything and coasting. The
// party has to be on the move too, since a flight that starves the photographer is dull to watch.
fn is_worth_playing(deal: Game) -> Bool {
  Lawn { marquee, couple, band, cake } = deal.board.lawn
  if cake < marquee or max(couple, band) < marquee or not solver.can_land(deal) { return false }

  found = survey(deal)
  max(5, marquee + 1) <= found.first_landing <= hand_size + 1 and found.fewest_moves >= 2
}

// Follows every line of safe cards, against the page's own photographer.
pub fn survey(position: Game) -> Survey {
  if position.board.ending() is not none {
    first_landing = position.board.balloon.space
    return Survey { odds: 1.0, first_landing, fewest_moves: 0, can_skim_cake: false }
  }

  if position.hand.is_empty() { return survey_reply(position) }

  var total = Survey {
    odds: 0.0,
    first_landing: lake,
    fewest_moves: hand_size,
    can_skim_cake: false,
  }

  for card in 1..=biggest_card {
    if is_trap(position, card) { _ = total.traps.add(card) }
    if not solver.is_safe(position, card) { continue }
    rest = survey_reply(position.after_burn(card))
    total.odds += rest.odds * F64(position.hand.count(it => it == card)) / F64(position.hand.size)
    total.first_landing = min(total.first_landing, rest.first_landing)
    total.fewest_moves = min(total.fewest_moves, rest.fewest_moves)
    if rest.can_skim_cake { total.can_skim_cake = true }
    for trap in rest.traps { _ = total.traps.add(trap) }
  }

  total
}

fn survey_reply(position: Game) -> Survey {
  reply = photographer.choose(position.board)
  next = position.after_reply(reply)
  var found = survey(next)
  if reply is not none { found.fewest_moves += 1 }
  if next.board.lawn.near_miss(next.board.balloon) == :cake { found.can_skim_cake = true }
  found
}

// Whether this is a big burn that's unsafe only because of the move that it hands over.
pub fn is_trap(position: Game, card: Card) -> Bool {
  if card < 5 or not position.hand.has(card) or solver.is_safe(position, card) { return false }
  lit = position.after_burn(card)
  solver.can_land(lit.after_reply(none))
    and lit.board.moves().all(move => move.card == card or solver.can_land(lit.after_reply(move)))
}
