// Looks for deals that are worth playing. Good ones are too rare to find while someone waits, so
// the page doesn't import this file. The rows in season.stet came from running:
//
//     stet eval site/src/scout.stet 'find_season(6, 12, 12).map(as_row)'
import random { Rng }
import ./flight { Flight, biggest_card, highest_start, lake, last_space, sink }
import ./game { Board, Game, deck, hand_size }
import ./lawn { Lawn }
import ./solver

// The odds are those of picking a safe card blindly on every turn.
table Level | worst_odds: F64 | best_odds: F64 {
  gentle    | 0.06            | 0.3
  tricky    | 0.015           | 0.06
  fiendish  | 0.0             | 0.015
}

data Survey { odds: F64, first_landing: Int }

// No two deals have the same hand, and short flights take turns with long ones.
pub fn find_season(gentle: Size, tricky: Size, fiendish: Size) -> List<Game> {
  levels = List.filled(gentle, Level.gentle)
    + List.filled(tricky, Level.tricky)
    + List.filled(fiendish, Level.fiendish)

  var rng = random.new(1), found = List<Game>()
  while levels.get(found.size) is some(level) {
    proposal = propose(edit rng)
    is_new = found.all(other => other.hand != proposal.hand)
    if is_new and suits(proposal, level, 5 + found.size % 3) { found.push(proposal) }
  }

  found
}

pub fn as_row(deal: Game) -> Text {
  Lawn { marquee, couple, band, cake } = deal.board.lawn
  cards = deal.hand.map(card => "{card}").join(", ")
  "{deal.board.balloon.height} | {marquee} | {couple} | {band} | {cake} | [{cards}]"
}

fn propose(edit rng: Rng) -> Game {
  marquee = 3 + rng.below(3)
  spaces = rng.sample(List.filled_by(last_space - 1, i => i + 2).filter(it => it != marquee), 3)
  party = Lawn { marquee, couple: spaces[0], band: spaces[1], cake: spaces[2] }
  balloon = Flight { space: 1, height: sink + 1 + rng.below(highest_start - sink) }
  Game { board: Board(balloon, party), hand: rng.sample(deck, hand_size).sorted() }
}

// The pilot has to clear the marquee, come down on the cake's side of it, and do better than just
// burning everything and coasting.
fn suits(deal: Game, level: Level, nearest_landing: Int) -> Bool {
  Lawn { marquee, couple, band, cake } = deal.board.lawn
  if cake < marquee or max(couple, band) < marquee or not solver.can_land(deal) { return false }

  Survey { odds, first_landing } = survey(deal)
  max(nearest_landing, marquee + 1) <= first_landing <= hand_size + 1
    and level.worst_odds < odds <= level.best_odds
}

// Follows every line of safe cards, against a photographer who only watches.
fn survey(position: Game) -> Survey {
  if position.board.ending() is not none {
    return Survey { odds: 1.0, first_landing: position.board.balloon.space }
  }

  if position.hand.is_empty() { return survey(position.after_reply(none)) }

  var total = Survey { odds: 0.0, first_landing: lake }
  for card in 1..=biggest_card {
    if not solver.is_safe(position, card) { continue }
    rest = survey(position.after_burn(card).after_reply(none))
    total.odds += rest.odds * F64(position.hand.count(it => it == card)) / F64(position.hand.size)
    total.first_landing = min(total.first_landing, rest.first_landing)
  }

  total
}
