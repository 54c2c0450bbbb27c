// Looks for first-season deals that are worth playing. Good ones are too rare to find while someone
// waits, so the page doesn't import this file. Weddings 1 to 30 were adapted from what this prints:
//
//     stet eval --for 10m site/src/scout.stet 'search(each(1..=60), 5000).map(as_row)'
//
// The second season didn't come from here. The owner gave weddings 31 and 32, and the rest were
// picked from a search of every deal, which wasn't kept. season.tests says what they must be like.
import random { Rng }
import rules/balloon { Balloon, highest_start, last_space, sink }
import rules/game { Board, Game, deck, hand_size }
import rules/lawn { Lawn }
import rules/solver
import ./survey { Survey, survey }

pub fn search(seed: Int, tries: Int) -> List<Game> {
  var rng = random.new(seed), found = List<Game>()
  for _ in 0..tries {
    proposal = propose(edit rng)
    if is_worth_playing(proposal) { found.push(proposal) }
  }

  found
}

pub fn as_row(deal: Game) -> Text {
  Lawn { marquee, couple, band, cake } = deal.board.lawn
  Survey { odds, first_landing, fewest_moves, can_skim_cake, .. } = survey(deal)
  cards = deal.hand.map(card => "{card}").join(", ")
  "{deal.board.balloon.height} | {marquee} | {couple} | {band} | {cake} | [{cards}]"
    + " // odds {odds.to_fixed(3)} lands {first_landing} moves {fewest_moves} skims {can_skim_cake}"
}

fn propose(edit rng: Rng) -> Game {
  marquee = 3 + rng.below(3)
  spaces = rng.sample(List.filled_by(last_space - 1, i => i + 2).filter(it => it != marquee), 3)
  lawn = Lawn { marquee, couple: spaces[0], band: spaces[1], cake: spaces[2] }
  balloon = Balloon { space: 1, height: sink + 1 + rng.below(highest_start - sink) }
  Game { board: Board(:first, balloon, lawn), hand: rng.sample(deck, hand_size).sorted() }
}

// The pilot has to clear the marquee and do better than just burning everything and coasting. The
// party has to be on the move too, since a flight that starves the photographer is dull to watch.
fn is_worth_playing(deal: Game) -> Bool {
  Lawn { marquee, couple, band, cake } = deal.board.lawn
  if cake < marquee or max(couple, band) < marquee or not solver.can_land(deal) { return false }

  found = survey(deal)
  max(5, marquee + 1) <= found.first_landing <= hand_size + 1 and found.fewest_moves >= 2
}
