// What would come of burning a card. The page works this out once, for all that shows or says it.
import rules/balloon { Card, Lift }
import rules/game { Game, Walk }
import rules/outlook { Outlook }

pub data Preview {
  card: Card,

  // Where the card's own heat is due.
  lift: Lift,
  outlook: Outlook,

  // The card that the photographer would drop, and the moves that would be left to them.
  dropped: Card?,
  walks: List<Walk>,
}

pub fn Preview.new(position: Game, card: Card) -> Preview {
  require position.hand.has(card) and position.board.ending() is none

  lit = position.after_burn(card).board
  lift = lit.balloon.lifts().last() else panic("a burned card has heat")
  Preview {
    card,
    lift,
    outlook: Outlook(lit),
    dropped: position.board.next_drop(),
    walks: lit.walks(),
  }
}
