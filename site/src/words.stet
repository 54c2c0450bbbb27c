// What the page says about a flight.
import rules/balloon { Card }
import rules/game { Board, Walk }
import rules/lawn { Ending }
import rules/outlook { Outlook, Stop }
import ./preview { Preview }

pub table headline(ending: Ending) -> Str {
  :grass   => "Empty grass. You win!"
  :couple  => "You hit the couple."
  :band    => "You hit the band."
  :cake    => "You hit the cake."
  :marquee => "You hit the marquee."
  :lake    => "You're in the lake."
}

pub fn status(board: Board, ending: Ending?) -> Text {
  if ending is some(touched) { return headline(touched) }
  place = "Space {board.balloon.space}, height {board.balloon.height}."
  match board.lawn.near_miss(board.balloon) {
    some(:cake) => "{place} A finger's width above the icing!"
    some(below) => "{place} Just over the {below.name}!"
    none => place
  }
}

// What would come of burning a card.
pub fn preview(shown: Preview) -> Text {
  effect = if shown.outlook.is_too_late(shown.lift) {
    "too late to lift you"
  } else {
    "height {shown.lift.height} at space {shown.lift.space}"
  }

  warning: Text = match shown.outlook.crash_ahead() {
    some(crash) if crash.ending == :lake => " You'd land in the lake."
    some(crash) => " You'd hit the {crash.ending.name} on {crash.space}."
    none => ""
  }

  replies = match shown.walks.size {
    0 => "no move this turn"
    count => count.with_noun("possible move", "possible moves")
  }

  drop: Text = if shown.dropped is some(oldest) { "drops the {oldest} and " } else { "" }
  "Burn {shown.card}: {effect}.{warning} The photographer {drop}gets {replies}."
}

// A preview's cross and arrows, for someone who can't see them.
pub fn describe_preview(outlook: Outlook, walks: [Walk]) -> Text {
  moves = walks.map(it => " A {it.card} could move the {it.piece.name} from {it.from} to {it.to}.")
  warning: Text = if outlook.obstacle() is some(hit) {
    "With no more, {collision(hit)} "
  } else {
    ""
  }

  "{warning}The cross would be {place_of_cross(outlook)}.{moves.join("")}"
}

pub fn advice(safe_card: Card?) -> Text {
  card = safe_card else return "No card is sure to work from here. Undo, or hope for a slip."
  "Burn the {card}, and you can still land whatever the photographer does."
}

pub fn refusal(height: Int) -> Text { "There's no sure landing from height {height}." }

// Everything in the picture that matters, for someone who can't see it.
pub fn describe(board: Board, ending: Ending?, preview: Preview? = none) -> Text {
  lawn = board.lawn
  now = "{status(board, ending)} The marquee is on {lawn.marquee}, the couple on {lawn.couple}, "
    + "the band on {lawn.band} and the cake on {lawn.cake}."
  if ending is not none { return now }
  outlook = Outlook(board)
  "{now} {heat(outlook)} {forecast(outlook, preview)}"
}

fn heat(outlook: Outlook) -> Text {
  balloon = outlook.board.balloon
  is_late = balloon.lifts().any(it => outlook.is_too_late(it))
  due = if is_late { "too late" } else { "the turn after" }
  "Heat on its way: {balloon.heat_next_turn} next turn, and {balloon.heat_in_two_turns} {due}."
}

// A warning that a preview has put in the picture takes the place of the usual forecast.
fn forecast(outlook: Outlook, preview: Preview?) -> Text {
  if preview is some(shown) and shown.outlook.obstacle() is some(hit) {
    cross = place_of_cross(shown.outlook)
    return "With the {shown.card} and no more, {collision(hit)} The cross would be {cross}."
  }

  match outlook.obstacle() {
    some(hit) => "With no more, {collision(hit)} The cross is {place_of_cross(outlook)}."
    none => "With no more, you would land {place_of_cross(outlook)}."
  }
}

fn collision(hit: Stop) -> Text { "you would hit the {hit.ending.name} on {hit.space}." }

fn place_of_cross(outlook: Outlook) -> Text {
  match outlook.under_cross() {
    :grass => "on {outlook.cross()}"
    :lake => "in the lake"
    below => "on the {below.name}, on {outlook.cross()}"
  }
}

// What the photographer calls out.
pub fn patter(board: Board, ending: Ending?, last_walk: Walk?) -> Text {
  if ending == :grass { return "You're not even in the shot!" }
  if ending == :lake { return "Lovely! Could you do that again?" }
  if ending is not none { return "Hold it… Perfect!" }
  if last_walk is some(walk) { return order(walk) }
  if board.spent.is_empty() { return "A balloon! Oh, I must have it in the picture." }
  [
    "Nobody move. Not yet…",
    "Lovely. I'll hang on to that.",
    "Keep smiling, everyone!",
  ][board.spent.size % 3]
}

fn order(walk: Walk) -> Text {
  spaces = walk.card.with_noun("space", "spaces")
  match walk.piece {
    :couple => "Happy couple! {spaces} this way, please."
    :band => "Band! March {spaces}, and keep playing."
    :cake => "Wheel the cake {spaces}. Gently!"
  }
}

pub table story(ending: Ending) -> Str {
  :grass   => "Not a crumb out of place. Someone brings you a slice."
  :couple  => "The bride is in the basket, and the groom is under it."
  :band    => "The first dance ends on a note that nobody rehearsed."
  :cake    => "Three tiers, four days' work, and one wicker basket."
  :marquee => "Eighty guests are now wearing the same tent."
  :lake    => "You missed the wedding, and the lawn with it."
}

pub table caption(ending: Ending) -> Str {
  :grass   => "Just a wedding"
  :couple  => "Any objections?"
  :band    => "The wind section"
  :cake    => "Cutting the cake"
  :marquee => "Under canvas"
  :lake    => "Something blue"
}
