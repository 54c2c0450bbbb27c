import test_tabs { BoundingBox, BrowserTab, css, wait }
import rules/flight
import rules/game { Board }
import ./attempt { Attempt }
import ./season { Wedding }

// A desktop, a small laptop, a tablet, two phones, and a phone on its side.
pub const windows = [(1280, 800), (1366, 660), (800, 1000), (390, 800), (320, 570), (800, 360)]

pub fn is_inside(inner: BoundingBox, outer: BoundingBox) -> Bool {
  outer.x <= inner.x
    and outer.y <= inner.y
    and inner.x + inner.width <= outer.x + outer.width
    and inner.y + inner.height <= outer.y + outer.height
}

// Reads a drawing's space and height back from where it is in the picture.
pub fn place_of(tab: BrowserTab, selector: Str) -> (Int, Int) {
  style = tab.attribute(css(selector), "style") else panic("{selector} hasn't been placed")
  numbers = style.replace("(", " ").replace("px", " ").words().list().filter_map(it => it.to_int())
  (numbers[0] / 100, (520 - numbers[1]) / 39)
}

// Burns each card in turn, and lets its turn play out.
pub fn fly(tab: BrowserTab, cards: [Int]) {
  for card in cards {
    tab.click("Burn {card}")
    wait(2100ms)
  }
}

pub fn status(tab: BrowserTab) -> Text { tab.texts(css(".ledge [role=status]")).join("") }

// What the page says, and reads out, about a lower start.
pub fn began(tab: BrowserTab) -> Text { tab.texts(css("[aria-live] .began")).join("") }

// What it says, and reads out, about a start that was refused.
pub fn refusal(tab: BrowserTab) -> Text { tab.texts(css(".refused[role=alert]")).join("") }

pub fn held(tab: BrowserTab) -> Text { tab.texts(css(".held")).join(" ") }

// Where the flight ends if nothing more is burned and nobody moves.
pub fn coast(board: Board) -> Board {
  var coasted = board.after_drift()
  while coasted.ending() is none { coasted = coasted.after_drift() }
  coasted
}

// A wedding from its own height, and from every lower one that's allowed.
pub fn starts_of(wedding: Wedding) -> List<Attempt> {
  List
    .filled_by(wedding.height, i => wedding.height - i)
    .filter_map(height => Attempt.from_height(wedding, height))
}

// Every state that the page can be in from here on, whichever cards are burned.
pub fn every_moment(start: Attempt) -> List<Attempt> {
  var moments = List<Attempt>(), waiting: List<Attempt> = [start]
  while waiting.pop() is some(moment) {
    for card in 1..=flight.biggest_card {
      if not moment.can_burn(card) { continue }
      var next = copy moment
      if next.burn(card) { waiting.push(next) }
    }

    if moment.phase != :resting {
      var next = copy moment
      next.advance()
      waiting.push(next)
    }

    moments.push(moment)
  }

  moments
}
