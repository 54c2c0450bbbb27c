import test_tabs { BrowserTab, css, open_blank_tab, wait }
import rules/balloon { biggest_card }
import rules/game { Board }
import ./flight { Flight }
import ./season { Wedding }

// The three phases of a turn take up to 2s together (play.length_of), and this has a little over.
pub const one_turn = 2100ms

// The last card's turn can be followed by three of coasting, each of which takes up to 1450ms.
pub const turn_and_coasting = 6500ms

// A touch screen has to be added before the page loads.
pub fn open_touch_tab(address: Str) -> BrowserTab {
  tab = open_blank_tab()
  tab.add_touch_screen()
  tab.visit(address)
  tab
}

// Reads a drawing's space and height back from where it is in the picture.
pub fn place_of(tab: BrowserTab, selector: Str) -> (Int, Int) {
  style = tab.attribute(css(selector), "style") else panic("{selector} hasn't been placed")
  numbers = style.replace("(", " ").replace("px", " ").words().list().filter_map(it => it.to_int())
  (numbers[0] / 100, (520 - numbers[1]) / 39)
}

// Burns each card in turn, and lets its turn play out.
pub fn fly(tab: BrowserTab, cards: [Int]) {
  for card in cards {
    tab.click("Burn {card}")
    wait(one_turn)
  }
}

// The same by keys, which leaves no card under the pointer to be previewed.
pub fn fly_by_keys(tab: BrowserTab, cards: [Int]) {
  for card in cards {
    tab.press("{card}")
    wait(one_turn)
  }
}

// Burns the hinted cards until every tab has landed. The tabs' turns play out at the same time.
pub fn land_by_hints(tabs: [BrowserTab]) {
  while tabs.any(tab => not tab.is_visible("Next wedding")) {
    for tab in tabs {
      if tab.is_visible("Next wedding") { continue }
      tab.click("Hint")
      tab.click(css(".hinted"))
    }

    wait(turn_and_coasting)
  }
}

pub fn status(tab: BrowserTab) -> Text { tab.texts(css(".ledge [role=status]")).join("") }

// What the page says, and reads out, about a lower start.
pub fn began(tab: BrowserTab) -> Text { tab.texts(css("[aria-live] .began")).join("") }

pub fn held(tab: BrowserTab) -> Text { tab.texts(css(".held")).join(" ") }

// Where the flight ends if nothing more is burned and nobody moves.
pub fn coast(board: Board) -> Board {
  var coasted = board.after_drift()
  while coasted.ending() is none { coasted = coasted.after_drift() }
  coasted
}

// A wedding from its own height, and from every lower one that's allowed.
pub fn starts_of(wedding: Wedding) -> List<Flight> {
  List
    .filled_by(wedding.height, i => wedding.height - i)
    .filter_map(height => Flight.from_height(wedding, height))
}

// Every state that the page can be in from here on, whichever cards are burned.
pub fn every_moment(start: Flight) -> List<Flight> {
  var moments = List<Flight>(), waiting: List<Flight> = [start]
  while waiting.pop() is some(moment) {
    for card in 1..=biggest_card {
      if not moment.can_burn(card) { continue }
      var next = copy moment
      if next.burn(card) { waiting.push(next) }
    }

    if moment.phase != :resting {
      var next = copy moment
      next.advance()
      waiting.push(next)
    }

    moments.push(moment)
  }

  moments
}

// What the photographer is saying.
pub fn patter(tab: BrowserTab) -> Text { tab.texts(css(".patter")).join("") }
