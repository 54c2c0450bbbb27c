// These take the same steps on the page and on a Flight, whose rules are proved, and read the
// page back after each one.
import test_tabs { BrowserTab, css, open_blank_tab, wait }
import rules/game { Board }
import ./helpers { began, coast, starts_of, turn_and_coasting }

with test_tabs

// A pick is a card by its place in the hand, so that it's always one that's held.
type Step =
  | press(Card)
  | pick(u8)
  | point_at(u8)
  | end_phase
  | end_turn
  | undo
  | restart
  | lower
  | choose(Wedding)
  | choose_current

// The sound is off, since that would take the tests to Chromium.
fn open_quietly(opening: Flight) -> BrowserTab {
  tab = open_blank_tab()
  tab.store(:local, "sound", "false")
  tab.visit(address_for(opening))
  tab
}

fn address_for(model: Flight) -> Text {
  own = "/?wedding={model.wedding.number()}"
  if model.start_height == model.wedding.height { own } else { "{own}&height={model.start_height}" }
}

fn pick_start(opening: Wedding, place: u8) -> Flight {
  starts = starts_of(opening)
  starts[Int(place) % starts.size]
}

fn take_step(tab: BrowserTab, edit model: Flight, step: Step) {
  hand = copy model.position.hand
  match step {
    :press(card) => {
      tab.press("{card}")
      _ = model.burn(card)
    }
    :pick(place) => if not hand.is_empty() {
      take_step(tab, edit model, :press(hand[Int(place) % hand.size]))
    }
    :point_at(place) => if model.ending() is none and not hand.is_empty() {
      card = hand[Int(place) % hand.size]
      tab.hover("Burn {card}")
      shown = if model.is_choosing() { model.position.after_burn(card) } else { model.position }
      check_forecast(tab, shown.board)
      check_cards(tab, model)
      held = model.position.board.held
      is_dropping = model.is_choosing() and shown.board.held.size == held.size
      marked: List<Text> = if is_dropping { ["{held[0]}"] } else { [] }
      expect tab.texts(css(".dropping")) == marked
      expect tab.texts(css(".threat"))
        == if model.is_choosing() { shown.board.moves().map(it => "{it.card}") } else { [] }
      tab.hover(css("h1"))
    }
    :end_phase => {
      // At rest, this is long enough for an abandoned turn to show itself.
      wait(if model.phase == :resting { turn_and_coasting } else { length_of(model.phase) })
      model.advance()
    }
    :end_turn => while model.phase != :resting { take_step(tab, edit model, :end_phase) }
    :undo => {
      tab.press("u")
      _ = model.undo()
    }
    :restart => {
      tab.press("r")
      model = Flight.from_height(model.wedding, model.start_height) else panic("it began there")
    }
    :lower => {
      tab.press("l")
      if model.one_lower() is some(next) { model = next }
    }
    :choose(next) => {
      tab.click(css("#open-list"))
      tab.click(css("#wedding-{next.number()}"))
      _ = model.start(next)
    }
    :choose_current => take_step(tab, edit model, :choose(model.wedding))
  }

  check_page(tab, model)
}

fn check_page(tab: BrowserTab, model: Flight) {
  (balloon, lawn) = (model.position.board.balloon, model.position.board.lawn)
  description = tab.attribute(css(".scene"), "aria-label") else panic("it has a description")
  expect description.contains(
    "couple on {lawn.couple}, the band on {lawn.band} and the cake on {lawn.cake}."
  )
  expect tab.is_visible(css(".verdict")) == (model.ending() is not none)
  expect tab.is_visible("Fly it lower") == (model.one_lower() is not none)
  expect tab.address() == address_for(model)
  is_own = model.start_height == model.wedding.height
  expect began(tab) == if is_own { "" } else { "Began from height {model.start_height}" }
  check_cards(tab, model)
  if model.ending() is none {
    expect description.starts_with("Space {balloon.space}, height {balloon.height}.")
    check_forecast(tab, model.position.board)
  }
}

fn check_cards(tab: BrowserTab, model: Flight) {
  expect tab.texts(css(".held")) == model.position.board.held.map(it => "{it}")
  if model.ending() is none {
    in_hand = tab.texts(css(".burner:not(.gone) b")) + tab.texts(css(".burner.pair b"))
    expect in_hand.sorted() == model.position.hand.map(it => "{it}").sorted()
  }
}

fn check_forecast(tab: BrowserTab, shown: Board) {
  (balloon, end) = (shown.balloon, coast(shown))
  for (turns, heat) in [(1, balloon.heat_next_turn), (2, balloon.heat_in_two_turns)] {
    is_late = balloon.space + turns > end.balloon.space
    due: Text = if is_late { "too late" } else if turns == 1 { "next turn" } else { "in 2 turns" }
    labels: List<Text> = if heat == 0 { [] } else { ["+{heat}", due] }
    expect tab.texts(css("#heat-{turns} text")) == labels
  }

  aloft = balloon.path().filter(it => not it.is_down())
  expect tab.texts(css(".step")) == aloft.map(it => "{it.height}")

  // The first thing that the picture names is the one that would end the flight.
  met = end.ending() else panic("it coasted to the end")
  named = tab.texts(css("#obstacle, #landing"))
  if met == :grass {
    expect named == ["landing"]
  } else {
    expect named[0] == "{met.name}!" and not named.has("landing")
    expect named.size == if end.balloon.space < balloon.landing() { 2 } else { 1 }
  }
}

fn play_turns(tab: BrowserTab, edit model: Flight, cards: [Card]) {
  for card in cards {
    take_step(tab, edit model, :press(card))
    take_step(tab, edit model, :end_turn)
  }
}

test "the cards and the heat are all shown after any steps" (
  opening: Wedding,
  start: u8,
  steps: [Step; 20],
) {
  set_time_limit(120s)
  var model = pick_start(opening, start)
  tab = open_quietly(model)
  for step in steps { take_step(tab, edit model, step) }
}

// Steps that are drawn at random seldom get far down the lawn.
test "the cards and the heat are all shown through any flight" (
  opening: Wedding,
  start: u8,
  picks: [u8; 7],
) {
  set_time_limit(120s)
  var model = pick_start(opening, start)
  tab = open_quietly(model)
  for place in picks {
    for step in [Step.point_at(place), :pick(place), :end_turn] { take_step(tab, edit model, step) }
  }

  expect model.ending() is not none
  take_step(tab, edit model, :lower)
}

test "coasting can be interrupted in any phase, and play goes on from there" {
  set_time_limit(120s)
  var model = Flight(:ada)
  tab = open_quietly(model)
  play_turns(tab, edit model, [4, 2, 5, 2, 6, 6])
  take_step(tab, edit model, :press(3))
  while model.phase != :resting and each(true, false) { take_step(tab, edit model, :end_phase) }
  for step in [
    each(Step.undo, :restart, :choose(:lena), :choose_current),
    :pick(0),
    :end_turn,
    :end_phase,
  ] {
    take_step(tab, edit model, step)
  }
}
