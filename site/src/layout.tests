// What can be seen and reached in each size of window. site/layout.css lists the layouts.
import test_tabs { BoundingBox, BrowserTab, css, open_tab, wait }
import ./helpers {
  every_moment, fly, fly_by_keys, held, one_turn, open_touch_tab, place_of, starts_of, status,
  turn_and_coasting,
}
import ./season { Wedding }

with test_tabs

const windows = [
  // A desktop, a small laptop and a tablet.
  (1280, 800),
  (1366, 660),
  (800, 1000),

  // Three phones, and two on their sides.
  (390, 844),
  (390, 800),
  (320, 570),
  (800, 360),
  (568, 320),
]

// The board scrolls in a window this small, so it isn't one of `windows`. A dialog still has to
// fit.
const smallest_window = (320, 220)

// What a window shows when it's scrolled down to `top`.
fn screen(width: Int, height: Int, top: F64 = 0.0) -> BoundingBox {
  BoundingBox { x: 0.0, y: top, width: F64(width), height: F64(height) }
}

fn is_inside(inner: BoundingBox, outer: BoundingBox) -> Bool {
  outer.x <= inner.x
    and outer.y <= inner.y
    and inner.x + inner.width <= outer.x + outer.width
    and inner.y + inner.height <= outer.y + outer.height
}

// The whole board.

test "each layout gives the picture its width, and puts the cards and the status line in place" {
  set_time_limit(120s)
  tab = open_tab("/?wedding=1")
  for (width, height, picture_width, cards_are) in [
    (1920, 1080, 1418.0, CardsAre.under_status),
    (1280, 800, 988.0, :under_status),
    (1366, 660, 726.0, :under_status),
    (800, 1000, 720.0, :under_status),
    (390, 800, 387.0, :under_status),
    (800, 360, 492.0, :beside),
    (548, 320, 260.0, :beside),
    (547, 320, 320.0, :over_status),
  ] {
    tab.resize(width, height)
    (picture, cards) = (tab.bounding_box(css(".scene")), tab.bounding_box(css(".hand")))
    said = tab.bounding_box(css(".ledge p"))
    expect (picture.width - picture_width).abs() <= 1.0
    expect match cards_are {
      :under_status => is_above(picture, said) and is_above(said, cards)
      :over_status => is_above(picture, cards) and is_above(cards, said)
      :beside => picture.x + picture.width <= cards.x and not is_above(picture, cards)
    }
  }
}

type CardsAre = under_status | over_status | beside

fn is_above(upper: BoundingBox, lower: BoundingBox) -> Bool { upper.y + upper.height <= lower.y }

test "the highest heat and both players' cards fit on the screen together, in any window" {
  set_time_limit(120s)
  tab = open_with_or_without_touch("/?wedding=22")
  fly(tab, [4, 5, 6])
  tab.hover(css("h1"))
  tab.tap("Burn 6")
  check_fit(tab, "4 5 6", 12)
}

// This hand has just four piles, which makes them as tall as they get.
test "so does the longest preview, with the card that it would drop" {
  set_time_limit(120s)
  tab = open_with_or_without_touch("/?wedding=31")
  fly(tab, [6, 6, 2])
  tab.hover(css("h1"))
  tab.tap("Burn 5")
  expect status(tab)
    == "Burn 5: too late to lift you. You'd hit the marquee on 5. "
      + "The photographer drops the 6 and gets no move this turn."
  check_fit(tab, "6 2", 10)
}

fn open_with_or_without_touch(address: Str) -> BrowserTab {
  if each(true, false) { open_touch_tab(address) } else { open_tab(address) }
}

// The sizes begin at a small phone's, either way up, and lie on both sides of each media query.
fn check_fit(tab: BrowserTab, held_cards: Str, box_count: Int) {
  var misfits = List<(Int, Int)>(), spills = List<(Int, Int)>()
  for width in [320, 390, 480, 568, 667, 735, 736, 844, 1366] {
    for height in [320, 360, 430, 543, 544, 568, 660, 736, 1000] {
      if max(width, height) < 568 { continue }
      tab.resize(width, height)
      boxes = tab.bounding_boxes(css(".heat, .ledge p, .burner, .again, .held"))
      expect held(tab) == held_cards and boxes.size == box_count

      // The page may be scrolled, as long as one position shows everything.
      top = boxes.min_by(it => it.y)?.y else panic("there are boxes")
      in_view = screen(width, height, top: top)
      if not boxes.all(it => is_inside(it, in_view)) { misfits.push((width, height)) }

      (said, room) = (tab.bounding_box(css(".ledge p span")), tab.bounding_box(css(".ledge p")))
      if not is_inside(said, room) { spills.push((width, height)) }
    }
  }

  expect (misfits, spills) == ([], [])
}

// Between them, these show everything that's written on the board, each at its most crowded.
test "in any window, the picture is 260 wide, and no words cover others or lie out of reach" {
  set_time_limit(120s)
  (link, cards, previewed) = each(
    ("7&height=6", List<Int>()[..], 0),
    ("39&height=6", List<Int>()[..], 0),
    ("39&height=7", List<Int>()[..], 6),
    ("1", [5][..], 2),
    ("31", [6, 6, 2][..], 5),
    ("47&height=5", [5, 2, 2][..], 0),
    ("31", [5, 2, 6][..], 0),
  )

  tab = open_touch_tab("/?wedding={link}")
  tab.set_reduced_motion(true)
  fly_by_keys(tab, cards)
  if previewed > 0 { tab.tap("Burn {previewed}") }
  var faults = List<Text>()
  for width in [320, 360, 455, 547, 548, 600, 735, 736, 1366] {
    for height in [220, 256, 340, 400, 543, 544, 800] {
      tab.resize(width, height)
      if fault_in(tab, width) is some(fault) { faults.push("{width} by {height}: {fault}") }
    }
  }

  expect faults == []
}

const prose = "h1, header button, .premise, .began, .refused, .new-rules p, .snapshot, "
  + ".ledge span, .ledge button, .duel p, .duel small, .duel h2, .duel b, .again, .verdict button"

fn fault_in(tab: BrowserTab, width: Int) -> Text? {
  if tab.bounding_box(css(".scene")).width < 260.0 { return "the picture is too small" }
  if tab.overflows_horizontally(css("html")) { return "it scrolls sideways" }

  // The box of a chalked word has room above and below its letters.
  chalked = tab.bounding_boxes(css(".scene text"))
    .map(it => BoundingBox { ..it, y: it.y + it.height * 0.2, height: it.height * 0.6 })
  boxes = tab.bounding_boxes(css(prose)) + chalked
  top = tab.bounding_box(css("main")).y
  for i, box in boxes {
    // The page scrolls down to whatever is below, but not up or sideways.
    is_in_reach = box.y >= top and box.x >= 0.0 and box.x + box.width <= F64(width)
    if not is_in_reach { return "the words at {box.x}, {box.y} are out of reach" }
    if boxes[..i].any(it => it.overlaps(box)) {
      return "the words at {box.x}, {box.y} cover others"
    }
  }

  none
}

// The picture.

test "in a small, wide window, the picture is big enough to read the heat" {
  tab = open_tab("/?wedding=1")
  tab.resize(360, 340)
  fly(tab, [4])
  expect tab.bounding_box(css(".scene")).width >= 260.0
  expect tab.texts(css(".amount")) == ["+4"] and place_of(tab, "#heat-1").0 == 3
  expect tab.bounding_box(css(".amount")).height >= 14.0
}

// A new deal that flies higher needs more sky, and a case in the next test.
test "no heat is drawn above height 10, and just three weddings get there" {
  set_time_limit(120s)
  start = each(starts_of(each(Wedding.all)))
  lifts = every_moment(start).flat_map(it => it.position.board.balloon.lifts())
  expect lifts.all(it => it.height <= 10)
  expect lifts.any(it => it.height == 10)
    == [(12, 8), (18, 8), (22, 9)].has((start.wedding.number(), start.start_height))
}

test "at the greatest height, the heat and the balloon can be seen in every window" {
  set_time_limit(120s)
  (wedding, cards) = each((12, [5, 5, 6]), (18, [5, 5, 6]), (22, [4, 5, 6]))
  tab = open_tab("/?wedding={wedding}")
  fly(tab, cards)
  tab.hover(css("h1"))
  tab.press("6")
  expect place_of(tab, "#heat-1") == (5, 8) and place_of(tab, "#heat-2") == (6, 10)
  check_in_view(tab, ["+6", "+6"])
  wait(one_turn)
  tab.press("3")
  expect place_of(tab, "#heat-1") == (6, 10) and place_of(tab, "#heat-2") == (7, 9)
  check_in_view(tab, ["+6", "+3"])
  wait(one_turn)
  expect place_of(tab, "#balloon") == (6, 10)
  check_in_view(tab, ["+3"])
}

test "heat that's due near the ground isn't lost among the party, in any window" {
  set_time_limit(120s)
  tab = open_tab("/")
  tab.press("2")
  expect place_of(tab, "#heat-2").0 == place_of(tab, "#marquee").0
  check_in_view(tab, ["+2"])
}

fn check_in_view(tab: BrowserTab, amounts: List<Text>) {
  for (width, height) in windows {
    tab.resize(width, height)
    expect tab.texts(css(".heat .amount")) == amounts

    in_view = screen(width, height)
    picture = tab.bounding_box(css(".scene"))
    for drawing in tab.bounding_boxes(css(".heat, #balloon")) {
      expect is_inside(drawing, picture) and is_inside(drawing, in_view)
    }

    figures = tab.bounding_boxes(css("#balloon, #marquee, #couple, #band, #cake"))
    for amount in tab.bounding_boxes(css(".heat .amount")) {
      expect amount.height >= 14.0 and not figures.any(it => it.overlaps(amount))
    }
  }
}

test "on a phone that's on its side, the heat is still in view when a card is tapped" {
  tab = open_touch_tab("/")
  tab.resize(800, 360)
  tab.tap("Burn 6")
  in_view = screen(800, 360)
  expect is_inside(tab.bounding_box(css(".heat")), in_view)
}

test "late heat is struck out in every window, and other heat isn't" {
  set_time_limit(120s)
  tab = open_tab("/")
  fly(tab, [3])
  tab.focus("Burn 6")
  for (width, height) in windows {
    tab.resize(width, height)
    expect tab.count(css(".heat")) == 2 and tab.count(css(".strike")) == 1
    (strike, amount) = (tab.bounding_box(css(".strike")), tab.bounding_box(css("#heat-2 .amount")))
    expect strike.overlaps(amount) and strike.width >= amount.width
  }
}

// A phone leaves out the picture's other captions.
test "the name of what's in the way can be read in every window" {
  set_time_limit(120s)
  tab = open_tab("/")
  tab.focus("Burn 3")
  for (width, height) in windows {
    tab.resize(width, height)
    name = tab.bounding_box(css("#obstacle text"))
    expect name.height >= 10.0 and is_inside(name, tab.bounding_box(css(".scene")))
    expect not tab.bounding_boxes(css(".heat, .step text")).any(it => it.overlaps(name))
  }
}

test "on a phone too, the cross warns as soon as someone is moved onto it" {
  tab = open_tab("/?wedding=31")
  tab.resize(390, 800)
  tab.click("Burn 5")
  expect place_of(tab, "#landing") == (4, 0) and tab.count(css("#landing .sign")) == 0
  wait(800ms)
  expect place_of(tab, "#cake") == (4, 0) and tab.bounding_box(css("#landing .sign")).width > 20.0
}

// The words in the sky.

test "in a small, wide window, the second season's rules leave the heading and the height clear" {
  tab = open_tab("/?wedding=39&height=6")
  for (width, height) in [(412, 400), (455, 220), (320, 256)] {
    tab.resize(width, height)
    rules = tab.bounding_box(css(".new-rules"))
    expect rules.y >= 0.0 and tab.bounding_box(css(".scene")).width >= 260.0
    expect not tab.bounding_boxes(css("h1, #open-list, .began")).any(it => it.overlaps(rules))
  }
}

test "the second season's rules hide nothing of the highest first preview, in any window" {
  set_time_limit(120s)
  tab = open_tab("/?wedding=39")
  tab.focus("Burn 6")
  expect place_of(tab, "#heat-2") == (3, 7)
  for (width, height) in windows {
    tab.resize(width, height)
    notice = tab.bounding_box(css(".new-rules"))
    expect is_inside(notice, tab.bounding_box(css(".scene")))
    expect not tab.bounding_boxes(css(".heat, .step, #balloon, #marquee"))
      .any(it => it.overlaps(notice))
  }
}

test "a lower start's height is in the picture, and covers nothing, in any window" {
  set_time_limit(120s)
  (wedding, height, cards) = each(
    (42, 8, List<Int>()[..]),
    (22, 8, [6, 6, 5][..]),
    (47, 5, [5, 2, 2][..]),
    (1, 7, [6, 6, 5, 4, 3, 2, 2][..]),
  )

  tab = open_tab("/?wedding={wedding}&height={height}")
  tab.set_reduced_motion(true)
  fly(tab, cards)
  wait(turn_and_coasting)
  for (width, depth) in windows {
    tab.resize(width, depth)
    label = tab.bounding_box(css(".began"))
    expect is_inside(label, tab.bounding_box(css(".stage"))) and label.height >= 12.0
    expect not tab.bounding_boxes(css(".heat, .step, #balloon, .new-rules, .premise, .snapshot"))
      .any(it => it.overlaps(label))
  }
}

// The cards, the verdict and the list of weddings.

test "the page fits narrow screens, and a preview doesn't move the cards" {
  tab = open_tab("/")
  tab.resize(each(340, 800), 700)
  before = tab.bounding_box("Burn 2")
  tab.hover("Burn 6")
  expect tab.bounding_box("Burn 2") == before and not tab.overflows_horizontally(css("html"))
}

test "the cards are in view on a small laptop" {
  tab = open_tab("/")
  tab.resize(1366, 660)
  card = tab.bounding_box("Burn 2")
  expect card.y + card.height < 660.0
}

test "even with all seven, each of the photographer's cards can be read in every window" {
  set_time_limit(120s)
  tab = open_tab("/?wedding=9")
  fly(tab, [5, 6, 3, 2, 2, 3])
  tab.hover(css("h1"))
  tab.press("6")
  wait(520ms)
  for (width, height) in windows {
    tab.resize(width, height)
    expect held(tab) == "5 6 3 2 2 3 6"
    (cards, numbers) = (tab.bounding_boxes(css(".held")), tab.bounding_boxes(css(".held b")))
    expect cards[0].x >= 0.0 and cards[6].x + cards[6].width <= F64(width)
    for i in 1..7 { expect not cards[i].overlaps(numbers[i - 1]) }
  }
}

test "the three buttons after a landing fit every window, and one tap flies lower" {
  set_time_limit(120s)
  tab = open_touch_tab("/?wedding=1&height=7")
  fly_by_keys(tab, [5, 2, 4, 2, 3])
  for (width, height) in windows {
    tab.resize(width, height)
    buttons = tab.bounding_boxes(css(".verdict button"))
    top = tab.bounding_box(css(".stage")).y
    in_view = screen(width, height, top: top)
    expect buttons.size == 3 and buttons.all(it => is_inside(it, in_view))
    expect buttons[1].y == buttons[2].y and not tab.overflows_horizontally(css("html"))
  }

  tab.tap("Fly it lower")
  expect status(tab) == "Space 1, height 6."
}

test "the list opens with the current wedding in view, and Close too" {
  set_time_limit(120s)
  (number, lower) = each((1, ""), (28, ""), (47, ""), (47, "&height=5"), (50, ""))
  tab = open_tab("/?wedding={number}{lower}")
  tab.set_reduced_motion(true)
  for (width, height) in windows[..] + [smallest_window] {
    tab.resize(width, height)
    tab.click(css("#open-list"))
    in_view = screen(width, height)
    (slate, top) = (tab.bounding_box(css("dialog")), tab.bounding_box(css("dialog .top")))
    current = tab.bounding_box(css("#wedding-{number}"))
    expect is_inside(slate, in_view) and is_inside(current, slate)
    expect is_inside(tab.bounding_box("Close"), slate) and not top.overlaps(current)
    expect tab.is_focused(css("#wedding-{number}"))
    tab.click("Close")
  }
}
