import test_tabs { BoundingBox, BrowserTab, css, open_blank_tab, open_tab, wait }
import ./helpers {
  fly, fly_by_keys, held, is_inside, one_turn, open_touch_tab, place_of, screen, status,
  turn_and_coasting,
}

with test_tabs

test "the first wedding is drawn as it was dealt" {
  tab = open_tab("/")
  expect tab.texts(css("h1")) == ["Anywhere but the Cake"]
  expect ["#balloon", "#band", "#marquee", "#couple", "#cake"].map(it => place_of(tab, it))
    == [(1, 8), (2, 0), (3, 0), (5, 0), (9, 0)]
  expect tab.texts(css(".burner")) == ["2", "3", "4", "5", "6"]
  expect tab.texts(css(".burner.pair")) == ["2", "6"]
}

test "a burned card goes to the photographer, who spends it on the cake" {
  tab = open_tab("/")
  fly(tab, [4])
  expect held(tab) == "4" and place_of(tab, "#balloon") == (2, 4)
  tab.click("Burn 3")
  expect held(tab) == "4 3"
  wait(one_turn)
  expect held(tab) == "4" and place_of(tab, "#cake") == (6, 0)
  expect tab.is_visible("“Wheel the cake 3 spaces. Gently!”")
  expect tab.texts(css(".burner.gone")) == ["3", "4"]
}

test "a careful pilot skims the icing and lands" {
  tab = open_tab("/")
  fly(tab, [4, 3, 5, 2])
  expect tab.count(css(".trembling")) == 0
  fly(tab, [2])
  expect status(tab) == "Space 6, height 2. A finger's width above the icing!"
  expect tab.count(css(".trembling")) == 1
  fly(tab, [6])
  expect status(tab) == "Empty grass. You win!"
}

test "a double click burns only one of a pair" {
  tab = open_tab("/")
  tab.double_click("Burn 6")
  wait(10s)
  expect held(tab) == "6" and status(tab) == "Space 2, height 4."
}

test "with no fuel left, the balloon coasts down by itself" {
  tab = open_tab("/")
  fly(tab, [4, 2, 5, 2, 6, 6, 3])
  wait(turn_and_coasting)
  expect status(tab) == "Empty grass. You win!"
}

test "in the second season the band runs past the couple, and coasting drops nothing" {
  tab = open_tab("/?wedding=32")
  fly(tab, [3])
  expect place_of(tab, "#band") == (6, 0) and place_of(tab, "#couple") == (8, 0)
  fly(tab, [5, 6, 2, 2])
  tab.click("Hint")
  expect held(tab) == "2 2" and tab.texts(css(".hinted")) == ["5"]
  fly(tab, [5])
  expect place_of(tab, "#cake") == (3, 0)
  fly(tab, [6])
  expect place_of(tab, "#cake") == (9, 0) and held(tab) == "5"
  wait(turn_and_coasting)
  expect status(tab) == "Empty grass. You win!" and place_of(tab, "#aftermath") == (10, 0)
  expect held(tab) == "5"
}

test "undo takes back the card, the drift and the photographer's move" {
  tab = open_tab("/")
  expect tab.is_disabled("Undo")
  fly(tab, [4, 3])
  tab.click("Undo")
  expect status(tab) == "Space 2, height 4." and held(tab) == "4"
  expect place_of(tab, "#cake") == (9, 0) and tab.texts(css(".burner.gone")) == ["4"]
}

test "a turn that's interrupted at any stage leaves nothing behind" {
  tab = open_tab("/")
  tab.click("Burn 2")
  wait(each(100ms, 800ms, 1600ms))
  tab.click(each("Undo", "Restart"))
  wait(turn_and_coasting)
  expect status(tab) == "Space 1, height 8." and held(tab) == ""
  fly(tab, [4])
  expect status(tab) == "Space 2, height 4."
}

test "undo goes back past any coasting, to the last card" {
  tab = open_tab("/")
  fly(tab, [4, 2, 5, 2, 6, 6, 3])
  wait(turn_and_coasting)
  tab.click("Undo")
  expect status(tab) == "Space 7, height 3." and tab.texts(css(".burner:not(.gone)")) == ["3"]
}

test "a hint points to a safe card for one turn, and admits it when there's none" {
  tab = open_tab("/")
  tab.click("Hint")
  expect status(tab) == "Burn the 4, and you can still land whatever the photographer does."
  expect tab.texts(css(".hinted")) == ["4"]
  fly(tab, [3])
  expect status(tab) == "Space 2, height 4."
  tab.click("Hint")
  expect status(tab) == "No card is sure to work from here. Undo, or hope for a slip."
  expect tab.count(css(".hinted")) == 0
}

test "random clicking breaks nothing" {
  set_time_limit(120s)
  open_tab("/").run_random_steps(150)
}

test "the highest heat and both players' cards fit on the screen together, in any window" {
  set_time_limit(120s)
  tab = open_with_or_without_touch("/?wedding=22")
  fly(tab, [4, 5, 6])
  tab.hover(css("h1"))
  tab.tap("Burn 6")
  check_fit(tab, "4 5 6", 12)
}

// This hand has just four piles, which makes them as tall as they get.
test "so does the longest preview, with the card that it would drop" {
  set_time_limit(120s)
  tab = open_with_or_without_touch("/?wedding=31")
  fly(tab, [6, 6, 2])
  tab.hover(css("h1"))
  tab.tap("Burn 5")
  expect status(tab)
    == "Burn 5: too late to lift you. You'd hit the marquee on 5. "
      + "The photographer drops the 6 and gets no move this turn."
  check_fit(tab, "6 2", 10)
}

test "in a small, wide window, the picture is big enough to read the heat" {
  tab = open_tab("/?wedding=1")
  tab.resize(360, 340)
  fly(tab, [4])
  expect tab.bounding_box(css(".scene")).width >= 260.0
  expect tab.texts(css(".amount")) == ["+4"] and place_of(tab, "#heat-1").0 == 3
  expect tab.bounding_box(css(".amount")).height >= 14.0
}

test "in a small, wide window, the second season's rules leave the heading and the height clear" {
  tab = open_tab("/?wedding=39&height=6")
  for (width, height) in [(412, 400), (455, 220), (320, 256)] {
    tab.resize(width, height)
    rules = tab.bounding_box(css(".new-rules"))
    expect rules.y >= 0.0 and tab.bounding_box(css(".scene")).width >= 260.0
    expect not tab.bounding_boxes(css("h1, #diary, .began")).any(it => it.overlaps(rules))
  }
}

// Between them, these show everything that's written on the board, each at its most crowded.
test "in any window, the picture is 260 wide, and no words cover others or lie out of reach" {
  set_time_limit(120s)
  (link, cards, previewed) = each(
    ("7&height=6", List<Int>()[..], 0),
    ("39&height=6", List<Int>()[..], 0),
    ("39&height=7", List<Int>()[..], 6),
    ("1", [5][..], 2),
    ("31", [6, 6, 2][..], 5),
    ("47&height=5", [5, 2, 2][..], 0),
    ("31", [5, 2, 6][..], 0),
  )

  tab = open_touch_tab("/?wedding={link}")
  tab.set_reduced_motion(true)
  fly_by_keys(tab, cards)
  if previewed > 0 { tab.tap("Burn {previewed}") }
  var faults = List<Text>()
  for width in [320, 360, 455, 547, 548, 600, 735, 736, 1366] {
    for height in [220, 256, 340, 400, 543, 544, 800] {
      tab.resize(width, height)
      if fault_in(tab, width) is some(fault) { faults.push("{width} by {height}: {fault}") }
    }
  }

  expect faults == []
}

const prose = "h1, header button, .premise, .began, .refused, .new-rules p, .snapshot, "
  + ".ledge span, .ledge button, .duel p, .duel small, .duel h2, .duel b, .again, .verdict button"

fn fault_in(tab: BrowserTab, width: Int) -> Text? {
  if tab.bounding_box(css(".scene")).width < 260.0 { return "the picture is too small" }
  if tab.overflows_horizontally(css("html")) { return "it scrolls sideways" }

  // The box of a chalked word has room above and below its letters.
  chalked = tab.bounding_boxes(css(".scene text"))
    .map(it => BoundingBox { ..it, y: it.y + it.height * 0.2, height: it.height * 0.6 })
  boxes = tab.bounding_boxes(css(prose)) + chalked
  top = tab.bounding_box(css("main")).y
  for i, box in boxes {
    // The page scrolls down to whatever is below, but not up or sideways.
    is_in_reach = box.y >= top and box.x >= 0.0 and box.x + box.width <= F64(width)
    if not is_in_reach { return "the words at {box.x}, {box.y} are out of reach" }
    if boxes[..i].any(it => it.overlaps(box)) {
      return "the words at {box.x}, {box.y} cover others"
    }
  }

  none
}

// The sizes begin at a small phone's, either way up, and lie on both sides of each media query.
fn check_fit(tab: BrowserTab, held_cards: Str, box_count: Int) {
  var misfits = List<(Int, Int)>(), spills = List<(Int, Int)>()
  for width in [320, 390, 480, 568, 667, 735, 736, 844, 1366] {
    for height in [320, 360, 430, 543, 544, 568, 660, 736, 1000] {
      if max(width, height) < 568 { continue }
      tab.resize(width, height)
      boxes = tab.bounding_boxes(css(".heat, .ledge p, .burner, .again, .held"))
      expect held(tab) == held_cards and boxes.size == box_count

      // The page may be scrolled, as long as one position shows everything.
      top = boxes.min_by(it => it.y)?.y else panic("there are boxes")
      in_view = screen(width, height, top: top)
      if not boxes.all(it => is_inside(it, in_view)) { misfits.push((width, height)) }

      (said, room) = (tab.bounding_box(css(".ledge p span")), tab.bounding_box(css(".ledge p")))
      if not is_inside(said, room) { spills.push((width, height)) }
    }
  }

  expect (misfits, spills) == ([], [])
}

fn open_with_or_without_touch(address: Str) -> BrowserTab {
  if each(true, false) { open_touch_tab(address) } else { open_tab(address) }
}
