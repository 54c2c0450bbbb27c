import test_tabs { css, open_tab, wait }
import ./helpers {
  fly, held, one_turn, open_touch_tab, patter, place_of, status, turn_and_coasting,
}

with test_tabs

test "pointing at a card shows what it would do, without burning it" {
  tab = open_tab("/")
  fly(tab, [5])
  tab.hover("Burn 2")
  expect status(tab) == "Burn 2: height 3 at space 4. The photographer gets 2 possible moves."
  expect tab.texts(css(".threat")) == ["2", "2"] and held(tab) == "5"

  tab.hover("Burn 3")
  expect tab.texts(css(".step")) == ["5", "4"] and place_of(tab, "#landing") == (5, 0)

  // The one arrow runs from the cake on 9 to the near edge of 6.
  expect tab.attribute(css(".threat > path:first-child"), "d")
    == "M900 530 C900 568 646 568 616 530"

  tab.hover(css("h1"))
  expect status(tab) == "Space 2, height 4." and tab.count(css(".threat")) == 0
}

test "a spent card has no preview" {
  tab = open_tab("/")
  fly(tab, [5])
  tab.hover("Burn 4")
  tab.hover("Burn 5")
  expect status(tab) == "Space 2, height 4."
}

test "a finger's first tap previews a card, and its second burns it" {
  tab = open_touch_tab("/")
  tab.tap("Burn 5")
  tab.tap("Burn 6")
  expect held(tab) == "" and tab.is_visible("tap again")
  expect status(tab) == "Burn 6: height 6 at space 3. The photographer gets no move this turn."
  tab.tap("Burn 6")
  wait(one_turn)
  expect held(tab) == "6"

  // The other 6 needs two taps of its own.
  tab.tap("Burn 6")
  expect held(tab) == "6"
}

// A test's tab has no stylus to tap with.
test "a stylus taps twice as a finger does, and only a mouse burns with one click" {
  expect not can_hover(PointerEvent { pen: true })
  expect not can_hover(PointerEvent { touch: true })
  expect can_hover(PointerEvent {})
}

test "the preview says when a card's heat would come too late" {
  tab = open_tab("/")
  fly(tab, [4, 3, 5, 2, 2])
  tab.hover("Burn 6")
  expect status(tab) == "Burn 6: too late to lift you. The photographer gets no move this turn."
}

test "a preview marks and names the card that would drop, and an undo puts it back in order" {
  tab = open_tab("/?wedding=31")
  fly(tab, [6, 4])
  expect held(tab) == "6 4" and tab.is_visible("Oldest first") and tab.count(css(".dropping")) == 0
  tab.hover("Burn 5")
  expect tab.texts(css(".dropping")) == ["6"] and held(tab) == "6 4"
  expect status(tab)
    == "Burn 5: height 4 at space 5. The photographer drops the 6 and gets no move this turn."
  fly(tab, [5])
  expect held(tab) == "4 5" and tab.count(css(".dropping")) == 0
  tab.click("Undo")
  expect held(tab) == "6 4"
}

test "a finger's first tap previews the drop, and so does the focus" {
  tab = open_touch_tab("/?wedding=31")
  fly(tab, [6, 4])
  if each(true, false) { tab.tap("Burn 5") } else { tab.focus("Burn 5") }
  expect tab.texts(css(".dropping")) == ["6"] and status(tab).contains("drops the 6")
}

test "only the older of two equal cards is marked" {
  tab = open_tab("/?wedding=32")
  fly(tab, [3, 5, 6, 2, 2])
  tab.hover("Burn 6")
  expect tab.texts(css(".dropping")) == ["2"] and tab.texts(css(".dropping + .held")) == ["2"]
  expect place_of(tab, "#landing") == (9, 0) and tab.texts(css(".threat")) == ["6"]
}

test "in the first season, nothing is dropped" {
  tab = open_tab("/")
  fly(tab, [4, 6, 3, 6, 2, 5])
  tab.hover("Burn 2")
  expect status(tab).contains("The photographer gets") and tab.count(css(".dropping, .order")) == 0
  fly(tab, [2])
  wait(turn_and_coasting)
  expect status(tab) == "Empty grass. You win!" and place_of(tab, "#aftermath") == (10, 0)
  expect held(tab) == "4 6 6 5"
}

test "a preview says what the next two drifts would hit" {
  tab = open_tab("/")
  tab.hover("Burn 2")
  expect status(tab)
    == "Burn 2: height 2 at space 3. You'd hit the marquee on 3. "
      + "The photographer gets 2 possible moves."
}

test "wedding 31's trap is drawn, and read out for someone who can't see it" {
  tab = open_tab("/?wedding=31")
  tab.press("h")
  expect tab.texts(css(".hinted")) == ["6"]
  tab.focus("Burn 5")
  expect place_of(tab, "#landing") == (4, 0) and tab.texts(css(".threat")) == ["5"]
  expect tab.attribute(css(".threat > path:first-child"), "d")
    == "M900 530 C900 580 446 580 416 530"
  expect tab.texts(css("#unseen"))
    == ["The cross would be on 4. A 5 could move the cake from 9 to 4."]
}

test "a preview leaves out the moves of the card that would drop" {
  tab = open_tab("/?wedding=34")
  fly(tab, [4, 5])
  tab.hover("Burn 3")
  expect tab.texts(css(".dropping")) == ["4"] and tab.texts(css(".threat")) == ["3"]

  // The 4 would have taken the couple from 2 to 6.
  expect place_of(tab, "#couple") == (2, 0)
  expect tab.texts(css("#unseen"))
    == ["The cross would be on 6. A 3 could move the cake from 9 to 6."]
}

test "the photographer greets the balloon, and has something to say after each turn" {
  tab = open_tab("/?wedding=1")
  expect patter(tab) == "“A balloon! Oh, I must have it in the picture.”"
  for (card, said) in [
    (4, "Lovely. I'll hang on to that."),
    (6, "Keep smiling, everyone!"),
    (3, "Nobody move. Not yet…"),
    (6, "Happy couple! 3 spaces this way, please."),
    (2, "Band! March 2 spaces, and keep playing."),
  ] {
    fly(tab, [card])
    expect patter(tab) == "“{said}”"
  }
}
