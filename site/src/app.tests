import test_tabs { css, open_tab, wait }
import ./helpers { fly, held, one_turn, place_of, status, turn_and_coasting }

with test_tabs

test "the first wedding is drawn as it was dealt" {
  tab = open_tab("/")
  expect tab.texts(css("h1")) == ["Anywhere but the Cake"]
  expect ["#balloon", "#band", "#marquee", "#couple", "#cake"].map(it => place_of(tab, it))
    == [(1, 8), (2, 0), (3, 0), (5, 0), (9, 0)]
  expect tab.texts(css(".burner")) == ["2", "3", "4", "5", "6"]
  expect tab.texts(css(".burner.pair")) == ["2", "6"]
}

test "a burned card goes to the photographer, who spends it on the cake" {
  tab = open_tab("/")
  fly(tab, [4])
  expect held(tab) == "4" and place_of(tab, "#balloon") == (2, 4)
  tab.click("Burn 3")
  expect held(tab) == "4 3"
  wait(one_turn)
  expect held(tab) == "4" and place_of(tab, "#cake") == (6, 0)
  expect tab.is_visible("“Wheel the cake 3 spaces. Gently!”")
  expect tab.texts(css(".burner.gone")) == ["3", "4"]
}

// README.md shows this flight to a new player.
test "a careful pilot skims the icing and lands" {
  tab = open_tab("/")
  for (card, kept, band, cake, said) in [
    (4, "4", 2, 9, "Space 2, height 4."),
    (3, "4", 2, 6, "Space 3, height 4. Just over the marquee!"),
    (5, "4 5", 2, 6, "Space 4, height 3."),
    (2, "4 5", 4, 6, "Space 5, height 4."),
    (2, "4 5 2", 4, 6, "Space 6, height 2. A finger's width above the icing!"),
    (6, "4 5 2 6", 4, 6, "Empty grass. You win!"),
  ] {
    fly(tab, [card])
    expect status(tab) == said and held(tab) == kept
    expect ["#band", "#couple", "#cake"].map(it => place_of(tab, it).0) == [band, 5, cake]
    is_close = said.ends_with("marquee!") or said.ends_with("icing!")
    expect tab.count(css(".trembling")) == if is_close { 1 } else { 0 }
  }

  expect place_of(tab, "#aftermath") == (7, 0)
}

test "a double click burns only one of a pair" {
  tab = open_tab("/")
  tab.double_click("Burn 6")
  wait(10s)
  expect held(tab) == "6" and status(tab) == "Space 2, height 4."
}

test "with no fuel left, the balloon coasts down by itself" {
  tab = open_tab("/")
  fly(tab, [4, 2, 5, 2, 6, 6, 3])
  wait(turn_and_coasting)
  expect status(tab) == "Empty grass. You win!"
}

test "in the second season the band runs past the couple, and coasting drops nothing" {
  tab = open_tab("/?wedding=32")
  fly(tab, [3])
  expect place_of(tab, "#band") == (6, 0) and place_of(tab, "#couple") == (8, 0)
  fly(tab, [5, 6, 2, 2])
  tab.click("Hint")
  expect held(tab) == "2 2" and tab.texts(css(".hinted")) == ["5"]
  fly(tab, [5])
  expect place_of(tab, "#cake") == (3, 0)
  fly(tab, [6])
  expect place_of(tab, "#cake") == (9, 0) and held(tab) == "5"
  wait(turn_and_coasting)
  expect status(tab) == "Empty grass. You win!" and place_of(tab, "#aftermath") == (10, 0)
  expect held(tab) == "5"
}

test "undo takes back the card, the drift and the photographer's move" {
  tab = open_tab("/")
  expect tab.is_disabled("Undo")
  fly(tab, [4, 3])
  tab.click("Undo")
  expect status(tab) == "Space 2, height 4." and held(tab) == "4"
  expect place_of(tab, "#cake") == (9, 0) and tab.texts(css(".burner.gone")) == ["4"]
}

test "a turn that's interrupted at any stage leaves nothing behind" {
  tab = open_tab("/")
  tab.click("Burn 2")
  wait(each(100ms, 800ms, 1600ms))
  tab.click(each("Undo", "Restart"))
  wait(turn_and_coasting)
  expect status(tab) == "Space 1, height 8." and held(tab) == ""
  fly(tab, [4])
  expect status(tab) == "Space 2, height 4."
}

test "undo goes back past any coasting, to the last card" {
  tab = open_tab("/")
  fly(tab, [4, 2, 5, 2, 6, 6, 3])
  wait(turn_and_coasting)
  tab.click("Undo")
  expect status(tab) == "Space 7, height 3." and tab.texts(css(".burner:not(.gone)")) == ["3"]
}

test "a hint points to a safe card for one turn, and admits it when there's none" {
  tab = open_tab("/")
  tab.click("Hint")
  expect status(tab) == "Burn the 4, and you can still land whatever the photographer does."
  expect tab.texts(css(".hinted")) == ["4"]
  fly(tab, [3])
  expect status(tab) == "Space 2, height 4."
  tab.click("Hint")
  expect status(tab) == "No card is sure to work from here. Undo, or hope for a slip."
  expect tab.count(css(".hinted")) == 0
}

test "random clicking breaks nothing" {
  set_time_limit(120s)
  open_tab("/").run_random_steps(150)
}
