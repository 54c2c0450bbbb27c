import test_tabs { css, open_tab, wait }
import ./helpers { fly, held, place_of, status }

with test_tabs

test "the first wedding is drawn as it was dealt" {
  tab = open_tab("/")
  expect tab.texts(css("h1")) == ["Anywhere but the Cake"]
  expect ["#balloon", "#band", "#marquee", "#couple", "#cake"].map(it => place_of(tab, it))
    == [(1, 8), (2, 0), (3, 0), (5, 0), (9, 0)]
  expect tab.texts(css(".burner")) == ["2", "3", "4", "5", "6"]
  expect tab.texts(css(".burner.pair")) == ["2", "6"]
}

test "a burned card goes to the photographer, who spends it on the cake" {
  tab = open_tab("/")
  fly(tab, [4])
  expect held(tab) == "4" and place_of(tab, "#balloon") == (2, 4)
  tab.click("Burn 3")
  expect held(tab) == "4 3"
  wait(3s)
  expect held(tab) == "4" and place_of(tab, "#cake") == (6, 0)
  expect tab.is_visible("“Wheel the cake 3 spaces. Gently!”")
  expect tab.texts(css(".burner.gone")) == ["3", "4"]
}

test "a careful pilot skims the icing and lands" {
  tab = open_tab("/")
  fly(tab, [4, 3, 5, 2])
  expect tab.count(css(".trembling")) == 0
  fly(tab, [2])
  expect status(tab) == "Space 6, height 2. A finger's width above the icing!"
  expect tab.count(css(".trembling")) == 1
  fly(tab, [6])
  expect status(tab) == "Empty grass. You win!"
}

test "a double click burns only one of a pair" {
  tab = open_tab("/")
  tab.double_click("Burn 6")
  wait(10s)
  expect held(tab) == "6" and status(tab) == "Space 2, height 4."
}

test "with no fuel left, the balloon coasts down by itself" {
  tab = open_tab("/")
  fly(tab, [4, 2, 5, 2, 6, 6, 3])
  wait(5s)
  expect status(tab) == "Empty grass. You win!"
}
