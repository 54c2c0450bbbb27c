import test_tabs { css, open_tab, wait }
import ./helpers { began, fly, held, place_of, status, turn_and_coasting }

with test_tabs

test "choosing a wedding in the middle of a turn abandons that turn" {
  tab = open_tab("/")
  tab.click("Burn 2")
  tab.click(css("#open-list"))
  tab.click(css("#wedding-4"))
  wait(turn_and_coasting)
  expect status(tab) == "Space 1, height 6." and held(tab) == ""
  expect tab.texts(css(".burner")) == ["1", "4", "5", "6"] and tab.count(css("dialog")) == 0
}

test "the list starts a wedding at its own height, even the one that's being flown lower" {
  tab = open_tab("/?wedding=47&height=5")
  (width, height) = each((390, 844), (1280, 800))
  tab.resize(width, height)
  expect status(tab) == "Space 1, height 5."
  tab.click(css("#open-list"))
  tab.click(css("#wedding-47"))
  expect status(tab) == "Space 1, height 6."
    and tab.address() == "/?wedding=47"
    and began(tab) == ""
  fly(tab, [5])
  tab.click(css("#open-list"))
  tab.click(css("#wedding-1"))
  expect status(tab) == "Space 1, height 8."
}

test "choosing the wedding that's being flown only closes the list, until the flight ends" {
  set_time_limit(120s)
  tab = open_tab("/?wedding=1&height=7")
  fly(tab, [5, 2])
  tab.click(css("#open-list"))
  if each(true, false) { tab.press("enter") } else { tab.click(css("#wedding-1")) }
  expect tab.count(css("dialog")) == 0 and status(tab).starts_with("Space 3, height 4.")
  expect tab.address() == "/?wedding=1&height=7"
  fly(tab, [4, 2, 3])
  expect status(tab) == "Empty grass. You win!" and place_of(tab, "#aftermath") == (6, 0)
  tab.click(css("#open-list"))
  tab.click(css("#wedding-1"))
  expect status(tab) == "Space 1, height 8." and tab.address() == "/?wedding=1"
}

test "the list says how hard each wedding is" {
  tab = open_tab("/")
  tab.click(css("#open-list"))
  runs = [("gentle", 5), ("tricky", 10), ("fiendish", 15), ("tricky", 3), ("fiendish", 17)]
  expect tab.texts(css(".weddings small"))
    == runs.flat_map(((word, count)) => List.filled(count, Text(word)))
}

test "once every card is undone, choosing the current wedding starts it at its own height" {
  tab = open_tab("/?wedding=1&height=7")
  fly(tab, [5])
  tab.click("Undo")
  tab.click(css("#open-list"))
  tab.click(css("#wedding-1"))
  expect status(tab) == "Space 1, height 8." and tab.address() == "/?wedding=1"
}

test "the album gains one photo for each kind of ending" {
  tab = open_tab("/?wedding=2")
  fly(tab, [4, 5, 2, 3, 2, 3])
  tab.click("Undo")
  fly(tab, [6])
  expect status(tab) == "You hit the band."
  tab.visit("/?wedding=6")
  fly(tab, [5, 2, 4, 5, 6, 2, 6])
  wait(turn_and_coasting)
  expect status(tab) == "You're in the lake."
  tab.click("Album 2/6")
  expect tab.texts(css(".album figcaption")) == ["The wind section", "Something blue"]
  expect tab.count(css(".missing")) == 4
}

test "Rules gives the second season's two rules" {
  tab = open_tab("/")
  tab.click("Rules")
  expect tab.texts(css("dialog h3")).last() == "In the second season, weddings 31 to 50"
  expect tab.has_text(css("dialog"), "The party runs. The couple, the band and the cake may pass")
  expect tab.has_text(css("dialog"), "two hands. A third card makes them drop the oldest at once")
}
