import test_tabs { css, open_tab, wait }
import ./helpers { fly, held, status }

with test_tabs

test "choosing a wedding in the middle of a turn abandons that turn" {
  tab = open_tab("/")
  tab.click("Burn 2")
  tab.click(css("#diary"))
  tab.click(css("#wedding-4"))
  wait(5s)
  expect status(tab) == "Space 1, height 6." and held(tab) == ""
  expect tab.texts(css(".burner")) == ["1", "4", "5", "6"] and tab.count(css("dialog")) == 0
}

test "the album gains one photo for each kind of ending" {
  tab = open_tab("/?wedding=2")
  fly(tab, [4, 5, 2, 3, 2, 3])
  tab.click("Undo")
  fly(tab, [6])
  expect status(tab) == "You hit the band."
  tab.visit("/?wedding=6")
  fly(tab, [5, 2, 4, 5, 6, 2, 6])
  wait(5s)
  expect status(tab) == "You're in the lake."
  tab.click("Album 2/6")
  expect tab.texts(css(".album figcaption")) == ["The wind section", "Something blue"]
  expect tab.count(css(".missing")) == 4
}

test "Rules gives the second season's two rules" {
  tab = open_tab("/")
  tab.click("Rules")
  expect tab.has_text(css("dialog"), "The party runs. The couple, the band and the cake may pass")
  expect tab.has_text(css("dialog"), "two hands. A third card makes them drop the oldest at once")
}
