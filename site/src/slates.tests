import test_tabs { css, open_tab, wait }
import ./helpers { held, status }

with test_tabs

test "choosing a wedding in the middle of a turn abandons that turn" {
  tab = open_tab("/")
  tab.click("Burn 2")
  tab.click(css("#diary"))
  tab.click(css("#wedding-4"))
  wait(5s)
  expect status(tab) == "Space 1, height 6." and held(tab) == ""
  expect tab.texts(css(".burner")) == ["1", "4", "5", "6"] and tab.count(css("dialog")) == 0
}
