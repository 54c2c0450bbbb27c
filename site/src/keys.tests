import test_tabs { open_tab }
import ./helpers { fly_by_keys, held, status }

with test_tabs

test "a number burns its card, if that's in the hand" {
  tab = open_tab("/")
  fly_by_keys(tab, [1, 4, 4, 5])
  expect held(tab) == "4 5"
  tab.press("u")
  expect held(tab) == "4"
  tab.press("r")
  tab.press("u")
  tab.press("h")
  expect held(tab) == "" and status(tab).starts_with("Burn the 4,")
}

test "no card is burned behind a dialog, or after a crash" {
  tab = open_tab("/")
  tab.click("Rules")
  tab.press("4")
  tab.click("Close")
  expect held(tab) == ""
  fly_by_keys(tab, [2, 4, 5])
  expect status(tab) == "You hit the marquee." and held(tab) == "4"
}

test "L flies lower only after a landing, as does tabbing to the button, and the keys go on working" {
  tab = open_tab("/?wedding=1&height=7")
  tab.press("l")
  for card in [4, 6] {
    fly_by_keys(tab, [card])
    tab.press("l")
  }

  expect status(tab) == "You hit the marquee."
  tab.press("r")
  fly_by_keys(tab, [5, 2, 4, 2, 3])
  for key in each(["l"][..], ["tab", "tab", "enter"][..]) { tab.press(key) }
  expect status(tab) == "Space 1, height 6."
  tab.press("6")
  expect held(tab) == "6"
}
