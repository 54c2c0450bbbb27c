import test_tabs { css, open_blank_tab, open_tab, wait }
import ./helpers { fly, status }

with test_tabs

const winning_cards = [4, 3, 5, 2, 2, 6]

test "a landing counts once, and leads on to the next wedding" {
  tab = open_tab("/")
  fly(tab, winning_cards)
  tab.click("Undo")
  fly(tab, [6])
  expect tab.is_visible("You've landed at 1 of the season's 30 weddings.")
  tab.click("Next wedding")
  expect tab.is_visible("(Priya & Sam)") and status(tab) == "Space 1, height 9."
  expect tab.address() == "/?wedding=2"
}

test "a later visit remembers landings, but doesn't count a crash as one" {
  tab = open_tab("/")
  fly(tab, [2, 4])
  tab.reload()
  expect tab.is_visible("(Ada & Tom)")
  fly(tab, winning_cards)
  tab.reload()
  expect tab.is_visible("(Priya & Sam)")
  tab.click(css("#diary"))
  expect tab.count(css(".landed")) == 1 and tab.count(css("#wedding-1.landed")) == 1
}

test "a link opens its wedding, and a bad one opens the first" {
  expect open_tab("/?wedding=30").is_visible("(Flora & Kit)")
  expect open_tab("/?wedding=31").is_visible("(Ada & Tom)")
  expect open_tab("/?wedding=cake").is_visible("(Ada & Tom)")
}

test "the last landing of the season says so" {
  tab = open_blank_tab()
  others = List.filled_by(29, i => "{i + 2}").join(",")
  tab.store(:local, "logbook", "\{\"landed\":[{others}]}")
  tab.visit("/")
  fly(tab, winning_cards)
  expect tab.is_visible("You've landed at every wedding of the season!")
  expect not tab.is_visible("Next wedding")
}

test "the next wedding is a later one, even if an earlier one was skipped" {
  tab = open_tab("/?wedding=3")
  while not tab.is_visible("Next wedding") {
    tab.click("Hint")
    tab.click(css(".hinted"))
    wait(6s)
  }

  tab.click("Next wedding")
  expect tab.address() == "/?wedding=4"
}

test "two tabs that fly at the same time keep both landings" {
  (first, second) = (open_tab("/?wedding=1"), open_tab("/?wedding=3"))
  while [first, second].any(tab => not tab.is_visible("Next wedding")) {
    for tab in [first, second] {
      if tab.is_visible("Next wedding") { continue }
      tab.click("Hint")
      tab.click(css(".hinted"))
    }

    wait(6s)
  }

  for tab in [first, second, open_tab("/")] {
    tab.click(css("#diary"))
    expect tab.count(css(".landed")) == 2
    expect tab.count(css("#wedding-1.landed, #wedding-3.landed")) == 2
  }
}

test "a landing that can't be saved says so, and is saved with the next flight" {
  tab = open_tab("/")
  tab.set_storage_full(true)
  fly(tab, winning_cards)
  expect tab.is_visible("Your changes couldn't be saved on this device.")
  tab.set_storage_full(false)
  tab.press("r")
  fly(tab, [2, 4])
  tab.reload()
  expect tab.is_visible("(Priya & Sam)") and tab.is_visible("Album 2/6")
}
