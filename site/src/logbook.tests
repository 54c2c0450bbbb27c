import test_tabs { BrowserTab, css, open_blank_tab, open_tab }
import ./helpers { began, fly, held, land_by_hints, place_of, status }

with test_tabs

const winning_cards = [4, 3, 5, 2, 2, 6]

test "a landing counts once, and leads on to the next wedding" {
  tab = open_tab("/")
  fly(tab, winning_cards)
  tab.click("Undo")
  fly(tab, [6])
  expect tab.is_visible("You've landed at 1 of the season's 30 weddings.")
  tab.click("Next wedding")
  expect tab.is_visible("(Priya & Sam)") and status(tab) == "Space 1, height 9."
  expect tab.address() == "/?wedding=2"
}

test "a later visit remembers landings, but doesn't count a crash as one" {
  tab = open_tab("/")
  fly(tab, [2, 4])
  tab.reload()
  expect tab.is_visible("(Ada & Tom)")
  fly(tab, winning_cards)
  tab.reload()
  expect tab.is_visible("(Priya & Sam)")
  tab.click(css("#open-list"))
  expect tab.count(css(".landed")) == 1 and tab.count(css("#wedding-1.landed")) == 1
}

test "a lower landing goes in the album, but doesn't mark the wedding as landed" {
  tab = open_tab("/?wedding=1&height=7")
  fly(tab, [5, 2])
  expect place_of(tab, "#cake") == (7, 0) and place_of(tab, "#band") == (2, 0)
  fly(tab, [4, 2, 3])
  expect place_of(tab, "#band") == (4, 0) and place_of(tab, "#aftermath") == (6, 0)
  expect status(tab) == "Empty grass. You win!" and began(tab) == "Began from height 7"
  expect tab.is_visible(
    "You've landed at 0 of the season's 30 weddings. This one counts only from height 8."
  )

  expect tab.is_visible("Album 1/6")
  expect tab.stored(:local, "logbook") == `{"landed":[],"endings":["grass"]}`
  tab.click(css("#open-list"))
  expect tab.is_visible("You've landed at 0 of 30.") and tab.count(css(".landed")) == 0
  tab.click("Close")
  tab.click("Next wedding")
  expect tab.address() == "/?wedding=2" and status(tab) == "Space 1, height 9." and began(tab) == ""
}

test "a lower flight takes nothing from an old save" {
  tab = open_blank_tab()
  tab.store(:local, "logbook", `{"landed":[1,30],"endings":["cake"]}`)
  tab.visit("/?wedding=1&height=7")
  fly(tab, [4, 6])
  tab.click("Fly it again")
  fly(tab, [5, 2, 4, 2, 3])
  expect tab.is_visible("You've landed at 2 of the season's 30 weddings.")
  expect tab.stored(:local, "logbook") == `{"landed":[1,30],"endings":["cake","marquee","grass"]}`
}

test "the last landing of a season says so, and leads on unless the other is finished too" {
  last = each(30, 50)
  tab = open_blank_tab()
  others = List.filled_by(last - 1, i => "{i + 2}").join(",")
  tab.store(:local, "logbook", "\{\"landed\":[{others}]}")
  tab.visit("/")
  fly(tab, winning_cards)
  expect tab.is_visible("You've landed at every wedding of the season!")
  expect tab.is_visible("Next wedding") == (last == 30)
}

test "an old save keeps everything, and each season counts its own landings" {
  tab = open_blank_tab()
  tab.store(:local, "logbook", `{"landed":[1,30],"endings":["cake","grass"]}`)
  tab.store(:local, "sound", "false")
  tab.visit("/?wedding=31")
  fly(tab, [6, 4, 5, 2, 4, 2, 6])
  expect status(tab) == "Empty grass. You win!" and place_of(tab, "#aftermath") == (8, 0)
  expect held(tab) == "2 6" and tab.count(css("[id^=old-piece]")) == 0
  expect tab.is_visible("You've landed at 1 of the season's 20 weddings.")

  if each(false, true) { tab.reload() }
  expect tab.is_visible("Album 2/6") and tab.attribute("Sound", "aria-pressed") == "false"
  tab.click(css("#open-list"))
  expect tab.texts(css("dialog h3")) == ["The first season", "The second season"]
  expect tab.texts(css("dialog section p"))
    == ["You've landed at 2 of 30.", "You've landed at 1 of 20."]
  expect tab.count(css(".weddings button")) == 50 and tab.count(css(".landed")) == 3
}

test "the next wedding is a later one, even if an earlier one was skipped or the season ends" {
  set_time_limit(120s)
  number = each(3, 30)
  tab = open_tab("/?wedding={number}")
  land_by_hints([tab])
  tab.click("Next wedding")
  expect tab.address() == "/?wedding={number + 1}"
}

fn open_with_all_landed(skipped: [Int]) -> BrowserTab {
  landed = List.filled_by(50, i => i + 1).filter(it => not skipped.has(it)).map(it => "{it}")
  tab = open_blank_tab()
  tab.store(:local, "logbook", "\{\"landed\":[{landed.join(",")}]}")
  tab.visit("/")
  tab
}

test "the page opens at the first wedding that needs a landing, and the next one goes round" {
  tab = open_with_all_landed([3, 31])
  expect tab.is_visible("(Mabel & Otto)")
  tab.visit("/?wedding=31")
  fly(tab, [6, 4, 5, 2, 4, 2, 6])
  expect tab.is_visible("You've landed at every wedding of the season!")
  tab.click("Next wedding")
  expect tab.address() == "/?wedding=3"
}

test "with all fifty landed, the page opens at the first" {
  expect open_with_all_landed([]).is_visible("(Ada & Tom)")
}

test "two tabs that fly at the same time keep both landings" {
  set_time_limit(120s)
  (first, second) = (open_tab("/?wedding=1"), open_tab("/?wedding=3"))
  land_by_hints([first, second])
  for tab in [first, second, open_tab("/")] {
    tab.click(css("#open-list"))
    expect tab.count(css(".landed")) == 2
    expect tab.count(css("#wedding-1.landed, #wedding-3.landed")) == 2
  }
}

test "a landing that can't be saved says so, and is saved with the next flight" {
  tab = open_tab("/")
  tab.set_storage_full(true)
  fly(tab, winning_cards)
  expect tab.is_visible("Your changes couldn't be saved on this device.")
  tab.set_storage_full(false)
  tab.press("r")
  fly(tab, [2, 4])
  tab.reload()
  expect tab.is_visible("(Priya & Sam)") and tab.is_visible("Album 2/6")
}
