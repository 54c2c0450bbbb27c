import test_tabs { css, open_tab, wait }
import ./helpers { began, fly, held, land_by_hints, patter, place_of, status, turn_and_coasting }

with test_tabs

test "a crash wrecks just what was hit, and is photographed" {
  tab = open_tab("/")
  fly(tab, [5, 3, 2, 2, 4])
  expect status(tab) == "You hit the cake." and place_of(tab, "#aftermath") == (6, 0)
  expect tab.texts(css("#aftermath")) == ["SPLAT!"] and tab.is_visible("Cutting the cake")
  expect tab.count(css("#cake, #balloon")) == 0 and tab.count(css("#couple, #band, #marquee")) == 3
}

test "flying again starts the same deal afresh" {
  tab = open_tab("/")
  fly(tab, [2, 4])
  expect status(tab) == "You hit the marquee." and tab.count(css("#marquee")) == 0
  tab.click("Fly it again")
  expect status(tab) == "Space 1, height 8." and held(tab) == ""
  expect tab.count(css(".smudge, .gone, figure")) == 0 and place_of(tab, "#band") == (2, 0)
  fly(tab, [4, 2, 2, 3])
  expect status(tab) == "You hit the couple."
}

test "a crash names the card that threw the landing away, and the flight can be won from there" {
  tab = open_tab("/")
  fly(tab, [5, 3, 2, 2, 4])
  expect tab.is_visible(
    "You had a sure landing until you burned the 2 on turn 4. "
      + "The photographer spent a 2 to move the band from 2 to 4."
  )
  tab.click("Rub out to turn 4")
  expect status(tab) == "Space 4, height 4." and held(tab) == "5 2"
  fly(tab, [4, 2, 6])
  expect status(tab) == "Empty grass. You win!"
}

test "someone who steps under the basket as it leaves isn't hit" {
  tab = open_tab("/?wedding=3")
  fly(tab, [5, 1, 6, 1, 6])
  tab.click("Burn 4")
  wait(each(800ms, 1600ms))
  expect status(tab) == "Space 6, height 1." and place_of(tab, "#couple") == (6, 0)
  expect tab.count(css(".verdict, #aftermath, .snapshot")) == 0
  expect tab.texts(css(".heat .amount")) == ["+6", "+4"]
  expect tab.has_text(css(".patter"), "Happy couple!")
  expect tab.name_of(css(".scene")).starts_with("Space 6, height 1.")
  wait(2s)
  expect status(tab) == "Space 7, height 3."
}

test "a crash says what the photographer did with the blamed card" {
  tab = open_tab("/?wedding=31")
  fly(tab, [5, 2, 6])
  expect status(tab) == "You hit the cake." and place_of(tab, "#aftermath") == (4, 0)
  expect tab.texts(css("#blame")) == [
    "You had a sure landing until you burned the 5 on turn 1. "
      + "The photographer spent a 5 to move the cake from 9 to 4.",
  ]

  expect tab.is_focused(css("[aria-describedby=blame]"))
}

test "no move is named if the photographer waited, or answered with another number" {
  tab = open_tab("/?wedding=4")
  fly(tab, [5, 6])
  expect tab.texts(css("#blame")) == ["You had a sure landing until you burned the 5 on turn 1."]
  tab.visit("/?wedding=5")
  fly(tab, [5, 1, 6])
  expect tab.count(css("#old-piece-1")) == 1
  expect tab.texts(css("#blame")) == ["You had a sure landing until you burned the 1 on turn 2."]
}

test "a lower flight has its own hint and blame, and every way back keeps its height" {
  set_time_limit(120s)
  tab = open_tab("/?wedding=1&height=7")
  tab.click("Hint")
  expect tab.texts(css(".hinted")) == ["5"]
  fly(tab, [4, 6])
  expect status(tab) == "You hit the marquee." and place_of(tab, "#aftermath") == (3, 0)
  expect tab.has_text(css("#blame"), "until you burned the 4 on turn 1.")
  expect began(tab) == "Began from height 7" and not tab.is_visible("Fly it lower")
  tab.click(each("Rub out to turn 1", "Fly it again", "Restart"))
  expect status(tab) == "Space 1, height 7." and began(tab) == "Began from height 7"
  expect tab.address() == "/?wedding=1&height=7"
}

test "after a landing, the same deal can be flown from one lower, and a reload keeps that" {
  set_time_limit(120s)
  tab = open_tab("/")
  fly(tab, [4, 6, 3, 6, 2, 5, 2])
  wait(turn_and_coasting)
  expect place_of(tab, "#aftermath") == (10, 0) and began(tab) == ""
  tab.click("Fly it lower")
  if each(false, true) { tab.reload() }
  expect ["#balloon", "#marquee", "#couple", "#band", "#cake"].map(it => place_of(tab, it))
    == [(1, 7), (3, 0), (5, 0), (2, 0), (9, 0)]
  expect tab.texts(css(".burner:not(.gone)")) == ["2", "3", "4", "5", "6"]
  expect tab.texts(css(".burner.pair")) == ["2", "6"] and held(tab) == ""
  expect tab.address() == "/?wedding=1&height=7" and began(tab) == "Began from height 7"
  expect tab.is_disabled("Undo")
}

test "a lower landing leads lower again, or back to the same height" {
  set_time_limit(120s)
  tab = open_tab("/?wedding=1&height=7")
  fly(tab, [5, 2, 4, 2, 3])
  tab.click("Fly it again")
  expect status(tab) == "Space 1, height 7."
  fly(tab, [5, 2, 4, 2, 3])
  expect tab.count(css("#no-lower")) == 0
  tab.click("Fly it lower")
  expect status(tab) == "Space 1, height 6." and tab.address() == "/?wedding=1&height=6"
  tab.click("Hint")
  expect tab.texts(css(".hinted")) == ["6"]
}

test "a lower flight keeps its season's rules, and none is offered after a landing from 5" {
  set_time_limit(120s)
  tab = open_tab("/?wedding=47")
  fly(tab, [5, 2, 5, 6, 3, 3, 2])
  wait(turn_and_coasting)
  expect place_of(tab, "#aftermath") == (9, 0)
  tab.click("Fly it lower")
  expect place_of(tab, "#cake") == (10, 0) and place_of(tab, "#band") == (8, 0)
  fly(tab, [5, 2, 2])
  expect place_of(tab, "#cake") == (5, 0) and place_of(tab, "#aftermath") == (4, 0)
  expect status(tab) == "Empty grass. You win!" and not tab.is_visible("Fly it lower")

  tab.visit("/?wedding=31")
  fly(tab, [6, 4, 5, 2, 4, 2, 6])
  expect status(tab) == "Empty grass. You win!" and place_of(tab, "#aftermath") == (8, 0)
  expect not tab.is_visible("Fly it lower") and tab.count(css("#no-lower")) == 0
}

test "a lower start that can't be won isn't offered, and the page says why" {
  set_time_limit(120s)
  (link, lower) = each(("/?wedding=1&height=6", 5), ("/?wedding=2", 8))
  tab = open_tab(link)
  land_by_hints([tab])
  tab.press("l")
  expect tab.address() == link and not tab.is_visible("Fly it lower")
  expect tab.texts(css("#no-lower")) == ["There's no sure landing from height {lower}."]
}

test "a landing's photo goes on the side of the sky that the balloon isn't on" {
  (wedding, cards, space, is_left) =
    each((1, [4, 3, 5, 2, 2, 6][..], 7, false), (31, [6, 4, 5, 2, 4, 2, 6][..], 8, true))

  tab = open_tab("/?wedding={wedding}")
  tab.set_reduced_motion(true)
  fly(tab, cards)
  expect place_of(tab, "#aftermath") == (space, 0)
  expect patter(tab) == "“You're not even in the shot!”"
  expect tab.texts(css(".snapshot figcaption")) == ["Just a wedding"]
  (photo, sky) = (tab.bounding_box(css(".snapshot")), tab.bounding_box(css(".scene")))
  expect (photo.x < sky.x + sky.width / 2.0) == is_left
}

test "a catastrophe has its story, and delights the photographer" {
  tab = open_tab("/?wedding=1")
  fly(tab, [2, 4])
  expect tab.is_visible("Eighty guests are now wearing the same tent.")
  expect patter(tab) == "“Hold it… Perfect!”"
  tab.visit("/?wedding=6")
  fly(tab, [5, 2, 4, 5, 6, 2, 6])
  wait(turn_and_coasting)
  expect patter(tab) == "“Lovely! Could you do that again?”"
}
