import test_tabs { css, open_tab, wait }
import ./helpers { began, fly, held, place_of, status }

with test_tabs

test "a crash wrecks just what was hit, and is photographed" {
  tab = open_tab("/")
  fly(tab, [5, 3, 2, 2, 4])
  expect status(tab) == "You hit the cake." and place_of(tab, "#aftermath") == (6, 0)
  expect tab.texts(css("#aftermath")) == ["SPLAT!"] and tab.is_visible("Cutting the cake")
  expect tab.count(css("#cake, #balloon")) == 0 and tab.count(css("#couple, #band, #marquee")) == 3
}

test "flying again starts the same deal afresh" {
  tab = open_tab("/")
  fly(tab, [2, 4])
  expect status(tab) == "You hit the marquee." and tab.count(css("#marquee")) == 0
  tab.click("Fly it again")
  expect status(tab) == "Space 1, height 8." and held(tab) == ""
  expect tab.count(css(".smudge, .gone, figure")) == 0 and place_of(tab, "#band") == (2, 0)
  fly(tab, [4, 2, 2, 3])
  expect status(tab) == "You hit the couple."
}

test "a crash names the card that threw the landing away, and the flight can be won from there" {
  tab = open_tab("/")
  fly(tab, [5, 3, 2, 2, 4])
  expect tab.is_visible(
    "You had a sure landing until you burned the 2 on turn 4. "
      + "The photographer spent a 2 to move the band from 2 to 4."
  )
  tab.click("Rub out to turn 4")
  expect status(tab) == "Space 4, height 4." and held(tab) == "5 2"
  fly(tab, [4, 2, 6])
  expect status(tab) == "Empty grass. You win!"
}

test "someone who steps under the basket as it leaves isn't hit" {
  tab = open_tab("/?wedding=3")
  fly(tab, [5, 1, 6, 1, 6])
  tab.click("Burn 4")
  wait(each(800ms, 1600ms))
  expect status(tab) == "Space 6, height 1." and place_of(tab, "#couple") == (6, 0)
  expect tab.count(css(".verdict, #aftermath, .snapshot")) == 0
  expect tab.texts(css(".heat .amount")) == ["+6", "+4"]
  expect tab.has_text(css(".patter"), "Happy couple!")
  expect tab.name_of(css(".scene")).starts_with("Space 6, height 1.")
  wait(2s)
  expect status(tab) == "Space 7, height 3."
}

test "a crash says what the photographer did with the blamed card" {
  tab = open_tab("/?wedding=31")
  fly(tab, [5, 2, 6])
  expect status(tab) == "You hit the cake." and place_of(tab, "#aftermath") == (4, 0)
  expect tab.texts(css("#blame")) == [
    "You had a sure landing until you burned the 5 on turn 1. "
      + "The photographer spent a 5 to move the cake from 9 to 4.",
  ]

  expect tab.is_focused(css("[aria-describedby=blame]"))
}

test "no move is named if the photographer waited, or answered with another number" {
  tab = open_tab("/?wedding=4")
  fly(tab, [5, 6])
  expect tab.texts(css("#blame")) == ["You had a sure landing until you burned the 5 on turn 1."]
  tab.visit("/?wedding=5")
  fly(tab, [5, 1, 6])
  expect tab.count(css("#old-piece-1")) == 1
  expect tab.texts(css("#blame")) == ["You had a sure landing until you burned the 1 on turn 2."]
}

test "a lower flight has its own hint and blame, and every way back keeps its height" {
  tab = open_tab("/?wedding=1&height=7")
  tab.click("Hint")
  expect tab.texts(css(".hinted")) == ["5"]
  fly(tab, [4, 6])
  expect status(tab) == "You hit the marquee." and place_of(tab, "#aftermath") == (3, 0)
  expect tab.has_text(css("#blame"), "until you burned the 4 on turn 1.")
  expect began(tab) == "Began from height 7"
  tab.click(each("Rub out to turn 1", "Fly it again", "Restart"))
  expect status(tab) == "Space 1, height 7." and began(tab) == "Began from height 7"
  expect tab.address() == "/?wedding=1&height=7"
}
