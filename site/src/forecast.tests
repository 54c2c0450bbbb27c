import test_tabs { css, open_tab, wait }
import ./helpers { fly, place_of }

with test_tabs

test "heat is shown from the moment that it's burned until it lifts the balloon" {
  tab = open_tab("/")
  expect tab.count(css(".heat")) == 0 and place_of(tab, "#landing") == (3, 0)
  tab.click("Burn 6")
  expect tab.texts(css("#heat-2 text")) == ["+6", "in 2 turns"]
  wait(3s)
  tab.click("Burn 5")
  expect tab.texts(css(".heat text")) == ["+6", "next turn", "+5", "in 2 turns"]
  expect place_of(tab, "#heat-1").0 == 3 and place_of(tab, "#heat-2").0 == 4
  expect tab.texts(css(".step")) == ["6", "7", "3"] and place_of(tab, "#landing") == (6, 0)
  expect tab.attribute(css(".path"), "points") == "200,364 300,286 400,247 500,403 600,520"
  wait(3s)
  expect place_of(tab, "#balloon") == (3, 6)
  expect tab.texts(css(".heat text")) == ["+5", "next turn"]
}

test "a step that would hit something is red" {
  tab = open_tab("/")
  tab.click("Burn 3")
  expect tab.texts(css(".step")) == ["4", "3"] and tab.texts(css(".step.red")) == ["3"]
}

test "heat that will come after the landing is still shown" {
  tab = open_tab("/")
  fly(tab, [4, 2, 2])
  tab.click("Burn 6")
  expect tab.texts(css(".heat text")) == ["+2", "next turn", "+6", "too late"]
}
