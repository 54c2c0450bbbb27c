import test_tabs { BrowserTab, css, open_tab, wait }
import ./helpers { every_moment, fly, one_turn, place_of, starts_of, status }
import ./season { Wedding }

with test_tabs

test "heat is shown from the moment that it's burned until it lifts the balloon" {
  tab = open_tab("/")
  expect tab.count(css(".heat")) == 0 and place_of(tab, "#landing") == (3, 0)
  tab.click("Burn 6")
  expect tab.texts(css("#heat-2 text")) == ["+6", "in 2 turns"]
  wait(one_turn)
  tab.click("Burn 5")
  expect tab.texts(css(".heat text")) == ["+6", "next turn", "+5", "in 2 turns"]
  expect place_of(tab, "#heat-1").0 == 3 and place_of(tab, "#heat-2").0 == 4
  expect tab.texts(css(".step")) == ["6", "7", "3"] and place_of(tab, "#landing") == (6, 0)
  expect tab.attribute(css(".path"), "points") == "200,364 300,286 400,247 500,403 600,520"
  wait(one_turn)
  expect place_of(tab, "#balloon") == (3, 6)
  expect tab.texts(css(".heat text")) == ["+5", "next turn"]
}

test "a step that would hit something is red" {
  tab = open_tab("/")
  tab.click("Burn 3")
  expect tab.texts(css(".step")) == ["4", "3"] and tab.texts(css(".step.red")) == ["3"]
}

test "heat that will come after the landing is still shown" {
  tab = open_tab("/")
  fly(tab, [4, 2, 2])
  tab.click("Burn 6")
  expect tab.texts(css(".heat text")) == ["+2", "next turn", "+6", "too late"]
}

test "heat that's due after a certain crash is too late" {
  tab = open_tab("/")
  fly(tab, [3])
  tab.hover("Burn 6")
  expect status(tab)
    == "Burn 6: too late to lift you. You'd hit the marquee on 3. "
      + "The photographer gets no move this turn."
  expect tab.texts(css(".heat text")) == ["+3", "next turn", "+6", "too late"]
  fly(tab, [6])
  expect status(tab) == "You hit the marquee."
}

test "the cross is a warning sign on anything but empty grass" {
  tab = open_tab("/")
  expect tab.is_visible(css("#landing .sign")) and tab.texts(css("#landing")) == ["marquee!"]
  tab.hover("Burn 4")
  expect tab.count(css("#landing .sign")) == 0 and tab.texts(css("#landing")) == ["landing"]
  tab.hover("Burn 5")
  expect tab.is_visible(css("#landing .sign")) and tab.texts(css("#landing")) == ["couple!"]
  tab.visit("/?wedding=6")
  fly(tab, [5, 2, 4, 5, 6, 2])
  tab.click("Burn 6")
  expect tab.is_visible(css("#landing .sign")) and tab.texts(css("#landing")) == ["lake!"]
}

test "something in the way is named where it stands, and the cross beyond it isn't safe" {
  tab = open_tab("/")
  fly(tab, [3])
  check_warning(tab, "marquee!", 3, "blocked", 4)
  expect tab.name_of(css(".scene"))
    .ends_with("With no more, you would hit the marquee on 3. The cross is on 4.")

  tab.click("Undo")
  fly(tab, [2])
  check_warning(tab, "marquee!", 3, "band!", 4)
  expect tab.name_of(css(".scene"))
    .ends_with("With no more, you would hit the marquee on 3. The cross is on the band, on 4.")

  tab.click("Undo")
  fly(tab, [4])
  expect tab.count(css("#obstacle, #landing .sign")) == 0
  expect tab.texts(css("#landing")) == ["landing"] and place_of(tab, "#landing") == (4, 0)
  expect tab.name_of(css(".scene")).ends_with("With no more, you would land on 4.")
}

test "something in the way is named before any burn, and in a preview, however far ahead it is" {
  tab = open_tab("/?wedding=43")
  check_warning(tab, "band!", 3, "blocked", 4)
  expect tab.name_of(css(".scene")).ends_with("you would hit the band on 3. The cross is on 4.")

  tab.visit("/?wedding=5")
  tab.hover("Burn 6")
  check_warning(tab, "cake!", 4, "blocked", 5)
  expect status(tab) == "Burn 6: height 5 at space 3. The photographer gets no move this turn."
  warning = "you would hit the cake on 4. The cross would be on 5."
  expect tab.texts(css("#unseen")) == ["With no more, {warning}"]
  expect tab.name_of(css(".scene")).ends_with("With the 6 and no more, {warning}")
}

test "a preview changes the description only if it puts something in the way" {
  tab = open_tab("/?wedding=1")
  at_rest = tab.name_of(css(".scene"))
  expect at_rest.ends_with("With no more, you would land on the marquee, on 3.")

  tab.hover("Burn 3")
  warning = "you would hit the marquee on 3. The cross would be on 4."
  expect tab.name_of(css(".scene")).ends_with("With the 3 and no more, {warning}")
  expect tab.texts(css("#unseen"))
    == ["With no more, {warning} A 3 could move the cake from 9 to 6."]

  tab.hover("Burn 4")
  expect tab.name_of(css(".scene")) == at_rest
  expect tab.texts(css("#unseen")) == ["The cross would be on 4."]
}

fn check_warning(tab: BrowserTab, name: Str, space: Int, caption: Str, cross: Int) {
  expect tab.texts(css("#landing")) == [caption] and tab.is_visible(css("#landing .sign"))
  expect place_of(tab, "#landing") == (cross, 0)
  expect tab.texts(css("#obstacle")) == [name] and place_of(tab, "#obstacle").0 == space
}

// On a phone, each number's circle is 47 wide, and the lawn's widest number is 36.
test "no arrow's number overlaps another, or the lawn's, in any preview" {
  set_time_limit(120s)
  for moment in every_moment(each(starts_of(each(Wedding.all))))
      .filter(it => it.phase == :burning) {
    places = threats(moment.position.board.walks()).map(it => it.label_x).sorted()
    for i in 1..places.size { expect places[i] - places[i - 1] >= 50 }
    expect places.all(it => 42 <= it % 100 <= 58)
  }
}
