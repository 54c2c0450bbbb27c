import test_tabs { css, open_tab, wait }
import ./helpers { fly, place_of }

with test_tabs

test "old positions are left as smudges" {
  tab = open_tab("/")
  fly(tab, [4, 3])
  expect tab.count(css(".smudge")) == 3
  expect ["#old-balloon-0", "#old-balloon-1", "#old-piece-1"].map(it => place_of(tab, it))
    == [(1, 8), (2, 4), (9, 0)]
}

test "the picture is described for someone who can't see it" {
  tab = open_tab("/")
  fly(tab, [4, 3])
  expect tab.attribute(css(".scene"), "aria-label")
    == "Space 3, height 4. Just over the marquee! "
      + "The marquee is on 3, the couple on 5, the band on 2 and the cake on 6. "
      + "Heat on its way: 3 next turn, and 0 the turn after. With no more, you would land on the couple, on 5."
}

test "the party moves before the balloon drifts" {
  tab = open_tab("/")
  tab.click("Burn 3")
  wait(800ms)
  expect place_of(tab, "#cake") == (6, 0) and place_of(tab, "#balloon") == (1, 8)
  wait(700ms)
  expect place_of(tab, "#balloon") == (2, 4)
}

test "the description warns of the lake, and forecasts nothing once the balloon is in it" {
  tab = open_tab("/?wedding=6")
  fly(tab, [5, 2, 4, 5, 6, 2])
  tab.click("Burn 6")
  expect tab.name_of(css(".scene")).ends_with("With no more, you would land in the lake.")
  wait(10s)
  expect tab.name_of(css(".scene"))
    == "You're in the lake. The marquee is on 3, the couple on 4, the band on 6 and the cake on 9."
}

test "the premise is in the sky until a card is previewed or burned" {
  tab = open_tab("/?wedding=1")
  premise = "Nearly out of fuel, and the last lawn has a wedding on it."
  expect tab.has_text(css(".premise"), premise)
  tab.hover("Burn 4")
  expect tab.count(css(".premise")) == 0
  tab.hover(css("h1"))
  expect tab.has_text(css(".premise"), premise)
  fly(tab, [4])
  expect tab.count(css(".premise")) == 0
  tab.click("Restart")
  expect tab.has_text(css(".premise"), premise)
}

test "the second season's rules are stated, and read out, until a wedding's first burn" {
  tab = open_tab("/?wedding=30")
  expect tab.count(css(".new-rules")) == 0
  tab.click(css("#open-list"))
  tab.click(css("#wedding-{each(31, 50)}"))
  tab.hover("Burn 6")
  expect tab.texts(css("[aria-live] .new-rules p")) == [
    "The party runs. They may pass each other.",
    "The photographer has two hands. A third card makes them drop the oldest.",
    "Touch empty grass to win.",
  ]

  tab.click("Burn 6")
  expect tab.count(css(".new-rules")) == 0
}

test "whoever is moved under a leaving basket ducks clear of it, and then gets up" {
  set_time_limit(120s)
  (wedding, cards, last, piece, afterward) = each(
    (3, [5, 1, 6, 1, 6][..], 4, "#couple", (7, 3)),
    (25, [4, 2, 4][..], 2, "#band", (5, 1)),
    (23, [3, 5, 2, 2, 4][..], 1, "#cake", (7, 1)),
  )

  tab = open_tab("/?wedding={wedding}")
  tab.set_reduced_motion(true)
  fly(tab, cards)
  tab.click("Burn {last}")
  expect tab.count(css(".ducking")) == 0
  wait(800ms)
  expect place_of(tab, "#balloon") == (place_of(tab, piece).0, 1)
  expect tab.count(css(".ducking")) == 1 and tab.is_visible(css("{piece} .ducking"))
  balloon = tab.bounding_box(css("#balloon"))
  expect tab.bounding_box(css(piece)).y > balloon.y + balloon.height + 5.0
  wait(800ms)
  expect tab.is_visible(css("{piece} .ducking")) and place_of(tab, "#balloon") == afterward
  wait(800ms)
  expect tab.count(css(".ducking")) == 0 and tab.is_visible(css(piece))
}

test "someone who runs on under a low basket ducks until they arrive" {
  tab = open_tab("/?wedding=34")
  fly(tab, [3, 3, 6])
  tab.click("Burn 6")
  wait(800ms)
  expect tab.is_visible(css("#couple .ducking")) and place_of(tab, "#balloon") == (4, 1)
  wait(800ms)
  expect tab.count(css(".ducking")) == 0 and place_of(tab, "#couple").0 > 4
}
