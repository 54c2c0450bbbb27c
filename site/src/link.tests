import test_tabs { BrowserTab, css, open_blank_tab, open_tab }
import ./helpers { began, status }
import ./season { Wedding }

with test_tabs

test "a link opens its wedding, and a bad one opens the first" {
  expect open_tab("/?wedding=30").is_visible("(Flora & Kit)")
  expect open_tab("/?wedding=31").is_visible("(Vera & Sol)")
  expect open_tab("/?wedding=50").is_visible("(Zelda & Theo)")
  expect open_tab("/?wedding=51").is_visible("(Ada & Tom)")
  expect open_tab("/?wedding=cake").is_visible("(Ada & Tom)")
}

test "a link opens a lower start, with no earlier landing" {
  tab = open_tab("/?wedding=9&height=5")
  expect tab.is_visible("(Bea & Louis)") and status(tab) == "Space 1, height 5."
  expect began(tab) == "Began from height 5"
}

test "a link to a refused start says so until a card is burned, and the address is put right" {
  (number, height) = each((2, 8), (39, 7))
  tab = open_tab("/?wedding={number}&height={height}")
  expect status(tab) == "Space 1, height 9." and tab.address() == "/?wedding={number}"
  expect refusal(tab) == "There's no sure landing from height {height}."
  tab.click("Burn 4")
  expect refusal(tab) == ""
  tab.click("Undo")
  expect refusal(tab) == ""
}

test "a refusal stays through anything but a burn or another wedding" {
  tab = open_tab("/?wedding=2&height=8")
  tab.hover("Burn 4")

  // This hand has no 1.
  for key in ["1", "h", "u", "r", "l"] { tab.press(key) }
  for (number, said) in [(2, "There's no sure landing from height 8."), (1, ""), (2, "")] {
    tab.click(css("#open-list"))
    tab.click(css("#wedding-{number}"))
    expect refusal(tab) == said
  }
}

test "a link to any start of any wedding gets that start, or else says why not" {
  set_time_limit(120s)
  wedding = each(Wedding.all)
  own = "/?wedding={wedding.number()}"
  tab = open_blank_tab()
  for height in 5..=wedding.height {
    link = "{own}&height={height}"
    tab.visit(link)
    if wedding.deal_from(height) is none {
      expect status(tab) == "Space 1, height {wedding.height}." and tab.address() == own
      expect refusal(tab) == "There's no sure landing from height {height}."
    } else {
      expect status(tab) == "Space 1, height {height}." and tab.address() == link
      expect refusal(tab) == ""
    }
  }
}

// Wedding 1 can't be won from height 5.
test "a link's height is ignored unless it's a lower start of that wedding" {
  for height in ["4", "5", "8", "9", "6.5", "low", "", "-7", "99999999999999999999"] {
    tab = open_tab("/?wedding=1&height={height}")
    expect status(tab) == "Space 1, height 8." and began(tab) == ""
    if height != "5" {
      expect refusal(tab) == "" and tab.address() == "/?wedding=1&height={height}"
    }
  }

  for link in ["/?height=7", "/?wedding=51&height=7"] {
    tab = open_tab(link)
    expect status(tab) == "Space 1, height 8." and refusal(tab) == "" and tab.address() == link
  }
}

// What the page says, and reads out, about a start that was refused.
fn refusal(tab: BrowserTab) -> Text { tab.texts(css(".refused[role=alert]")).join("") }
