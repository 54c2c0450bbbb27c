import test_tabs { css, open_tab }
import ./helpers { place_of }

with test_tabs

test "the first wedding is drawn as it was dealt" {
  tab = open_tab("/")
  expect tab.texts(css("h1")) == ["Anywhere but the Cake"]
  expect ["#balloon", "#band", "#marquee", "#cake", "#couple"].map(it => place_of(tab, it))
    == [(1, 8), (2, 0), (5, 0), (7, 0), (9, 0)]
}
