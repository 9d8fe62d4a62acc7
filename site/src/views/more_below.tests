import test_tabs { css, open_tab }
import ./helpers { go_to }

with test_tabs

const sign = "More lines below"

test "the fan's grid says that it has lines below, until they're scrolled to" {
  tab = open_tab("/")
  tab.resize(1400, 1000)
  go_to(tab, "Variants")
  expect tab.is_visible(sign)
  where_it_is = tab.bounding_box(css("p", text: sign))
  expect where_it_is.y + where_it_is.height <= 1000.0
  tab.scroll_by(css(".sheet"), 0.0, 1000.0)
  expect not tab.is_visible(sign)
}
