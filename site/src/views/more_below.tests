import test_tabs { BrowserTab, css, open_tab }
import ./helpers { enter, go_to }

with test_tabs

const sign = "More lines below"

test "the fan's grid says that it has lines below, until they're scrolled to" {
  tab = open_tab("/")
  tab.resize(1400, 1000)
  go_to(tab, "Variants")
  expect tab.is_visible(sign)
  where_it_is = tab.bounding_box(css("p", text: sign))
  expect where_it_is.y + where_it_is.height <= 1000.0
  tab.scroll_by(css(".sheet"), 0.0, 1000.0)
  expect not tab.is_visible(sign)
}

// Checks the sign against where the last line that's drawn is, and returns whether it shows.
fn checked_sign(tab: BrowserTab, box: Str) -> Bool {
  frame = tab.bounding_box(css(box))
  last = tab.bounding_boxes(css("{box} tr")).last() else panic("it has a header")
  is_cut_off = last.y + last.height > frame.y + frame.height + 2.0
  expect tab.is_visible(sign) == is_cut_off
  is_cut_off
}

test "the grid and the map show the sign just when a line is cut off, at any size or scroll" {
  set_time_limit(120s)
  (step, box) = each(("Variants", ".sheet"), ("Options", ".tiles"))
  tab = open_tab("/")
  enter(tab, "New Color choices", "Red, Green")
  go_to(tab, step)
  var seen = Set<Bool>()
  for (width, height) in [(1400, 700), (1400, 1800), (390, 800)] {
    tab.resize(width, height)
    for distance in [-5000.0, 60.0, 5000.0] {
      tab.scroll_by(css(box), 0.0, distance)
      seen.add(checked_sign(tab, box))
    }
  }

  expect seen.size == 2
}

test "the sign for more lines follows a search, and choices that are added or removed" {
  tab = open_tab("/")
  tab.resize(1400, 900)
  expect not checked_sign(tab, ".tiles")
  enter(tab, "New Color choices", "Red, Green, Blue")
  expect checked_sign(tab, ".tiles")
  tab.click("Undo")
  expect not checked_sign(tab, ".tiles")
  go_to(tab, "Variants")
  for (search, has_more) in [("white", false), ("cm", true), ("nothing", false), ("", true)] {
    tab.type(css("input[type=search]"), search)
    expect checked_sign(tab, ".sheet") == has_more
  }
}
