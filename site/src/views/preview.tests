import test_tabs { BrowserTab, css, open_tab }
import ./helpers { go_to, mend_the_fan, start_from }

with test_tabs

fn preview_mended_fan() -> BrowserTab {
  tab = open_tab("/")
  mend_the_fan(tab)
  go_to(tab, "Preview")
  tab
}

fn offer(tab: BrowserTab) -> List<Text> { tab.texts(css(".asking-price, .selection p")) }

fn picks(tab: BrowserTab) -> List<Text> { tab.texts(css(".picker [aria-pressed=true]")) }

test "a buyer's picks narrow the price down to one variant's" {
  tab = preview_mended_fan()
  expect offer(tab) == ["R$ 159,90 to R$ 329,90", "17 variants to choose from"]
  tab.click("40 cm")
  expect offer(tab) == ["R$ 239,90 to R$ 269,90", "6 variants to choose from"]
  tab.click("Copper")
  tab.click("220 V")
  expect offer(tab) == ["R$ 269,90", "40 cm · Copper · 220 V Ships at 3,1 kg"]
  tab.click("Copper")
  expect picks(tab) == ["40 cm", "220 V"]
}

test "a combination that isn't offered is marked, and can't be reached" {
  tab = preview_mended_fan()
  tab.click("Copper")
  tab.click("220 V")
  expect tab.texts(css(".clashes")) == ["50 cm"]
  tab.click("50 cm")
  expect picks(tab) == ["50 cm", "220 V"]
  expect offer(tab) == ["R$ 299,90", "2 variants to choose from"]
}

test "a draft shows only the variants that have no problem" {
  tab = open_tab("/")
  go_to(tab, "Preview")
  expect tab.has_text(css(".unfinished"), "ready to show: 8 of the 17 offered.")
  expect tab.texts(css(".picker button"))[..3] == ["30 cm", "40 cm", "Black"]
  tab.click("30 cm")
  expect tab.texts(css(".clashes")) == ["Black"]
  start_from(tab, :blank)
  go_to(tab, "Preview")
  expect offer(tab) == ["Nothing to buy yet"]
  tab.click("Fix 4 problems")
  expect tab.is_visible("The listing has no title")
}

test "the drawings follow the buyer's picks" {
  tab = preview_mended_fan()
  tab.click("Copper")
  expect tab.attribute(css(".product"), "aria-label") == "A drawing of the product in copper"
  for choice in ["30 cm", "Black", "220 V"] { tab.click(choice) }
  expect tab.attribute(css(".product"), "aria-label") == "A drawing of the product in black"
  expect tab.texts(css(".bars text")) == ["4006381333931"]

  // The guard is 101, and the digit 0 is 0001101.
  dark = [1, 2, 3, 4, 5].filter_map(n => tab.attribute(css(".bars rect:nth-of-type({n})"), "x"))
  expect dark == ["0", "2", "6", "7", "9"]
}

test "starting over goes back to the first step, and forgets the buyer's picks" {
  tab = preview_mended_fan()
  tab.click("40 cm")
  start_from(tab, :shirt)
  expect tab.is_visible("What are you selling?")
  go_to(tab, "Preview")
  expect offer(tab) == ["R$ 59,90 to R$ 69,90", "11 variants to choose from"]
}
