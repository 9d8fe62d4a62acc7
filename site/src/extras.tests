// Extras, followed from where they're typed to where they're shown.
import test_tabs { BrowserTab, css, open_tab }
import ./views/helpers { answer, enter, go_to, headlines, start_from, tile }

with test_tabs

fn open_shirt() -> BrowserTab {
  tab = open_tab("/")
  start_from(tab, "A T-shirt that's ready to sell")
  tab
}

// The figures on the map, without their notes.
fn values(tab: BrowserTab, variants: [Text]) -> List<Text> {
  (tiles, figures) = (tab.texts(css(".tile .sr-only")), tab.texts(css(".tile b")))
  variants.map(variant => figures[tiles.find("{variant}:") else panic("no such tile")])
}

fn affected(tab: BrowserTab) -> List<Text> { tab.texts(css(".affected button")) }

const copper: List<Text> = [
  "30 cm · Copper · 127 V",
  "40 cm · Copper · 127 V",
  "50 cm · Copper · 127 V",
]

test "an extra for Copper goes on top of each size's price, and follows it" {
  tab = open_tab("/")
  answer(tab, "Price", [("Copper", "+80")])
  expect tab.value("Price for Copper") == "+R$ 80,00"
  expect tab.attribute("Price for Copper", "aria-description") == "Reaches 5 variants"
  expect values(tab, copper) == ["R$ 269,90", "R$ 319,90", "R$ 379,90"]
  expect tab.texts(css(".problem-count")) == ["2"]
  answer(tab, "Price", [("40 cm", "249,90")])
  expect values(tab, copper) == ["R$ 269,90", "R$ 329,90", "R$ 379,90"]
}

test "the Answers step explains extras for prices and weights, but not for barcodes" {
  tab = open_tab("/")
  go_to(tab, "Answers")
  expect tab.has_text(css(".about-extras"), "Start with + or − to give an extra, as in +80")
  tab.click("Weight")
  expect tab.has_text(css(".about-extras"), "as in +200 g")
  tab.click("Barcode")
  expect tab.count(css(".about-extras")) == 0
}

test "totals of zero or less are one error with their sums, and can't be bought or downloaded" {
  tab = open_shirt()
  answer(tab, "Price", [("Green", "-59,90")])
  expect values(tab, ["GG · Green"]) == ["R$ 10,00"]
  expect tile(tab, "M · Green") == "R$ 0,00 zero or less"
  expect tab.attribute("Price for Green", "aria-description") == "Brings 3 variants to zero or less"
  go_to(tab, "Problems")
  expect headlines(tab) == ["The price comes to zero or less"]
  expect affected(tab) == ["P · Green R$ 0,00", "M · Green R$ 0,00", "G · Green R$ 0,00"]

  go_to(tab, "Preview")
  expect not tab.is_visible("Download the listing")
  tab.click("Green")
  expect tab.texts(css(".selection b")) == ["GG · Green"]
  expect tab.texts(css(".asking-price")) == ["R$ 10,00"]

  answer(tab, "Price", [("Yellow", "-70")])
  go_to(tab, "Problems")
  expect headlines(tab) == ["The price comes to zero or less"]
  expect affected(tab) == [
    "P · Yellow −R$ 10,10", "P · Green R$ 0,00", "M · Yellow −R$ 10,10", "M · Green R$ 0,00",
    "G · Yellow −R$ 10,10", "G · Green R$ 0,00", "GG · Yellow −R$ 0,10",
  ]

  for color in ["Yellow", "Green"] { enter(tab, "Price for {color}", "-1") }
  expect tab.is_visible("Nothing left to fix")
}

test "a total that's too large to hold is an error, even after a reload" {
  tab = open_shirt()
  answer(tab, "Price", [("GG · Navy", "+92233720368547758,07")])
  tab.reload()
  go_to(tab, "Problems")
  expect headlines(tab) == ["The price comes to more than the form can hold"]
  expect affected(tab) == ["GG · Navy R$ 92.233.720.368.547.827,97"]
}

test "extras alone leave the price missing, and one for everything is bad" {
  tab = open_shirt()
  eight = "P · Yellow, P · Green, M · Yellow, M · Green, M · Navy, G · Yellow, G · Green, G · Navy"
  answer(tab, "Price", [("Navy", "+5"), ("Everything", "")])
  expect values(tab, ["GG · Navy"]) == ["R$ 74,90"]
  go_to(tab, "Problems")
  expect headlines(tab) == ["The price is missing"] and affected(tab).join(", ") == eight
  enter(tab, "Price for Everything", "+5")
  expect headlines(tab) == ["The price for everything isn't valid"]
  expect affected(tab).join(", ") == eight and tab.value("Price for Everything") == "+5"
  expect tab.has_text(css(".remedy"), "An extra for everything has nothing to add to.")
}

test "totals outlast a new option, a move, a rename and a reload" {
  tab = open_shirt()
  answer(tab, "Price", [("Navy", "+5"), ("GG · Navy", "80")])
  go_to(tab, "Options")
  enter(tab, "New option", "Fit")
  enter(tab, "New Fit choices", "Regular, Long")
  answer(tab, "Price", [("Long", "+8")])
  prices: List<Text> = ["R$ 64,90", "R$ 72,90", "R$ 80,00", "R$ 88,00"]
  expect values(tab, [
    "M · Navy · Regular",
    "M · Navy · Long",
    "GG · Navy · Regular",
    "GG · Navy · Long",
  ]) == prices

  go_to(tab, "Options")
  tab.press_in("Move Fit", "space")
  for key in ["up", "up", "space"] { tab.press(key) }
  enter(tab, "Rename Navy", "Marinho")
  tab.reload()
  expect values(tab, [
    "Regular · M · Marinho",
    "Long · M · Marinho",
    "Regular · GG · Marinho",
    "Long · GG · Marinho",
  ]) == prices
}
