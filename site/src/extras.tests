// Extras, followed from where they're typed to where they're shown.
import test_tabs { BrowserTab, css, open_tab, role }
import extra/data_table/clipboard_text
import ./views/helpers {
  affected, answer, download_listing, enter, go_to, headlines, open_example, open_variant,
  remove_choices, remove_color, saved_text, tile,
}

with test_tabs

// The figures on the map, without their notes.
fn values(tab: BrowserTab, variants: [Text]) -> List<Text> {
  (tiles, figures) = (tab.texts(css(".tile .sr-only")), tab.texts(css(".tile b")))
  variants.map(variant => figures[tiles.find("{variant}:") else panic("no such tile")])
}

const copper: List<Text> = [
  "30 cm · Copper · 127 V",
  "40 cm · Copper · 127 V",
  "50 cm · Copper · 127 V",
]

test "an extra for Copper goes on top of each size's price, and follows it" {
  tab = open_tab("/")
  answer(tab, "Price", [("Copper", "+80")])
  expect tab.value("Price for Copper") == "+R$ 80,00"
  expect tab.attribute("Price for Copper", "aria-description") == "Reaches 5 variants"
  expect values(tab, copper) == ["R$ 269,90", "R$ 319,90", "R$ 379,90"]
  expect tab.texts(css(".problem-count")) == ["2"]
  answer(tab, "Price", [("40 cm", "249,90")])
  expect values(tab, copper) == ["R$ 269,90", "R$ 329,90", "R$ 379,90"]
}

test "the Answers step explains extras for prices and weights, but not for barcodes" {
  tab = open_tab("/")
  go_to(tab, "Answers")
  expect tab.has_text(css(".about-extras"), "Start with + or − to give an extra, as in +80")
  tab.click("Weight")
  expect tab.has_text(css(".about-extras"), "as in +200 g")
  tab.click("Barcode")
  expect tab.count(css(".about-extras")) == 0
}

test "extras add up, a full price beats those that it names, and the sheet shows the sum" {
  set_time_limit(120s)
  tab = open_tab("/")
  answer(tab, "Price", [
    ("Copper", "+80"), ("220 V", "+10"), ("White", "-5"), ("50 cm · Copper", "+20"),
  ])
  expect tile(tab, "40 cm · White · 220 V") == "R$ 244,90 for 40 cm + 220 V − White"
  expect tile(tab, "50 cm · Copper · 127 V") == "R$ 399,90 for 50 cm + Copper + 50 cm · Copper"
  expect tile(tab, "30 cm · White · 220 V") == "R$ 159,90 its own"
  answer(tab, "Price", [("40 cm · Copper", "300")])
  expect tile(tab, "40 cm · Copper · 127 V") == "R$ 300,00 for 40 cm · Copper"
  expect tile(tab, "40 cm · Copper · 220 V") == "R$ 310,00 for 40 cm · Copper + 220 V"
  expect tab.texts(css(".tile:not(:has(.extra-mark)) .sr-only")) == [
    "30 cm · Black · 127 V:", "40 cm · Black · 127 V:", "50 cm · Black · 127 V:",
    "30 cm · White · 220 V:", "40 cm · Copper · 127 V:", "50 cm · Copper · 220 V:",
  ]

  open_variant(tab, "40 cm · Copper · 220 V")
  expect tab.texts(css(".ladder li"))[..8] == [
    "Everything R$ 189,90 (overridden)",
    "40 cm R$ 239,90 (overridden)",
    "40 cm · Copper R$ 300,00",
    "Copper +R$ 80,00 (overridden)",
    "220 V +R$ 10,00",
    "Total R$ 310,00",
    "Everything 2,4 kg (overridden)",
    "40 cm 3,1 kg",
  ]

  expect tab.count(css(".ladder .total")) == 1
}

// Puts the grid's cursor on a variant's price.
fn go_to_price(tab: BrowserTab, variant: Str) {
  tab.resize(1280, 1400)
  go_to(tab, "Variants")
  tab.click(css(".variant", text: variant))
  tab.press("right")
}

test "an extra can be typed in the grid, and what's copied, shown and downloaded is the total" {
  set_time_limit(120s)
  tab = open_example(:shirt)
  answer(tab, "Price", [("Navy", "+5")])
  answer(tab, "Weight", [("Navy", "+20 g")])
  go_to_price(tab, "GG · Navy")
  for key in ["+", "2", ",", "5", "0", "enter"] { tab.press(key) }
  expect tab.texts(css("td .price:has(.extra-mark)")) == [
    "R$ 64,90",
    "R$ 64,90 for everything + Navy",
    "R$ 64,90 for everything + Navy",
    "R$ 77,40 for GG + Navy + its own",
  ]

  expect tab.texts(css("td .weight:has(.extra-mark) b")) == ["200 g", "200 g", "240 g"]
  tab.click(css(".variant", text: "GG · Navy"))
  for key in ["shift+end", "ctrl+c"] { tab.press(key) }
  expect clipboard_text.read(tab.copied() else "")
    == [["GG · Navy", "R$ 77,40", "240 g", "7890004560128", "Ready"]]

  go_to(tab, "Preview")
  expect tab.texts(css(".asking-price")) == ["R$ 59,90 to R$ 77,40"]
  line = download_listing(tab).variants[10]
  expect line.choices == ["GG", "Navy"] and (line.price_centavos, line.weight_grams) == (7740, 240)

  answer(tab, "Weight", [("Navy", "+20")])
  go_to(tab, "Problems")
  expect headlines(tab) == ["The weight for Navy isn't valid"]
  expect tab.has_text(css(".remedy"), "Is that in kg or g?")
  expect affected(tab) == ["M · Navy", "G · Navy", "GG · Navy"]
}

test "a note has − before each extra that takes some off, on the map and in the grid" {
  tab = open_example(:shirt)
  answer(tab, "Price", [("Navy", "-5"), ("G", "+2"), ("G · Navy", "−1")])
  expect tile(tab, "G · Navy") == "R$ 55,90 for everything − Navy + G − its own"
  answer(tab, "Weight", [("Navy", "-20 g")])
  expect tile(tab, "GG · Navy") == "200 g for GG − Navy"
  go_to_price(tab, "G · Navy")
  expect tab.texts(css("td .price")).has("R$ 55,90 for everything − Navy + G − its own")
  expect tab.texts(css("td .weight")).has("200 g for GG − Navy")
}

test "at 1400 × 1000, the fan's price notes fit on one line of the grid, with two extras" {
  set_time_limit(120s)
  tab = open_tab("/")
  tab.resize(1400, 1000)
  answer(tab, "Price", [("Copper", "+80"), ("220 V", "+10"), ("White", "-5")])
  expect tile(tab, "30 cm · White · 127 V") == "R$ 184,90 for everything − White"
  expect not tab.overflows_horizontally(css(".tile small", text: "for everything − White"))
  go_to(tab, "Variants")
  prices = tab.texts(css("td .price"))
  expect prices[2] == "R$ 184,90 for everything − White"
  expect prices[5] == "R$ 279,90 for everything + Copper + 220 V"
  notes = tab.bounding_boxes(css("td .price small"))
  expect notes.size == 17 and notes.all(it => it.height < 20.0)
  expect not tab.overflows_horizontally(css("td small", text: "for everything + Copper + 220 V"))
  expect not tab.overflows_horizontally(css(".sheet"))
}

test "a longer note takes a second line, and its row is no taller" {
  set_time_limit(120s)
  tab = open_tab("/")
  tab.resize(1400, 1000)
  answer(tab, "Price", [
    ("40 cm · Copper", "1.300"), ("40 cm · Any Color · 220 V", "1.300"),
    ("Any Size · Copper · 220 V", "+1"), ("40 cm · Copper · 220 V", "+1"),
  ])

  go_to(tab, "Variants")
  note = css("td small", text: "for 40 cm · Copper and 40 cm · 220 V + Copper · 220 V + its own")
  wrapped = tab.bounding_box(note)
  rows = tab.bounding_boxes(css(".sheet tr:has(.price)"))
  expect rows.all(it => it.height == rows[0].height)

  // With more room it's on one line, which shows that two were enough.
  tab.click("Columns")
  for column in ["Weight", "Barcode"] { tab.click(role(:checkbox, column)) }
  whole = tab.bounding_box(note)
  expect whole.height < 20.0 < wrapped.height and whole.width < wrapped.width * 1.5
}

test "extras can be pasted, by position or by name" {
  tab = open_example(:shirt)
  go_to_price(tab, "P · Yellow")
  tab.paste(css("[role=grid]"), "+1\t-10 g\n'-2\t−0,1")
  tab.click(css(".variant", text: "P · Yellow"))
  tab.paste(css("[role=grid]"), "M · Green\t- R$ 5,50\t+200 g")
  expect tab.texts(css("td .price:has(.extra-mark) b")) == ["R$ 60,90", "R$ 57,90", "R$ 54,40"]
  expect tab.texts(css("td .weight:has(.extra-mark) b")) == ["170 g", "80 g", "380 g"]
}

test "Delete takes away a variant's own extra, even where it has no total to copy" {
  set_time_limit(120s)
  (variant, extra, shown) = each(
    ("30 cm · Black · 127 V", "-200", "−R$ 10,10 zero or less"),
    ("40 cm · Copper · 127 V", "+1", "Competing 40 cm or Copper"),
  )

  tab = open_tab("/")
  go_to_price(tab, variant)
  tab.paste(css("[role=grid]"), extra)
  expect tab.texts(css("td .price")).has(shown)
  for key in ["ctrl+c", "delete"] { tab.press(key) }
  expect clipboard_text.read(tab.copied() else "") == [[" "]]
  go_to(tab, "Answers")
  expect tab.count("Price for {variant}") == 0 and not tab.is_disabled("Undo")
}

test "totals of zero or less are one error with their sums, and can't be bought or downloaded" {
  set_time_limit(120s)
  tab = open_example(:shirt)
  answer(tab, "Price", [("Green", "-59,90")])
  expect values(tab, ["GG · Green"]) == ["R$ 10,00"]
  expect tile(tab, "M · Green") == "R$ 0,00 zero or less"
  expect tab.attribute("Price for Green", "aria-description") == "Brings 3 variants to zero or less"
  go_to(tab, "Problems")
  expect headlines(tab) == ["The price comes to zero or less"]
  expect affected(tab) == ["P · Green R$ 0,00", "M · Green R$ 0,00", "G · Green R$ 0,00"]

  go_to(tab, "Preview")
  expect not tab.is_visible("Download the listing")
  tab.click("Green")
  expect tab.texts(css(".selection b")) == ["GG · Green"]
  expect tab.texts(css(".asking-price")) == ["R$ 10,00"]

  answer(tab, "Price", [("Yellow", "-70")])
  go_to(tab, "Problems")
  expect headlines(tab) == ["The price comes to zero or less"]
  expect affected(tab) == [
    "P · Yellow −R$ 10,10", "P · Green R$ 0,00", "M · Yellow −R$ 10,10", "M · Green R$ 0,00",
    "G · Yellow −R$ 10,10", "G · Green R$ 0,00", "GG · Yellow −R$ 0,10",
  ]

  for color in ["Yellow", "Green"] { enter(tab, "Price for {color}", "-1") }
  expect tab.is_visible("Nothing left to fix")
}

fn open_fan_with_a_discount() -> BrowserTab {
  tab = open_tab("/")
  answer(tab, "Weight", [("50 cm", "4,1")])
  answer(tab, "Barcode", [("30 cm · Black · 220 V", "4006381333931")])
  answer(tab, "Price", [("Copper", "+80"), ("Black", "-20")])
  expect tab.count(css(".problem-count")) == 0
  tab
}

test "a price that competes and also sinks a total is one error, where it can be corrected" {
  set_time_limit(120s)
  tab = open_fan_with_a_discount()
  enter(tab, "Price for 220 V", "10")
  go_to(tab, "Problems")
  expect headlines(tab) == ["The price for 220 V competes with another"]
  expect affected(tab) == [
    "30 cm · Black · 220 V −R$ 10,00",
    "40 cm · Black · 220 V", "40 cm · White · 220 V", "40 cm · Copper · 220 V",
    "50 cm · Black · 220 V", "50 cm · White · 220 V",
  ]

  expect tab.texts(css(".remedy form b")) == [
    "Which price is right for 40 cm · 220 V? Extras are added to it.",
    "Which price is right for 50 cm · 220 V? Extras are added to it.",
  ]

  enter(tab, "Price for 220 V", "+10")
  expect tab.is_visible("Nothing left to fix")
  expect values(tab, ["30 cm · Black · 220 V"]) == ["R$ 179,90"]
}

test "a discount that sinks totals by itself is still an error of its own" {
  set_time_limit(120s)
  tab = open_fan_with_a_discount()
  enter(tab, "Price for Black", "-200")
  go_to(tab, "Problems")
  expect headlines(tab) == ["The price comes to zero or less"]
  expect affected(tab) == ["30 cm · Black · 127 V −R$ 10,10", "30 cm · Black · 220 V −R$ 10,10"]
}

test "a total that's too large to hold is an error, even after a reload" {
  tab = open_example(:shirt)
  answer(tab, "Price", [("GG · Navy", "+92233720368547758,07")])
  tab.reload()
  go_to(tab, "Problems")
  expect headlines(tab) == ["The price comes to more than the form can hold"]
  expect affected(tab) == ["GG · Navy R$ 92.233.720.368.547.827,97"]
}

test "extras alone leave the price missing, and one for everything is bad" {
  set_time_limit(120s)
  tab = open_example(:shirt)
  eight = "P · Yellow, P · Green, M · Yellow, M · Green, M · Navy, G · Yellow, G · Green, G · Navy"
  answer(tab, "Price", [("Navy", "+5"), ("Everything", "")])
  expect values(tab, ["GG · Navy"]) == ["R$ 74,90"]
  go_to(tab, "Problems")
  expect headlines(tab) == ["The price is missing"] and affected(tab).join(", ") == eight
  enter(tab, "Price for Everything", "+5")
  expect headlines(tab) == ["The price for everything isn't valid"]
  expect affected(tab).join(", ") == eight and tab.value("Price for Everything") == "+5"
  expect tab.has_text(css(".remedy"), "An extra for everything has nothing to add to.")
}

test "totals outlast a new option, a move, a rename and a reload" {
  set_time_limit(120s)
  tab = open_example(:shirt)
  answer(tab, "Price", [("Navy", "+5"), ("GG · Navy", "80")])
  go_to(tab, "Options")
  enter(tab, "New option", "Fit")
  enter(tab, "New Fit choices", "Regular, Long")
  answer(tab, "Price", [("Long", "+8")])
  prices: List<Text> = ["R$ 64,90", "R$ 72,90", "R$ 80,00", "R$ 88,00"]
  expect values(tab, [
    "M · Navy · Regular",
    "M · Navy · Long",
    "GG · Navy · Regular",
    "GG · Navy · Long",
  ]) == prices

  go_to(tab, "Options")
  tab.press_in("Move Fit", "space")
  for key in ["up", "up", "space"] { tab.press(key) }
  enter(tab, "Rename Navy", "Marinho")
  tab.reload()
  expect values(tab, [
    "Regular · M · Marinho",
    "Long · M · Marinho",
    "Regular · GG · Marinho",
    "Long · GG · Marinho",
  ]) == prices
}

test "settling a contest chooses the full price, and the extras stay on top of it" {
  tab = open_tab("/")
  answer(tab, "Price", [("220 V", "+10")])
  expect tab.attribute("Price for 220 V", "aria-description") == "Reaches 7 variants"
  go_to(tab, "Problems")
  expect tab.texts(css(".competing .affected button"))
    == ["40 cm · Copper · 127 V", "40 cm · Copper · 220 V", "50 cm · Copper · 127 V"]
  expect tab.texts(css(".remedy form b")) == [
    "Which price is right for 40 cm · Copper? Extras are added to it.",
    "Which price is right for 50 cm · Copper?",
  ]

  before = saved_text(tab)
  enter(tab, "Another price for 40 cm · Copper", "+5")
  expect saved_text(tab) == before
  expect tab.is_visible(
    "Nothing was changed. An extra can't settle this. Give the full price, without a sign."
  )

  tab.click("Use R$ 269,90 for 40 cm · Copper")
  expect values(tab, ["40 cm · Copper · 127 V", "40 cm · Copper · 220 V"])
    == ["R$ 269,90", "R$ 279,90"]
}

test "Copper's error offers to make it an extra, and one Undo brings the contest back" {
  tab = open_tab("/")
  go_to(tab, "Problems")
  tab.click("Make Copper an extra of +R$ 80,00")
  tab.click("Show each price")
  expect values(tab, copper) == ["R$ 269,90", "R$ 319,90", "R$ 379,90"]
  expect headlines(tab).size == 2
  tab.click("Undo")
  expect headlines(tab)[0] == "The price for Copper competes with another"
  expect tab.is_disabled("Undo")
}

fn give_copper_extras(tab: BrowserTab, extra: Str) {
  answer(tab, "Price", [
    ("Copper", extra),
    ("Any Size · Copper · 220 V", "+10"),
    ("40 cm · Any Color · 220 V", "250"),
  ])
}

test "keeping Copper adds its extras into the prices that remain" {
  set_time_limit(120s)
  tab = open_tab("/")
  give_copper_extras(tab, "+80")
  remove_color(tab, "Copper")
  expect values(tab, ["30 cm · 220 V"]) == ["R$ 279,90"]
  go_to(tab, "Answers")
  expect tab.count(css(".answer.given")) == 5
  expect ["Everything", "40 cm", "50 cm", "40 cm · 220 V", "220 V"].map(
    it => tab.value("Price for {it}")
  ) == ["R$ 269,90", "R$ 319,90", "R$ 379,90", "R$ 340,00", "+R$ 10,00"]
}

test "a bad extra for Copper stops the removal that would keep Copper, and nothing changes" {
  set_time_limit(120s)
  tab = open_tab("/")
  give_copper_extras(tab, "+abc")
  before = saved_text(tab)
  remove_color(tab, "Copper")
  expect saved_text(tab) == before
  expect tab.texts(css(".refusal li")) == [
    "30 cm · Copper · 127 V price",
    "30 cm · Copper · 220 V price",
    "40 cm · Copper · 127 V price",
    "40 cm · Copper · 220 V price",
    "50 cm · Copper · 127 V price",
    "50 cm · Copper · 220 V price Not offered",
  ]
}

test "an extra counts in the question about a last choice, and is kept or dropped with it" {
  set_time_limit(120s)
  tab = open_example(:shirt)
  answer(tab, "Price", [("Navy", "+5"), ("Green", "+7")])
  go_to(tab, "Options")
  remove_choices(tab, ["Yellow", "Green", "Navy"])
  expect tab.has_text(css("dialog"), "5 answers and 1 withdrawal name Navy")
  (button, price, news) = each(
    ("Keep", "R$ 74,90 its own", "Removed Navy. Its extras stay in the totals that had them."),
    ("Drop", "R$ 69,90 its own", "Removed Navy and its 5 answers."),
  )

  tab.click(button)
  expect tile(tab, "GG") == price and tab.is_visible("{news} You can undo this.")
}
