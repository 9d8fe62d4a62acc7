import test_tabs { BrowserTab, css, open_tab, wait }
import ./helpers {
  answer, enter, go_to, headlines, mend_the_fan, open_example, open_variant, saved_text, tile,
}

with test_tabs

// A card's count of its variants, followed by their names.
fn list_on_card(tab: BrowserTab, card: Int) -> List<Text> {
  tab.texts(css(".problem:nth-child({card}) .affected > *"))
}

test "the fan has three problems, each with its variants" {
  tab = open_tab("/")
  go_to(tab, "Problems")
  expect tab.texts(css(".problem-count")) == ["3"]
  expect headlines(tab) == [
    "The price for Copper competes with another",
    "The weight for 50 cm isn't valid",
    "Barcode 7890001230017 is used more than once",
  ]
  expect list_on_card(tab, 1) == [
    "Affects 3 variants:",
    "40 cm · Copper · 127 V",
    "40 cm · Copper · 220 V",
    "50 cm · Copper · 127 V",
  ]
  expect list_on_card(tab, 2) == [
    "Affects 5 variants:",
    "50 cm · Black · 127 V",
    "50 cm · Black · 220 V",
    "50 cm · White · 127 V",
    "50 cm · White · 220 V",
    "50 cm · Copper · 127 V",
  ]

  expect list_on_card(tab, 3)
    == ["Affects 2 variants:", "30 cm · Black · 127 V", "30 cm · Black · 220 V"]
}

test "each problem can be mended where it's reported" {
  tab = open_tab("/")
  mend_the_fan(tab)
  expect tab.is_visible("Nothing left to fix") and tab.count(css(".problem-count")) == 0
  tab.click("Show each price")
  expect tile(tab, "40 cm · Copper · 220 V") == "R$ 269,90 for 40 cm · Copper"
  expect tile(tab, "50 cm · Copper · 127 V") == "R$ 329,90 its own"
}

test "a double click settles only the contest that was clicked" {
  tab = open_tab("/")
  go_to(tab, "Problems")
  tab.double_click("Use R$ 239,90 for 40 cm · Copper")
  expect list_on_card(tab, 1) == ["Affects 1 variant:", "50 cm · Copper · 127 V"]
}

test "a new option asks which choice the barcodes were for, and the rest can be made" {
  tab = open_example(:shirt)
  enter(tab, "New option", "Sleeve")
  enter(tab, "New Sleeve choices", "Long, Short")
  expect tab.has_text(css(".split-question"), "12 barcodes cover more than one Sleeve.")
  tab.click("They're for Short")
  go_to(tab, "Problems")
  expect headlines(tab) == ["The barcode is missing"]
  expect tab.has_text(css(".offer"), "In-store codes are unique only within this listing.")
  tab.click("Make 11 in-store codes")
  expect tab.is_visible("Nothing left to fix")
  expect tile(tab, "P · Yellow · Long") == "2000000000015 its own"
  expect tile(tab, "P · Yellow · Short") == "7890004560012 its own"
}

test "a blank listing needs a title, its three answers and something on offer" {
  tab = open_example(:blank)
  go_to(tab, "Problems")
  expect tab.texts(css(".problem-count")) == ["4"]
  open_variant(tab, "Everything")
  tab.click("Offer this variant")
  tab.click("Close")
  expect headlines(tab) == ["The listing has no title", "No variant is offered"]
  tab.click("Offer them all")
  enter(tab, "Title", "Mug")
  enter(tab, "Price for Everything", "25")
  expect headlines(tab) == ["The weight is missing", "The barcode is missing"]
}

test "a weight of 180 is one error that asks for its unit, and isn't listed as 180 kg" {
  tab = open_example(:shirt)
  go_to(tab, "Answers")
  tab.click("Weight")
  enter(tab, "Weight for Everything", "180")
  go_to(tab, "Problems")
  expect headlines(tab) == ["The weight for everything isn't valid"]
  expect tab.texts(css(".remedy small")) == ["Is that in kg or g? Write the unit after the number."]
  expect list_on_card(tab, 1).join(", ")
    == "Affects 8 variants:, P · Yellow, P · Green, M · Yellow, M · Green, M · Navy, G · Yellow, G · Green, G · Navy"

  go_to(tab, "Answers")
  for (typed, weight) in [
    ("180 g", "180 g"), ("1.250", "1,25 kg"), ("0,18", "180 g"), ("3 kg", "3,0 kg"),
  ] {
    enter(tab, "Weight for Everything", typed)
    expect tile(tab, "M · Green") == "{weight} for everything"
  }
}

test "a mistyped price settles no contest, and stays in its field to be corrected" {
  set_time_limit(120s)
  tab = open_tab("/")
  enter(tab, "New Voltage choices", "Bivolt, 12 V")
  go_to(tab, "Problems")
  (before, errors) = (saved_text(tab), headlines(tab))
  for (label, typed) in [("50 cm · Copper", "329,900"), ("40 cm · Copper", "279,900")] {
    enter(tab, "Another price for {label}", typed)
    expect headlines(tab) == errors and list_on_card(tab, 1)[0] == "Affects 7 variants:"
    expect saved_text(tab) == before and tab.value("Another price for {label}") == typed
    expect tab.is_visible("Nothing was changed. Write a price in reais, such as 1.299,90.")
    wait(10s)
  }

  enter(tab, "Another price for 50 cm · Copper", "329,90")
  expect headlines(tab) == errors and list_on_card(tab, 1)[0] == "Affects 4 variants:"
  for voltage in ["127 V", "Bivolt", "12 V"] {
    expect tile(tab, "50 cm · Copper · {voltage}") == "R$ 329,90 its own"
  }
}

test "a total of zero goes under the newest of its agreeing prices that are blamed" {
  set_time_limit(120s)
  tab = open_example(:shirt)
  (older, newer) = each(("M", "Green"), ("Green", "M"))
  answer(tab, "Price", [("Yellow", "69,90"), (older, "10"), (newer, "10"), ("M · Green", "-10")])
  go_to(tab, "Problems")
  expect headlines(tab)
    == ["The price for M competes with another", "The price for Green competes with another"]
  expect [list_on_card(tab, 1), list_on_card(tab, 2)]
    == if newer == "Green" {
      [
        ["Affects 1 variant:", "M · Yellow"],
        ["Affects 2 variants:", "M · Green R$ 0,00", "GG · Green"],
      ]
    } else {
      [
        ["Affects 2 variants:", "M · Yellow", "M · Green R$ 0,00"],
        ["Affects 1 variant:", "GG · Green"],
      ]
    }
}

test "a weight with no unit settles no contest, and one in kilograms settles just its own" {
  set_time_limit(120s)
  tab = open_example(:shirt)
  answer(tab, "Weight", [("Navy", "200 g")])
  go_to(tab, "Problems")
  enter(tab, "Another weight for GG · Navy", "3")
  expect tab.is_visible("Nothing was changed. Is that in kg or g? Write the unit after the number.")
  expect tab.value("Another weight for GG · Navy") == "3"
  enter(tab, "Another weight for GG · Navy", "0,24")
  expect tab.is_visible("Nothing left to fix")
  expect tile(tab, "GG · Navy") == "240 g its own" and tile(tab, "M · Navy") == "200 g for Navy"
}
