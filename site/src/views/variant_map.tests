import test_tabs { css, open_tab }
import ./helpers { enter, open_example, start_from, tile, tiles }

with test_tabs

test "the map has each variant's price under its size, and says where it came from" {
  tab = open_tab("/")
  expect tab.texts(css(".map h2")) == ["3 × 3 × 2 = 18 variants"]
  expect tab.is_visible("17 offered. Pick one to edit it.")
  expect tab.texts(css(".map th")) == ["Color · Voltage", "30 cm", "40 cm", "50 cm"]
  expect tab.texts(css(".line"))[3..] == ["White · 220 V", "Copper · 127 V", "Copper · 220 V"]
  expect tiles(tab)[9..] == [
    "30 cm · White · 220 V: R$ 159,90 its own",
    "40 cm · White · 220 V: R$ 239,90 for 40 cm",
    "50 cm · White · 220 V: R$ 299,90 for 50 cm",
    "30 cm · Copper · 127 V: R$ 269,90 for Copper",
    "40 cm · Copper · 127 V: Competing 40 cm or Copper",
    "50 cm · Copper · 127 V: Competing 50 cm or Copper",
    "30 cm · Copper · 220 V: R$ 269,90 for Copper",
    "40 cm · Copper · 220 V: Competing 40 cm or Copper",
    "50 cm · Copper · 220 V: Not offered",
  ]
}

test "the map shows weights and barcodes too" {
  tab = open_tab("/")
  tab.click("Show each weight")
  expect tile(tab, "30 cm · Black · 127 V") == "2,4 kg for everything"
  expect tile(tab, "50 cm · Black · 127 V") == "9 lb not valid"
  tab.click("Show each barcode")
  expect tile(tab, "30 cm · Black · 127 V") == "7890001230017 repeated"
  expect tile(tab, "30 cm · White · 127 V") == "7890001230031 its own"
}

test "values follow their variants through renames and reorders" {
  tab = open_tab("/")

  // Black and White trade names.
  enter(tab, "Rename White", "Ivory")
  enter(tab, "Rename Black", "White")
  enter(tab, "Rename Ivory", "Black")
  for (handle, arrow) in [("Move Color", "up"), ("Move Copper", "left")] {
    tab.press_in(handle, "space")
    tab.press(arrow)
    tab.press("space")
  }

  enter(tab, "Rename option Size", "Width")
  expect tab.texts(css(".map th")) == ["Width · Voltage", "White", "Copper", "Black"]
  expect tiles(tab)[3..6] == [
    "White · 30 cm · 220 V: R$ 189,90 for everything",
    "Copper · 30 cm · 220 V: R$ 269,90 for Copper",
    "Black · 30 cm · 220 V: R$ 159,90 its own",
  ]
}

test "an exception outlasts options that come and go" {
  tab = open_tab("/")
  tab.click("Add Material")
  enter(tab, "New Material choices", "Plastic, Steel")
  expect tile(tab, "30 cm · White · 220 V · Steel") == "R$ 159,90 for 30 cm · White · 220 V"
  tab.click("Remove option Voltage")
  tab.click("Keep 220 V")
  expect tile(tab, "30 cm · White · Steel") == "R$ 159,90 for 30 cm · White"
}

test "a blank listing is one variant, and grows from there" {
  tab = open_example(:blank)
  expect tab.texts(css(".map h2")) == ["1 variant"] and tiles(tab) == ["Everything: No price"]
  enter(tab, "New option", "Flavor")
  enter(tab, "New Flavor choices", "Açaí, Cupuaçu")
  expect tiles(tab) == ["Açaí: No price", "Cupuaçu: No price"]
}

test "four columns fit at 1400 × 1000, with whole barcodes, beside short names or long ones" {
  set_time_limit(120s)
  tab = open_tab("/")
  tab.resize(1400, 1000)
  (is_shirt, barcode) = each((true, "7890004560128"), (false, "7890001230178"))
  if is_shirt {
    start_from(tab, :shirt)
  } else {
    enter(tab, "New Size choices", "60 cm")
    enter(tab, "New Color choices", "Brushed stainless steel, Red, Green, Blue")
  }

  for field in ["price", "weight", "barcode"] {
    tab.click("Show each {field}")
    expect tab.count(css(".map th")) == 5 and not tab.overflows_horizontally(css(".tiles"))
  }

  expect not tab.overflows_horizontally(css(".tile b", text: barcode))
}
