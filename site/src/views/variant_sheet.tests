import test_tabs { becomes_true, css, open_tab }
import ./helpers { enter, open_variant, tile }

with test_tabs

test "a variant's sheet shows which answers stand, and takes an exception" {
  tab = open_tab("/")
  open_variant(tab, "40 cm · Copper · 127 V")
  expect tab.texts(css(".ladder li"))[..5] == [
    "Everything R$ 189,90 (overridden)",
    "40 cm R$ 239,90",
    "Copper R$ 269,90",
    "Everything 2,4 kg (overridden)",
    "40 cm 3,1 kg",
  ]

  enter(tab, "Price for 40 cm · Copper · 127 V", "275")
  expect tab.texts(css("dialog h3"))[..2] == ["Price R$ 275,00", "Weight 3,1 kg"]
  tab.click("Close")
  expect tile(tab, "40 cm · Copper · 220 V") == "Competing 40 cm or Copper"
}

test "closing the sheet keeps what was being typed" {
  tab = open_tab("/")
  open_variant(tab, "30 cm · Black · 127 V")
  tab.type("Price for 30 cm · Black · 127 V", "99")
  tab.click("Close")
  expect tile(tab, "30 cm · Black · 127 V") == "R$ 99,00 its own"
}

test "closing the sheet by Escape, or pushing it away with a finger, keeps what was being typed" {
  tab = open_tab("/")
  open_variant(tab, "30 cm · Black · 127 V")
  tab.type("Price for 30 cm · Black · 127 V", "99")
  if each(true, false) {
    tab.press("escape")
  } else {
    tab.finger_down(css("dialog"), 20.0, 500.0)
    tab.finger_move(css("dialog"), 370.0, 500.0)
    tab.finger_up()
  }

  expect becomes_true(2s, () => tab.count(css("dialog")) == 0)
  expect tile(tab, "30 cm · Black · 127 V") == "R$ 99,00 its own"
}

test "the focus goes back to the tile that opened the sheet" {
  tab = open_tab("/")
  open_variant(tab, "30 cm · Black · 127 V")
  tab.type("Price for 30 cm · Black · 127 V", "99")
  tab.press("escape")
  expect tab.is_focused(css(".tile", text: "30 cm · Black · 127 V: R$ 99,00 its own"))
}

test "a withdrawn variant has its exception when it's offered again" {
  tab = open_tab("/")
  open_variant(tab, "30 cm · White · 220 V")
  tab.click("Offer this variant")
  tab.press("escape")
  expect tile(tab, "30 cm · White · 220 V") == "Not offered"
  open_variant(tab, "30 cm · White · 220 V")
  tab.click("Offer this variant")
  tab.focus("Weight for 30 cm · White · 220 V")
  tab.press("escape")
  expect tile(tab, "30 cm · White · 220 V") == "R$ 159,90 its own"
  expect tab.count(css(".tile.dimmed")) == 0
}
