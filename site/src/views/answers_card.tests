import test_tabs { BrowserTab, css, open_tab }
import ./helpers { enter, tile }

with test_tabs

fn open_answers() -> BrowserTab {
  tab = open_tab("/")
  tab.click("Next: Answers")
  tab
}

fn remark(tab: BrowserTab, field: Str) -> Text? { tab.attribute(field, "aria-description") }

test "a shared answer reaches every variant that has no narrower one" {
  tab = open_answers()
  enter(tab, "Price for Everything", "1299.9")
  expect tab.value("Price for Everything") == "R$ 1.299,90"
  expect tab.attribute("Price for Black", "placeholder") == "R$ 1.299,90"
  expect tile(tab, "30 cm · Black · 220 V") == "R$ 1.299,90 for everything"
  expect tile(tab, "30 cm · White · 220 V") == "R$ 159,90 its own"
  expect tab.texts(css(".answer.given small")) == [
    "Reaches 3 variants",
    "Competes in 2 variants",
    "Competes in 1 variant",
    "Competes in 3 variants",
    "Reaches 1 variant",
  ]
}

test "an answer that's overridden everywhere says so, and a cleared one inherits again" {
  tab = open_answers()
  enter(tab, "Price for 30 cm", "100")
  expect remark(tab, "Price for Everything") == "No offered variant uses this"
  enter(tab, "Price for 30 cm · White · 220 V", " ")
  expect tile(tab, "30 cm · White · 220 V") == "R$ 100,00 for 30 cm"
  expect tab.count(css(".tile.dimmed")) == 0
}

test "the map lights up the variants of the field that has the focus" {
  tab = open_answers()
  tab.focus("Price for White")
  expect tab.count(css(".tile.dimmed")) == 12
  expect tab.texts(css(".tile:not(.dimmed)")).all(text => text.contains("White"))
}

test "an exception can name some of the options" {
  tab = open_answers()
  tab.type("Price for the combination", "280")
  expect tab.is_disabled("Add exception")
  tab.type("Which Size", "40 cm")
  tab.type("Which Color", "Copper")
  tab.type("Which Voltage", "127 V")
  tab.type("Which Voltage", "Any Voltage")
  tab.click("Add exception")
  expect tile(tab, "40 cm · Copper · 220 V") == "R$ 280,00 for 40 cm · Copper"
  expect remark(tab, "Price for 40 cm · Copper") == "Reaches 2 variants"
}

test "a price that's left without Enter stays a price when the question changes" {
  tab = open_answers()
  tab.type("Price for 30 cm", "7")
  tab.click("Weight")
  expect tab.value("Weight for 30 cm") == ""
  expect remark(tab, "Weight for 50 cm") == "Write a weight such as 2,5 kg or 850 g."
  tab.click("Price")
  expect tab.value("Price for 30 cm") == "R$ 7,00"
}
