import test_tabs { BrowserTab, css }

pub fn enter(tab: BrowserTab, field: Str, text: Str) {
  tab.type(field, text)
  tab.press("enter")
}

pub fn start_from(tab: BrowserTab, example: Str) {
  tab.click("Start over")
  tab.click(example)
}

pub fn tiles(tab: BrowserTab) -> List<Text> { tab.texts(css(".tile")) }

// Returns what the map says about one variant.
pub fn tile(tab: BrowserTab, variant: Str) -> Text {
  for text in tiles(tab) {
    if text.strip_prefix("{variant}: ") is some(rest) { return rest }
  }

  "not on the map"
}

pub fn open_variant(tab: BrowserTab, variant: Str) {
  tab.click(css(".tile", text: "{variant}: {tile(tab, variant)}"))
}

pub fn go_to(tab: BrowserTab, step: Str) { tab.click(css(".step-name", text: step)) }

// Gives answers on the Answers step. A combination is written as in "40 cm · Any Color · 220 V".
pub fn answer(tab: BrowserTab, field: Str, given: [(Text, Text)]) {
  go_to(tab, "Answers")
  tab.click(field)
  for (choices, text) in given {
    if not choices.contains("·") {
      enter(tab, "{field} for {choices}", text)
      continue
    }

    for i, choice in choices.split_text(" · ").list() {
      tab.type("Which {["Size", "Color", "Voltage"][i]}", choice)
    }

    enter(tab, "{field} for the combination", text)
  }
}

pub fn headlines(tab: BrowserTab) -> List<Text> { tab.texts(css(".problem h2")) }

pub fn mend_the_fan(tab: BrowserTab) {
  go_to(tab, "Problems")
  enter(tab, "Barcode for 30 cm · Black · 220 V", "4006381333931")
  tab.click("Use R$ 269,90 for 40 cm · Copper")
  enter(tab, "Another price for 50 cm · Copper", "329,9")
  enter(tab, "Weight for 50 cm", "4,1")
}
