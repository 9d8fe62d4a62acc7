import json
import test_tabs { BrowserTab, css, open_tab, wait }
import ../rules/document { Document }
import ../rules/draft { Draft }
import ../rules/examples { Example }

pub fn start_from(tab: BrowserTab, example: Example) {
  tab.click("Start over")
  tab.click(example.label)
}

pub fn open_example(example: Example) -> BrowserTab {
  tab = open_tab("/")
  start_from(tab, example)
  tab
}

// The page takes this for another tab's change.
pub fn store_draft(tab: BrowserTab, draft: Draft, is_heard: Bool = true) {
  tab.store(:local, "draft", json.encode(draft), is_heard: is_heard)
}

pub fn open_draft(draft: Draft) -> BrowserTab {
  tab = open_tab("/")
  store_draft(tab, draft)
  tab
}

pub fn saved_text(tab: BrowserTab) -> Text? { tab.stored(:local, "draft") }

pub fn saved_draft(tab: BrowserTab) -> Draft { json.decode<Draft>(saved_text(tab) else "") }

// Opens the page as it would after this text had been saved, whether or not it's a draft.
pub fn reload_with(tab: BrowserTab, saved: Str) {
  tab.store(:local, "draft", saved)
  tab.reload()
}

pub fn enter(tab: BrowserTab, field: Str, text: Str) {
  tab.type(field, text)
  tab.press("enter")
}

pub fn tiles(tab: BrowserTab) -> List<Text> { tab.texts(css(".tile")) }

// Returns what the map says about one variant.
pub fn tile(tab: BrowserTab, variant: Str) -> Text {
  for text in tiles(tab) {
    if text.strip_prefix("{variant}: ") is some(rest) { return rest }
  }

  "not on the map"
}

pub fn open_variant(tab: BrowserTab, variant: Str) {
  tab.click(css(".tile", text: "{variant}: {tile(tab, variant)}"))
}

pub fn go_to(tab: BrowserTab, step: Str) { tab.click(css(".step-name", text: step)) }

// Gives answers on the Answers step. A combination is written as in "40 cm · Any Color · 220 V".
pub fn answer(tab: BrowserTab, field: Str, given: [(Text, Text)]) {
  go_to(tab, "Answers")
  tab.click(field)
  for (choices, text) in given {
    if not choices.contains("·") {
      enter(tab, "{field} for {choices}", text)
      continue
    }

    for i, choice in choices.split_text(" · ").list() {
      tab.type("Which {["Size", "Color", "Voltage"][i]}", choice)
    }

    enter(tab, "{field} for the combination", text)
  }
}

pub fn headlines(tab: BrowserTab) -> List<Text> { tab.texts(css(".problem h2")) }

// The variants that the errors list, in the order of their cards.
pub fn affected(tab: BrowserTab) -> List<Text> { tab.texts(css(".affected button")) }

pub fn remove_color(tab: BrowserTab, kept: Str) {
  go_to(tab, "Options")
  tab.click("Remove option Color")
  tab.click("Keep {kept}")
}

// The wait keeps two clicks in one place from being ignored as a double click.
pub fn remove_choices(tab: BrowserTab, names: [Text]) {
  for name in names {
    tab.click("Remove {name}")
    wait(1s)
  }
}

pub fn download_listing(tab: BrowserTab) -> Document {
  go_to(tab, "Preview")
  tab.click("Download the listing")
  json.decode<Document>(tab.downloads()[0].body)
}

pub fn mend_the_fan(tab: BrowserTab) {
  go_to(tab, "Problems")
  enter(tab, "Barcode for 30 cm · Black · 220 V", "4006381333931")
  tab.click("Use R$ 269,90 for 40 cm · Copper")
  enter(tab, "Another price for 50 cm · Copper", "329,9")
  enter(tab, "Weight for 50 cm", "4,1")
}
