import test_tabs { BrowserTab, css }

pub fn enter(tab: BrowserTab, field: Str, text: Str) {
  tab.type(field, text)
  tab.press("enter")
}

pub fn start_from(tab: BrowserTab, example: Str) {
  tab.click("Start over")
  tab.click(example)
}

pub fn tiles(tab: BrowserTab) -> List<Text> { tab.texts(css(".tile")) }

// Returns what the map says about one variant.
pub fn tile(tab: BrowserTab, variant: Str) -> Text {
  for text in tiles(tab) {
    if text.strip_prefix("{variant}: ") is some(rest) { return rest }
  }

  "not on the map"
}

pub fn open_variant(tab: BrowserTab, variant: Str) {
  tab.click(css(".tile", text: "{variant}: {tile(tab, variant)}"))
}
