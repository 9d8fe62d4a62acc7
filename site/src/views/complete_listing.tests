import json
import test_tabs { css, open_tab }
import ../rules/document { ListedVariant }
import ./helpers {
  answer, download_listing, enter, go_to, mend_the_fan, open_example, open_variant,
}

with test_tabs

test "the listing appears once nothing is wrong, and goes if a problem comes back" {
  tab = open_tab("/")
  mend_the_fan(tab)
  tab.click("Next: Preview")
  expect tab.has_text(css(".complete hgroup"), "17 variants for sale.")
  cells = tab.texts(css(".complete tbody td"))
  expect cells.size == 17 * 4
  expect cells[12..16] == ["30 cm · White · 220 V", "R$ 159,90", "2,4 kg", "7890001230048"]
  expect cells[64..] == ["50 cm · Copper · 127 V", "R$ 329,90", "4,1 kg", "7890001230178"]
  tab.click("Undo")
  expect tab.count(css(".complete")) == 0 and tab.is_visible("Fix 1 problem")
}

test "README.md's example goes from the fan's three problems to the downloaded listing" {
  tab = open_tab("/")
  go_to(tab, "Problems")
  tab.click("Make Copper an extra of +R$ 80,00")
  enter(tab, "Weight for 50 cm", "4,1")
  enter(tab, "Barcode for 30 cm · Black · 220 V", "4006381333931")
  expect tab.is_visible("Nothing left to fix")
  tab.click("Next: Preview")
  for choice in ["50 cm", "Copper", "127 V"] { tab.click(choice) }
  expect tab.texts(css(".asking-price")) == ["R$ 379,90"]
  lines = download_listing(tab).variants
  expect tab.downloads()[0].name == "listing.json" and lines.size == 17
  expect lines[16] == ListedVariant {
    choices: ["50 cm", "Copper", "127 V"],
    price_centavos: 37990,
    weight_grams: 4100,
    barcode: "7890001230178",
  }
}

test "a seller goes from a blank form to a downloaded listing" {
  tab = open_example(:blank)
  enter(tab, "Title", "Chaleira elétrica")
  tab.click("Add Size")
  enter(tab, "New Size choices", "1 L, 1,5 L, 2 L")
  tab.click("Add Voltage")
  enter(tab, "New Voltage choices", "220 V")
  open_variant(tab, "2 L · 220 V")
  tab.click("Offer this variant")
  tab.click("Close")

  tab.click("Next: Answers")
  enter(tab, "Price for Everything", "89,90")
  enter(tab, "Price for 1,5 L", "109")
  tab.click("Weight")
  enter(tab, "Weight for Everything", "850g")
  tab.click("Barcode")
  enter(tab, "Barcode for 1 L", "036000291452")
  enter(tab, "Barcode for 1,5 L", "4006381333931")

  go_to(tab, "Preview")
  tab.click("Download the listing")
  expected = [
    `{"title": "Chaleira elétrica", "currency": "BRL", "options": [`,
    `{"name": "Size", "choices": ["1 L", "1,5 L"]}, {"name": "Voltage", "choices": ["220 V"]}`,
    `], "variants": [{"choices": ["1 L", "220 V"],`,
    `"price_centavos": 8990, "weight_grams": 850, "barcode": "0036000291452"},`,
    `{"choices": ["1,5 L", "220 V"],`,
    `"price_centavos": 10900, "weight_grams": 850, "barcode": "4006381333931"}]}`,
  ]

  expect json.decode<json.Tree>(tab.downloads()[0].body)
    == json.decode<json.Tree>(expected.join(""))
}

test "a product with no options is one line, which has its title and no choices" {
  tab = open_example(:blank)
  enter(tab, "Title", "Mug")
  answer(tab, "Price", [("Everything", "25")])
  answer(tab, "Weight", [("Everything", "300 g")])
  go_to(tab, "Problems")
  tab.click("Make 1 in-store code")
  listed = download_listing(tab)
  expect tab.texts(css(".complete tbody td")) == ["Mug", "R$ 25,00", "300 g", "2000000000015"]
  expect listed.options.is_empty()
  expect listed.variants.map(
    it => (it.choices.size, it.price_centavos, it.weight_grams, it.barcode)
  ) == [(0, 2500, 300, "2000000000015")]
}
