import test_tabs { BrowserTab, css, wait }
import ../rules/barcode_fixes
import ../rules/helpers as drafts
import ./helpers {
  affected, answer, download_listing, enter, go_to, headlines, open_draft, open_example,
  open_variant, tile,
}

with test_tabs

// Adds sleeves to the T-shirt, and gives P · Yellow · Short a barcode before saying whose they
// were.
fn answer_short(sleeves: Str, barcode: Str) -> BrowserTab {
  tab = open_example(:shirt)
  enter(tab, "New option", "Sleeve")
  enter(tab, "New Sleeve choices", sleeves)
  open_variant(tab, "P · Yellow · Short")
  enter(tab, "Barcode for P · Yellow · Short", barcode)
  tab.click("Close")
  go_to(tab, "Problems")
  tab.click("Show each barcode")
  tab.click("They're for Short")
  tab
}

test "a barcode that Short no longer needs is dropped with a message, and doesn't go to Long" {
  set_time_limit(120s)
  tab = answer_short("Short, Long", "4006381333931")
  expect tile(tab, "P · Yellow · Long") == "No barcode"
  expect tab.is_visible(
    "Short keeps the barcode that it already had. Dropped 7890004560012 (P · Yellow). You can undo this."
  )

  expect headlines(tab) == ["The barcode is missing"]
  missing = affected(tab)
  expect missing.size == 11 and missing.all(name => name.ends_with("Long"))

  tab.click("Make 11 in-store codes")
  lines = download_listing(tab).variants
  expect lines[0].choices == ["P", "Yellow", "Short"] and lines[0].barcode == "4006381333931"
  expect lines[2].choices == ["P", "Green", "Short"] and lines[2].barcode == "7890004560029"
  expect not tab.downloads()[0].body.contains("7890004560012")

  go_to(tab, "Problems")
  for _ in 0..2 { tab.click("Undo") }
  expect tab.is_visible("Which Sleeve were your barcodes for?")
  expect tile(tab, "P · Yellow · Long") == "7890004560012 for P · Yellow"
}

test "one answer ends the question with a third sleeve too, and the same barcode needs no message" {
  set_time_limit(120s)
  tab = answer_short("Short, Long, None", "7890004560012")
  expect tab.count(css(".split-question")) == 0 and not tab.has_text(css("body"), "Dropped")
  expect tile(tab, "P · Yellow · Short") == "7890004560012 its own"
  expect headlines(tab) == ["The barcode is missing"] and tab.is_visible("Affects 22 variants:")
}

test "the largest listing can drop 124 barcodes, in a message that gives them all and fits a phone" {
  set_time_limit(120s)
  var draft = drafts.lettered([5, 5, 5])
  barcode_fixes.make_barcodes(edit draft, draft.options.variants())
  older = draft.answers.all.map(answer => answer.text)
  drafts.add_option(edit draft, "Sleeve", ["Short", "Long"])
  short = drafts.named(draft, "Short")[0]
  barcode_fixes.make_barcodes(edit draft, draft.options.variants().filter(it => it.has(short))[1..])
  tab = open_draft(draft)
  tab.resize(390, 800)
  tab.click("They're for Short")
  wait(1m)
  message = tab.texts(css(".toast"))[0]
  expect older.filter(code => message.contains(code)) == older[1..]
  expect tab.bounding_box(css(".toast")).height < 300.0
}

test "a barcode for all of Short is overridden by the split ones, and none is dropped" {
  set_time_limit(120s)
  tab = open_example(:shirt)
  enter(tab, "New option", "Sleeve")
  enter(tab, "New Sleeve choices", "Short, Long, None")
  answer(tab, "Barcode", [("Short", "4006381333931")])
  go_to(tab, "Problems")
  tab.click("They're for Short")
  expect not tab.has_text(css("body"), "Dropped")
  expect tile(tab, "P · Yellow · Short") == "7890004560012 its own"
  expect headlines(tab) == ["The barcode is missing"] and affected(tab).size == 22
  go_to(tab, "Answers")
  expect tab.attribute("Barcode for Short", "aria-description") == "No offered variant uses this"
}
