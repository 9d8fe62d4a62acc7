import json
import test_tabs { BrowserTab, css, open_blank_tab }
import ../rules/helpers as drafts
import ../rules/draft { Draft }
import ../rules/scopes { Scope }
import ../rules/values { Field }
import ./helpers {
  affected, answer, enter, go_to, headlines, open_draft, open_example, saved_draft, saved_text,
  store_draft, tile, tiles,
}

with test_tabs

const name_field = "Name of the new choice"

fn kettle() -> Draft {
  var draft = Draft {}
  drafts.add_option(edit draft, "Size", ["1 L", "2 L"])
  drafts.add_option(edit draft, "Color", ["White", "Copper", "Black"])
  drafts.add_option(edit draft, "Voltage", ["127 V", "220 V"])
  [small, large, _, copper, _, _, high] = draft.options.choices.map(it => it.id) else panic("seven")
  given: List<(Field, Scope, Text)> = [
    (:price, [], "100"), (:price, [large], "140"), (:price, [copper], "+30"),
    (:price, [high], "+5"),
    (:price, [large, copper], "160"),
    (:weight, [], "900 g"), (:weight, [large], "1,2 kg"), (:weight, [copper], "+150 g"),
  ]

  for (field, scope, text) in given { draft.answers.give(field, scope, field.tidy(text)) }
  draft.offers.set([small, copper, high], false)
  draft
}

fn duplicate(tab: BrowserTab, original: Str, name: Str) {
  tab.click("Duplicate {original}")
  tab.type(name_field, name)
  tab.click("Duplicate")
}

fn news(original: Str, name: Str, count: Str) -> Text {
  "Duplicated {original} as {name}. {count} added. Barcodes aren't copied. You can undo this."
}

// The kettle's colors, in their order on the map.
fn colors(tab: BrowserTab) -> List<Text> {
  tab.texts(css(".map .line")).filter_map(line => line.strip_suffix(" · 127 V").map(it => "{it}"))
}

fn tiles_of(tab: BrowserTab, choice: Str) -> List<Text> {
  tiles(tab).filter(it => it.contains(choice))
}

test "Bronze sells just like Copper" {
  set_time_limit(120s)
  tab = open_draft(kettle())
  duplicate(tab, "Copper", "Bronze")
  expect tab.count(css("dialog")) == 0
    and tab.is_visible(news("Copper", "Bronze", "4 variants were"))
  expect colors(tab) == ["White", "Copper", "Bronze", "Black"]
  expect tab.texts(css(".map hgroup > *"))
    == ["2 × 4 × 2 = 16 variants", "14 offered. Pick one to edit it."]
  expect tiles_of(tab, "Bronze") == [
    "1 L · Bronze · 127 V: R$ 130,00 for everything + Bronze",
    "2 L · Bronze · 127 V: R$ 160,00 for 2 L · Bronze",
    "1 L · Bronze · 220 V: Not offered",
    "2 L · Bronze · 220 V: R$ 165,00 for 2 L · Bronze + 220 V",
  ]

  tab.click("Show each weight")
  expect tiles_of(tab, "Bronze") == [
    "1 L · Bronze · 127 V: 1,05 kg for everything + Bronze",
    "2 L · Bronze · 127 V: 1,35 kg for 2 L + Bronze",
    "1 L · Bronze · 220 V: Not offered",
    "2 L · Bronze · 220 V: 1,35 kg for 2 L + Bronze",
  ]

  answer(tab, "Price", [])
  expect tab.value("Price for Bronze") == "+R$ 30,00"
  expect tab.value("Price for 2 L · Bronze") == "R$ 160,00"
}

test "a duplicate is independent of its original, and outlasts it and a reload" {
  set_time_limit(120s)
  tab = open_draft(kettle())
  duplicate(tab, "Copper", "Bronze")
  answer(tab, "Price", [("Everything", "110"), ("Bronze", "+45")])
  expect tile(tab, "1 L · Bronze · 127 V") == "R$ 155,00 for everything + Bronze"
  expect tile(tab, "1 L · Copper · 127 V") == "R$ 140,00 for everything + Copper"
  go_to(tab, "Options")
  tab.click("Remove Copper")
  tab.reload()
  expect tiles_of(tab, "Copper").is_empty()
    and tiles_of(tab, "Bronze") == [
      "1 L · Bronze · 127 V: R$ 155,00 for everything + Bronze",
      "2 L · Bronze · 127 V: R$ 160,00 for 2 L · Bronze",
      "1 L · Bronze · 220 V: Not offered",
      "2 L · Bronze · 220 V: R$ 165,00 for 2 L · Bronze + 220 V",
    ]
}

test "duplicating a size is one step of Undo, and of Redo" {
  set_time_limit(120s)
  tab = open_draft(kettle())
  duplicate(tab, "2 L", "2,5 L")
  expect tab.is_visible(news("2 L", "2,5 L", "6 variants were"))
  expect tiles_of(tab, "2,5 L").size == 6 and tab.is_visible("17 offered. Pick one to edit it.")
  expect tile(tab, "2,5 L · White · 127 V") == "R$ 140,00 for 2,5 L"
  expect tile(tab, "2,5 L · Copper · 220 V") == "R$ 165,00 for 2,5 L · Copper + 220 V"
  tab.click("Show each weight")
  expect tile(tab, "2,5 L · White · 127 V") == "1,2 kg for 2,5 L"
  expect tile(tab, "2,5 L · Copper · 220 V") == "1,35 kg for 2,5 L + Copper"

  (saved, shown) = (saved_text(tab), tiles(tab))
  tab.click("Undo")
  expect tiles(tab).size == 12 and saved_text(tab) == json.encode(kettle())
  tab.click("Redo")
  expect tiles(tab) == shown and saved_text(tab) == saved
}

test "duplicating works by keyboard alone, and a name with a comma is one name" {
  set_time_limit(120s)
  tab = open_draft(kettle())
  tab.press_in("Rename White", "tab")
  expect tab.is_focused("Duplicate White")
  tab.press(each("enter", "space"))
  expect tab.is_focused(name_field)
  for key in "Red, matte".chars {
    tab.press(if key == ' ' { "space" } else { "{key}" })
  }

  tab.press("enter")
  expect tab.is_focused("Duplicate White")
  expect colors(tab) == ["White", "Red, matte", "Copper", "Black"]
  expect tile(tab, "1 L · Red, matte · 220 V") == "R$ 105,00 for everything + 220 V"
  expect tile(tab, "2 L · Red, matte · 127 V") == "R$ 140,00 for 2 L"
  expect saved_draft(tab).answers == kettle().answers
}

test "duplicating works on a phone" {
  set_time_limit(120s)
  tab = open_blank_tab()
  tab.add_touch_screen()
  tab.resize(390, 844)
  tab.visit("/")
  store_draft(tab, kettle())
  tab.tap("Duplicate 220 V")
  question = tab.bounding_box(css("dialog"))
  expect question.x >= 0.0 and question.x + question.width <= 390.0
  tab.type(name_field, "Bivolt")
  tab.tap("Duplicate")
  expect tab.texts(css(".map hgroup > *"))
    == ["2 × 3 × 3 = 18 variants", "16 offered. Pick one to edit it."]
  expect tile(tab, "1 L · Copper · Bivolt") == "Not offered"
  expect tile(tab, "1 L · Black · Bivolt") == "R$ 105,00 for everything + Bivolt"
  expect tile(tab, "2 L · Copper · Bivolt") == "R$ 165,00 for 2 L · Copper + Bivolt"
  expect not tab.overflows_horizontally(css("html"))
}

test "a repeated or blank name is refused in the question, and Cancel changes nothing" {
  set_time_limit(120s)
  tab = open_draft(kettle())
  tab.click("Duplicate Copper")
  for (name, reason) in [("black", "“Black” is already there."), ("", "A name can't be blank.")] {
    tab.type(name_field, name)
    tab.click("Duplicate")
    expect tab.texts(css("dialog [role=alert]")) == [reason]
    expect tab.is_focused(name_field) and tab.value(name_field) == name
  }

  tab.type(name_field, "Bronze")
  expect tab.count(css("dialog [role=alert]")) == 0
  if each(true, false) { tab.click("Cancel") } else { tab.press("escape") }
  expect tab.count(css("dialog")) == 0 and tab.is_disabled("Undo")
  expect tiles(tab).size == 12 and saved_text(tab) == json.encode(kettle())
}

test "a finished listing needs only barcodes for its duplicate" {
  set_time_limit(120s)
  tab = open_example(:shirt)
  duplicate(tab, "Navy", "Black")
  go_to(tab, "Problems")
  expect headlines(tab) == ["The barcode is missing"]
  expect affected(tab) == ["M · Black", "G · Black", "GG · Black"]
  tab.click("Make 3 in-store codes")
  expect tab.is_visible("Nothing left to fix")
}

test "an only choice can be duplicated, and the form asks who keeps a barcode that reaches both" {
  var draft = Draft {}
  drafts.add_option(edit draft, "Color", ["Blue"])
  drafts.give(edit draft, :barcode, "", drafts.codes[0])
  tab = open_draft(draft)
  duplicate(tab, "Blue", " Navy ")
  expect tab.is_visible(news("Blue", "Navy", "1 variant was"))
  expect tab.is_visible("Which Color were your barcodes for?")
}

test "a duplicate's question goes if another tab removes its choice, whether or not this one hears" {
  set_time_limit(120s)
  tab = open_draft(kettle())
  tab.click("Duplicate Copper")
  var changed = kettle()
  changed.drop_choice(drafts.named(changed, "Copper")[0])
  is_heard = each(true, false)
  store_draft(tab, changed, is_heard: is_heard)
  if not is_heard { enter(tab, name_field, "Bronze") }
  expect tab.count(css("dialog")) == 0 and colors(tab) == ["White", "Black"]
  expect saved_text(tab) == json.encode(changed)
}
