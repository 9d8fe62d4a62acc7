import test_tabs { BrowserTab, css, open_tab, wait }
import ../rules/helpers as drafts
import ../rules/draft { Draft }
import ./helpers {
  affected, answer, enter, go_to, headlines, mend_the_fan, open_draft, open_example, remove_choices,
  remove_color, saved_text, tile, tiles,
}

with test_tabs

test "a new option takes the focus, and several choices at once" {
  tab = open_tab("/")
  tab.click("Add Material")
  expect tab.is_focused("New Material choices")
  tab.type("New Material choices", "Plastic, Steel")
  tab.press("enter")
  expect tab.value("Rename Steel") == "Steel" and tab.value("New Material choices") == ""
}

test "the shoe sizes 36,37,38 are three choices, but a decimal comma doesn't separate" {
  tab = open_example(:blank)
  tab.click("Add Size")
  for (typed, total) in [("36,37,38", 3), ("1,5 L,2,5 L", 5), ("40,41", 6)] {
    enter(tab, "New Size choices", typed)
    expect tab.count(css(".choice")) == total
  }

  expect tab.texts(css(".map .line")) == ["36", "37", "38", "1,5 L", "2,5 L", "40,41"]
}

test "a list with a repeated name adds nothing, and stays to be corrected" {
  tab = open_tab("/")
  tab.type("New Color choices", "Green, black")
  tab.press("enter")
  expect tab.is_visible("“Black” is already there.")
  expect tab.count(css(".choice")) == 8 and tab.value("New Color choices") == "Green, black"
}

test "a refused list can be entered again once there's room for it" {
  tab = open_tab("/")
  enter(tab, "New Color choices", "Green, black")
  tab.click("Remove Black")
  tab.press_in("New Color choices", "enter")
  expect tab.count(css(".choice")) == 9 and tab.value("New Color choices") == ""
}

test "whatever is refused and stays in its field is taken at the next try" {
  set_time_limit(120s)
  sizes = List.filled_by(39, n => "{n} mm").join(", ")
  (field, text, remedy, key) = each(
    ("New Size choices", sizes, "Remove White", "enter"),
    ("New Color choices", "white", "Remove White", "tab"),
    ("New option", "voltage", "Remove option Voltage", "enter"),
  )

  tab = open_tab("/")
  enter(tab, field, text)
  expect tab.value(field) == text
  tab.click(remedy)
  if field == "New option" { tab.click("Keep 127 V") }
  tab.press_in(field, key)
  expect tab.value(field) == ""
}

test "a refused rename puts the name back" {
  tab = open_tab("/")
  tab.type("Rename White", " ")
  tab.press("enter")
  expect tab.is_visible("A name can't be blank.") and tab.value("Rename White") == "White"
}

test "no name or title counts a character that can't be seen" {
  set_time_limit(120s)
  mark = each("\u{200b}", "\u{200e}", "\u{ad}", "\u{2060}", "\u{3164}")
  tab = open_tab("/")
  for (field, taken) in [
    ("Rename White", "Black"),
    ("Rename option Color", "Size"),
    ("New Color choices", "Black"),
    ("New option", "Size"),
  ] {
    for name in [mark, "{mark} {taken}", "{taken[..2]}{mark}{taken[2..]}"] {
      enter(tab, field, name)
    }
  }

  expect tab.is_disabled("Undo")
  enter(tab, "Title", "{mark} {mark}")
  go_to(tab, "Problems")
  expect tab.is_visible("The listing has no title")
}

test "removing a choice says what went with it" {
  tab = open_tab("/")
  tab.click("Remove Copper")
  expect tab.is_visible("Removed Copper and its 7 answers. You can undo this.")
}

// Removes the T-shirt's colors, up to the question about the last.
fn open_at_navy() -> BrowserTab {
  tab = open_example(:shirt)
  for color in ["Yellow", "Green", "Navy"] {
    expect tab.count(css("dialog")) == 0
    remove_choices(tab, [color])
  }

  tab
}

test "removing an option's last choice asks first, and after Drop a new one has nothing of it" {
  tab = open_at_navy()
  expect tab.has_text(css("dialog"), "4 answers and 1 withdrawal name Navy")
  tab.click("Cancel")
  expect tile(tab, "P · Navy") == "Not offered"
  tab.click("Remove Navy")
  tab.click("Drop")
  enter(tab, "New Color choices", "Red")
  expect tiles(tab) == [
    "P · Red: R$ 59,90 for everything",
    "M · Red: R$ 59,90 for everything",
    "G · Red: R$ 59,90 for everything",
    "GG · Red: R$ 69,90 for GG",
  ]

  tab.click("Show each weight")
  expect ["P", "M", "G"].all(size => tile(tab, "{size} · Red") == "180 g for everything")
  expect tile(tab, "GG · Red") == "220 g for GG"
  go_to(tab, "Problems")
  expect headlines(tab) == ["The barcode is missing"]
  expect affected(tab) == ["P · Red", "M · Red", "G · Red", "GG · Red"]
}

test "after Keep, a new choice has the last one's barcodes and withdrawals" {
  tab = open_at_navy()
  tab.click("Keep")
  enter(tab, "New Color choices", "Red")
  tab.click("Show each barcode")
  expect tile(tab, "P · Red") == "Not offered" and tile(tab, "M · Red") == "7890004560067 for M"
}

test "Keep and Drop are each one step of Undo" {
  set_time_limit(120s)
  tab = open_at_navy()
  before = saved_text(tab)
  tab.click(each("Keep", "Drop"))
  expect saved_text(tab) != before
  tab.click("Undo")
  expect saved_text(tab) == before and tab.count(css("dialog")) == 0
}

test "whatever names an option's last choice, no new choice gets it unless the seller says so" {
  set_time_limit(120s)
  var draft = Draft {}
  drafts.add_option(edit draft, "Size", ["S", "M"])
  drafts.add_option(edit draft, "Color", ["Blue"])
  drafts.give(edit draft, :price, "M", "R$ 2,00")
  draft.offers.set(drafts.named(draft, "M Blue"), true)
  count = each("1 answer names", "2 answers name", "1 withdrawal names", "")
  match count {
    "1 answer names" => drafts.give(edit draft, :price, "Blue", "free")
    "2 answers name" => {
      drafts.give(edit draft, :price, "M Blue", "R$ 3,00")
      drafts.give(edit draft, :weight, "Blue", "1 kg")
    }
    "1 withdrawal names" => draft.offers.set(drafts.named(draft, "S Blue"), false)
    else => {}
  }

  tab = open_draft(draft)
  tab.click("Remove Blue")
  if not count.is_empty() {
    expect tab.count(css("dialog"), showing: "{count} Blue") == 1
    tab.click("Drop")
  }

  enter(tab, "New Color choices", "Red")
  expect tiles(tab) == ["S · Red: No price", "M · Red: R$ 2,00 for M"]
  tab.click("Show each weight")
  expect tiles(tab) == ["S · Red: No weight", "M · Red: No weight"]
}

test "removing an option's last choice doesn't say that its price went, since that stays" {
  tab = open_example(:shirt)
  remove_choices(tab, ["P", "M", "G", "GG"])
  tab.click("Keep")
  expect tile(tab, "Navy") == "R$ 69,90 for everything"
  expect tab.is_visible(
    "Removed GG. Its answers stay, in place of 2 that they overrode. You can undo this."
  )
}

test "however an option's only choice goes, the seller hears of the answers that it replaces" {
  set_time_limit(120s)
  tab = open_tab("/")
  enter(tab, "New option", "Plug")
  enter(tab, "New Plug choices", "Flat")
  go_to(tab, "Answers")
  tab.click("Weight")
  for scope in ["40 cm", "50 cm"] { enter(tab, "Weight for {scope}", "") }
  enter(tab, "Weight for Flat", "3 kg")
  go_to(tab, "Options")
  (button, name) = each(("Remove option Plug", "Plug"), ("Remove Flat", "Flat"))
  tab.click(button)
  if name == "Flat" { tab.click("Keep") }
  expect tile(tab, "30 cm · Black · 127 V") == "3,0 kg for everything"
  expect tab.is_visible(
    "Removed {name}. Its answers stay, in place of 1 that they overrode. You can undo this."
  )
}

test "removing an option asks whose values to keep" {
  tab = open_tab("/")
  tab.click("Remove option Voltage")
  tab.click("Cancel")
  expect tab.count(css(".option")) == 3
  tab.click("Remove option Voltage")
  tab.click("Keep 220 V")
  expect tab.count(css(".option")) == 2
}

test "choices that are typed and left are added too" {
  tab = open_tab("/")
  tab.type("New Size choices", "60 cm")
  tab.click("Answers")
  expect tile(tab, "60 cm · Copper · 127 V") == "R$ 269,90 for Copper"
}

test "dragging a choice moves its column, and leaves its option where it is" {
  tab = open_tab("/")
  tab.resize(1280, 900)
  tab.drag("Move 50 cm", "Move 30 cm")
  expect tab.texts(css(".map th")) == ["Color · Voltage", "50 cm", "30 cm", "40 cm"]
  expect tile(tab, "30 cm · White · 220 V") == "R$ 159,90 its own"
  expect tile(tab, "50 cm · Copper · 220 V") == "Not offered"
}

test "an option with one choice goes without a question, and its exceptions stay" {
  tab = open_tab("/")
  tab.click("Remove 127 V")
  tab.click("Remove option Voltage")
  expect tile(tab, "30 cm · White") == "R$ 159,90 its own"
  expect tile(tab, "50 cm · Copper") == "Not offered"
}

test "an option isn't removed until the seller has decided the contests that it would end" {
  tab = open_tab("/")
  remove_color(tab, "Copper")
  expect tab.count(css(".refusal li")) == 4
  expect tile(tab, "40 cm · Copper · 127 V") == "Competing 40 cm or Copper"
  expect tab.count(css(".tile")) == 18 and tab.is_disabled("Undo")

  // The withdrawn variant has a contest too, and it could be offered again.
  mend_the_fan(tab)
  remove_color(tab, "Copper")
  expect tab.texts(css(".refusal li")) == ["50 cm · Copper · 220 V price Not offered"]

  go_to(tab, "Variants")
  tab.type(css("input[type=search]"), "not offered")
  tab.click(css("td:has(.price)"))
  for key in ["9", "enter"] { tab.press(key) }
  remove_color(tab, "Copper")
  tab.click("Show each price")
  expect tile(tab, "40 cm · 127 V") == "R$ 269,90 for 40 cm"
  expect tile(tab, "50 cm · 127 V") == "R$ 329,90 its own"
}

test "a contest can't be ended by removing an option's choices one at a time" {
  tab = open_tab("/")
  tab.click("Remove White")
  tab.click("Remove Black")
  wait(1s)  // Copper is now where Black was, and a double click would be ignored.
  button = each("Remove Copper", "Remove option Color")
  tab.click(button)
  if button == "Remove Copper" { tab.click("Keep") }
  expect tab.texts(css(".refusal li"))[0] == "40 cm · Copper · 127 V price"
  expect tile(tab, "40 cm · Copper · 127 V") == "Competing 40 cm or Copper"
}

test "Drop goes through even where Keep would be refused" {
  tab = open_tab("/")
  remove_choices(tab, ["White", "Black", "Copper"])
  tab.click("Drop")
  expect tab.is_visible("Removed Copper and its 7 answers. You can undo this.")
  expect tile(tab, "40 cm · 127 V") == "R$ 239,90 for 40 cm"
  expect tile(tab, "50 cm · 220 V") == "R$ 299,90 for 50 cm"
}

test "the question about a last choice goes if another tab gives the option a second one" {
  tab = open_at_navy()
  expect tab.count(css("dialog")) == 1
  enter(open_tab("/"), "New Color choices", "Red")
  expect tab.count(css("dialog")) == 0
}

test "one message tells of a kept choice's extras and of the answers that it overrode" {
  set_time_limit(120s)
  tab = open_example(:shirt)
  answer(tab, "Price", [("Navy", "+5")])
  answer(tab, "Weight", [("Navy", "220 g")])
  go_to(tab, "Options")
  remove_choices(tab, ["Yellow", "Green", "Navy"])
  tab.click("Keep")
  expect tab.is_visible(
    "Removed Navy. Its answers stay, in place of 1 that they overrode. "
      + "Its extras stay in the totals that had them. You can undo this."
  )

  expect tab.texts(css(".tile b")) == ["Not offered", "220 g", "220 g", "220 g"]
  tab.click("Show each price")
  expect tab.texts(css(".tile b")) == ["Not offered", "R$ 64,90", "R$ 64,90", "R$ 74,90"]
}
