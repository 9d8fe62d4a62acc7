import random
import test_tabs { BrowserTab, css, open_tab, role }
import ./helpers { enter, go_to, open_example, saved_text }

with test_tabs

fn open_grid() -> BrowserTab {
  tab = open_tab("/")
  tab.resize(1280, 1400)
  go_to(tab, "Variants")
  tab
}

fn column(tab: BrowserTab, name: Str) -> List<Text> { tab.texts(css("td .{name}")) }

test "each line has its variant's values and status" {
  tab = open_grid()
  expect column(tab, "variant")[3] == "30 cm · White · 220 V"
  expect column(tab, "price")[2..4] == ["R$ 189,90 for everything", "R$ 159,90 its own"]
  expect column(tab, "weight")[11..13] == ["3,1 kg for 40 cm", "9 lb not valid"]
  initials = column(tab, "status").map(status => "{status.first_bytes(1)}")
  expect initials.join("") == "HHRRRRRRRRHHHHHHHN"
}

test "a pasted column lands on the lines that show, and one Undo takes it back" {
  tab = open_grid()
  tab.type(css("input[type=search]"), "white")
  tab.click(css(".barcode b", text: "7890001230031"))
  tab.paste(css("[role=grid]"), "4006381333931\n036000291452\n123\n")
  expect column(tab, "barcode")[..3]
    == ["4006381333931 its own", "0036000291452 its own", "123 not valid"]
  tab.type(css("input[type=search]"), "")
  expect column(tab, "barcode")[8] == "123 not valid"
  tab.click("Undo")
  expect column(tab, "barcode")[2] == "7890001230031 its own" and tab.is_disabled("Undo")
}

test "Delete makes a cell inherit, and typing makes an exception" {
  tab = open_grid()
  tab.click(css(".price b", text: "R$ 159,90"))
  tab.press("delete")
  expect column(tab, "price")[3] == "R$ 189,90 for everything"
  for key in ["right", "5", "k", "g", "enter"] { tab.press(key) }
  expect column(tab, "weight")[2..4] == ["2,4 kg for everything", "5,0 kg its own"]
}

test "withdrawing one of two variants with the same barcode clears the other" {
  tab = open_grid()
  tab.click("Select 30 cm · Black · 220 V")
  tab.click("Withdraw ticked")
  expect column(tab, "status")[..2] == ["Ready", "Not offered"] and tab.is_disabled("Offer ticked")
  tab.click("Select 30 cm · Black · 220 V")
  tab.click("Offer ticked")
  expect column(tab, "status")[..2] == ["Has a problem", "Has a problem"]
}

// Goes to the first of the two 30 cm · Copper lines, which inherit R$ 269,90 from Copper.
fn open_at_copper() -> BrowserTab {
  tab = open_grid()
  tab.click(css(".price b", text: "R$ 159,90"))
  tab.press("down")
  tab
}

fn prices_once_copper_is_400(tab: BrowserTab) -> List<Text> {
  go_to(tab, "Answers")
  enter(tab, "Price for Copper", "400")
  go_to(tab, "Variants")
  column(tab, "price")[4..6]
}

test "a pasted value becomes the variant's own, even if it's the one that it inherited" {
  tab = open_at_copper()
  tab.paste(css("[role=grid]"), "269,90\nR$ 269,90")
  expect prices_once_copper_is_400(tab) == ["R$ 269,90 its own", "R$ 269,90 its own"]
}

test "a typed value becomes the variant's own, but a cell that's only opened goes on inheriting" {
  tab = open_at_copper()
  for key in ["enter", "enter", "enter"] { tab.press(key) }
  tab.type(css("td input:not([type=checkbox])"), "R$ 269,90")
  tab.press("enter")
  expect prices_once_copper_is_400(tab) == ["R$ 400,00 for Copper", "R$ 269,90 its own"]
}

test "a value that's typed with a single key becomes the variant's own, even if it was inherited" {
  tab = open_tab("/")
  go_to(tab, "Answers")
  enter(tab, "Price for Copper", "0")
  go_to(tab, "Variants")
  tab.click(css(".price b", text: "R$ 159,90"))
  for key in ["down", "0", "enter"] { tab.press(key) }
  expect prices_once_copper_is_400(tab) == ["0 not valid", "R$ 400,00 for Copper"]
}

test "however an entry is begun and ended, the variant has what was typed" {
  set_time_limit(120s)
  (keys, own) = each(
    ("x tab", "x not valid"),
    ("x", "x not valid"),
    ("f2 backspace x enter", "x not valid"),
    ("x backspace 1 2 enter", "R$ 12,00 its own"),
    ("x escape", "R$ 400,00 for Copper"),
    ("f2 enter", "R$ 400,00 for Copper"),
  )

  tab = open_tab("/")
  go_to(tab, "Answers")
  enter(tab, "Price for Copper", "x")
  go_to(tab, "Variants")
  tab.click(css(".price b", text: "R$ 159,90"))
  for key in "down {keys}".words() { tab.press(key) }
  expect prices_once_copper_is_400(tab) == [own, "R$ 400,00 for Copper"]
}

test "inherited values can be copied, and pasting them back makes them the variants' own" {
  tab = open_at_copper()
  for key in ["shift+down", "shift+right", "ctrl+c"] { tab.press(key) }
  copied = "\"R$ 269,90\"\t\"2,4 kg\"\r\n".repeat(2)
  expect tab.copied() == copied
  tab.paste(css("[role=grid]"), copied)
  expect column(tab, "price")[4..6] == ["R$ 269,90 its own", "R$ 269,90 its own"]
  expect column(tab, "weight")[3..7]
    == ["2,4 kg for everything", "2,4 kg its own", "2,4 kg its own", "3,1 kg for 40 cm"]
  tab.click("Undo")
  expect column(tab, "weight")[4] == "2,4 kg for everything" and tab.is_disabled("Undo")
}

test "a paste that takes its lines out of the search doesn't spill onto the next ones" {
  tab = open_grid()
  tab.type(css("input[type=search]"), "239,90")
  tab.click(css(".variant", text: "40 cm · Black · 127 V"))
  tab.press("right")
  tab.paste(css("[role=grid]"), "5\nR$ 239,90")
  tab.type(css("input[type=search]"), "")
  expect column(tab, "price")[6..9]
    == ["R$ 5,00 its own", "R$ 239,90 its own", "R$ 239,90 for 40 cm"]
}

test "one pasted value fills the selection, and a paste that doesn't fit changes nothing" {
  tab = open_at_copper()
  tab.paste(css("[role=grid]"), "R$ 269,90\n".repeat(15))
  expect tab.is_disabled("Undo")
  tab.press("shift+down")
  tab.paste(css("[role=grid]"), "R$ 269,90")
  expect column(tab, "price")[4..7]
    == ["R$ 269,90 its own", "R$ 269,90 its own", "R$ 239,90 for 40 cm"]
}

test "a blank line in a paste makes its variant inherit, but an empty clipboard does nothing" {
  tab = open_at_copper()
  tab.press("up")
  tab.paste(css("[role=grid]"), "")
  expect tab.is_disabled("Undo")
  tab.paste(css("[role=grid]"), "\n\nR$ 269,90")
  expect column(tab, "price")[3..6]
    == ["R$ 189,90 for everything", "R$ 269,90 for Copper", "R$ 269,90 its own"]
}

test "a whole line can be pasted back, with its name and its status" {
  tab = open_at_copper()
  for key in ["home", "shift+end", "ctrl+c"] { tab.press(key) }
  tab.paste(css("[role=grid]"), tab.copied() else "")
  expect column(tab, "price")[4] == "R$ 269,90 its own"
    and column(tab, "weight")[4] == "2,4 kg its own"
}

test "what's being typed in a cell is kept when the seller goes to another step" {
  tab = open_at_copper()
  for key in ["1", "2", "3"] { tab.press(key) }
  expect prices_once_copper_is_400(tab) == ["R$ 123,00 its own", "R$ 400,00 for Copper"]
}

fn open_shirt_grid() -> BrowserTab {
  tab = open_example(:shirt)
  tab.resize(1280, 1400)
  go_to(tab, "Variants")
  tab
}

// In these lines, | stands for a tab.
fn paste_at(tab: BrowserTab, name: Str, lines: [Text]) {
  tab.click(css(".variant", text: name))
  tab.paste(css("[role=grid]"), lines.join("\n").replace("|", "\t"))
}

// What each variant's line shows after its name.
fn values_by_name(tab: BrowserTab) -> Map<Text, Text> {
  columns = ["price", "weight", "barcode", "status"].map(name => column(tab, name))
  var found = Map<Text, Text>()
  for i, name in column(tab, "variant") { found[name] = columns.map(it => it[i]).join("|") }
  found
}

test "pasted lines go to the variants that they name, and one Undo takes them back" {
  tab = open_shirt_grid()
  before = values_by_name(tab)
  expect before["P · Green"]
    == "R$ 59,90 for everything|180 g for everything|7890004560029 its own|Ready"
  paste_at(tab, "P · Yellow", [
    "GG · Green|79,90|230 g|7890004560111",
    "yellow · p|49,90|170 g|7890004560012",
  ])

  var expected = copy before
  expected["GG · Green"] = "R$ 79,90 its own|230 g its own|7890004560111 its own|Ready"
  expected["P · Yellow"] = "R$ 49,90 its own|170 g its own|7890004560012 its own|Ready"
  expect values_by_name(tab) == expected and tab.count(css(".problem-count")) == 0
  tab.click("Undo")
  expect values_by_name(tab) == before
}

test "copied lines find their variants after a reorder, even those that a search hides" {
  tab = open_shirt_grid()
  tab.click(css(".variant", text: "P · Yellow"))
  for key in ["ctrl+shift+end", "ctrl+c"] { tab.press(key) }
  go_to(tab, "Options")
  tab.drag("Move GG", "Move P")
  tab.drag("Move Color", "Move Size")
  go_to(tab, "Variants")
  expect column(tab, "variant")[..2] == ["Yellow · GG", "Yellow · P"]
  before = values_by_name(tab)
  tab.type(css("input[type=search]"), "Navy")
  paste_at(tab, "Navy · G", [tab.copied() else ""])
  tab.type(css("input[type=search]"), "")

  after = values_by_name(tab)
  for name, was in before {
    expect after[name] == was.replace("for everything", "its own").replace("for GG", "its own")
  }

  expect after["Green · GG"] == "R$ 69,90 its own|220 g its own|7890004560111 its own|Ready"
  expect after["Navy · P"] == "R$ 59,90|180 g|7890004560036|Not offered"
}

test "a name that's unknown, partial or repeated stops the whole paste, and is given" {
  tab = open_shirt_grid()
  before = saved_text(tab)
  for (name, reason) in [
    ("XG · Green", "No variant is named “XG · Green”."),
    ("Green", "No variant is named “Green”."),
    ("Yellow · P", "The same variant is on more than one line: “P · Yellow”, “Yellow · P”."),
  ] {
    paste_at(tab, "M · Green", ["P · Yellow|49,90", "{name}|79,90"])
    expect saved_text(tab) == before
    expect tab.is_visible("Nothing was pasted. {reason}")
  }
}

test "whatever the order of the lines, their choices and the grid, only the named variants change" {
  set_time_limit(120s)
  var rng = random.new(each(1, 2, 3, 4))
  tab = open_grid()
  names = column(tab, "variant")
  var expected = column(tab, "price"), lines = List<Text>()
  for i, name in names {
    if rng.below(3) == 0 { continue }
    var choices = name.split_text(" · ").list()
    rng.shuffle(edit choices)
    spelled = choices.join(" · ")
    lines.push(" {if rng.below(2) == 0 { spelled.upper_ascii() } else { spelled }} |{i + 1}")
    is_offered = name != "50 cm · Copper · 220 V"
    expected[i] = "R$ {i + 1},00{if is_offered { " its own" } else { "" }}"
  }

  rng.shuffle(edit lines)
  for _ in 0..rng.below(3) { tab.click(role(:button, "Variant")) }
  tab.type(css("input[type=search]"), ["", "white", "127", "problem"][rng.below(4)])
  shown = column(tab, "variant")
  paste_at(tab, shown[rng.below(shown.size)], lines)
  tab.reload()
  go_to(tab, "Variants")
  expect column(tab, "price") == expected
}

test "a named line's cells fill the columns that show, and a blank one makes its variant inherit" {
  tab = open_shirt_grid()
  paste_at(tab, "P · Yellow", ["M · Navy|1|2 kg|123|Not offered", "G · Navy|3"])
  expect values_by_name(tab)["M · Navy"]
    == "R$ 1,00 its own|2,0 kg its own|123 not valid|Has a problem"
  expect tab.is_visible("Pasted 2 lines by name. Filled the Price, Weight and Barcode columns.")
  tab.click("Columns")
  tab.click(role(:checkbox, "Price"))
  tab.press("escape")
  paste_at(tab, "P · Yellow", ["M · Navy||7890004560067"])
  expect tab.is_visible("Pasted 1 line by name. Filled the Weight and Barcode columns.")
  tab.reload()
  go_to(tab, "Variants")
  expect values_by_name(tab)["M · Navy"]
    == "R$ 1,00 its own|180 g for everything|7890004560067 its own|Ready"
  expect values_by_name(tab)["G · Navy"]
    == "R$ 3,00 its own|180 g for everything|7890004560098 its own|Ready"
}

test "a sheet of names and barcodes is refused until the columns that it lacks are hidden" {
  tab = open_shirt_grid()
  before = saved_text(tab)
  paste_at(tab, "M · Green", ["P · Green|64,90", "P · Yellow|4006381333931"])
  expect column(tab, "price")[..2] == ["R$ 59,90 for everything", "R$ 59,90 for everything"]
  expect saved_text(tab) == before
  expect tab.texts(css(".alert")) == [
    "Nothing was pasted. The line for “P · Yellow” would put a barcode in Price. Hide the columns that your sheet doesn't have, and paste again.",
  ]

  tab.click("Columns")
  for name in ["Price", "Weight"] { tab.click(role(:checkbox, name)) }
  tab.press("escape")
  paste_at(tab, "M · Green", ["P · Yellow|4006381333931"])
  expect column(tab, "barcode")[0] == "4006381333931 its own" and tab.count(css(".alert")) == 0
  expect tab.is_visible("Pasted 1 line by name. Filled the Barcode column.")
}

test "a named line that's too long is refused, and the next paste clears the message" {
  tab = open_shirt_grid()
  before = values_by_name(tab)
  paste_at(tab, "P · Yellow", ["G · Navy|3", "M · Navy|1|2 kg|123|Ready|extra"])
  message = "Nothing was pasted, since a line has more cells than there are columns."
  expect values_by_name(tab) == before and tab.is_visible(message)
  paste_at(tab, "P · Green", ["G · Navy|3"])
  expect not tab.is_visible(message)
}

test "a selection that takes in the names goes by them, unless a cell is being typed in" {
  tab = open_shirt_grid()
  tab.click(css(".variant", text: "P · Yellow"))
  tab.press("shift+right")
  tab.paste(css("[role=grid]"), "P · Green\t5")
  expect column(tab, "price")[..2] == ["R$ 59,90 for everything", "R$ 5,00 its own"]
  tab.press("4")
  tab.paste("Price for P · Yellow", "9,90")
  tab.press("enter")
  expect column(tab, "price")[..2] == ["R$ 49,90 its own", "R$ 5,00 its own"]
}

test "a refused paste doesn't leave the grid saying that it changed cells" {
  tab = open_at_copper()
  tab.paste(css("[role=grid]"), "5\n6")
  expect tab.is_visible("Changed 2 cells")
  paste_at(tab, "30 cm · Black · 127 V", ["5", "6"])
  expect not tab.is_visible("Changed 2 cells")
}

test "a paste by position follows the sorted lines, and one Undo takes it back" {
  tab = open_shirt_grid()
  tab.click(role(:button, "Variant"))
  expect column(tab, "variant")[..3] == ["G · Green", "G · Navy", "G · Yellow"]
  before = column(tab, "price")
  tab.click(css(".variant", text: "G · Green"))
  tab.press("right")
  tab.paste(css("[role=grid]"), "61\n62")
  after = column(tab, "price")
  expect after[..2] == ["R$ 61,00 its own", "R$ 62,00 its own"] and after[2..] == before[2..]
  tab.click("Undo")
  expect column(tab, "price") == before
}

test "a withdrawn variant's line has its plain texts, and its sheet has its open questions" {
  tab = open_grid()
  expect values_by_name(tab)["50 cm · Copper · 220 V"] == "|9 lb|7890001230185|Not offered"
  tab.double_click(css(".variant", text: "50 cm · Copper · 220 V"))
  expect tab.texts(css("dialog h3")) == ["Price Competing", "Weight 9 lb", "Barcode 7890001230185"]
}

test "typing down a search skips no line, though each one leaves the search as it's entered" {
  tab = open_grid()
  tab.type(css("input[type=search]"), "239,90")
  tab.click(css(".variant", text: "40 cm · Black · 127 V"))
  for key in ["right", "1", "enter", "2", "enter", "3", "enter"] { tab.press(key) }
  tab.type(css("input[type=search]"), "")
  expect column(tab, "price")[6..10]
    == ["R$ 1,00 its own", "R$ 2,00 its own", "R$ 3,00 its own", "R$ 239,90 for 40 cm"]
}

test "a pasted blank takes away a variant's own extra, even where it has no total" {
  tab = open_at_copper()
  tab.paste(css("[role=grid]"), "-300")
  expect column(tab, "price")[4] == "−R$ 30,10 zero or less"
  tab.paste(css("[role=grid]"), "\n8")
  expect column(tab, "price")[4..6] == ["R$ 269,90 for Copper", "R$ 8,00 its own"]
  expect tab.is_visible("Changed 2 cells")
  tab.click("Undo")
  expect column(tab, "price")[4..6] == ["−R$ 30,10 zero or less", "R$ 269,90 for Copper"]
}
