import test_tabs { BrowserTab, css, open_tab }
import ./helpers { go_to }

with test_tabs

fn open_grid() -> BrowserTab {
  tab = open_tab("/")
  tab.resize(1280, 1400)
  go_to(tab, "Variants")
  tab
}

fn column(tab: BrowserTab, name: Str) -> List<Text> { tab.texts(css("td .{name}")) }

test "each line has its variant's values and status" {
  tab = open_grid()
  expect column(tab, "variant")[3] == "30 cm · White · 220 V"
  expect column(tab, "price")[2..4] == ["R$ 189,90 for everything", "R$ 159,90 its own"]
  expect column(tab, "weight")[11..13] == ["3,1 kg for 40 cm", "9 lb not valid"]
  initials = column(tab, "status").map(status => "{status.first_bytes(1)}")
  expect initials.join("") == "HHRRRRRRRRHHHHHHHN"
}

test "a pasted column lands on the lines that show, and one Undo takes it back" {
  tab = open_grid()
  tab.type(css("input[type=search]"), "white")
  tab.click(css(".barcode b", text: "7890001230031"))
  tab.paste(css("[role=grid]"), "4006381333931\n036000291452\n123\n")
  expect column(tab, "barcode")[..3]
    == ["4006381333931 its own", "0036000291452 its own", "123 not valid"]
  tab.type(css("input[type=search]"), "")
  expect column(tab, "barcode")[8] == "123 not valid"
  tab.click("Undo")
  expect column(tab, "barcode")[2] == "7890001230031 its own" and tab.is_disabled("Undo")
}

test "Delete makes a cell inherit, and typing makes an exception" {
  tab = open_grid()
  tab.click(css(".price b", text: "R$ 159,90"))
  tab.press("delete")
  expect column(tab, "price")[3] == "R$ 189,90 for everything"
  for key in ["right", "5", "enter"] { tab.press(key) }
  expect column(tab, "weight")[2..4] == ["2,4 kg for everything", "5,0 kg its own"]
}

test "withdrawing one of two variants with the same barcode clears the other" {
  tab = open_grid()
  tab.click("Select 30 cm · Black · 220 V")
  tab.click("Withdraw ticked")
  expect column(tab, "status")[..2] == ["Ready", "Not offered"] and tab.is_disabled("Offer ticked")
  tab.click("Select 30 cm · Black · 220 V")
  tab.click("Offer ticked")
  expect column(tab, "status")[..2] == ["Has a problem", "Has a problem"]
}
