import test_tabs { open_tab }

with test_tabs

test "a change is kept after a reload" {
  tab = open_tab("/")
  tab.type("Title", " Desk fan ")
  tab.press("enter")
  tab.reload()
  expect tab.value("Title") == "Desk fan"
}

test "starting over can be undone and redone, by button or by keys" {
  tab = open_tab("/")
  expect tab.is_disabled("Undo")
  tab.click("Start over")
  tab.click("A blank listing")
  expect tab.value("Title") == ""
  tab.click("Undo")
  expect tab.value("Title") == "Brisa Turbo table fan"
  tab.click("Redo")
  expect tab.value("Title") == ""
  tab.press("ctrl+z")
  expect tab.value("Title") == "Brisa Turbo table fan"
  tab.press("ctrl+shift+z")
  expect tab.value("Title") == ""
}

test "two tabs share the draft, and neither can undo the other's work" {
  (first, second) = (open_tab("/"), open_tab("/"))
  first.type("Picture", "Kettle")
  expect not first.is_disabled("Undo")
  second.type("Title", "Steel kettle")
  second.press("enter")
  expect first.value("Title") == "Steel kettle" and first.is_disabled("Undo")
  expect second.value("Picture") == "kettle"
}
