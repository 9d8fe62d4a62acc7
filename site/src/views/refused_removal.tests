import test_tabs { BrowserTab, css, open_tab }
import ./helpers { enter, tiles }

with test_tabs

fn remove_color(tab: BrowserTab, kept: Str) {
  tab.click("Remove option Color")
  tab.click("Keep {kept}")
}

fn in_the_way(tab: BrowserTab) -> List<Text> { tab.texts(css(".refusal li")) }

test "a refusal lists every variant that's in the way, and each can be decided from there" {
  tab = open_tab("/")
  remove_color(tab, "Copper")
  expect tiles(tab).size == 18 and tab.is_disabled("Undo")
  expect in_the_way(tab) == [
    "40 cm · Copper · 127 V price",
    "40 cm · Copper · 220 V price",
    "50 cm · Copper · 127 V price",
    "50 cm · Copper · 220 V price Not offered",
  ]

  for (variant, price) in [
    ("50 cm · Copper · 220 V", "4"),
    ("40 cm · Copper · 127 V", "1"),
    ("40 cm · Copper · 220 V", "2"),
    ("50 cm · Copper · 127 V", "3"),
  ] {
    tab.click(css(".refusal li b", text: variant))
    expect tab.texts(css("dialog h2")) == [variant]
    expect tab.texts(css("dialog h3"))[0] == "Price Competing"
    enter(tab, "Price for {variant}", price)
    tab.click("Close")
  }

  expect in_the_way(tab).is_empty()
  remove_color(tab, "Copper")
  expect tab.count(css(".refusal")) == 0
  expect tiles(tab) == [
    "30 cm · 127 V: R$ 269,90 for everything",
    "40 cm · 127 V: R$ 1,00 its own",
    "50 cm · 127 V: R$ 3,00 its own",
    "30 cm · 220 V: R$ 269,90 for everything",
    "40 cm · 220 V: R$ 2,00 its own",
    "50 cm · 220 V: Not offered",
  ]
}
