import random
import test_tabs { BrowserTab, css, open_tab }
import ../rules/draft { Draft }
import ../rules/helpers as drafts
import ../rules/merging
import ../rules/values { Field }
import ./helpers { enter, open_draft, remove_color, start_from, tiles }

with test_tabs

fn in_the_way(tab: BrowserTab) -> List<Text> { tab.texts(css(".refusal li")) }

test "a refusal lists every variant that's in the way, and each can be decided from there" {
  tab = open_tab("/")
  remove_color(tab, "Copper")
  expect tiles(tab).size == 18 and tab.is_disabled("Undo")
  expect in_the_way(tab) == [
    "40 cm · Copper · 127 V price",
    "40 cm · Copper · 220 V price",
    "50 cm · Copper · 127 V price",
    "50 cm · Copper · 220 V price Not offered",
  ]

  for (variant, price) in [
    ("50 cm · Copper · 220 V", "4"),
    ("40 cm · Copper · 127 V", "1"),
    ("40 cm · Copper · 220 V", "2"),
    ("50 cm · Copper · 127 V", "3"),
  ] {
    tab.click(css(".refusal li b", text: variant))
    expect tab.texts(css("dialog h2")) == [variant]
    expect tab.texts(css("dialog h3"))[0] == "Price Competing"
    enter(tab, "Price for {variant}", price)
    tab.click("Close")
  }

  expect in_the_way(tab).is_empty()
  remove_color(tab, "Copper")
  expect tab.count(css(".refusal")) == 0
  expect tiles(tab) == [
    "30 cm · 127 V: R$ 269,90 for everything",
    "40 cm · 127 V: R$ 1,00 its own",
    "50 cm · 127 V: R$ 3,00 its own",
    "30 cm · 220 V: R$ 269,90 for everything",
    "40 cm · 220 V: R$ 2,00 its own",
    "50 cm · 220 V: Not offered",
  ]
}

// The shirts with a contest in M Blue, and drawn answers and withdrawals besides.
fn drawn_shirts(seed: Int) -> Draft {
  var draft = drafts.shirts(), rng = random.new(seed)
  drafts.give(edit draft, :price, "M", "7")
  drafts.give(edit draft, :price, "Blue", "8")
  drafts.give(edit draft, :weight, "Blue", "1 kg")
  for size in ["S", "M", "L"] {
    drafts.give(edit draft, :weight, size, ["", "1000 g", "2 kg", "heavy"][rng.below(4)])
    if size != "M" {
      drafts.give(edit draft, :price, size, ["", "8", "9", "free"][rng.below(4)])
    }

    draft.offers.set(drafts.named(draft, "{size} Blue"), rng.below(2) == 0)
  }

  draft
}

test "one refusal is enough: it lists just what the removal would alter, and then that goes through" {
  set_time_limit(120s)
  draft = drawn_shirts(each(1, 2, 3, 4))
  forced = merging.merge(draft.answers, drafts.named(draft, "Blue")[0]).answers
  var expected = List<Text>(), altered = List<(Text, List<Field>)>()
  for size in ["S", "M", "L"] {
    variant = drafts.named(draft, "{size} Blue")
    fields = Field.all.filter(field => {
      draft.answers.outcome(field, variant).value() is none
        and forced.standing(field, variant).size != draft.answers.standing(field, variant).size
    })

    if fields.is_empty() { continue }
    mark = if draft.offers.has(variant) { "" } else { " Not offered" }
    expected.push("{size} · Blue {fields.map(field => field.name).join(", ")}{mark}")
    altered.push(("{size} · Blue", fields))
  }

  tab = open_draft(draft)
  remove_color(tab, "Blue")
  expect in_the_way(tab) == expected
  for (label, fields) in altered {
    tab.click(css(".refusal li b", text: label))
    for field in fields { enter(tab, "{field.label} for {label}", "1,5") }
    tab.click("Close")
  }

  remove_color(tab, "Blue")
  expect tiles(tab).size == 3
}

test "a refusal takes the focus, so it's seen on a phone, and goes when it's dismissed or outdated" {
  set_time_limit(120s)
  tab = open_tab("/")
  tab.resize(360, 600)
  remove_color(tab, "Copper")
  expect tab.is_focused(css(".refusal")) and 0.0 <= tab.bounding_box(css(".refusal")).y < 500.0
  expect not tab.overflows_horizontally(css("html"))
  if each(true, false) { tab.click("Dismiss the refusal") } else { start_from(tab, :fan) }

  expect tab.count(css(".refusal")) == 0
}
