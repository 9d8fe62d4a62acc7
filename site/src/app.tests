import test_tabs { BrowserTab, css, open_tab }
import ./navigation { Step }
import ./rules/draft { Draft }
import ./rules/helpers as drafts
import ./views/helpers {
  download_listing, enter, go_to, headlines, open_draft, open_example, open_variant, reload_with,
  saved_draft, saved_text, start_from, tiles,
}

with test_tabs

test "a change is kept after a reload" {
  tab = open_tab("/")
  tab.type("Title", " Desk fan ")
  tab.press("enter")
  tab.reload()
  expect tab.value("Title") == "Desk fan"
}

test "a title that was still being typed is kept after a reload" {
  tab = open_tab("/")
  tab.type("Title", "Desk fan")
  tab.reload()
  expect tab.value("Title") == "Desk fan"
}

table Typing | step: Str  | field: Str                        | saved: Str {
  title      | "Options"  | "Title"                           | "77"
  option     | "Options"  | "Rename option Color"             | "77"
  choice     | "Options"  | "Rename Black"                    | "77"
  new_choice | "Options"  | "New Size choices"                | "77"
  answer     | "Answers"  | "Price for White"                 | "R$ 77,00"
  cell       | "Variants" | "Price for 30 cm · White · 220 V" | "R$ 77,00"
  correction | "Problems" | "Weight for 50 cm"                | "77"
  sheet      | "Options"  | "Price for 30 cm · White · 220 V" | "R$ 77,00"
}

test "every field that has no button of its own is saved if the page is left while it has the focus" {
  set_time_limit(120s)
  kind = Typing.all[each(0..8)]
  tab = open_tab("/")
  go_to(tab, kind.step)
  if kind == :sheet { open_variant(tab, "30 cm · White · 220 V") }
  if kind == :cell { tab.double_click(css(".price b", text: "R$ 159,90")) }
  tab.type(kind.field, "77")
  tab.reload()
  expect (saved_text(tab) else "").contains("\"{kind.saved}\"")
}

test "starting over can be undone and redone, by button or by keys" {
  tab = open_tab("/")
  expect tab.is_disabled("Undo")
  tab.click("Start over")
  tab.click("A blank listing")
  expect tab.value("Title") == ""
  tab.click("Undo")
  expect tab.value("Title") == "Brisa Turbo table fan"
  tab.click("Redo")
  expect tab.value("Title") == ""
  tab.press("ctrl+z")
  expect tab.value("Title") == "Brisa Turbo table fan"
  tab.press("ctrl+shift+z")
  expect tab.value("Title") == ""
}

test "two tabs share the draft, and neither can undo the other's work" {
  (first, second) = (open_tab("/"), open_tab("/"))
  first.type("Picture", "Kettle")
  expect not first.is_disabled("Undo")
  second.type("Title", "Steel kettle")
  second.press("enter")
  expect first.value("Title") == "Steel kettle" and first.is_disabled("Undo")
  expect second.value("Picture") == "kettle"
}

// Another tab retitles the draft while this one is frozen, so this one doesn't hear of it.
fn retitle_unheard(tab: BrowserTab) {
  other = open_tab("/", browser: "other")
  enter(other, "Title", "Newer")
  tab.store(:local, "draft", saved_text(other), is_heard: false)
}

test "a tab that slept through another's work doesn't save over it" {
  tab = open_tab("/")
  retitle_unheard(tab)
  tab.type("Picture", "Kettle")
  tab.reload()
  expect tab.value("Title") == "Newer"
}

test "whatever a tab does first after missing another's work, it catches up instead, and says so" {
  set_time_limit(120s)
  tab = open_tab("/")
  for title in ["First", "Second"] { enter(tab, "Title", title) }
  tab.click("Undo")
  retitle_unheard(tab)
  newer = saved_text(tab)
  match each(0..5) {
    0 => tab.click("Undo")
    1 => tab.click("Redo")
    2 => tab.click("Remove Copper")
    3 => enter(tab, "New Size choices", "60 cm")
    else => start_from(tab, :blank)
  }

  expect saved_text(tab) == newer and tab.value("Title") == "Newer"
  expect tab.is_visible("Another tab has changed this listing. Check it, and then try again.")
  expect tab.is_disabled("Undo") and tab.is_disabled("Redo")
  expect not tab.has_text(css("body"), "Started over") and not tab.has_text(css("body"), "Removed")
}

test "changes add up even while they can't be saved" {
  tab = open_tab("/")
  enter(tab, "Title", "Saved")
  tab.set_storage_full(true)
  enter(tab, "Title", "Unsaved")
  tab.type("Picture", "Kettle")
  expect tab.value("Title") == "Unsaved" and tab.value("Picture") == "kettle"
  expect tab.has_text(css("body"), "Your changes couldn't be saved on this device.")
}

// The page saved this when it still took "36,37,38" for one size, and "180" for a weight.
const older_draft = [
  `{"title":"Old","picture":"box","options":{"all":[{"id":1,"name":"Size"}],"choices":[`,
  `{"id":2,"option":1,"name":"36,37,38"},{"id":3,"option":1,"name":"39"}],"next_id":4},`,
  `"answers":{"all":[{"field":"price","scope":[],"text":"R$ 99,00"},`,
  `{"field":"weight","scope":[],"text":"180,0 kg"},`,
  `{"field":"weight","scope":[3],"text":"1,25 kg"}]},"offers":{"decisions":[]}}`,
].join("")

test "a draft that an earlier version saved opens with the same values" {
  tab = open_tab("/")
  reload_with(tab, older_draft)
  expect tiles(tab) == ["36,37,38: R$ 99,00 for everything", "39: R$ 99,00 for everything"]
  tab.click("Show each weight")
  expect tiles(tab) == ["36,37,38: 180,0 kg for everything", "39: 1,25 kg its own"]
}

test "a signed answer that an earlier version saved as a bad one opens as an extra" {
  tab = open_tab("/")
  reload_with(tab, older_draft.replace("1,25 kg", "- 500g"))
  tab.click("Show each weight")
  expect tab.texts(css(".tile b")) == ["180,0 kg", "179,5 kg"]
}

const unreadable_notice = "The listing that was saved here couldn't be read, so this is a sample."

test "the seller is told if the sample stands in for a draft that can't be read" {
  tab = open_tab("/")
  expect not tab.is_visible(unreadable_notice)
  reload_with(tab, "nonsense")
  expect tab.is_visible(unreadable_notice)
}

test "however a draft is damaged, the seller is told, and its text outlasts the next save" {
  set_time_limit(120s)
  tab = open_tab("/")
  enter(tab, "Title", "Mine")
  saved = saved_text(tab) else ""
  damaged = each(
    Text(saved.first_bytes(200)),
    saved.replace("White", "Black"),
    saved.replace(`"fan"`, `"toaster"`),
  )

  reload_with(tab, damaged)
  expect tab.is_visible(unreadable_notice)
  enter(tab, "Title", "Another")
  expect not tab.is_visible(unreadable_notice) and tab.stored(:local, "draft.unread") == damaged
}

test "every step fits a phone, even with a long name" {
  tab = open_tab("/")
  tab.resize(360, 800)
  enter(tab, "Rename Copper", "Copper".repeat(15))
  for step in Step.all {
    go_to(tab, step.label)
    expect not tab.overflows_horizontally(css("html"))
  }
}

test "the largest listing has one error for a bad price, and can be completed" {
  set_time_limit(120s)
  tab = open_example(:blank)
  enter(tab, "Title", "Shoes")
  for (option, count) in [("Size", 10), ("Color", 5), ("Material", 5)] {
    tab.click("Add {option}")
    enter(tab, "New {option} choices", List.filled_by(count, n => "{option} {n}").join(", "))
  }

  enter(tab, "New Size choices", "One more")
  expect tab.is_visible("A listing can have up to 250 variants.")
  go_to(tab, "Problems")
  enter(tab, "Weight for Everything", "1 kg")
  tab.click("Make 250 in-store codes")
  enter(tab, "Price for Everything", "cheap")
  expect headlines(tab) == ["The price for everything isn't valid"]
  expect tab.count(css(".affected button")) == 250
  enter(tab, "Price for Everything", "99")
  go_to(tab, "Preview")
  expect tab.has_text(css(".complete hgroup"), "250 variants for sale.")

  // A paste reaches the lines that aren't drawn too, and its exceptions outlast an option.
  go_to(tab, "Variants")
  tab.click(css(".variant", text: "Size 0 · Color 0 · Material 0"))
  tab.press("right")
  tab.paste(css("[role=grid]"), "R$ 99,00\t1,0 kg\n".repeat(250))
  go_to(tab, "Options")
  tab.click("Remove option Material")
  tab.click("Keep Material 4")
  expect tiles(tab).count(text => text.ends_with(": R$ 99,00 its own")) == 50
}

fn largest() -> Draft { drafts.lettered([10, 5, 5, 1, 1]) }

// The name of one of its variants, backward and without capitals.
fn pasted_name(n: Int) -> Text { "e0 · d0 · c{n % 5} · b{n / 5 % 5} · a{n / 25}" }

test "all 250 variants can be in the way of a removal, and be decided by one paste of their names" {
  set_time_limit(120s)
  var draft = largest()
  for n in 0..10 { drafts.give(edit draft, :price, "A{n}", "R$ 1,00") }
  drafts.give(edit draft, :price, "E0", "R$ 2,00")
  tab = open_draft(draft)
  tab.click("Remove option E")
  expect tab.count(css(".refusal li")) == 250

  lines = List.filled_by(250, n => "{pasted_name(n)}\t{n + 1}\t1 kg")
  go_to(tab, "Variants")
  tab.paste(css("[role=grid]"), lines.reversed().join("\n"))
  go_to(tab, "Options")
  tab.click("Remove option E")
  saved = saved_draft(tab)
  expect saved.options.all.size == 4
  expect drafts.values_of(saved, :price) == List.filled_by(250, n => (n + 1) * 100)
}

test "the largest listing can have an extra for every choice and variant, and keep its totals" {
  set_time_limit(180s)
  var draft = largest()
  drafts.give(edit draft, :price, "", "100")
  drafts.give(edit draft, :weight, "", "1 kg")
  for choice in copy draft.options.choices {
    drafts.give(edit draft, :price, choice.name, "+1")
    drafts.give(edit draft, :weight, choice.name, "-10 g")
  }

  tab = open_draft(draft)
  lines = List.filled_by(250, n => "{pasted_name(n)}\t+{n + 1}\t+1 g")
  go_to(tab, "Variants")
  tab.paste(css("[role=grid]"), lines.join("\n"))
  go_to(tab, "Problems")
  tab.click("Make 250 in-store codes")
  go_to(tab, "Options")
  tab.click("Remove option E")
  listed = download_listing(tab)
  expect listed.options.size == 4
  expect listed.variants.map(it => (it.price_centavos, it.weight_grams))
    == List.filled_by(250, n => ((106 + n) * 100, 951))
}

test "a duplicate can double a listing to 250 variants, each with answers of its own, but no further" {
  set_time_limit(180s)
  var draft = drafts.lettered([1, 5, 5, 5, 1])
  drafts.give(edit draft, :weight, "A0", "1 kg")
  for n, variant in draft.options.variants() {
    draft.answers.give(:price, variant, "{n + 1}")
    draft.answers.give(:weight, variant, "+{n + 1} g")
    draft.offers.set(variant, n < 120)
  }

  tab = open_draft(draft)
  tab.click("Duplicate A0")
  enter(tab, "Name of the new choice", "A1")
  expect tab.has_text(css("body"), "Duplicated A0 as A1. 125 variants were added.")
  tab.click("Duplicate B0")
  enter(tab, "Name of the new choice", "One more")
  expect tab.texts(css("dialog [role=alert]")) == ["A listing can have up to 250 variants."]
  tab.click("Cancel")
  go_to(tab, "Problems")
  tab.click("Make 240 in-store codes")
  listed = download_listing(tab)
  expect listed.variants.map(it => (it.choices[0], it.price_centavos, it.weight_grams))
    == List.filled_by(240, n => ("A{n / 120}", (n % 120 + 1) * 100, 1001 + n % 120))
}

test "no step panics under random use" {
  set_time_limit(180s)
  tab = open_tab("/")
  go_to(tab, Step.all[each(0..5)].label)
  tab.run_random_steps(30)
}
