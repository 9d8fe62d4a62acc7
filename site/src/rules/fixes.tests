import ./helpers { add_option, finished_shirts, give, named, values_of }
import ./rows

fn problems_in(draft: Draft) -> List<Problem> { problems.find(rows.rows_of(draft)) }

fn settle_first(edit draft: Draft, text: Str) {
  competing = problems_in(draft).filter(it => it.cause is :competing(_))
  found = contests(draft, competing[0])
  settle(edit draft, :price, found[0], text)
}

fn contested() -> Draft {
  var draft = finished_shirts()
  add_option(edit draft, "Sleeve", ["Short", "Long"])
  give(edit draft, :price, "S", "1")
  give(edit draft, :price, "Red", "2")
  draft
}

test "a contest is settled by one answer where its rivals overlap" {
  var draft = contested()
  settle_first(edit draft, "3")
  expect draft.answers.given_for(:price, named(draft, "S Red"))?.text == "3"
  expect values_of(draft, :price)[..6] == [300, 300, 100, 100, 200, 200]
}

test "settling a contest doesn't unsettle a variant beside it" {
  var draft = contested()
  give(edit draft, :price, "Red Long", "1")
  expect values_of(draft, :price)[..2] == [0, 100]
  settle_first(edit draft, "3")
  expect values_of(draft, :price)[..2] == [300, 100]
}

test "settling a contest doesn't decide one that's hidden behind a bad answer" {
  var draft = contested()
  give(edit draft, :price, "Long", "free")
  settle_first(edit draft, "3")
  give(edit draft, :price, "Long", "")
  expect values_of(draft, :price)[..2] == [300, 0]
}

test "new barcodes are valid, and avoid even a withdrawn variant's" {
  var draft = finished_shirts()
  give(edit draft, :barcode, "L Blue", "2000000000022")
  draft.offers.set(named(draft, "L Blue"), false)
  make_barcodes(edit draft, [named(draft, "S Red"), named(draft, "S Blue")])
  expect values_of(draft, :barcode)[..3] == [2000000000015, 2000000000039, 7890000000031]
}

test "split barcodes go to the choice that the seller names" {
  var draft = finished_shirts()
  expect find_split(draft, problems_in(draft)) is none
  add_option(edit draft, "Sleeve", ["Short", "Long"])
  split = find_split(draft, problems_in(draft)) else panic("the sleeves split every variant")
  expect split.option.name == "Sleeve" and split.barcodes.size == 6

  assign_split(edit draft, split, copy draft.options.choices[6])
  expect values_of(draft, :barcode)[..4] == [0, 7890000000017, 0, 7890000000024]
  expect problems_in(draft).map(it => it.cause) == [:missing(:barcode)]
}

test "so does the barcode of a variant that's withdrawn, or partly so" {
  var draft = finished_shirts()
  add_option(edit draft, "Sleeve", ["Short", "Long"])
  draft.offers.set(named(draft, each("S Red", "S Red Short")), false)
  split = find_split(draft, problems_in(draft)) else panic("the sleeves split every variant")
  assign_split(edit draft, split, copy draft.options.choices[5])
  expect values_of(draft, :barcode)[..2] == [7890000000017, 0]
}

test "a split barcode never replaces one that the choice already has" {
  var draft = finished_shirts()
  add_option(edit draft, "Sleeve", ["Short", "Long", "Half"])
  give(edit draft, :barcode, "S Red Long", "2000000000022")
  split = find_split(draft, problems_in(draft)) else panic("the sleeves split every variant")
  assign_split(edit draft, split, copy draft.options.choices[6])
  expect values_of(draft, :barcode)[..3] == [7890000000017, 2000000000022, 7890000000017]
}

test "a barcode that was typed twice isn't a split" {
  var draft = finished_shirts()
  give(edit draft, :barcode, "S Blue", "7890000000017")
  expect find_split(draft, problems_in(draft)) is none
}
