import ./helpers { add_option, finished_shirts, give, named, values_of }
import ./rows

fn problems_in(draft: Draft) -> List<Problem> { problems.find(rows.rows_of(draft)) }

fn settle_first(edit draft: Draft, text: Str) {
  competing = problems_in(draft).filter(it => it.cause is :blamed(_))
  found = contests(draft, competing[0])
  settle(edit draft, :price, found[0], text)
}

fn contested() -> Draft {
  var draft = finished_shirts()
  add_option(edit draft, "Sleeve", ["Short", "Long"])
  give(edit draft, :price, "S", "1")
  give(edit draft, :price, "Red", "2")
  draft
}

test "a contest is settled by one answer where its rivals overlap" {
  var draft = contested()
  settle_first(edit draft, "3")
  expect draft.answers.given_for(:price, named(draft, "S Red"))?.text == "3"
  expect values_of(draft, :price)[..6] == [300, 300, 100, 100, 200, 200]
}

test "settling a contest doesn't unsettle a variant beside it" {
  var draft = contested()
  give(edit draft, :price, "Red Long", "1")
  expect values_of(draft, :price)[..2] == [0, 100]
  settle_first(edit draft, "3")
  expect values_of(draft, :price)[..2] == [300, 100]
}

test "settling a contest doesn't decide one that's hidden behind a bad answer" {
  var draft = contested()
  give(edit draft, :price, "Long", "free")
  settle_first(edit draft, "3")
  give(edit draft, :price, "Long", "")
  expect values_of(draft, :price)[..2] == [300, 0]
}

test "an extra doesn't split a contest, and is still added once that's settled" {
  var draft = contested()
  give(edit draft, :price, "Long", "+0,10")
  settle_first(edit draft, "3")
  expect draft.answers.given_for(:price, named(draft, "S Red"))?.text == "3"
  expect values_of(draft, :price)[..2] == [300, 310]
}

test "the answer that settles a contest includes the extras that it beats or replaces" {
  var draft = contested()
  give(edit draft, :price, "Red", "")
  for (names, text) in [("Red Long", "2"), ("Long", "+0,10"), ("S Red Long", "+0,05")] {
    give(edit draft, :price, names, text)
  }

  // The rival for Red Long had beaten the extra for Long, so that one didn't stand.
  give(edit draft, :price, "S Long", "+0,20")
  settle_first(edit draft, "3")
  expect values_of(draft, :price)[..4] == [100, 325, 100, 130]
}

test "so does each exception, where one answer can't hold them or would disturb a variant" {
  var draft = contested()
  give(edit draft, :price, "S Red", "-5")
  give(edit draft, :price, "Short", "+4")
  give(edit draft, :price, "S Red Long", "+6")
  settle_first(edit draft, "3")
  expect values_of(draft, :price)[..2] == [200, 400]
}

test "a contest isn't settled by an extra, or by what can't include the extras that stood" {
  var draft = contested()
  give(edit draft, :price, "S Red", "-5")
  give(edit draft, :price, "Short", "+4")
  before = copy draft
  expect settle_first(edit draft, "+9") fails Unfit.extra
  expect settle_first(edit draft, "free") fails Unfit.unreadable(:not_a_price)
  expect settle_first(edit draft, "5") fails Unfit.out_of_range
  expect draft == before
}

fn offer_for(draft: Draft, field: Field, names: Str) -> Text? {
  blamed = draft.answers.given_for(field, named(draft, names)) else panic("it was given")
  as_extra(draft, blamed)?.text
}

test "an answer for one choice can become its difference from the answer for everything" {
  var draft = contested()
  expect offer_for(draft, :price, "Red") == "−R$ 48,00"
  give(edit draft, :weight, "Red", "1,5 kg")
  expect offer_for(draft, :weight, "Red") == "+1,3 kg"
}

test "no extra is offered without a good answer for everything that differs" {
  var draft = contested()
  give(edit draft, :price, "", each("", "free", "+5", "R$ 2,00"))
  expect offer_for(draft, :price, "Red") is none
}

test "nor for a combination or a barcode" {
  var draft = contested()
  give(edit draft, :price, "Red Long", "7")
  give(edit draft, :barcode, "", "2000000000022")
  give(edit draft, :barcode, "Red", "2000000000015")
  expect offer_for(draft, :price, "Red Long") is none and offer_for(draft, :barcode, "Red") is none
}

test "nor if it would change a settled value, even a withdrawn variant's" {
  var draft = contested()
  give(edit draft, :price, "M", "2")
  draft.offers.set(named(draft, "M Red"), each(true, false))
  expect offer_for(draft, :price, "Red") is none
}

test "new barcodes are valid, and avoid even a withdrawn variant's" {
  var draft = finished_shirts()
  give(edit draft, :barcode, "L Blue", "2000000000022")
  draft.offers.set(named(draft, "L Blue"), false)
  make_barcodes(edit draft, [named(draft, "S Red"), named(draft, "S Blue")])
  expect values_of(draft, :barcode)[..3] == [2000000000015, 2000000000039, 7890000000031]
}

test "split barcodes go to the choice that the seller names" {
  var draft = finished_shirts()
  expect find_split(draft, problems_in(draft)) is none
  add_option(edit draft, "Sleeve", ["Short", "Long"])
  split = find_split(draft, problems_in(draft)) else panic("the sleeves split every variant")
  expect split.option.name == "Sleeve" and split.barcodes.size == 6

  expect lost_to(edit draft, "Long").is_empty()
  expect values_of(draft, :barcode)[..4] == [0, 7890000000017, 0, 7890000000024]
  expect problems_in(draft).map(it => it.cause) == [:missing(:barcode)]
}

test "so does the barcode of a variant that's withdrawn, or partly so" {
  var draft = finished_shirts()
  add_option(edit draft, "Sleeve", ["Short", "Long"])
  draft.offers.set(named(draft, each("S Red", "S Red Short")), false)
  expect find_split(draft, problems_in(draft)) is not none
  expect lost_to(edit draft, "Short").is_empty()
  expect values_of(draft, :barcode)[..2] == [7890000000017, 0]
}

fn lost_to(edit draft: Draft, name: Str) -> List<Text> {
  choice = draft.options.choice(named(draft, name)[0]) else panic("it was named")
  assign_split(edit draft, copy choice).map(answer => answer.text)
}

test "a split barcode never replaces one that the choice already has, and goes to no other" {
  var draft = finished_shirts()
  add_option(edit draft, "Sleeve", ["Short", "Long", "Half"])
  give(edit draft, :barcode, "S Red Long", "2000000000022")
  expect lost_to(edit draft, "Long") == ["7890000000017"]
  expect values_of(draft, :barcode)[..3] == [0, 2000000000022, 0]
}

test "a dropped barcode is reported unless it's the one that's kept, however that's spelled" {
  var draft = finished_shirts()
  add_option(edit draft, "Sleeve", ["Short", "Long"])
  give(edit draft, :barcode, "S Red Long", "789 0000 00001 7")
  give(edit draft, :barcode, "S Blue Long", "123")
  give(edit draft, :barcode, "M Red Short", "2000000000022")
  expect lost_to(edit draft, "Long") == ["7890000000024"]
  expect values_of(draft, :barcode)[..6] == [0, 7890000000017, 0, 0, 2000000000022, 7890000000031]
}

test "with two new options, a barcode is dropped once all the choice's variants have their own" {
  var draft = finished_shirts()
  add_option(edit draft, "Sleeve", ["Short", "Long"])
  add_option(edit draft, "Fit", ["Slim", "Loose"])
  give(edit draft, :barcode, "S Red Short Slim", "2000000000015")
  give(edit draft, :barcode, "S Red Short Loose", "2000000000022")
  give(edit draft, :barcode, "S Blue Short Slim", "2000000000039")
  expect lost_to(edit draft, "Short") == ["7890000000017"]
  expect values_of(draft, :barcode)[4..8] == [2000000000039, 7890000000024, 0, 0]
  expect lost_to(edit draft, "Slim") == ["7890000000024"]
}

test "a barcode that was typed twice isn't a split" {
  var draft = finished_shirts()
  give(edit draft, :barcode, "S Blue", "7890000000017")
  expect find_split(draft, problems_in(draft)) is none
}
