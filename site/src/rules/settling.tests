import ./generated { Step, answer_and_offer, answered_fan, extras_for, texts_for }
import ./helpers { add_option, finished_shirts, give, named, problems_in, shirts, values_of }
import ./snapshots { shown }

fn settle_first(edit draft: Draft, text: Str) {
  competing = problems_in(draft).filter(it => it.cause is :blamed(_))
  found = contests(draft, competing[0])
  settle(edit draft, :price, found[0], text)
}

fn contested() -> Draft {
  var draft = finished_shirts()
  add_option(edit draft, "Sleeve", ["Short", "Long"])
  give(edit draft, :price, "S", "1")
  give(edit draft, :price, "Red", "2")
  draft
}

test "a contest is settled by one answer where its rivals overlap" {
  var draft = contested()
  settle_first(edit draft, "3")
  expect draft.answers.given_for(:price, named(draft, "S Red"))?.text == "3"
  expect values_of(draft, :price)[..6] == [300, 300, 100, 100, 200, 200]
}

test "settling a contest doesn't unsettle a variant beside it" {
  var draft = contested()
  give(edit draft, :price, "Red Long", "1")
  expect values_of(draft, :price)[..2] == [0, 100]
  settle_first(edit draft, "3")
  expect values_of(draft, :price)[..2] == [300, 100]
}

test "settling a contest doesn't decide one that's hidden behind a bad answer" {
  var draft = contested()
  give(edit draft, :price, "Long", "free")
  settle_first(edit draft, "3")
  give(edit draft, :price, "Long", "")
  expect values_of(draft, :price)[..2] == [300, 0]
}

test "an extra doesn't split a contest, and is still added once that's settled" {
  var draft = contested()
  give(edit draft, :price, "Long", "+0,10")
  settle_first(edit draft, "3")
  expect draft.answers.given_for(:price, named(draft, "S Red"))?.text == "3"
  expect values_of(draft, :price)[..2] == [300, 310]
}

test "the answer that settles a contest includes the extras that it beats or replaces" {
  var draft = contested()
  give(edit draft, :price, "Red", "")
  for (names, text) in [("Red Long", "2"), ("Long", "+0,10"), ("S Red Long", "+0,05")] {
    give(edit draft, :price, names, text)
  }

  // The rival for Red Long had beaten the extra for Long, so that one didn't stand.
  give(edit draft, :price, "S Long", "+0,20")
  settle_first(edit draft, "3")
  expect values_of(draft, :price)[..4] == [100, 325, 100, 130]
}

test "where one answer can't settle a contest, each variant's exception includes its extras" {
  var draft = contested()
  give(edit draft, :price, "S Red", "-5")
  give(edit draft, :price, "Short", "+4")
  give(edit draft, :price, "S Red Long", "+6")
  settle_first(edit draft, "3")
  expect values_of(draft, :price)[..2] == [200, 400]
}

test "a contest isn't settled by an extra, or by what can't include the extras that stood" {
  var draft = contested()
  give(edit draft, :price, "S Red", "-5")
  give(edit draft, :price, "Short", "+4")
  before = copy draft
  expect settle_first(edit draft, "+9") fails Unfit.extra
  expect settle_first(edit draft, "free") fails Unfit.unreadable(:not_a_price)
  expect settle_first(edit draft, "5") fails Unfit.out_of_range
  expect draft == before
}

fn offer_for(draft: Draft, field: Field, names: Str) -> Text? {
  blamed = draft.answers.given_for(field, named(draft, names)) else panic("it was given")
  as_extra(draft, blamed)?.text
}

test "an answer for one choice can become its difference from the answer for everything" {
  var draft = contested()
  expect offer_for(draft, :price, "Red") == "−R$ 48,00"
  give(edit draft, :weight, "Red", "1,5 kg")
  expect offer_for(draft, :weight, "Red") == "+1,3 kg"
}

test "no extra is offered without a good answer for everything that differs" {
  var draft = contested()
  give(edit draft, :price, "", each("", "free", "+5", "R$ 2,00"))
  expect offer_for(draft, :price, "Red") is none
}

test "no extra is offered for a combination or a barcode" {
  var draft = contested()
  give(edit draft, :price, "Red Long", "7")
  give(edit draft, :barcode, "", "2000000000022")
  give(edit draft, :barcode, "Red", "2000000000015")
  expect offer_for(draft, :price, "Red Long") is none and offer_for(draft, :barcode, "Red") is none
}

test "no extra is offered if it would change a settled value, even a withdrawn variant's" {
  var draft = contested()
  give(edit draft, :price, "M", "2")
  draft.offers.set(named(draft, "M Red"), each(true, false))
  expect offer_for(draft, :price, "Red") is none
}

test "settling any contest settles its variants, and alters nothing else" (steps: List<Step>) {
  before = answered_fan(steps)
  for problem in problems_in(before).filter(it => it.cause is :blamed(_)) {
    field = problem.cause.field()
    found = contests(before, problem)
    expect found.sum(it => it.variants.size) == problem.variants.size
    for contest in found {
      :good(value) = contest.rivals[0].reading() else panic("a rival is readable")
      var draft = copy before, expected = shown(before)
      for i, variant in before.options.variants() {
        if contest.variants.has(variant) { expected[i].values[Int(field)] = :settled(value) }
      }

      settle(edit draft, field, contest, contest.rivals[0].text)
      expect shown(draft) == expected
    }
  }
}

test "whatever is typed to settle a contest, the draft gains no bad answer" (steps: List<Step>) {
  var before = shirts()
  add_option(edit before, "Sleeve", ["Short", "Long", "None"])
  for field in Field.all {
    give(edit before, field, "S", texts_for(field)[0])
    give(edit before, field, "Red", texts_for(field)[2])
  }

  for step in steps.first_items(3) { answer_and_offer(edit before, step) }
  for problem in problems_in(before).filter(it => it.cause is :blamed(_)) {
    field = problem.cause.field()
    for contest in contests(before, problem) {
      for text in texts_for(field) + extras_for(field) {
        var draft = copy before
        settle(edit draft, field, contest, text) catch _ { continue }
        expect draft.answers.all.all(
          it => it.reading() is not :bad(_) or before.answers.all.has(it)
        )
        expect contest.variants.all(it => draft.answers.outcome(field, it) is :settled(_))
      }
    }
  }
}
