import ./helpers { add_option, codes, finished_shirts, give, named, problems_in, shirts, values_of }
import ./options { Refusal }

fn priced() -> Draft {
  var draft = shirts()
  give(edit draft, :price, "", "1")
  give(edit draft, :price, "L", "2")
  give(edit draft, :price, "L Blue", "3")
  draft
}

fn offered(draft: Draft) -> List<Bool> {
  draft.options.variants().map(variant => draft.offers.has(variant))
}

test "a new option's variants inherit from the one that they split from" {
  var draft = priced()
  add_option(edit draft, "Sleeve", ["Short", "Long"])
  expect values_of(draft, :price)[6..] == [100, 100, 200, 200, 300, 300]
}

test "a choice that's removed and added again starts afresh" {
  var draft = priced()
  draft.offers.set(named(draft, "S Blue"), false)
  draft.remove_choice(named(draft, "Blue")[0])
  expect values_of(draft, :price) == [100, 100, 200]
  expect draft.answers.all.size == 2 and draft.offers.decisions.is_empty()

  _ = draft.options.add_choice(draft.options.all[1].id, "Blue")
  expect values_of(draft, :price) == [100, 100, 100, 100, 200, 200]
}

test "removing an option keeps the values of the chosen variants" {
  (kept, last_price, is_offered) = each(("Red", 200, true), ("Blue", 300, false))
  var draft = priced()
  draft.offers.set(named(draft, "S Blue"), false)
  draft.remove_option(draft.options.all[1].id, named(draft, kept)[0])
  expect values_of(draft, :price) == [100, 100, last_price]
  expect offered(draft) == [is_offered, true, true]
}

test "a withdrawn variant stays so when it splits, and its parts come back one at a time" {
  var draft = shirts()
  draft.offers.set(named(draft, "S Red"), false)
  add_option(edit draft, "Sleeve", ["Short", "Long"])
  expect offered(draft)[..3] == [false, false, true]
  draft.offers.set(named(draft, "S Red Long"), true)
  expect offered(draft)[..3] == [false, true, true]
}

test "a removal that would pass over a rival or a bad answer is refused, and changes nothing" {
  var draft = shirts()
  give(edit draft, :weight, "L", "1 kg")
  give(edit draft, :weight, "Blue", each("2 kg", "heavy"))
  is_offered = each(true, false)
  draft.offers.set(named(draft, "L Blue"), is_offered)
  before = copy draft
  blue = named(before, "Blue")[0]
  expect draft.remove_option(before.options.all[1].id, blue) fails Undecided { choice: blue }
  expect draft.obstacles_to(blue) == [Obstacle { variant: named(draft, "L Blue"), field: :weight }]
  expect draft == before

  // The contest goes along with its variant.
  draft.remove_option(before.options.all[1].id, named(before, "Red")[0])
  expect values_of(draft, :weight) == [0, 0, 1000]
}

test "answers that agree don't stop a removal, and nor does a contest that outlasts it" {
  var draft = shirts()
  add_option(edit draft, "Sleeve", ["Short", "Long"])
  for names in ["L", "Blue"] { give(edit draft, :weight, names, "1 kg") }
  give(edit draft, :price, "L", "1")
  give(edit draft, :price, "Blue Long", "2")
  draft.remove_option(draft.options.all[1].id, named(draft, "Blue")[0])
  expect draft.answers.outcome(:weight, named(draft, "L Long")) == :settled(1000)
  expect draft.answers.outcome(:price, named(draft, "L Long")) is :competing(_)
}

fn duplicate(edit draft: Draft, original: Str, name: Str) {
  _ = draft.duplicate_choice(named(draft, original)[0], name)
}

test "a duplicate goes just after its original, with a copy of each answer that names it" {
  var draft = priced()
  give(edit draft, :price, "Red", "+0,50")
  give(edit draft, :weight, "M Red", "1 kg")
  expected = draft.answers.all.map(it => (draft.options.label(it.scope), it.text))
  duplicate(edit draft, "Red", " Pink ")
  expect draft.options.choices.map(it => it.name) == ["S", "M", "L", "Red", "Pink", "Blue"]
  expect draft.answers.all.map(it => (draft.options.label(it.scope), it.text))
    == expected[..4].list() + [("Pink", "+0,50"), ("M · Red", "1 kg"), ("M · Pink", "1 kg")]
  expect values_of(draft, :price) == [150, 150, 100, 150, 150, 100, 250, 250, 300]
}

test "barcodes aren't copied, so a finished listing lacks only the new ones" {
  var draft = finished_shirts()
  duplicate(edit draft, "L", "XL")
  expect values_of(draft, :barcode) == codes.map(it => it.to_int() else panic("digits")) + [0, 0]
  expect problems_in(draft).map(it => (it.cause, it.variants))
    == [(:missing(:barcode), [named(draft, "XL Red"), named(draft, "XL Blue")])]
}

test "a bad answer is copied, so the new variants don't fall back on a wider one" {
  var draft = priced()
  give(edit draft, :price, "M", each("free", "+x"))
  duplicate(edit draft, "M", "Tall")
  expect draft.answers.outcome(:price, named(draft, "Tall Red")) is :unreadable(_)
  give(edit draft, :price, "Tall", "4")
  expect values_of(draft, :price) == [100, 100, 0, 0, 400, 400, 200, 300]
}

test "a withdrawal that was overruled is overruled for the duplicate too" {
  var draft = shirts()
  draft.offers.set(named(draft, "Red"), false)
  draft.offers.set(named(draft, "M"), true)
  draft.offers.set(named(draft, "L Red"), true)
  duplicate(edit draft, "Red", "Pink")
  expect offered(draft) == [false, false, true, true, true, true, true, true, true]
}

test "a duplicate that's refused changes nothing" {
  var draft = priced()
  add_option(edit draft, "Print", List.filled_by(41, n => "No. {n}"))
  before = copy draft
  expect duplicate(edit draft, "Red", " ") fails Refusal.blank_name
  expect duplicate(edit draft, "Red", "red") fails Refusal.name_taken("Red")
  expect duplicate(edit draft, "Red", "Pink") fails Refusal.too_many_variants
  expect draft == before
}

test "a duplicate doesn't pick up what a damaged draft says about its id" {
  var draft = priced()
  stray = ChoiceId(Int(named(draft, "Blue")[0]) + 1)
  draft.answers.give(:price, [stray], "9")
  draft.offers.set([stray], false)
  expect draft.duplicate_choice(named(draft, "Blue")[0], "Navy") == stray
  expect values_of(draft, :price) == [100, 100, 100, 100, 100, 100, 200, 300, 300]
  expect offered(draft).all(it => it)
}
