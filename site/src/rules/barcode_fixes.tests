import ./generated { Pick, Step, answer_and_offer, answered_fan }
import ./helpers { add_option, finished_shirts, give, named, problems_in, values_of }
import ./snapshots { shown_value }

test "new barcodes are valid, and avoid even a withdrawn variant's" {
  var draft = finished_shirts()
  give(edit draft, :barcode, "L Blue", "2000000000022")
  draft.offers.set(named(draft, "L Blue"), false)
  make_barcodes(edit draft, [named(draft, "S Red"), named(draft, "S Blue")])
  expect values_of(draft, :barcode)[..3] == [2000000000015, 2000000000039, 7890000000031]
}

test "split barcodes go to the choice that the seller names" {
  var draft = finished_shirts()
  expect find_split(draft, problems_in(draft)) is none
  add_option(edit draft, "Sleeve", ["Short", "Long"])
  split = find_split(draft, problems_in(draft)) else panic("the sleeves split every variant")
  expect split.option.name == "Sleeve" and split.barcode_count == 6

  expect lost_to(edit draft, "Long").is_empty()
  expect values_of(draft, :barcode)[..4] == [0, 7890000000017, 0, 7890000000024]
  expect problems_in(draft).map(it => it.cause) == [:missing(:barcode)]
}

test "a split barcode goes to the named choice even if its variant is withdrawn, or partly so" {
  var draft = finished_shirts()
  add_option(edit draft, "Sleeve", ["Short", "Long"])
  draft.offers.set(named(draft, each("S Red", "S Red Short")), false)
  expect find_split(draft, problems_in(draft)) is not none
  expect lost_to(edit draft, "Short").is_empty()
  expect values_of(draft, :barcode)[..2] == [7890000000017, 0]
}

fn lost_to(edit draft: Draft, name: Str) -> List<Text> {
  choice = draft.options.choice(named(draft, name)[0]) else panic("it was named")
  assign_split(edit draft, copy choice).map(answer => answer.text)
}

test "a split barcode never replaces one that the choice already has, and goes to no other" {
  var draft = finished_shirts()
  add_option(edit draft, "Sleeve", ["Short", "Long", "Half"])
  give(edit draft, :barcode, "S Red Long", "2000000000022")
  expect lost_to(edit draft, "Long") == ["7890000000017"]
  expect values_of(draft, :barcode)[..3] == [0, 2000000000022, 0]
}

test "a dropped barcode is reported unless it's the one that's kept, however that's spelled" {
  var draft = finished_shirts()
  add_option(edit draft, "Sleeve", ["Short", "Long"])
  give(edit draft, :barcode, "S Red Long", "789 0000 00001 7")
  give(edit draft, :barcode, "S Blue Long", "123")
  give(edit draft, :barcode, "M Red Short", "2000000000022")
  expect lost_to(edit draft, "Long") == ["7890000000024"]
  expect values_of(draft, :barcode)[..6] == [0, 7890000000017, 0, 0, 2000000000022, 7890000000031]
}

test "with two new options, a barcode is dropped once all the choice's variants have their own" {
  var draft = finished_shirts()
  add_option(edit draft, "Sleeve", ["Short", "Long"])
  add_option(edit draft, "Fit", ["Slim", "Loose"])
  give(edit draft, :barcode, "S Red Short Slim", "2000000000015")
  give(edit draft, :barcode, "S Red Short Loose", "2000000000022")
  give(edit draft, :barcode, "S Blue Short Slim", "2000000000039")
  expect lost_to(edit draft, "Short") == ["7890000000017"]
  expect values_of(draft, :barcode)[4..8] == [2000000000039, 7890000000024, 0, 0]
  expect lost_to(edit draft, "Slim") == ["7890000000024"]
}

test "a barcode that was typed twice isn't a split" {
  var draft = finished_shirts()
  give(edit draft, :barcode, "S Blue", "7890000000017")
  expect find_split(draft, problems_in(draft)) is none
}

test "sharing out split barcodes loses none, and new ones mend the rest" (
  steps: List<Step>,
  keeper: Pick,
) {
  var draft = answered_fan(steps)
  add_option(edit draft, "Plug", ["Two pins", "Three pins"])
  texts = draft.answers.all.map(it => it.text).sorted()
  if find_split(draft, problems_in(draft)) is some(split) {
    choices = draft.options.choices_of(split.option.id)
    expect assign_split(edit draft, choices[keeper % choices.size]).is_empty()
    expect draft.answers.all.map(it => it.text).sorted() == texts
  }

  faulty = problems_in(draft).filter(it => it.cause.field() == :barcode)
  make_barcodes(edit draft, faulty.flat_map(it => it.variants))
  expect problems_in(draft).all(it => it.cause.field() != :barcode)
}

test "once the seller says whose barcodes they were, that choice has them all and no other has any" (
  steps: List<Step>,
  withdrawn: List<u8>,
) {
  before = answered_fan(steps)
  var draft = copy before
  add_option(edit draft, "Plug", ["Two pins", "Three pins"])
  variants = draft.options.variants()
  for at in withdrawn { draft.offers.set(variants[Int(at) % variants.size], false) }
  split = find_split(draft, problems_in(draft)) else return
  if split.option.name != "Plug" { return }

  plugs = draft.options.choices_of(split.option.id)
  _ = assign_split(edit draft, plugs[1])
  for was in before.options.variants() {
    expect shown_value(draft, :barcode, was + [plugs[0].id]) == :missing
    expect shown_value(draft, :barcode, was + [plugs[1].id]) == shown_value(before, :barcode, was)
  }
}

test "whatever is answered before the question, it ends, and no other choice inherits a barcode" (
  steps: List<Step>,
  keeper: Pick,
) {
  var before = finished_shirts()
  add_option(edit before, "Sleeve", ["Short", "Long", "None"])
  for step in steps.first_items(6) { answer_and_offer(edit before, step) }
  split = find_split(before, problems_in(before)) else return
  choices = before.options.choices_of(split.option.id)
  picked = choices[keeper % choices.size]
  var draft = copy before
  _ = assign_split(edit draft, picked)

  expect find_split(draft, problems_in(draft))?.option != split.option
  for variant in before.options.variants() {
    if variant.has(picked.id) {
      was = before.answers.outcome(:barcode, variant).value() else continue
      expect draft.answers.outcome(:barcode, variant).value() == was
    } else {
      expect draft.answers.applying_to(:barcode, variant)
        == before.answers.applying_to(:barcode, variant)
          .filter(answer => choices.any(choice => answer.scope.has(choice.id)))
    }
  }
}
