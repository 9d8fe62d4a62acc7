// Duplicates of a choice, in generated drafts.
import json
import ./draft { Draft }
import ./examples { Example }
import ./generated {
  FewGiven, Pick, Step, answer_and_offer, change_both, choice_id, extras_for, pick, plain_options,
  texts_for,
}
import ./helpers { has_one_answer_per_scope }
import ./snapshots { Shown, shown }
import ./values { Field }

// Returns the variants that have a choice, as they'd be shown without its name.
fn shown_for(draft: Draft, name: Text) -> List<Shown> {
  shown(draft)
    .filter(it => it.names.has(name))
    .map(it => Shown { ..it, names: it.names.filter(other => other != name) })
}

fn without_barcode(variant: Shown) -> Shown {
  Shown { ..variant, values: [Field.price, Field.weight].map(it => variant.values[Int(it)]) }
}

// Options that come and go leave withdrawals that overlap, and answers in any order.
fn edited_fan(steps: [Step]) -> Draft {
  var draft = Example.fan.draft()
  var model = plain_options(draft)
  for i, step in steps.first_items(6) {
    answer_and_offer(edit draft, step, has_extras: true)
    _ = change_both(edit draft, edit model, step, "new {i}") catch _ { continue }
  }

  draft
}

test "a duplicate's variants are like their twins but for barcodes, and no other variant changes" (
  steps: List<Step>,
  at: Pick,
) {
  set_time_limit(120s)
  before = edited_fan(steps)
  original = pick(before.options.choices, at) else return
  var draft = copy before, bare = copy before, model = plain_options(before)
  _ = draft.duplicate_choice(original.id, "Copy") catch :too_many_variants { return }

  for edit option in model {
    if option.choices.find(original.name) is some(place) {
      option.choices.insert(place + 1, "Copy")
    }
  }

  expect plain_options(draft) == model
  expect shown(draft).filter(it => not it.names.has("Copy")) == shown(before)
  expect shown_for(draft, "Copy").map(without_barcode)
    == shown_for(before, original.name).map(without_barcode)

  // Its barcodes are those of a choice that's added bare.
  _ = bare.options.add_choice(original.option, "Copy")
  expect shown_for(draft, "Copy").map(it => it.values[Int(Field.barcode)])
    == shown_for(bare, "Copy").map(it => it.values[Int(Field.barcode)])

  expect has_one_answer_per_scope(draft)
  expect json.decode<Draft>(json.encode(draft)) == draft
}

test "what's done to a duplicate or to its original never changes the other's variants" (
  steps: List<Step>,
  at: Pick,
  later: FewGiven,
) {
  set_time_limit(120s)
  var draft = edited_fan(steps)
  original = copy (pick(draft.options.choices, at) else return)
  _ = draft.duplicate_choice(original.id, "Copy") catch :too_many_variants { return }
  (name, other) = each((original.name, "Copy"), ("Copy", original.name))
  (id, expected) = (choice_id(draft, name), shown_for(draft, other))
  for given in later {
    answer = copy (pick(draft.answers.all.filter(it => it.scope.has(id)), given.variant) else break)
    texts = texts_for(answer.field) + extras_for(answer.field)
    draft.answers.give(answer.field, answer.scope, texts[given.text % texts.size])
    expect shown_for(draft, other) == expected
  }

  draft.options.rename_choice(id, "Renamed")
  expect shown_for(draft, other) == expected
  draft.remove_choice(id)
  expect shown_for(draft, other) == expected
}
