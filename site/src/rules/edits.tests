// Generated series of edits. The options are followed by their names alone, in plain lists, so that
// a mistake about ids can't be in both the code and the test.
import json
import ./barcode_fixes
import ./draft { Draft, Undecided }
import ./examples { Example }
import ./merging
import ./model { work_out }
import ./helpers { add_option, codes, finished_shirts, give, problems_in, shirts }
import ./options { OptionId, Refusal }
import ./scopes { ChoiceId, Scope }
import ./settling
import ./values { Field }

type Pick = Int where 0 <= it < 12

// A bit for each option, which says whether an answer names its choice.
type Mask = Int where 0 <= it < 32

type Change =
  | rename_choice
  | rename_option
  | move_choice(Pick)
  | move_option(Pick)
  | add_choice
  | add_option(choices: Pick)
  | remove_choice
  | remove_option

data Given { field: Field, variant: Pick, named: Mask, text: Pick }
type FewGiven = List<Given> where it.size <= 4

// Some answers, and perhaps a variant that's offered or withdrawn, and then a change to the
// options.
data Step { given: FewGiven, offer: (Pick, Bool)?, change: Change, option: Pick, choice: Pick }

fn pick<T: Copy>(items: [T], at: Pick) -> T? { items.get(at % max(items.size, 1)) }

// Each field has two spellings of one value, another value, two bad answers and a blank.
fn texts_for(field: Field) -> List<Text> {
  match field {
    :price => ["1", "R$ 1,00", "2", "free", "0", ""]
    :weight => ["1 kg", "1000 g", "2 kg", "9 lb", "0 g", ""]
    :barcode => ["036000291452", "0036000291452", codes[0], "123", "7890000000018", ""]
  }
}

fn extras_for(field: Field) -> List<Text> {
  match field {
    :price => ["+1", "+R$ 2,00", "-1", "−2", "+0,50", "+x"]
    :weight => ["+1 kg", "+2000 g", "-1 kg", "−2 kg", "+500 g", "+20"]
    :barcode => []
  }
}

fn answer_and_offer(edit draft: Draft, step: Step, has_extras: Bool = false) {
  variants = draft.options.variants()
  for given in step.given {
    var scope = Scope()
    for i, id in variants[given.variant % variants.size] {
      if ((given.named >> i) & 1) == 1 { scope.push(id) }
    }

    var texts = texts_for(given.field)
    if has_extras { texts += extras_for(given.field) }
    draft.answers.give(given.field, scope, texts[given.text % texts.size])
  }

  if step.offer is some((at, is_offered)) {
    draft.offers.set(variants[at % variants.size], is_offered)
  }
}

data PlainOption { name: Text, choices: List<Text> }

fn plain_options(draft: Draft) -> List<PlainOption> {
  draft.options.all.map(option => PlainOption {
    name: option.name,
    choices: draft.options.choices_of(option.id).map(choice => choice.name),
  })
}

fn plain_variants(model: [PlainOption]) -> List<List<Text>> {
  var found: List<List<Text>> = [[]]
  for option in model.filter(it => not it.choices.is_empty()) {
    found = found.flat_map(start => option.choices.map(choice => start + [choice]))
  }

  found
}

fn option_id(draft: Draft, name: Str) -> OptionId {
  draft.options.all.first_where(it => it.name == name)?.id else panic("no such option")
}

fn choice_id(draft: Draft, name: Str) -> ChoiceId {
  draft.options.choices.first_where(it => it.name == name)?.id else panic("no such choice")
}

// Moves an item, and returns the one that now follows it.
fn move<T: Copy>(edit items: List<T>, from: Int, to: Pick) -> T? {
  at = to % items.size
  moved = items.remove(from)
  items.insert(at, moved)
  items.get(at + 1)
}

// Changes the options in both. Returns the name of the choice that was renamed, or that was taken
// out of the variants that remain.
fn change_both(edit draft: Draft, edit model: List<PlainOption>, step: Step, name: Str) -> Text? {
  if step.change is :add_option(count) {
    id = draft.options.add_option(name)
    model.push(PlainOption { name, choices: [] })
    for i in 0..count % 3 {
      _ = draft.options.add_choice(id, "{name}.{i}") catch :too_many_variants { break }
      model[model.size - 1].choices.push("{name}.{i}")
    }

    return none
  }

  option = try pick(model, step.option)
  (at, id) = (step.option % model.size, option_id(draft, option.name))
  choice = pick(option.choices, step.choice)
  place = step.choice % max(option.choices.size, 1)
  match step.change {
    :add_option(_) => {}
    :rename_option => {
      draft.options.rename_option(id, name)
      model[at].name = name
    }
    :move_option(to) => {
      next = move(edit model, at, to)
      draft.options.move_option(id, next.map(it => option_id(draft, it.name)))
    }
    :remove_option => {
      draft.remove_option(id, choice.map(it => choice_id(draft, it)))
      model.remove(at)
      return choice
    }
    :add_choice => {
      _ = draft.options.add_choice(id, name)
      model[at].choices.push(name)
    }
    :rename_choice => {
      draft.options.rename_choice(choice_id(draft, try choice), name)
      model[at].choices[place] = name
      return choice
    }
    :move_choice(to) => {
      moved = choice_id(draft, try choice)
      next = move(edit model[at].choices, place, to)
      draft.options.move_choice(moved, next.map(it => choice_id(draft, it)))
    }
    :remove_choice => {
      draft.remove_choice(choice_id(draft, try choice))
      model[at].choices.remove(place)
      if option.choices.size == 1 { return choice }
    }
  }

  none
}

// An open question has all the answers that stand for it, oldest first.
type State =
  | settled(Int)
  | out_of_range(i128)
  | missing
  | unreadable(List<Text>)
  | competing(List<Text>)

data Shown { names: List<Text>, is_offered: Bool, states: List<State> }

fn state_of(draft: Draft, field: Field, variant: Scope) -> State {
  texts = draft.answers.standing(field, variant).map(answer => answer.text)
  match draft.answers.outcome(field, variant) {
    :settled(value) => :settled(value)
    :out_of_range(sum, _) => :out_of_range(sum)
    :missing => :missing
    :unreadable(_) => :unreadable(texts)
    :competing(_) => :competing(texts)
  }
}

fn shown(draft: Draft) -> List<Shown> {
  draft.options.variants().map(variant => Shown {
    names: draft.options.choices_in(variant).map(choice => choice.name),
    is_offered: draft.offers.has(variant),
    states: Field.all.map(field => state_of(draft, field, variant)),
  })
}

// Whether a removal that went ahead regardless would alter a variant that has the kept choice.
fn would_alter(draft: Draft, kept: Text) -> Bool {
  var forced = copy draft
  forced.answers = merging.merge(draft.answers, choice_id(draft, kept)).answers
  shown(forced).filter(it => it.names.has(kept)) != shown(draft).filter(it => it.names.has(kept))
}

fn contested_shirts() -> Draft {
  var draft = finished_shirts()
  for (names, price) in [("", "1"), ("L", "2"), ("L Blue", "3")] {
    give(edit draft, :price, names, price)
  }

  give(edit draft, :weight, "M", "1 kg")
  give(edit draft, :weight, "Red", "2 kg")
  draft
}

test "no change to the options alters a value, an open question or what's offered" (
  steps: List<Step>,
) {
  set_time_limit(120s)
  var draft = each(contested_shirts(), Example.fan.draft(), Draft {})
  var model = plain_options(draft)
  for i, step in steps.first_items(16) {
    answer_and_offer(edit draft, step)
    (before, new_name) = (copy draft, "new {i}")
    replaced = change_both(edit draft, edit model, step, new_name) catch refusal {
      expect draft == before
      choices = pick(model, step.option)?.choices else []
      expect match refusal {
        Refusal(:too_many_options) => model.size == 5
        Refusal(:too_many_variants) => {
          plain_variants(model).size / choices.size * (choices.size + 1) > 250
        }
        Refusal(:blank_name | :name_taken(_)) => false
        Undecided(_) => would_alter(draft, choices[step.choice % choices.size])
      }

      continue
    }

    // The form has one field for each scope, so a second answer there could never be cleared.
    keys = draft.answers.all.map(it => (it.field, scopes.key(it.scope)))
    expect Set.of(keys).size == keys.size
    expect draft.answers.all.all(it => draft.options.choices_in(it.scope).size == it.scope.size)

    (earlier, later) = (shown(before), shown(draft))
    expect plain_options(draft) == model
    expect later.map(it => it.names) == plain_variants(model)
    for now in later {
      var names = copy now.names
      if replaced is some(name) and (step.change != :rename_choice or names.has(new_name)) {
        names.push(name)
      }

      ancestors = earlier.filter(was => was.names.all(name => names.has(name)))
      if ancestors is [was] {
        expect (now.is_offered, now.states) == (was.is_offered, was.states)
      } else {
        expect step.change == :add_choice and names.has(new_name) and ancestors.is_empty()
      }
    }
  }

  expect json.decode<Draft>(json.encode(draft)) == draft
}

test "nor does any change alter a total or an open question that has extras" (steps: List<Step>) {
  set_time_limit(120s)
  var draft = each(contested_shirts(), Example.fan.draft())
  var model = plain_options(draft)
  for field in [Field.price, Field.weight] {
    draft.answers.give(field, [draft.options.choices.last()?.id else return], extras_for(field)[0])
  }

  for i, step in steps.first_items(16) {
    answer_and_offer(edit draft, step, has_extras: true)
    before = copy draft
    replaced = change_both(edit draft, edit model, step, "new {i}") catch _ {
      expect draft == before
      continue
    }

    keys = draft.answers.all.map(it => (it.field, scopes.key(it.scope)))
    expect Set.of(keys).size == keys.size
    expect draft.answers.all.all(it => draft.options.choices_in(it.scope).size == it.scope.size)
    for now in draft.options.variants() {
      was = now
        + if replaced is some(name) and step.change != :rename_choice {
          [choice_id(before, name)]
        } else {
          []
        }

      for field in Field.all {
        expect work_out(draft.answers.all, field, now) == work_out(before.answers.all, field, was)
      }
    }
  }
}

fn answered_fan(steps: [Step]) -> Draft {
  var draft = Example.fan.draft()
  for step in steps.first_items(6) { answer_and_offer(edit draft, step) }
  draft
}

test "settling any contest settles its variants, and alters nothing else" (steps: List<Step>) {
  before = answered_fan(steps)
  for problem in problems_in(before).filter(it => it.cause is :blamed(_)) {
    field = problem.cause.field()
    found = settling.contests(before, problem)
    expect found.sum(it => it.variants.size) == problem.variants.size
    for contest in found {
      :good(value) = contest.rivals[0].reading() else panic("a rival is readable")
      var draft = copy before, expected = shown(before)
      for i, variant in before.options.variants() {
        if contest.variants.has(variant) { expected[i].states[Int(field)] = :settled(value) }
      }

      settling.settle(edit draft, field, contest, contest.rivals[0].text)
      expect shown(draft) == expected
    }
  }
}

test "whatever is typed to settle a contest, the draft gains no bad answer" (steps: List<Step>) {
  var before = shirts()
  add_option(edit before, "Sleeve", ["Short", "Long", "None"])
  for field in Field.all {
    give(edit before, field, "S", texts_for(field)[0])
    give(edit before, field, "Red", texts_for(field)[2])
  }

  for step in steps.first_items(3) { answer_and_offer(edit before, step) }
  for problem in problems_in(before).filter(it => it.cause is :blamed(_)) {
    field = problem.cause.field()
    for contest in settling.contests(before, problem) {
      for text in texts_for(field) + extras_for(field) {
        var draft = copy before
        settling.settle(edit draft, field, contest, text) catch _ { continue }
        expect draft.answers.all.all(
          it => it.reading() is not :bad(_) or before.answers.all.has(it)
        )
        expect contest.variants.all(it => draft.answers.outcome(field, it) is :settled(_))
      }
    }
  }
}

test "sharing out split barcodes loses none, and new ones mend the rest" (
  steps: List<Step>,
  keeper: Pick,
) {
  var draft = answered_fan(steps)
  add_option(edit draft, "Plug", ["Two pins", "Three pins"])
  texts = draft.answers.all.map(it => it.text).sorted()
  if barcode_fixes.find_split(draft, problems_in(draft)) is some(split) {
    choices = draft.options.choices_of(split.option.id)
    expect barcode_fixes.assign_split(edit draft, choices[keeper % choices.size]).is_empty()
    expect draft.answers.all.map(it => it.text).sorted() == texts
  }

  faulty = problems_in(draft).filter(it => it.cause.field() == :barcode)
  barcode_fixes.make_barcodes(edit draft, faulty.flat_map(it => it.variants))
  expect problems_in(draft).all(it => it.cause.field() != :barcode)
}

test "once the seller says whose barcodes they were, that choice has them all and no other has any" (
  steps: List<Step>,
  withdrawn: List<u8>,
) {
  before = answered_fan(steps)
  var draft = copy before
  add_option(edit draft, "Plug", ["Two pins", "Three pins"])
  variants = draft.options.variants()
  for at in withdrawn { draft.offers.set(variants[Int(at) % variants.size], false) }
  split = barcode_fixes.find_split(draft, problems_in(draft)) else return
  if split.option.name != "Plug" { return }

  plugs = draft.options.choices_of(split.option.id)
  _ = barcode_fixes.assign_split(edit draft, plugs[1])
  for was in before.options.variants() {
    expect state_of(draft, :barcode, was + [plugs[0].id]) == :missing
    expect state_of(draft, :barcode, was + [plugs[1].id]) == state_of(before, :barcode, was)
  }
}

test "whatever is answered before the question, it ends, and no other choice inherits a barcode" (
  steps: List<Step>,
  keeper: Pick,
) {
  var before = finished_shirts()
  add_option(edit before, "Sleeve", ["Short", "Long", "None"])
  for step in steps.first_items(6) { answer_and_offer(edit before, step) }
  split = barcode_fixes.find_split(before, problems_in(before)) else return
  choices = before.options.choices_of(split.option.id)
  picked = choices[keeper % choices.size]
  var draft = copy before
  _ = barcode_fixes.assign_split(edit draft, picked)

  expect barcode_fixes.find_split(draft, problems_in(draft))?.option != split.option
  for variant in before.options.variants() {
    if variant.has(picked.id) {
      was = before.answers.outcome(:barcode, variant).value() else continue
      expect draft.answers.outcome(:barcode, variant).value() == was
    } else {
      expect draft.answers.applying_to(:barcode, variant)
        == before.answers.applying_to(:barcode, variant)
          .filter(answer => choices.any(choice => answer.scope.has(choice.id)))
    }
  }
}

test "once an option's choices are all dropped, a new one has just what it would have had beside them" (
  steps: List<Step>,
  at: Pick,
) {
  var dropped = answered_fan(steps)
  option = dropped.options.all[at % 3].id
  var beside = copy dropped
  _ = beside.options.add_choice(option, "New")
  for choice in dropped.options.choices_of(option) { dropped.drop_choice(choice.id) }
  _ = dropped.options.add_choice(option, "New")
  expect shown(dropped) == shown(beside).filter(it => it.names.has("New"))
}

// Returns the variants that have a choice, as they'd be shown without its name.
fn shown_for(draft: Draft, name: Text) -> List<Shown> {
  shown(draft)
    .filter(it => it.names.has(name))
    .map(it => Shown { ..it, names: it.names.filter(other => other != name) })
}

fn without_barcode(variant: Shown) -> Shown {
  Shown { ..variant, states: [Field.price, Field.weight].map(it => variant.states[Int(it)]) }
}

// Options that come and go leave withdrawals that overlap, and answers in any order.
fn edited_fan(steps: [Step]) -> Draft {
  var draft = Example.fan.draft()
  var model = plain_options(draft)
  for i, step in steps.first_items(6) {
    answer_and_offer(edit draft, step, has_extras: true)
    _ = change_both(edit draft, edit model, step, "new {i}") catch _ { continue }
  }

  draft
}

test "a duplicate's variants are like their twins but for barcodes, and no other variant changes" (
  steps: List<Step>,
  at: Pick,
) {
  set_time_limit(120s)
  before = edited_fan(steps)
  original = pick(before.options.choices, at) else return
  var draft = copy before, bare = copy before, model = plain_options(before)
  _ = draft.duplicate_choice(original.id, "Copy") catch :too_many_variants { return }

  for edit option in model {
    if option.choices.find(original.name) is some(place) {
      option.choices.insert(place + 1, "Copy")
    }
  }

  expect plain_options(draft) == model
  expect shown(draft).filter(it => not it.names.has("Copy")) == shown(before)
  expect shown_for(draft, "Copy").map(without_barcode)
    == shown_for(before, original.name).map(without_barcode)

  // Its barcodes are those of a choice that's added bare.
  _ = bare.options.add_choice(original.option, "Copy")
  expect shown_for(draft, "Copy").map(it => it.states[Int(Field.barcode)])
    == shown_for(bare, "Copy").map(it => it.states[Int(Field.barcode)])

  keys = draft.answers.all.map(it => (it.field, scopes.key(it.scope)))
  expect Set.of(keys).size == keys.size
  expect json.decode<Draft>(json.encode(draft)) == draft
}

test "what's then done to one of the two choices never changes the other's variants" (
  steps: List<Step>,
  at: Pick,
  later: FewGiven,
) {
  set_time_limit(120s)
  var draft = edited_fan(steps)
  original = copy (pick(draft.options.choices, at) else return)
  _ = draft.duplicate_choice(original.id, "Copy") catch :too_many_variants { return }
  (name, other) = each((original.name, "Copy"), ("Copy", original.name))
  (id, expected) = (choice_id(draft, name), shown_for(draft, other))
  for given in later {
    answer = copy (pick(draft.answers.all.filter(it => it.scope.has(id)), given.variant) else break)
    texts = texts_for(answer.field) + extras_for(answer.field)
    draft.answers.give(answer.field, answer.scope, texts[given.text % texts.size])
    expect shown_for(draft, other) == expected
  }

  draft.options.rename_choice(id, "Renamed")
  expect shown_for(draft, other) == expected
  draft.remove_choice(id)
  expect shown_for(draft, other) == expected
}
