// Generated series of edits, for other files' tests. The options are followed by their names alone,
// in plain lists, so that a mistake about ids can't be in both the code and the test.
import ./draft { Draft }
import ./examples { Example }
import ./helpers { codes }
import ./options { OptionId }
import ./scopes { ChoiceId, Scope }
import ./values { Field }

pub type Pick = Int where 0 <= it < 12

// A bit for each option, which says whether an answer names its choice.
pub type Mask = Int where 0 <= it < 32

pub type Change =
  | rename_choice
  | rename_option
  | move_choice(Pick)
  | move_option(Pick)
  | add_choice
  | add_option(choices: Pick)
  | remove_choice
  | remove_option

pub data Given { field: Field, variant: Pick, named: Mask, text: Pick }
pub type FewGiven = List<Given> where it.size <= 4

// Some answers, and perhaps a variant that's offered or withdrawn, and then a change to the
// options.
pub data Step { given: FewGiven, offer: (Pick, Bool)?, change: Change, option: Pick, choice: Pick }

pub fn pick<T: Copy>(items: [T], at: Pick) -> T? { items.get(at % max(items.size, 1)) }

// Each field has two spellings of one value, another value, two bad answers and a blank.
pub fn texts_for(field: Field) -> List<Text> {
  match field {
    :price => ["1", "R$ 1,00", "2", "free", "0", ""]
    :weight => ["1 kg", "1000 g", "2 kg", "9 lb", "0 g", ""]
    :barcode => ["036000291452", "0036000291452", codes[0], "123", "7890000000018", ""]
  }
}

pub fn extras_for(field: Field) -> List<Text> {
  match field {
    :price => ["+1", "+R$ 2,00", "-1", "−2", "+0,50", "+x"]
    :weight => ["+1 kg", "+2000 g", "-1 kg", "−2 kg", "+500 g", "+20"]
    :barcode => []
  }
}

pub fn answer_and_offer(edit draft: Draft, step: Step, has_extras: Bool = false) {
  variants = draft.options.variants()
  for given in step.given {
    var scope = Scope()
    for i, id in variants[given.variant % variants.size] {
      if ((given.named >> i) & 1) == 1 { scope.push(id) }
    }

    var texts = texts_for(given.field)
    if has_extras { texts += extras_for(given.field) }
    draft.answers.give(given.field, scope, texts[given.text % texts.size])
  }

  if step.offer is some((at, is_offered)) {
    draft.offers.set(variants[at % variants.size], is_offered)
  }
}

pub data PlainOption { name: Text, choices: List<Text> }

pub fn plain_options(draft: Draft) -> List<PlainOption> {
  draft.options.all.map(option => PlainOption {
    name: option.name,
    choices: draft.options.choices_of(option.id).map(choice => choice.name),
  })
}

pub fn plain_variants(model: [PlainOption]) -> List<List<Text>> {
  var found: List<List<Text>> = [[]]
  for option in model.filter(it => not it.choices.is_empty()) {
    found = found.flat_map(start => option.choices.map(choice => start + [choice]))
  }

  found
}

fn option_id(draft: Draft, name: Str) -> OptionId {
  draft.options.all.first_where(it => it.name == name)?.id else panic("no such option")
}

pub fn choice_id(draft: Draft, name: Str) -> ChoiceId {
  draft.options.choices.first_where(it => it.name == name)?.id else panic("no such choice")
}

// Moves an item, and returns the one that now follows it.
fn move<T: Copy>(edit items: List<T>, from: Int, to: Pick) -> T? {
  at = to % items.size
  moved = items.remove(from)
  items.insert(at, moved)
  items.get(at + 1)
}

// Changes the options in both. Returns the name of the choice that was renamed, or that was taken
// out of the variants that remain.
pub fn change_both(
  edit draft: Draft,
  edit model: List<PlainOption>,
  step: Step,
  name: Str,
) -> Text? {
  if step.change is :add_option(count) {
    id = draft.options.add_option(name)
    model.push(PlainOption { name, choices: [] })
    for i in 0..count % 3 {
      _ = draft.options.add_choice(id, "{name}.{i}") catch :too_many_variants { break }
      model[model.size - 1].choices.push("{name}.{i}")
    }

    return none
  }

  option = try pick(model, step.option)
  (at, id) = (step.option % model.size, option_id(draft, option.name))
  choice = pick(option.choices, step.choice)
  place = step.choice % max(option.choices.size, 1)
  match step.change {
    :add_option(_) => {}
    :rename_option => {
      draft.options.rename_option(id, name)
      model[at].name = name
    }
    :move_option(to) => {
      next = move(edit model, at, to)
      draft.options.move_option(id, next.map(it => option_id(draft, it.name)))
    }
    :remove_option => {
      draft.remove_option(id, choice.map(it => choice_id(draft, it)))
      model.remove(at)
      return choice
    }
    :add_choice => {
      _ = draft.options.add_choice(id, name)
      model[at].choices.push(name)
    }
    :rename_choice => {
      draft.options.rename_choice(choice_id(draft, try choice), name)
      model[at].choices[place] = name
      return choice
    }
    :move_choice(to) => {
      moved = choice_id(draft, try choice)
      next = move(edit model[at].choices, place, to)
      draft.options.move_choice(moved, next.map(it => choice_id(draft, it)))
    }
    :remove_choice => {
      draft.remove_choice(choice_id(draft, try choice))
      model[at].choices.remove(place)
      if option.choices.size == 1 { return choice }
    }
  }

  none
}

pub fn answered_fan(steps: [Step]) -> Draft {
  var draft = Example.fan.draft()
  for step in steps.first_items(6) { answer_and_offer(edit draft, step) }
  draft
}
