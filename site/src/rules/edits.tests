// Generated changes to the options, which have to leave the variants that remain as they were.
import json
import ./draft { Draft, Undecided }
import ./examples { Example }
import ./generated {
  Pick, Step, answer_and_offer, answered_fan, change_both, choice_id, extras_for, pick,
  plain_options, plain_variants,
}
import ./helpers { finished_shirts, give, has_one_answer_per_scope }
import ./merging
import ./model { work_out }
import ./options { Refusal }
import ./snapshots { shown }
import ./values { Field }

fn names_only_its_choices(draft: Draft) -> Bool {
  draft.answers.all.all(it => draft.options.choices_in(it.scope).size == it.scope.size)
}

// Whether a removal that went ahead regardless would alter a variant that has the kept choice.
fn would_alter(draft: Draft, kept: Text) -> Bool {
  var forced = copy draft
  forced.answers = merging.merge(draft.answers, choice_id(draft, kept)).answers
  shown(forced).filter(it => it.names.has(kept)) != shown(draft).filter(it => it.names.has(kept))
}

fn contested_shirts() -> Draft {
  var draft = finished_shirts()
  for (names, price) in [("", "1"), ("L", "2"), ("L Blue", "3")] {
    give(edit draft, :price, names, price)
  }

  give(edit draft, :weight, "M", "1 kg")
  give(edit draft, :weight, "Red", "2 kg")
  draft
}

test "no change to the options alters a value, an open question or what's offered" (
  steps: List<Step>,
) {
  set_time_limit(120s)
  var draft = each(contested_shirts(), Example.fan.draft(), Draft {})
  var model = plain_options(draft)
  for i, step in steps.first_items(16) {
    answer_and_offer(edit draft, step)
    (before, new_name) = (copy draft, "new {i}")
    replaced = change_both(edit draft, edit model, step, new_name) catch refusal {
      expect draft == before
      choices = pick(model, step.option)?.choices else []
      expect match refusal {
        Refusal(:too_many_options) => model.size == 5
        Refusal(:too_many_variants) => {
          plain_variants(model).size / choices.size * (choices.size + 1) > 250
        }
        Refusal(:blank_name | :name_taken(_)) => false
        Undecided(_) => would_alter(draft, choices[step.choice % choices.size])
      }

      continue
    }

    expect has_one_answer_per_scope(draft) and names_only_its_choices(draft)

    (earlier, later) = (shown(before), shown(draft))
    expect plain_options(draft) == model
    expect later.map(it => it.names) == plain_variants(model)
    for now in later {
      var names = copy now.names
      if replaced is some(name) and (step.change != :rename_choice or names.has(new_name)) {
        names.push(name)
      }

      ancestors = earlier.filter(was => was.names.all(name => names.has(name)))
      if ancestors is [was] {
        expect (now.is_offered, now.values) == (was.is_offered, was.values)
      } else {
        expect step.change == :add_choice and names.has(new_name) and ancestors.is_empty()
      }
    }
  }

  expect json.decode<Draft>(json.encode(draft)) == draft
}

test "no change to the options alters a total or an open question that has extras" (
  steps: List<Step>,
) {
  set_time_limit(120s)
  var draft = each(contested_shirts(), Example.fan.draft())
  var model = plain_options(draft)
  for field in [Field.price, Field.weight] {
    draft.answers.give(field, [draft.options.choices.last()?.id else return], extras_for(field)[0])
  }

  for i, step in steps.first_items(16) {
    answer_and_offer(edit draft, step, has_extras: true)
    before = copy draft
    replaced = change_both(edit draft, edit model, step, "new {i}") catch _ {
      expect draft == before
      continue
    }

    expect has_one_answer_per_scope(draft) and names_only_its_choices(draft)
    for now in draft.options.variants() {
      was = now
        + if replaced is some(name) and step.change != :rename_choice {
          [choice_id(before, name)]
        } else {
          []
        }

      for field in Field.all {
        expect work_out(draft.answers.all, field, now) == work_out(before.answers.all, field, was)
      }
    }
  }
}

test "once an option's choices are all dropped, a new one has just what it would have had beside them" (
  steps: List<Step>,
  at: Pick,
) {
  var dropped = answered_fan(steps)
  option = dropped.options.all[at % 3].id
  var beside = copy dropped
  _ = beside.options.add_choice(option, "New")
  for choice in dropped.options.choices_of(option) { dropped.drop_choice(choice.id) }
  _ = dropped.options.add_choice(option, "New")
  expect shown(dropped) == shown(beside).filter(it => it.names.has("New"))
}
