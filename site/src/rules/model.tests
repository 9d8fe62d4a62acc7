// A slow model of extras, written from the rules' words, and drawn drafts to try it on. It shares
// only the reading of a text with the code.
import ./answers { Answer }
import ./draft { Draft }
import ./helpers { add_option, every_scope, problems_in }
import ./scopes { ChoiceId, Scope }
import ./settling
import ./values { Field }

fn is_signed(answer: Answer) -> Bool {
  answer.field != :barcode and ["+", "-", "−"].any(sign => answer.text.starts_with(sign))
}

// Returns none for a bad answer.
fn amount_of(answer: Answer) -> Int? {
  match answer.field.read(answer.text) {
    :good(value) => value
    :extra(amount) if not answer.scope.is_empty() => amount
    else => none
  }
}

fn names_all(scope: Scope, ids: Scope) -> Bool { ids.all(id => scope.has(id)) }

fn beats(winner: Answer, loser: Answer) -> Bool {
  not is_signed(winner)
    and names_all(winner.scope, loser.scope)
    and winner.scope.size > loser.scope.size
}

// Each good full answer's total, each bad answer, and what the extras add to a bad full answer.
pub data Worked { totals: List<Int>, bad: List<Text>, pending: Int }

// Returns the answers that stand, and the sum of the good extras among them.
fn standing_in(all: [Answer], field: Field, variant: Scope) -> (List<Answer>, Int) {
  applying = all.filter(it => it.field == field and names_all(variant, it.scope))
  standing = applying.filter(it => not applying.any(other => beats(other, it)))
  (standing, standing.filter(is_signed).filter_map(amount_of).sum())
}

pub fn work_out(all: [Answer], field: Field, variant: Scope) -> Worked {
  (standing, extras) = standing_in(all, field, variant)
  bad = standing.filter(it => amount_of(it) is none)
  totals = standing.filter(it => not is_signed(it)).filter_map(amount_of).map(it => it + extras)
  Worked {
    totals: if bad.is_empty() and Set.of(totals).size == 1 { [totals[0]] } else { totals },
    bad: bad.map(it => it.text),
    pending: if bad.all(is_signed) { 0 } else { extras },
  }
}

fn Worked.total(self) -> Int? {
  if @bad.is_empty() and @totals is [total] { total } else { none }
}

fn Worked.value(self) -> Int? {
  total = try @total()
  if total > 0 { total } else { none }
}

// The amounts are small, so that answers often agree, cancel out or come to zero.
const texts: List<Text> = ["2", "3", "3", "5", "+1", "+1", "+2", "-1", "−3", "-2", "free", "+x"]

type Drawn = List<(u8, u8)> where it.size <= 10

fn drawn_draft(drawn: Drawn) -> Draft {
  var draft = Draft {}
  for option in ["A", "B", "C"] { add_option(edit draft, option, ["{option}1", "{option}2"]) }
  var all_scopes = every_scope(draft)

  // Wide answers meet each other most, so they come up twice as often.
  all_scopes += all_scopes.filter(it => it.size <= 1)
  draft.answers.give(:price, [], each("4", ""))
  for (at, text) in drawn {
    draft.answers.give(:price, all_scopes[Int(at) % all_scopes.size], texts[Int(text) % texts.size])
  }

  draft.offers.set(draft.options.variants()[0], false)
  draft
}

fn prices(draft: Draft) -> List<Worked> {
  draft.options.variants().map(variant => work_out(draft.answers.all, :price, variant))
}

test "each variant comes to what the model says" (drawn: Drawn) {
  draft = drawn_draft(drawn)
  for variant in draft.options.variants() {
    worked = work_out(draft.answers.all, :price, variant)
    expect match draft.answers.outcome(:price, variant) {
      :settled(value) => worked.value() == value
      :out_of_range(sum, _) => worked.total() is some(total) and total == sum and total <= 0
      :missing => worked.totals.is_empty() and worked.bad.is_empty()
      :unreadable(bad) => worked.bad == bad.map(it => it.text)
      :competing(rivals) => worked.bad.is_empty() and worked.totals.size == rivals.size > 1
    }
  }
}

// Moves one extra at a time. What can't be added is lost, and so is a bad extra that meets another.
fn keep(all: List<Answer>, id: ChoiceId) -> List<Answer> {
  var kept = List<Answer>()
  moving = all.filter(it => is_signed(it) and it.scope.has(id))
  for answer in all {
    wide = Answer { ..answer, scope: answer.scope.filter(it => it != id) }
    twin = all.first_where(it => {
      it != answer and Set.of(it.scope.filter(other => other != id)) == Set.of(wide.scope)
    })

    if moving.has(answer) {
      if twin is none and not wide.scope.is_empty() { kept.push(wide) }
    } else if twin is some(narrower) and narrower.scope.has(id) and not is_signed(narrower) {
      continue
    } else if not is_signed(answer) {
      added = moving
        .filter(it => names_all(answer.scope + [id], it.scope) and not beats(answer, it))
        .filter_map(amount_of)
        .sum()
      total = amount_of(answer).map(it => it + added) else 0
      kept.push(
        if added != 0 and total > 0 {
          Answer { ..wide, text: Field.price.write(total) }
        } else {
          wide
        }
      )
    } else if twin is some(other)
        and moving.has(other)
        and not wide.scope.is_empty()
        and amount_of(other) is some(amount) {
      sum = (amount_of(answer) else 0) + amount
      if sum != 0 {
        kept.push(Answer { ..wide, text: Field.price.write_extra(sum) })
      }
    } else {
      kept.push(wide)
    }
  }

  kept
}

test "keeping a choice leaves the model's answers, and is refused for just what those would alter" (
  drawn: Drawn,
) {
  before = drawn_draft(drawn)
  for choice in before.options.choices {
    kept = keep(before.answers.all, choice.id)
    altered = before.options.variants().filter(variant => {
      variant.has(choice.id)
        and work_out(kept, :price, variant) != work_out(before.answers.all, :price, variant)
    })

    expect before.obstacles_to(choice.id).map(it => it.variant) == altered
    var draft = copy before
    draft.remove_option(choice.option, choice.id) catch _ {
      expect draft == before and not altered.is_empty()
      continue
    }

    expect altered.is_empty()
    expect draft.answers.all
      == kept.filter(it => draft.options.choices_in(it.scope).size == it.scope.size)
  }
}

test "a settled contest's variants get the chosen price plus their extras, and no other changes" (
  drawn: Drawn,
) {
  before = drawn_draft(drawn)
  for problem in problems_in(before).filter(it => it.cause is :blamed(_)) {
    for contest in settling.contests(before, problem) {
      for reais in [1, 3, 50] {
        var draft = copy before, expected = prices(before), lowest = 1
        for i, variant in before.options.variants() {
          if not contest.variants.has(variant) { continue }
          total = reais * 100 + standing_in(before.answers.all, :price, variant).1
          expected[i] = Worked { totals: [total], bad: [], pending: 0 }
          lowest = min(lowest, total)
        }

        settling.settle(edit draft, :price, contest, "{reais}") catch unfit {
          expect unfit == :out_of_range and lowest <= 0 and draft == before
          continue
        }

        expect prices(draft) == expected
      }
    }
  }
}

test "an extra is offered just when it differs from a good price and changes no settled one" (
  drawn: Drawn,
) {
  before = drawn_draft(drawn)
  base = before.answers.all.first_where(it => it.scope.is_empty()).map(amount_of) else none
  for answer in before.answers.all.filter(it => not is_signed(it)) {
    var expected: Answer? = none
    if answer.scope.size == 1
        and base is some(from)
        and amount_of(answer) is some(to)
        and from != to {
      extra = Answer { ..answer, text: Field.price.write_extra(to - from) }
      var draft = copy before
      draft.answers.all = before.answers.all.map(it => if it == answer { extra } else { it })
      (was, now) = (prices(before), prices(draft))
      if List
          .filled_by(8, i => was[i].value() is none or was[i].value() == now[i].value())
          .all(it => it) {
        expected = extra
      }
    }

    expect settling.as_extra(before, answer) == expected
  }
}
