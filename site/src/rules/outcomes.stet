// What the answers that stand for a variant come to: a value, or the reason that there's none.
part of answers

pub type SomeAnswers = List<Answer> where it.size > 0

pub type Outcome =
  | settled(Value)
  | missing
  | unreadable(SomeAnswers)
  | competing(SomeAnswers)
  | out_of_range(sum: Sum, full: SomeAnswers)

pub fn Outcome.value(self) -> Value? {
  if self is :settled(value) { value } else { none }
}

// What the full value and the extras add up to, even if that can't be a value.
pub fn Outcome.total(self) -> Sum? {
  match self {
    :settled(value) => Sum(value)
    :out_of_range(sum, _) => sum
    :missing | :unreadable(_) | :competing(_) => none
  }
}

// Each extra that stands, counted once.
pub spec fn Answers.added_to(self, field: Field, variant: [ChoiceId]) -> Int {
  opaque
  @all.filter(answer => @stands(answer, field, variant)).sum(answer => answer.adds() else 0)
}

// Whether a full answer stands, all that stands is readable, and each of the full answers comes to
// `total` with the extras.
pub spec fn Answers.settle_on(self, total: Int, field: Field, variant: [ChoiceId]) -> Bool {
  (any answer in @all { @stands(answer, field, variant) and not answer.is_extra() })
    and every answer in @all {
      if @stands(answer, field, variant) { answer.agrees_with(total - @added_to(field, variant)) }
    }
}

// A good extra agrees with any full value.
pub spec fn Answer.agrees_with(self, full: Int) -> Bool {
  @reading() is :extra(_) or (@reading() is :good(value) and value == full)
}

// Two full answers can both stand, such as one for a size and one for a color. Neither outranks the
// other, so the variant is settled only if they agree. The extras are added to that.
pub fn Answers.outcome(self, field: Field, variant: [ChoiceId]) -> Outcome {
  claim every value: Value {
    (result == :settled(value)) == @settle_on(value, field, variant)
  }

  // Apart from its extras, a variant never gets a value that nobody gave, or one that was given for
  // other variants.
  claim if result is :settled(value) {
    any answer in @all {
      answer.field == field
        and field.read(answer.text) is :good(full)
        and value == full + @added_to(field, variant)
        and every id in answer.scope { variant.has(id) }
    }
  }

  // A total is reported just when it can't be a value.
  claim every sum: Sum {
    (result is :out_of_range(total, _) and total == sum)
      == (@settle_on(sum, field, variant) and not (0 < sum <= Int.max_value()))
  }

  // An answer that can't be read is never passed over in favor of one that can.
  claim every answer in @all {
    (result is :unreadable(bad) and bad.has(answer))
      == (@stands(answer, field, variant) and answer.reading() is :bad(_))
  }

  // A value is missing only if it has nothing but good extras.
  claim (result is :missing) == every answer in @all {
    if answer.applies_to(field, variant) { answer.reading() is :extra(_) }
  }

  // A contest leaves out no full answer that stands, and has no extra. The same goes for a total
  // that's out of range.
  claim if result is :competing(full) | :out_of_range(_, full) {
    every answer: Answer {
      full.has(answer)
        == (@all.has(answer) and @stands(answer, field, variant) and not answer.is_extra())
    }
  }

  proof some_answer_stands(self, field, variant)
  standing = @standing(field, variant)
  prove @added_to(field, variant) == standing.sum(answer => answer.adds() else 0)
  outcome = outcome_of(standing)
  prove every total: Sum {
    (outcome.total() == total) == @settle_on(total, field, variant)
  }

  outcome
}

fn outcome_of(standing: [Answer]) -> Outcome {
  spec added = standing.sum(answer => answer.adds() else 0)
  claim every total: Sum {
    (result.total() == total)
      == ((any answer in standing { not answer.is_extra() })
        and every answer in standing { answer.agrees_with(total - added) })
  }

  claim if result is :out_of_range(sum, _) { not (0 < sum <= Int.max_value()) }
  claim (result is :missing) == every answer in standing { answer.reading() is :extra(_) }
  claim every answer: Answer {
    (result is :unreadable(bad) and bad.has(answer))
      == (standing.has(answer) and answer.reading() is :bad(_))
  }

  claim if result is :competing(listed) | :out_of_range(_, listed) {
    every answer: Answer {
      listed.has(answer) == (standing.has(answer) and not answer.is_extra())
    }
  }

  unreadable = standing.filter(answer => answer.reading() is :bad(_))
  if not unreadable.is_empty() { return :unreadable(unreadable) }
  full = standing.filter(answer => not answer.is_extra())
  first = full.first() else return :missing
  if first.reading() is :good(agreed) and full.all(it => it.reading() == :good(agreed)) {
    total = agreed + sum_of_extras(standing)
    return :settled(Value.of(total) else return :out_of_range(total, full))
  }

  :competing(full)
}

// A full answer is known by the total that it would give, since extras may get added into its text.
pub type Candidate = rival(total: Sum) | bad_answer(text: Text, extras: Sum) | bad_extra(text: Text)

// All that a change to the options has to leave as it is.
pub type State = total(Sum) | open(List<Candidate>)

// Returns none if the value is missing.
pub fn state_of(standing: [Answer]) -> State? {
  outcome = outcome_of(standing)
  if outcome is :missing { return none }
  if outcome.total() is some(total) { return :total(total) }
  extras = sum_of_extras(standing)
  :open(standing.filter(it => it.reading() is not :extra(_)).map(it => candidate_of(it, extras)))
}

pub fn candidate_of(answer: Answer, extras: Sum) -> Candidate {
  if answer.reading() is :good(full) { return :rival(full + extras) }
  if answer.is_extra() { :bad_extra(answer.text) } else { :bad_answer(answer.text, extras) }
}

// Whether `now` has the totals that `was` had, and the same open questions.
pub spec fn Answers.say_the_same(self, now: [ChoiceId], before: Answers, was: [ChoiceId]) -> Bool {
  opaque
  every field: Field {
    state_of(@standing(field, now)) == state_of(before.standing(field, was))
  }
}

// What a seller would mind: a variant that says the same has the same settled value.
pub proof fn sameness_keeps_values(
  after: Answers,
  before: Answers,
  field: Field,
  now: [ChoiceId],
  was: [ChoiceId],
) {
  require after.say_the_same(now, before, was)
  require state_of(before.standing(field, was)) is some(:total(_))
  claim after.outcome(field, now).value() == before.outcome(field, was).value()
    and after.outcome(field, now).total() == before.outcome(field, was).total()

  prove state_of(after.standing(field, now)) == state_of(before.standing(field, was))
}

// Reordering the options reorders each variant's choices, and that can't change its values.
pub proof fn order_is_ignored(answers: Answers, field: Field, a: [ChoiceId], b: [ChoiceId]) {
  require is_same(a, b)
  claim answers.outcome(field, a) == answers.outcome(field, b)

  filter_same(answers.all, it => it.applies_to(field, a), it => it.applies_to(field, b))
  prove identical(answers.standing(field, a), answers.standing(field, b))
}
