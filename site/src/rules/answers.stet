// What a seller has said about a group of variants, and what that comes to for each of them.
import ./scopes { ChoiceId, Scope, covers, is_narrower, is_narrower_without, is_same }
import ./values { Field, Reading, Value }

part proofs/answers

// The text is kept even if it can't be read, so that the seller can see their mistake and mend it.
pub data Answer { field: Field, scope: Scope, text: Text }

pub type Culprits = List<Answer> where it.size > 0
pub type Outcome = settled(Value) | missing | unreadable(Culprits) | competing(Culprits)

pub fn Outcome.value(self) -> Value? {
  if self is :settled(value) { value } else { none }
}

pub fn Answer.reading(self) -> Reading { @field.read(@text) }

pub fn Answer.applies_to(self, field: Field, variant: [ChoiceId]) -> Bool {
  @field == field and covers(@scope, variant)
}

pub fn Answer.is_for(self, field: Field, scope: [ChoiceId]) -> Bool {
  @field == field and is_same(@scope, scope)
}

// Oldest first.
pub data Answers { all: List<Answer> = [] }

pub fn Answers.given_for(self, field: Field, scope: [ChoiceId]) -> read Answer? {
  @all.first_where(answer => answer.is_for(field, scope))
}

// Replaces the answer for one scope. Blank text takes it away.
pub fn Answers.give(edit self, field: Field, scope: Scope, text: Str) {
  claim every was in old @all { was.is_for(field, scope) or @all.has(was) }
  claim text.is_empty() or @all.has(Answer { field, scope, text })
  claim every now in @all {
    if now.is_for(field, scope) { now.text == text } else { (old @all).has(now) }
  }

  @all.retain(answer => not answer.is_for(field, scope))
  if not text.is_empty() { @all.push(Answer { field, scope, text }) }
}

// Drops the answers that name a choice.
pub fn Answers.forget(edit self, id: ChoiceId) { @all.retain(answer => not answer.scope.has(id)) }

// Takes out a choice that every variant had. Where that would leave two answers for one scope, the
// one that named the choice is kept, since it was the narrower.
pub fn Answers.widen(edit self, id: ChoiceId) {
  naming = @all.filter(answer => answer.scope.has(id))
  for narrower in naming {
    wider = narrower.scope.filter(other => other != id)
    @all.retain(answer => not answer.is_for(narrower.field, wider))
  }

  for edit answer in @all { answer.scope.retain(other => other != id) }
}

pub fn Answers.applying_to(self, field: Field, variant: [ChoiceId]) -> List<Answer> {
  @all.filter(answer => answer.applies_to(field, variant))
}

// An answer stands for a variant unless another one names all of its choices and more.
pub spec fn Answers.stands(self, answer: Answer, field: Field, variant: [ChoiceId]) -> Bool {
  answer.applies_to(field, variant) and every other in @all {
    not (other.applies_to(field, variant) and is_narrower(other.scope, answer.scope))
  }
}

pub fn Answers.standing(self, field: Field, variant: [ChoiceId]) -> List<Answer> {
  claim every answer in result { @all.has(answer) and @stands(answer, field, variant) }
  claim every answer in @all {
    if @stands(answer, field, variant) { result.has(answer) }
  }

  applying = @applying_to(field, variant)
  applying.filter(answer => not applying.any(other => is_narrower(other.scope, answer.scope)))
}

// Two answers can both stand, such as one for a size and one for a color. Neither outranks the
// other, so the variant is settled only if they agree.
pub fn Answers.outcome(self, field: Field, variant: [ChoiceId]) -> Outcome {
  claim every value: Value {
    (result == :settled(value))
      == ((any answer in @all { @stands(answer, field, variant) }) and every answer in @all {
        if @stands(answer, field, variant) { answer.reading() == :good(value) }
      })
  }

  // A variant never gets a value that nobody gave, or one that was given for other variants.
  claim if result is :settled(value) {
    any answer in @all {
      answer.field == field
        and field.read(answer.text) == :good(value)
        and every id in answer.scope { variant.has(id) }
    }
  }

  // An answer that can't be read is never passed over in favor of one that can.
  claim every answer in @all {
    (result is :unreadable(bad) and bad.has(answer))
      == (@stands(answer, field, variant) and answer.reading() is :bad(_))
  }

  // A value is missing only if nothing was said about it, and a contest leaves out no rival.
  claim (result is :missing) == every answer in @all { not answer.applies_to(field, variant) }
  claim if result is :competing(rivals) {
    every answer: Answer {
      rivals.has(answer) == (@all.has(answer) and @stands(answer, field, variant))
    }
  }

  proof some_answer_stands(self, field, variant)
  standing = @standing(field, variant)
  first = standing.first() else return :missing
  unreadable = standing.filter(answer => answer.reading() is :bad(_))
  if not unreadable.is_empty() { return :unreadable(unreadable) }
  if first.reading() is :good(agreed) and standing.all(it => it.reading() == :good(agreed)) {
    return :settled(agreed)
  }

  :competing(standing)
}

// Whether widening would take a decision from the seller. An answer for Copper competes with one
// for 40 cm, but once it's widened to everything, it just loses.
pub fn Answers.is_decided_by_widening(
  self,
  id: ChoiceId,
  field: Field,
  variant: [ChoiceId],
) -> Bool {
  standing = @standing(field, variant)
  standing.any(loser => standing.any(winner => is_narrower_without(winner.scope, loser.scope, id)))
    and @outcome(field, variant) is not :settled(_)
}

// Reordering the options reorders each variant's choices, and that can't change its values.
pub proof fn order_is_ignored(answers: Answers, field: Field, a: [ChoiceId], b: [ChoiceId]) {
  require is_same(a, b)
  claim answers.outcome(field, a) == answers.outcome(field, b)

  prove every it in answers.all { it.applies_to(field, a) == it.applies_to(field, b) }

  filter_same(answers.all, it => it.applies_to(field, a), it => it.applies_to(field, b))
  prove identical(answers.applying_to(field, a), answers.applying_to(field, b))
  prove identical(answers.standing(field, a), answers.standing(field, b))
}

// A value that's given for one variant is its value, whatever was answered before, and whatever is
// answered afterward for anything else.
pub fn own_value_stays(take before: Answers, own: Answer, afterward: [Answer]) -> Bool {
  claim result

  :good(value) = own.reading() else return true
  var answers = before
  answers.give(own.field, own.scope, own.text)
  for later in afterward {
    invariant answers.has_only(own)

    if not own.is_for(later.field, later.scope) {
      answers.give(later.field, later.scope, later.text)
    }
  }

  proof own_answer_stands_alone(answers, own)
  answers.outcome(own.field, own.scope) == :settled(value)
}
