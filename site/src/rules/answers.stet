// What a seller has said about groups of variants, and which of those answers stand for each one.
import unicode
import ./scopes { ChoiceId, Scope, covers, is_narrower, is_same, is_twin }
import ./values { Field, Reading, Sum, Value }

part outcomes
part proofs/answers
part proofs/duplicating
part proofs/own_answer

// The text is kept even if it can't be read, so that the seller can see their mistake and mend it.
pub data Answer { field: Field, scope: Scope, text: Text }

// An answer that isn't an extra is a full answer.
pub fn Answer.is_extra(self) -> Bool { @field.is_extra(@text) }

pub fn Answer.reading(self) -> Reading {
  claim if @is_extra() { result is not :good(_) } else { result is not :extra(_) }
  claim result is :bad(_) or result == @field.read(@text)

  if @scope.is_empty() and @is_extra() { :bad(:nothing_to_add_to) } else { @field.read(@text) }
}

// An extra for everything is left as it was typed, like any other bad answer.
pub fn Answer.tidy_text(self) -> Text {
  if @reading() is :bad(_) { unicode.trim(@text) } else { @field.tidy(@text) }
}

// Returns none unless its text is a readable extra.
pub fn Answer.adds(self) -> Int? {
  if @field.read(@text) is :extra(amount) { amount } else { none }
}

pub fn sum_of_extras(answers: [Answer]) -> Sum {
  claim result == answers.sum(answer => answer.adds() else 0)
  claim answers.size * Int.min_value() <= result <= answers.size * Int.max_value()

  answers.sum(answer => Sum(answer.adds() else 0))
}

// Returns a full answer with extras added in, or none if it's bad or its sum can't be a value.
pub fn Answer.including(self, extras: [Answer]) -> Answer? {
  added = sum_of_extras(extras)
  if added == 0 { return self }
  total = try Value.of(try @reading().value() + added)
  Answer { ..self, text: @field.write(total) }
}

pub fn Answer.beats(self, other: Answer) -> Bool {
  is_narrower(@scope, other.scope) and not @is_extra()
}

pub fn Answer.without(self, id: ChoiceId) -> Answer {
  Answer { ..self, scope: scopes.without(@scope, id) }
}

fn Answer.swapped(self, from: ChoiceId, to: ChoiceId) -> Answer {
  Answer { ..self, scope: scopes.swapped(@scope, from, to) }
}

pub fn Answer.applies_to(self, field: Field, variant: [ChoiceId]) -> Bool {
  @field == field and covers(@scope, variant)
}

pub fn Answer.is_for(self, field: Field, scope: [ChoiceId]) -> Bool {
  @field == field and is_same(@scope, scope)
}

// Oldest first.
pub data Answers { all: List<Answer> = [] }

pub fn Answers.given_for(self, field: Field, scope: [ChoiceId]) -> read Answer? {
  @all.first_where(answer => answer.is_for(field, scope))
}

// Replaces the answer for one scope. Blank text takes it away.
pub fn Answers.give(edit self, field: Field, scope: Scope, text: Str) {
  claim every was in old @all { was.is_for(field, scope) or @all.has(was) }
  claim text.is_empty() or @all.has(Answer { field, scope, text })
  claim every now in @all {
    if now.is_for(field, scope) { now.text == text } else { (old @all).has(now) }
  }

  // The very same answers stand for a variant that lacks one of the scope's choices.
  claim every variant: Scope {
    every other: Field {
      if not covers(scope, variant) {
        identical(@standing(other, variant), (old self).standing(other, variant))
      }
    }
  } by {
    filter_twice(
      old @all,
      it => not it.is_for(field, scope),
      it => it.applies_to(other, variant),
      it => it.applies_to(other, variant),
    )
  }

  @all.retain(answer => not answer.is_for(field, scope))
  if not text.is_empty() { @all.push(Answer { field, scope, text }) }
}

// Drops the answers that name a choice.
pub fn Answers.forget(edit self, id: ChoiceId) {
  claim every answer: Answer {
    @all.has(answer) == ((old @all).has(answer) and not answer.scope.has(id))
  }

  // The very same answers stand for the other variants.
  claim every variant: Scope {
    every field: Field {
      if not variant.has(id) {
        identical(@standing(field, variant), (old self).standing(field, variant))
      }
    }
  } by {
    filter_twice(
      old @all,
      it => not it.scope.has(id),
      it => it.applies_to(field, variant),
      it => it.applies_to(field, variant),
    )
  }

  claim every variant: Scope {
    if not variant.has(id) { @say_the_same(variant, old self, variant) }
  }

  @all.retain(answer => not answer.scope.has(id))
}

// Says of a new choice what's said of the original, but for barcodes, which have to differ. Each
// copy goes just after its original, so a new variant's answers are in the same order as its
// twin's.
pub fn Answers.duplicate(edit self, original: ChoiceId, added: ChoiceId) {
  proved require every answer in @all { not answer.scope.has(added) }

  claim every variant: Scope {
    if not variant.has(added) { @say_the_same(variant, old self, variant) }
  } by {
    prove every field: Field {
      identical(@standing(field, variant), (old self).standing(field, variant))
    } by {
      copies_miss_others(old @all, original, added, field, variant)
    }
  }

  claim every was: Scope {
    every now: Scope {
      every field: Field {
        if field != :barcode and is_twin(now, was, original, added) {
          state_of(@standing(field, now)) == state_of((old self).standing(field, was))
        }
      }
    }
  } by {
    copies_stand(old self, self, original, added, field, now, was)
    swapping_keeps_state((old self).standing(field, was), @standing(field, now), original, added)
  }

  // Nothing is new but prices and weights that name the new choice.
  claim every answer in @all {
    (old @all).has(answer) or (answer.field != :barcode and answer.scope.has(added))
  }

  @all = @all.flat_map(answer => answer.with_copy(original, added))
}

fn Answer.with_copy(self, original: ChoiceId, added: ChoiceId) -> List<Answer> {
  if @field == :barcode or not @scope.has(original) { return [self] }
  [self, @swapped(original, added)]
}

pub fn Answers.applying_to(self, field: Field, variant: [ChoiceId]) -> List<Answer> {
  @all.filter(answer => answer.applies_to(field, variant))
}

// An answer stands for a variant unless a full answer names all of its choices and more.
pub spec fn Answers.stands(self, answer: Answer, field: Field, variant: [ChoiceId]) -> Bool {
  answer.applies_to(field, variant) and every other in @all {
    other.is_extra()
      or not (other.applies_to(field, variant) and is_narrower(other.scope, answer.scope))
  }
}

pub fn Answers.standing(self, field: Field, variant: [ChoiceId]) -> List<Answer> {
  claim every answer in result { @all.has(answer) and @stands(answer, field, variant) }
  claim every answer in @all {
    if @stands(answer, field, variant) { result.has(answer) }
  }

  claim identical(result, @all.filter(answer => @stands(answer, field, variant)))

  applying = @applying_to(field, variant)
  proof filter_twice(
    @all,
    it => it.applies_to(field, variant),
    it => not applying.any(other => other.beats(it)),
    it => @stands(it, field, variant),
  )
  applying.filter(answer => not applying.any(other => other.beats(answer)))
}
