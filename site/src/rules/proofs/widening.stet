// Why a removal that isn't refused leaves each variant as it was.
part of answers

pub proof fn widening_keeps_states(
  before: Answers,
  after: Answers,
  id: ChoiceId,
  was: [ChoiceId],
  now: [ChoiceId],
) {
  require before.widened(id) returns _ and identical(after, before.widened(id))
  require is_without(now, was, id) and every field: Field { before.can_widen(id, field, was) }
  claim after.say_the_same(now, before, was)

  prove every field: Field {
    identical(after.standing(field, now), after.standing(field, was))
  } by {
    filter_same(after.all, it => it.applies_to(field, now), it => it.applies_to(field, was))
  }

  prove every field: Field {
    state_of(after.standing(field, was)) == state_of(before.standing(field, was))
  } by {
    prove before.can_widen(id, field, was)
  }
}

// What a seller would mind: a variant that says the same has the same settled value.
pub proof fn sameness_keeps_values(
  after: Answers,
  before: Answers,
  field: Field,
  now: [ChoiceId],
  was: [ChoiceId],
) {
  require after.say_the_same(now, before, was)
  require state_of(before.standing(field, was)) is some(:total(_))
  claim after.outcome(field, now).value() == before.outcome(field, was).value()
    and after.outcome(field, now).total() == before.outcome(field, was).total()

  prove state_of(after.standing(field, now)) == state_of(before.standing(field, was))
}

spec fn Answer.is_widened_from(self, was: Answer, id: ChoiceId) -> Bool {
  @field == was.field and @text == was.text and is_without(@scope, was.scope, id)
}

spec fn Answers.is_replaced(self, answer: Answer, id: ChoiceId) -> Bool {
  any other in @all { other.only_adds(id, answer) }
}

spec fn Answers.are_widened_from(self, before: Answers, id: ChoiceId) -> Bool {
  opaque
  (every wide in @all {
    any answer in before.all {
      wide.is_widened_from(answer, id) and not before.is_replaced(answer, id)
    }
  })
    and every answer in before.all {
      before.is_replaced(answer, id) or any wide in @all { wide.is_widened_from(answer, id) }
    }
}
