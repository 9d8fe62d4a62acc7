// Why a removal that isn't refused leaves each variant as it was.
part of merging

pub proof fn merging_keeps_states(
  before: Answers,
  after: Answers,
  id: ChoiceId,
  was: [ChoiceId],
  now: [ChoiceId],
) {
  require merge(before, id) returns _ and identical(after, merge(before, id).answers)
  require is_without(now, was, id) and every field: Field { survives_merge(before, id, field, was) }
  claim after.say_the_same(now, before, was)

  prove every field: Field {
    identical(after.standing(field, now), after.standing(field, was))
  } by {
    filter_same(after.all, it => it.applies_to(field, now), it => it.applies_to(field, was))
  }

  prove every field: Field {
    state_of(after.standing(field, was)) == state_of(before.standing(field, was))
  } by {
    prove survives_merge(before, id, field, was)
  }
}

// To widen an answer is to take a choice out of its scope, and change nothing else.
spec fn is_widened_from(wide: Answer, was: Answer, id: ChoiceId) -> Bool {
  wide.field == was.field and wide.text == was.text and is_without(wide.scope, was.scope, id)
}

spec fn is_replaced(before: Answers, answer: Answer, id: ChoiceId) -> Bool {
  any other in before.all { only_adds(other, id, answer) }
}

spec fn are_widened_from(after: Answers, before: Answers, id: ChoiceId) -> Bool {
  opaque
  (every wide in after.all {
    any answer in before.all {
      is_widened_from(wide, answer, id) and not is_replaced(before, answer, id)
    }
  })
    and every answer in before.all {
      is_replaced(before, answer, id) or any wide in after.all { is_widened_from(wide, answer, id) }
    }
}
