// Why taking a choice out of the answers leaves the same ones standing.
part of answers

spec fn Answer.is_widened_from(self, was: Answer, id: ChoiceId) -> Bool {
  @field == was.field and @text == was.text and is_without(@scope, was.scope, id)
}

spec fn Answers.is_replaced(self, answer: Answer, id: ChoiceId) -> Bool {
  any other in @all { other.only_adds(id, answer) }
}

spec fn Answers.are_widened_from(self, before: Answers, id: ChoiceId) -> Bool {
  opaque
  (every wide in @all {
    any answer in before.all {
      wide.is_widened_from(answer, id) and not before.is_replaced(answer, id)
    }
  })
    and every answer in before.all {
      before.is_replaced(answer, id) or any wide in @all { wide.is_widened_from(answer, id) }
    }
}

proof fn widening_keeps_readings(
  before: Answers,
  after: Answers,
  id: ChoiceId,
  field: Field,
  was: [ChoiceId],
  now: [ChoiceId],
) {
  require after.are_widened_from(before, id) and was.has(id) and is_without(now, was, id)
  require before.can_widen(id, field, was)
  claim after.say_the_same_of(field, now, before, was)

  // Nothing stands that didn't before.
  prove every wide in after.all {
    every answer in before.all {
      if after.stands(wide, field, now)
          and wide.is_widened_from(answer, id)
          and not before.is_replaced(answer, id) {
        before.stands(answer, field, was)
      }
    }
  } by {
    it_stood_before(before, after, id, was, now, answer, wide)
  }

  prove every wide in after.all {
    if after.stands(wide, field, now) {
      any answer in before.all {
        before.stands(answer, field, was) and wide.is_widened_from(answer, id)
      }
    }
  }

  // Something still stands, and so does each answer that no other is now narrower than.
  prove every answer in before.all {
    if before.stands(answer, field, was) {
      any heir in after.all {
        heir.is_heir_of(answer, id) and after.stands(heir, field, now)
      }
    }
  } by {
    an_heir_stands(before, after, id, was, now, answer)
  }

  prove every answer in before.all {
    every heir in after.all {
      every rival in before.all {
        if before.stands(answer, field, was)
            and heir.is_heir_of(answer, id)
            and after.stands(heir, field, now)
            and heir.is_widened_from(rival, id)
            and not is_narrower_without(rival.scope, answer.scope, id) {
          after.stands_as(answer.text, field, now)
        }
      }
    }
  } by {
    it_still_stands(before, after, id, was, now, answer, heir)
  }

  same_texts_settle_the_same(before, after, field, was, now)
}

proof fn same_texts_settle_the_same(
  before: Answers,
  after: Answers,
  field: Field,
  was: [ChoiceId],
  now: [ChoiceId],
) {
  require every it in after.all {
    if after.stands(it, field, now) { before.stands_as(it.text, field, was) }
  }

  require if any value: Value { before.settle_on(value, field, was) } {
    any it in after.all { after.stands(it, field, now) }
  } else {
    every it in before.all {
      if before.stands(it, field, was) { after.stands_as(it.text, field, now) }
    }
  }

  claim after.say_the_same_of(field, now, before, was)
}

// Whether this is at least as narrow as an answer that's been widened.
spec fn Answer.is_heir_of(self, was: Answer, id: ChoiceId) -> Bool {
  every it in was.scope { it == id or @scope.has(it) }
}

proof fn an_heir_stands(
  before: Answers,
  after: Answers,
  id: ChoiceId,
  was: [ChoiceId],
  now: [ChoiceId],
  answer: Answer,
) {
  require after.are_widened_from(before, id) and is_without(now, was, id)
  require before.all.has(answer) and covers(answer.scope, was)
  claim any heir in after.all {
    heir.is_heir_of(answer, id) and after.stands(heir, answer.field, now)
  }

  scope_is_kept(before, after, id, answer)

  prove any wide in after.all {
    wide.applies_to(answer.field, now) and wide.is_heir_of(answer, id)
  }

  some_answer_stands(after, answer.field, now)
}

proof fn it_still_stands(
  before: Answers,
  after: Answers,
  id: ChoiceId,
  was: [ChoiceId],
  now: [ChoiceId],
  answer: Answer,
  heir: Answer,
) {
  require after.are_widened_from(before, id) and was.has(id)
  require before.all.has(answer) and before.stands(answer, answer.field, was)
  require after.stands(heir, answer.field, now) and is_without(heir.scope, answer.scope, id)
  claim after.stands_as(answer.text, answer.field, now)

  prove not before.is_replaced(answer, id)

  if after.all.first_where(it => it.is_widened_from(answer, id)) is some(wide) {
    prove after.stands(wide, answer.field, now)
  }
}

proof fn scope_is_kept(before: Answers, after: Answers, id: ChoiceId, answer: Answer) {
  require after.are_widened_from(before, id) and before.all.has(answer)
  claim any wide in after.all {
    wide.field == answer.field and is_without(wide.scope, answer.scope, id)
  }

  if before.all.first_where(other => other.only_adds(id, answer)) is some(narrower) {
    prove not before.is_replaced(narrower, id)
  }
}

proof fn it_stood_before(
  before: Answers,
  after: Answers,
  id: ChoiceId,
  was: [ChoiceId],
  now: [ChoiceId],
  answer: Answer,
  wide: Answer,
) {
  require after.are_widened_from(before, id) and was.has(id) and is_without(now, was, id)
  require wide.is_widened_from(answer, id) and not before.is_replaced(answer, id)
  require after.stands(wide, answer.field, now)
  claim before.stands(answer, answer.field, was)

  prove every other in before.all {
    if other.applies_to(answer.field, was) { not is_narrower(other.scope, answer.scope) }
  } by {
    scope_is_kept(before, after, id, other)
    prove not other.only_adds(id, answer)
    prove every rival in after.all {
      if rival.field == other.field and is_without(rival.scope, other.scope, id) {
        not is_narrower_without(other.scope, answer.scope, id)
      }
    } by {
      prove covers(rival.scope, now)
      prove not is_narrower(rival.scope, wide.scope)
    }
  }
}

proof fn settled_can_widen(
  answers: Answers,
  id: ChoiceId,
  field: Field,
  variant: [ChoiceId],
  value: Value,
) {
  require answers.settle_on(value, field, variant)
  claim answers.can_widen(id, field, variant)
}
