// With no extras, a removal is refused just when it would decide an open question for the seller.
part of merging

spec fn has_no_extras(given: Answers) -> Bool {
  every answer in given.all { not answer.is_extra() }
}

// Whether `inner` would be narrower than `outer` if neither had the choice `ignored`.
spec fn is_narrower_without(inner: [ChoiceId], outer: [ChoiceId], ignored: ChoiceId) -> Bool {
  outer.all(id => id == ignored or inner.has(id))
    and inner.any(id => id != ignored and not outer.has(id))
}

// Whether one of the answers that stand would beat `answer`, once a choice is taken out of both.
spec fn would_lose(answer: Answer, standing: [Answer], id: ChoiceId) -> Bool {
  any other in standing { is_narrower_without(other.scope, answer.scope, id) }
}

pub proof fn only_a_loser_stops_a_removal(
  before: Answers,
  after: Answers,
  id: ChoiceId,
  field: Field,
  variant: [ChoiceId],
  was: List<Answer>,
  now: List<Answer>,
) {
  require has_no_extras(before) and variant.has(id)
  require merge(before, id) returns _ and identical(after, merge(before, id).answers)
  require identical(was, before.standing(field, variant))
    and identical(now, after.standing(field, variant))

  // This only leaves out the calls that don't return.
  require was.is_empty() or (state_of(was) is not none and state_of(now) is not none)

  // The same texts stand, but for the losers.
  claim identical(now, was.filter(it => not would_lose(it, was, id)).map(it => it.without(id)))
  claim survives_merge(before, id, field, variant)
    == (state_of(was) is some(:total(_)) or every it in was { not would_lose(it, was, id) })

  losers_go(before, after, id, field, variant)
  if was.is_empty() { return }
  prove every it in was { not it.is_extra() }
  if every it in was { not would_lose(it, was, id) } {
    filter_all(was, it => not would_lose(it, was, id))
    scopes_are_ignored(was, now)
  } else {
    prove every it in now {
      any other in was { other.field == it.field and other.text == it.text }
    }

    fewer_answers_differ(was, now)
  }
}

proof fn plain_state(standing: [Answer]) {
  require (every it in standing { not it.is_extra() }) and state_of(standing) is not none
  claim standing.size > 0
  claim every total: Sum {
    (state_of(standing) == some(State.total(total)))
      == every it in standing { it.reading() is :good(value) and value == total }
  }

  claim if state_of(standing) is some(:open(candidates)) {
    candidates.size == standing.size
      and every i, it in standing { candidates[i] == candidate_of(it, 0) }
  }

  sum_bounds(standing, it => it.adds() else 0, 0, 0)
  filter_all(standing, it => it.reading() is not :extra(_))
}

proof fn scopes_are_ignored(was: [Answer], now: [Answer]) {
  require (every it in was { not it.is_extra() }) and state_of(was) is not none
  require (every it in now { not it.is_extra() }) and state_of(now) is not none
  require now.size == was.size
    and every i, it in was { now[i].field == it.field and now[i].text == it.text }
  claim state_of(now) == state_of(was)

  plain_state(was)
  plain_state(now)
  prove every i, it in was { now[i].reading() == it.reading() }
  prove every i, it in was { candidate_of(now[i], 0) == candidate_of(it, 0) }
  prove every total: Sum {
    if state_of(was) == some(State.total(total)) { state_of(now) == some(State.total(total)) }
  } by {
    prove every it in now { it.reading() is :good(value) and value == total }
  }

  prove every total: Sum {
    if state_of(now) == some(State.total(total)) { state_of(was) == some(State.total(total)) }
  } by {
    prove every it in was { it.reading() is :good(value) and value == total }
  }

  prove if state_of(was) is some(:open(a)) and state_of(now) is some(:open(b)) { a == b }
}

proof fn fewer_answers_differ(was: [Answer], now: [Answer]) {
  require (every it in was { not it.is_extra() }) and state_of(was) is not none
  require (every it in now { not it.is_extra() }) and state_of(now) is not none
  require now.size < was.size and every it in now {
    any other in was { other.field == it.field and other.text == it.text }
  }

  claim (state_of(now) == state_of(was)) == (state_of(was) is some(:total(_)))

  plain_state(was)
  plain_state(now)
  prove every it in now {
    any other in was { other.reading() == it.reading() }
  }

  prove every total: Sum {
    if state_of(was) == some(State.total(total)) { state_of(now) == some(State.total(total)) }
  } by {
    prove every it in now { it.reading() is :good(value) and value == total }
  }

  prove if state_of(was) is some(:open(a)) and state_of(now) is some(:open(b)) { a.size != b.size }
}

proof fn losers_go(
  before: Answers,
  after: Answers,
  id: ChoiceId,
  field: Field,
  variant: [ChoiceId],
) {
  require has_no_extras(before) and variant.has(id)
  require merge(before, id) returns _ and identical(after, merge(before, id).answers)
  claim identical(
    after.standing(field, variant),
    before.standing(field, variant)
      .filter(it => not would_lose(it, before.standing(field, variant), id))
      .map(it => it.without(id)),
  )

  was = before.standing(field, variant)
  kept = before.all.filter(it => not is_replaced(before, it, id))
  prove identical(after.all, kept.map(it => it.without(id)))
  prove every it in before.all {
    (not is_replaced(before, it, id) and after.stands(it.without(id), field, variant))
      == (before.stands(it, field, variant) and not would_lose(it, was, id))
  } by {
    it_stands_unless_it_loses(before, after, id, field, variant, it, it.without(id))
  }

  filter_of_widened(
    kept,
    id,
    it => after.stands(it, field, variant),
    it => after.stands(it.without(id), field, variant),
  )
  filter_twice(
    before.all,
    it => not is_replaced(before, it, id),
    it => after.stands(it.without(id), field, variant),
    it => before.stands(it, field, variant) and not would_lose(it, was, id),
  )
  filter_twice(
    before.all,
    it => before.stands(it, field, variant),
    it => not would_lose(it, was, id),
    it => before.stands(it, field, variant) and not would_lose(it, was, id),
  )
}

proof fn filter_of_widened(
  answers: [Answer],
  id: ChoiceId,
  wide: fn(Answer) -> Bool,
  narrow: fn(Answer) -> Bool,
) {
  require every it in answers { narrow(it) == wide(it.without(id)) }
  claim identical(
    answers.map(it => it.without(id)).filter(wide),
    answers.filter(narrow).map(it => it.without(id)),
  )

  if answers.size > 0 {
    filter_of_widened(answers[..answers.size - 1], id, wide, narrow)
  }
}

proof fn it_stands_unless_it_loses(
  before: Answers,
  after: Answers,
  id: ChoiceId,
  field: Field,
  variant: [ChoiceId],
  answer: Answer,
  wide: Answer,
) {
  require has_no_extras(before) and has_no_extras(after) and are_widened_from(after, before, id)
  require variant.has(id) and before.all.has(answer) and is_widened_from(wide, answer, id)
  claim (not is_replaced(before, answer, id) and after.stands(wide, field, variant))
    == (before.stands(answer, field, variant)
      and not would_lose(answer, before.standing(field, variant), id))

  spec is_outdone = any other in before.all {
    other.applies_to(field, variant) and is_narrower_without(other.scope, answer.scope, id)
  }

  prove wide.applies_to(field, variant) == answer.applies_to(field, variant)
  prove would_lose(answer, before.standing(field, variant), id) == is_outdone by {
    some_answer_stands(before, field, variant)
  }

  prove every other in before.all {
    if other.applies_to(field, variant) and is_narrower_without(other.scope, answer.scope, id) {
      not after.stands(wide, field, variant)
    }
  } by {
    scope_is_kept(before, after, id, other)
    prove every rival in after.all {
      if rival.field == other.field and is_without(rival.scope, other.scope, id) {
        rival.applies_to(field, variant) and is_narrower(rival.scope, wide.scope)
      }
    } by {
      widening_keeps_order(other.scope, rival.scope, answer.scope, wide.scope, variant, id)
    }
  }

  prove every rival in after.all {
    if rival.applies_to(field, variant) and is_narrower(rival.scope, wide.scope) { is_outdone }
  } by {
    prove every other in before.all {
      if is_widened_from(rival, other, id) {
        other.applies_to(field, variant) and is_narrower_without(other.scope, answer.scope, id)
      }
    } by {
      widening_keeps_order(other.scope, rival.scope, answer.scope, wide.scope, variant, id)
    }
  }
}

proof fn scope_is_kept(before: Answers, after: Answers, id: ChoiceId, answer: Answer) {
  require are_widened_from(after, before, id) and before.all.has(answer)
  claim any wide in after.all {
    wide.field == answer.field and is_without(wide.scope, answer.scope, id)
  }

  if before.all.first_where(other => only_adds(other, id, answer)) is some(narrower) {
    prove not is_replaced(before, narrower, id)
  }
}

proof fn widening_keeps_order(
  a: Scope,
  wide_a: Scope,
  b: Scope,
  wide_b: Scope,
  variant: [ChoiceId],
  id: ChoiceId,
) {
  require is_without(wide_a, a, id) and is_without(wide_b, b, id) and variant.has(id)
  claim covers(wide_a, variant) == covers(a, variant)
  claim is_narrower(wide_a, wide_b) == is_narrower_without(a, b, id)
}
