// Lemmas about which answers stand.
part of answers

// Each full answer that applies either stands, or gives way to one that does.
pub proof fn some_answer_stands(answers: Answers, field: Field, variant: [ChoiceId]) {
  claim every answer in answers.all {
    if answer.applies_to(field, variant) and not answer.is_extra() {
      any other in answers.all {
        answers.stands(other, field, variant)
          and not other.is_extra()
          and covers(answer.scope, other.scope)
      }
    }
  } by {
    prove answers.stands(narrowest(answers.all, answer, variant), field, variant)
  }
}

spec fn narrowest(others: [Answer], start: Answer, variant: [ChoiceId]) -> Answer {
  claim result == start
    or (others.has(result) and result.applies_to(start.field, variant) and not result.is_extra())
  claim covers(start.scope, result.scope)
  claim every other in others {
    not (other.applies_to(start.field, variant) and other.beats(result))
  }

  last = others.last() else return start
  best = narrowest(others[..others.size - 1], start, variant)
  if last.applies_to(start.field, variant) and last.beats(best) { last } else { best }
}

pub proof fn filter_twice(
  answers: [Answer],
  first: fn(Answer) -> Bool,
  second: fn(Answer) -> Bool,
  both: fn(Answer) -> Bool,
) {
  require every it in answers { both(it) == (first(it) and second(it)) }
  claim identical(answers.filter(first).filter(second), answers.filter(both))

  if answers.size > 0 {
    filter_twice(answers[..answers.size - 1], first, second, both)
  }
}
