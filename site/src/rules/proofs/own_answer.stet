// Why a variant's own answer is its value. The page calls none of this.
part of answers

// A full answer that's given for one variant is its value, whatever was answered before, and
// whatever is answered afterward for anything else. This is a lemma, but a `proof fn` can't give
// answers, so it's an ordinary function that claims to return true.
fn own_value_stays(take before: Answers, own: Answer, afterward: [Answer]) -> Bool {
  claim result

  :good(value) = own.reading() else return true
  var answers = before
  answers.give(own.field, own.scope, own.text)
  for later in afterward {
    // No later answer takes this one's place.
    invariant answers.has_only(own)

    if not own.is_for(later.field, later.scope) {
      answers.give(later.field, later.scope, later.text)
    }
  }

  proof own_answer_stands_alone(answers, own)
  proof sum_bounds(answers.standing(own.field, own.scope), it => it.adds() else 0, 0, 0)
  prove answers.added_to(own.field, own.scope) == 0
  prove answers.settle_on(value, own.field, own.scope)
  answers.outcome(own.field, own.scope) == :settled(value)
}

// Whether this is the only answer for its field and scope.
spec fn Answers.has_only(self, own: Answer) -> Bool {
  @all.has(own) and every answer in @all {
    if answer.is_for(own.field, own.scope) { answer.text == own.text }
  }
}

proof fn own_answer_stands_alone(answers: Answers, own: Answer) {
  require answers.has_only(own) and not own.is_extra()
  claim answers.stands(own, own.field, own.scope)
  claim every answer in answers.all {
    if answers.stands(answer, own.field, own.scope) { answer.text == own.text }
  }
}
