// What becomes of the answers when a removal keeps a choice. That choice is taken out of every
// variant, so the answers that name it have to be merged with those that don't.
import ./answers {
  Answer, Answers, State, candidate_of, filter_twice, some_answer_stands, state_of,
}
import ./scopes { ChoiceId, Scope, covers, is_narrower, is_without }
import ./values { Field, Sum }

part proofs/merging
part proofs/no_extras

// What the seller might not expect: how many wider answers gave way to the kept choice's, and
// whether it had extras, which may now be part of other answers.
pub data Report { overridden: Size = 0, had_extras: Bool = false }

pub data Merged { answers: Answers, report: Report }

// This may change a variant, so the caller has to see that each one `survives_merge`.
pub fn merge(before: Answers, id: ChoiceId) -> Merged {
  claim every answer in result.answers.all { not answer.scope.has(id) }
  claim if has_no_extras(before) {
    are_widened_from(result.answers, before, id)
      and identical(
        result.answers.all,
        before.all.filter(it => not is_replaced(before, it, id)).map(it => it.without(id)),
      )
  }

  halfway = Answers { all: merge_extras(before.all, id) }
  after = merge_full_answers(halfway, id)
  report = Report {
    overridden: halfway.all.size - after.all.size,
    had_extras: before.all.any(answer => is_moving(answer, id)),
  }

  Merged { answers: after, report }
}

// Whether a variant is the same after a merge. An answer for Copper competes with one for 40 cm,
// but once it's for everything, it just loses.
pub spec fn survives_merge(
  before: Answers,
  id: ChoiceId,
  field: Field,
  variant: [ChoiceId],
) -> Bool {
  opaque
  state_of(merge(before, id).answers.standing(field, variant))
    == state_of(before.standing(field, variant))
}

// Where this would leave two answers for one scope, the one that named the choice is kept, since it
// was the narrower.
fn merge_full_answers(before: Answers, id: ChoiceId) -> Answers {
  claim are_widened_from(result, before, id)
  claim identical(
    result.all,
    before.all.filter(it => not is_replaced(before, it, id)).map(it => it.without(id)),
  )

  naming = before.all.filter(answer => answer.scope.has(id))
  kept = before.all.filter(answer => not naming.any(other => only_adds(other, id, answer)))
  proof filter_same(
    before.all,
    answer => not naming.any(other => only_adds(other, id, answer)),
    it => not is_replaced(before, it, id),
  )

  Answers { all: kept.map(answer => answer.without(id)) }
}

// Whether an answer is for the same field and choices as `wider`, and for one more choice.
fn only_adds(answer: Answer, id: ChoiceId, wider: Answer) -> Bool {
  answer.field == wider.field
    and is_narrower(answer.scope, wider.scope)
    and answer.scope.all(other => other == id or wider.scope.has(other))
}

// Afterward no extra names the choice. Some may be lost, such as a bad one that named nothing else.
fn merge_extras(all: [Answer], id: ChoiceId) -> List<Answer> {
  // Without extras that name it, nothing changes.
  claim if every it in all { not is_moving(it, id) } { identical(result, all.list()) }

  moved = all.filter(answer => is_moving(answer, id)).map(extra => extra.without(id))
  all.filter_map(
    answer => with_moved_extras(answer, all, moved.filter(it => it.field == answer.field), id)
  )
}

fn is_moving(answer: Answer, id: ChoiceId) -> Bool { answer.scope.has(id) and answer.is_extra() }

// Returns none if the answer goes. `moved` has its field's extras, already without the choice.
fn with_moved_extras(answer: Answer, all: [Answer], moved: [Answer], id: ChoiceId) -> Answer? {
  if is_moving(answer, id) {
    wider = answer.without(id)
    has_no_place = wider.scope.is_empty() or all.any(it => it.is_for(wider.field, wider.scope))
    return if has_no_place { none } else { wider }
  }

  // This already beat each extra that it will beat now.
  if answer.scope.has(id) { return answer }
  if not answer.is_extra() {
    return answer.including(moved.filter(extra => covers(extra.scope, answer.scope))) else answer
  }

  arriving = moved.first_where(it => it.is_for(answer.field, answer.scope)) else return answer
  summed(answer, arriving)
}

// Of a good extra and a bad one, the good one stays. Losing the bad one then shows in every variant
// where it stood, even one that has no full answer. An extra that arrives for everything is bad
// too.
fn summed(extra: Answer, arriving: Answer) -> Answer? {
  :extra(amount) = arriving.reading() else return extra
  sum = (extra.adds() else 0).checked_add(amount) else return extra
  if sum == 0 { none } else { Answer { ..extra, text: extra.field.write_extra(sum) } }
}
