// What becomes of the extras that name a choice, when it's taken out of every variant.
import ./answers { Answer }
import ./scopes { ChoiceId, covers }

// Afterward no extra names the choice. Some may be lost, such as a bad one that named nothing else,
// so the caller has to compare the variants before and after.
pub fn merge_extras(all: [Answer], id: ChoiceId) -> List<Answer> {
  // Without extras that name it, nothing changes.
  claim if every it in all { not is_moving(it, id) } { identical(result, all.list()) }

  moved = all.filter(answer => is_moving(answer, id)).map(extra => extra.without(id))
  all.filter_map(answer => merged(answer, all, moved.filter(it => it.field == answer.field), id))
}

fn is_moving(answer: Answer, id: ChoiceId) -> Bool { answer.scope.has(id) and answer.is_extra() }

// Returns none if the answer goes. `moved` has its field's extras, already without the choice.
fn merged(answer: Answer, all: [Answer], moved: [Answer], id: ChoiceId) -> Answer? {
  if is_moving(answer, id) {
    wider = answer.without(id)
    has_no_place = wider.scope.is_empty() or all.any(it => it.is_for(wider.field, wider.scope))
    return if has_no_place { none } else { wider }
  }

  // This already beat each extra that it will beat now.
  if answer.scope.has(id) { return answer }
  if not answer.is_extra() {
    return answer.including(moved.filter(extra => covers(extra.scope, answer.scope))) else answer
  }

  arriving = moved.first_where(it => it.is_for(answer.field, answer.scope)) else return answer
  summed(answer, arriving)
}

// Of a good extra and a bad one, the good one stays. Losing the bad one then shows in every variant
// where it stood, even one that has no full answer. An extra that arrives for everything is bad
// too.
fn summed(extra: Answer, arriving: Answer) -> Answer? {
  :extra(amount) = arriving.reading() else return extra
  sum = (extra.adds() else 0).checked_add(amount) else return extra
  if sum == 0 { none } else { Answer { ..extra, text: extra.field.write_extra(sum) } }
}
