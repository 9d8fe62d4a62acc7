// The ways that the form offers to settle a contest in one step.
import ./answers { Answer, Answers }
import ./draft { Draft }
import ./problems { Problem }
import ./scopes { Scope, Variant }
import ./values { Field, Flaw }

// The variants in which the same full answers compete. `scope` is where those answers overlap.
pub data Contest { scope: Scope, rivals: List<Answer>, variants: List<Variant> }

// Splits up the error for a blamed answer. Nothing competes in its bad totals, so they're left out.
pub fn contests(draft: Draft, problem: Problem) -> List<Contest> {
  field = problem.cause.field()
  contested = problem.variants.filter(it => problem.bad_total_of(it) is none)
  by_rivals = contested.group_by(
    variant => draft.answers.standing(field, variant).filter(answer => not answer.is_extra())
  )
  by_rivals.map((rivals, variants) => Contest {
    scope: variants[0].filter(id => rivals.any(rival => rival.scope.has(id))),
    rivals,
    variants,
  })
}

// Why a contest can't be settled with what was chosen.
pub type Unfit = extra | unreadable(Flaw) | out_of_range

pub fn Unfit.explain(self, field: Field) -> Text {
  match self {
    :extra => "An extra can't settle this. Give the full {field.name}, without a sign."
    :unreadable(flaw) => values.explain(flaw)
    :out_of_range => "With its extras, that {field.name} comes to zero or less, or to too much."
  }
}

// `text` is the full value, and the extras that stood are added to it.
//
// One answer for the overlap is tidiest, but it may reach a variant that's outside the contest. If
// it would disturb that one, each variant in the contest gets an exception instead.
pub fn settle(edit draft: Draft, field: Field, contest: Contest, text: Str) {
  claim if fails { identical(draft, old draft) }
  claim if succeeds { field.read(text) is :good(_) }

  if field.is_extra(text) { fail Unfit.extra }
  if field.read(text) is :bad(flaw) { fail Unfit.unreadable(flaw) }
  if with_extras(Answer { field, scope: contest.scope, text }, draft.answers) is some(shared) {
    var proposed = copy draft.answers
    proposed.give(field, shared.scope, shared.text)
    others = draft.options.variants().filter(variant => not contest.variants.has(variant))
    if others.all(it => is_undisturbed(it, field, draft.answers, proposed)) {
      draft.answers = proposed
      return
    }
  }

  exceptions = contest.variants.map(variant => {
    with_extras(Answer { field, scope: variant, text }, draft.answers) else fail Unfit.out_of_range
  })

  for own in exceptions { draft.answers.give(field, own.scope, own.text) }
}

// A new full answer beats or replaces the extras that stand for its scope, so it has to include
// them.
fn with_extras(full: Answer, answers: Answers) -> Answer? {
  full.including(answers.standing(full.field, full.scope))
}

// A bad answer's outcome doesn't show the rivals behind it, so comparing outcomes wouldn't do.
fn is_undisturbed(variant: Variant, field: Field, before: Answers, after: Answers) -> Bool {
  match before.outcome(field, variant) {
    :settled(value) => after.outcome(field, variant) == :settled(value)
    else => after.standing(field, variant) == before.standing(field, variant)
  }
}

// Returns the extra that could take the place of an answer for one choice: its difference from the
// answer for everything.
pub fn as_extra(draft: Draft, blamed: Answer) -> Answer? {
  if blamed.field == :barcode or blamed.scope.size != 1 { return none }
  base = try draft.answers.given_for(blamed.field, [])
  difference = try blamed.reading().value() - try base.reading().value()
  if difference == 0 { return none }
  extra = Answer { ..blamed, text: blamed.field.write_extra(difference) }
  var proposed = copy draft.answers
  proposed.give(extra.field, extra.scope, extra.text)
  for variant in draft.options.variants().filter(it => extra.applies_to(extra.field, it)) {
    :settled(value) = draft.answers.outcome(extra.field, variant) else continue
    if proposed.outcome(extra.field, variant) != :settled(value) { return none }
  }

  extra
}
