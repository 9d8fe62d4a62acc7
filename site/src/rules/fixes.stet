// The ways that the form offers to mend a problem in one step.
import ./answers { Answer, Answers }
import ./barcodes
import ./draft { Draft }
import ./options { Choice, Option }
import ./problems { Problem }
import ./scopes { Scope, Variant, covers }
import ./values { Field, Flaw }

// The variants in which the same full answers compete. `scope` is where those answers overlap.
pub data Contest { scope: Scope, rivals: List<Answer>, variants: List<Variant> }

// Splits up the error for a blamed answer. Nothing competes in its bad totals, so they're left out.
pub fn contests(draft: Draft, problem: Problem) -> List<Contest> {
  field = problem.cause.field()
  contested = problem.variants.filter(it => problem.bad_total_of(it) is none)
  by_rivals = contested.group_by(
    variant => draft.answers.standing(field, variant).filter(answer => not answer.is_extra())
  )
  by_rivals.map((rivals, variants) => Contest {
    scope: variants[0].filter(id => rivals.any(rival => rival.scope.has(id))),
    rivals,
    variants,
  })
}

// Why a contest can't be settled with what was chosen.
pub type Unfit = extra | unreadable(Flaw) | out_of_range

pub fn Unfit.explain(self, field: Field) -> Text {
  match self {
    :extra => "An extra can't settle this. Give the full {field.name}, without a sign."
    :unreadable(flaw) => values.explain(flaw)
    :out_of_range => "With its extras, that {field.name} comes to zero or less, or to too much."
  }
}

// `text` is the full value, and the extras that stood are added to it.
//
// One answer for the overlap is tidiest, but it may reach a variant that's outside the contest. If
// it would disturb that one, each variant in the contest gets an exception instead.
pub fn settle(edit draft: Draft, field: Field, contest: Contest, text: Str) {
  claim if fails { identical(draft, old draft) }
  claim if succeeds { field.read(text) is :good(_) }

  if field.is_extra(text) { fail Unfit.extra }
  if field.read(text) is :bad(flaw) { fail Unfit.unreadable(flaw) }
  if with_extras(Answer { field, scope: contest.scope, text }, draft.answers) is some(shared) {
    var proposed = copy draft.answers
    proposed.give(field, shared.scope, shared.text)
    others = draft.options.variants().filter(variant => not contest.variants.has(variant))
    if others.all(it => is_undisturbed(it, field, draft.answers, proposed)) {
      draft.answers = proposed
      return
    }
  }

  exceptions = contest.variants.map(variant => {
    with_extras(Answer { field, scope: variant, text }, draft.answers) else fail Unfit.out_of_range
  })

  for own in exceptions { draft.answers.give(field, own.scope, own.text) }
}

// A new full answer beats or replaces the extras that stand for its scope, so it has to include
// them.
fn with_extras(full: Answer, answers: Answers) -> Answer? {
  full.including(answers.standing(full.field, full.scope))
}

// A bad answer's outcome doesn't show the rivals behind it, so comparing outcomes wouldn't do.
fn is_undisturbed(variant: Variant, field: Field, before: Answers, after: Answers) -> Bool {
  match before.outcome(field, variant) {
    :settled(value) => after.outcome(field, variant) == :settled(value)
    else => after.standing(field, variant) == before.standing(field, variant)
  }
}

// Returns the extra that could take the place of an answer for one choice: its difference from the
// answer for everything.
pub fn as_extra(draft: Draft, blamed: Answer) -> Answer? {
  if blamed.field == :barcode or blamed.scope.size != 1 { return none }
  base = try draft.answers.given_for(blamed.field, [])
  difference = try blamed.reading().value() - try base.reading().value()
  if difference == 0 { return none }
  extra = Answer { ..blamed, text: blamed.field.write_extra(difference) }
  var proposed = copy draft.answers
  proposed.give(extra.field, extra.scope, extra.text)
  for variant in draft.options.variants().filter(it => extra.applies_to(extra.field, it)) {
    :settled(value) = draft.answers.outcome(extra.field, variant) else continue
    if proposed.outcome(extra.field, variant) != :settled(value) { return none }
  }

  extra
}

// GS1 sets aside the barcodes that start with 2 for use within a business.
const first_in_store_code = 200_000_000_001

// Gives each variant an in-store barcode that's nowhere else in the draft.
pub fn make_barcodes(edit draft: Draft, variants: [Variant]) {
  taken =
    draft.answers.all.filter(answer => answer.field == :barcode).map(answer => answer.reading())
  var body: Size = first_in_store_code
  for variant in variants {
    while taken.has(:good(barcodes.with_check_digit(body))) { body += 1 }
    draft.answers.give(:barcode, variant, barcodes.write(barcodes.with_check_digit(body)))
    body += 1
  }
}

// A new option splits each variant, and the parts all inherit its barcode. Only the seller knows
// which part is the product that has it.
pub data Split { option: Option, barcodes: List<Answer> }

pub fn find_split(draft: Draft, found: [Problem]) -> Split? {
  sharing = found
    .filter(it => it.cause is :shared_barcode(_))
    .flat_map(it => it.variants)
    .filter(variant => draft.answers.outcome(:barcode, variant) is :settled(_))
  heirs = sharing.group_by(variant => draft.answers.standing(:barcode, variant)[0])
  for position, option in draft.options.in_use() {
    if heirs.any((_, variants) => variants.any(it => it[position] != variants[0][position])) {
      choices = draft.options.choices_of(option.id)
      return Split { option, barcodes: draft.answers.all.filter(it => is_across(it, choices)) }
    }
  }

  none
}

// Whether it's a barcode that names none of an option's choices. One that isn't repeated today
// counts too, or a withdrawn variant's barcode would go to whichever of its parts was offered
// first.
fn is_across(answer: Answer, choices: [Choice]) -> Bool {
  answer.field == :barcode and not choices.any(choice => answer.scope.has(choice.id))
}

// Narrows the split barcodes to one choice, and drops any where that choice has its own already.
// Returns those that were dropped for a different one.
pub fn assign_split(edit draft: Draft, choice: Choice) -> List<Answer> {
  require draft.options.choices_of(choice.option).any(it => it.id == choice.id)

  // No other choice inherits a barcode: one that reaches it names it, and was there before.
  claim every answer in draft.answers.all {
    if answer.field == :barcode and not answer.scope.has(choice.id) {
      (old draft).answers.all.has(answer) and any other in draft.options.choices {
        other.option == choice.option and answer.scope.has(other.id)
      }
    }
  }

  // Whatever already named the choice stays, and so does every price and weight.
  claim every answer in (old draft).answers.all {
    if answer.field != :barcode or answer.scope.has(choice.id) { draft.answers.all.has(answer) }
  }

  choices = draft.options.choices_of(choice.option)
  variants = draft.options.variants()
  var narrowed = List<Answer>(), lost = List<Answer>()
  for answer in draft.answers.all.filter(it => is_across(it, choices)) {
    scope = answer.scope + [choice.id]
    own = draft.answers.all.filter(it => it.field == :barcode and covers(scope, it.scope))
    heirs = variants.filter(variant => covers(scope, variant))
    if heirs.any(variant => not own.any(it => covers(it.scope, variant))) {
      narrowed.push(Answer { ..answer, scope })
    } else if own.all(it => it.tidy_text() != answer.tidy_text()) {
      lost.push(answer)
    }
  }

  draft.answers.all = draft.answers.all.filter(it => not is_across(it, choices)) + narrowed
  lost
}
