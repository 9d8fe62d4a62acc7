// The ways that the form offers to mend missing or repeated barcodes in one step.
import ./answers { Answer, Answers }
import ./barcodes
import ./draft { Draft }
import ./options { Choice, Option }
import ./problems { Problem }
import ./scopes { Variant, covers }

// GS1 sets aside the barcodes that start with 2 for use within a business.
const first_in_store_code = 200_000_000_001

// Gives each variant an in-store barcode that's nowhere else in the draft.
pub fn make_barcodes(edit draft: Draft, variants: [Variant]) {
  taken =
    draft.answers.all.filter(answer => answer.field == :barcode).map(answer => answer.reading())
  var body: Size = first_in_store_code
  for variant in variants {
    while taken.has(:good(barcodes.with_check_digit(body))) { body += 1 }
    draft.answers.give(:barcode, variant, barcodes.write(barcodes.with_check_digit(body)))
    body += 1
  }
}

// A new option splits each variant, and the parts all inherit its barcode. Only the seller knows
// which part is the product that has it.
pub data Split { option: Option, barcode_count: Size }

pub fn find_split(draft: Draft, found: [Problem]) -> Split? {
  sharing = found
    .filter(it => it.cause is :shared_barcode(_))
    .flat_map(it => it.variants)
    .filter(variant => draft.answers.outcome(:barcode, variant) is :settled(_))
  by_answer = sharing.group_by(variant => draft.answers.standing(:barcode, variant)[0])
  for position, option in draft.options.in_use() {
    if by_answer.any((_, variants) => variants.any(it => it[position] != variants[0][position])) {
      choices = draft.options.choices_of(option.id)
      return Split { option, barcode_count: draft.answers.all.count(it => is_split(it, choices)) }
    }
  }

  none
}

// Whether it's a barcode that names none of an option's choices. One that isn't repeated today
// counts too, or a withdrawn variant's barcode would go to whichever of its parts was offered
// first.
fn is_split(answer: Answer, choices: [Choice]) -> Bool {
  answer.field == :barcode and not choices.any(choice => answer.scope.has(choice.id))
}

// Narrows the split barcodes to one choice, and drops any where that choice has its own already.
// Returns those that were dropped for a different one.
pub fn assign_split(edit draft: Draft, choice: Choice) -> List<Answer> {
  require draft.options.choices_of(choice.option).any(it => it.id == choice.id)

  // No other choice inherits a barcode: one that reaches it names it, and was there before.
  claim every answer in draft.answers.all {
    if answer.field == :barcode and not answer.scope.has(choice.id) {
      (old draft).answers.all.has(answer) and any other in draft.options.choices {
        other.option == choice.option and answer.scope.has(other.id)
      }
    }
  }

  // Whatever already named the choice stays, and so does every price and weight.
  claim every answer in (old draft).answers.all {
    if answer.field != :barcode or answer.scope.has(choice.id) { draft.answers.all.has(answer) }
  }

  choices = draft.options.choices_of(choice.option)
  variants = draft.options.variants()
  var narrowed = List<Answer>(), lost = List<Answer>()
  for answer in draft.answers.all.filter(it => is_split(it, choices)) {
    for_choice = Answer { ..answer, scope: answer.scope + [choice.id] }
    match fate_of(for_choice, draft.answers, variants) {
      :needed => narrowed.push(for_choice)
      :already_there => {}
      :displaced => lost.push(answer)
    }
  }

  draft.answers.all = draft.answers.all.filter(it => not is_split(it, choices)) + narrowed
  lost
}

// What becomes of a split barcode, once it's narrowed to the picked choice.
type Fate =
  // It's kept, since one of its variants has no barcode of its own.
  | needed
  // It's dropped quietly, since the seller has given the same barcode there again.
  | already_there
  // It's dropped for other barcodes, so the seller has to be told.
  | displaced

fn fate_of(narrowed: Answer, given: Answers, variants: [Variant]) -> Fate {
  own = given.all.filter(it => it.field == :barcode and covers(narrowed.scope, it.scope))
  reached = variants.filter(variant => covers(narrowed.scope, variant))
  if reached.any(variant => not own.any(it => covers(it.scope, variant))) { return :needed }
  if own.any(it => it.tidy_text() == narrowed.tidy_text()) { :already_there } else { :displaced }
}
