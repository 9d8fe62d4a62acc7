// What the form says under an answer: what's wrong with it, or else how far it reaches.
import ./answers { Answer }
import ./draft { Draft }
import ./problems { Problem }
import ./rows { Row }
import ./values { breach_of }

pub data Remark { text: Text, is_wrong: Bool = false }

pub fn remark_on(answer: Answer, draft: Draft, rows: [Row], found: [Problem]) -> Remark {
  reading = answer.reading()
  if reading is :bad(flaw) { return Remark { text: values.explain(flaw), is_wrong: true } }
  reached = rows.filter(row => row.is_offered and reaches(answer, draft, row))
  if reached.is_empty() { return Remark { text: "No offered variant uses this" } }
  contested = reached.count(row => row.outcome(answer.field) is :competing(_))
  if contested > 0 and not answer.is_extra() {
    return Remark { text: "Competes in {variants(contested)}", is_wrong: true }
  }

  sunk = reached.count(
    row => row.outcome(answer.field) is :out_of_range(sum, _) and breach_of(sum) == :zero_or_less
  )
  if sunk > 0 and reading is :extra(amount) and amount < 0 {
    return Remark { text: "Brings {variants(sunk)} to zero or less", is_wrong: true }
  }

  if answer.field == :barcode
      and reading is :good(value)
      and found.first_where(it => it.cause == :shared_barcode(value)) is some(shared) {
    return Remark { text: "{variants(shared.variants.size)} share this", is_wrong: true }
  }

  Remark { text: "Reaches {variants(reached.size)}" }
}

// The first test only saves time, since most answers are for other variants.
fn reaches(answer: Answer, draft: Draft, row: Row) -> Bool {
  answer.applies_to(answer.field, row.variant)
    and draft.answers.standing(answer.field, row.variant).has(answer)
}

fn variants(count: Int) -> Text { count.with_noun("variant", "variants") }
