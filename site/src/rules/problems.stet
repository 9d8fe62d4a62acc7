// What's wrong with the offered variants, grouped by its cause.
import ./answers { Answer, Outcome, SomeAnswers }
import ./draft { Draft }
import ./rows { Row }
import ./scopes { Variant }
import ./values { Breach, Field, Sum, Value, breach_of }

// The error for a `blamed` answer lists its contests, and also any total that it leaves out of
// range. Otherwise one mistake would be two errors. So `out_of_range` is for the other such totals.
pub type Cause =
  | unreadable(Answer)
  | blamed(Answer)
  | shared_barcode(Value)
  | missing(Field)
  | out_of_range(Field, Breach)

pub data BadTotal { variant: Variant, sum: Sum }

// `bad_totals` are for those of the variants whose total is out of range.
pub data Problem { cause: Cause, variants: List<Variant>, bad_totals: List<BadTotal> }

pub fn Problem.bad_total_of(self, variant: Variant) -> Sum? {
  @bad_totals.first_where(total => total.variant == variant)?.sum
}

pub fn Cause.field(self) -> Field {
  match self {
    :unreadable(answer) | :blamed(answer) => answer.field
    :shared_barcode(_) => :barcode
    :missing(field) | :out_of_range(field, _) => field
  }
}

pub fn Cause.sort_key(self) -> (Int, Text) {
  detail = match self {
    :unreadable(answer) | :blamed(answer) => scopes.key(answer.scope)
    :shared_barcode(code) => Field.barcode.write(code)
    :missing(_) => ""
    :out_of_range(_, breach) => breach.label
  }

  (Int(@field()), detail)
}

pub spec fn is_affected(row: Row, cause: Cause, rows: [Row]) -> Bool {
  row.is_offered and match cause {
    :unreadable(answer) => any field: Field {
      row.outcome(field) is :unreadable(bad) and bad.has(answer)
    }
    :blamed(answer) => any field: Field {
      is_listed_under(row.outcome(field), answer, rows)
        and not (field == :barcode and any code: Value { repeats(row, code, rows) })
    }
    :shared_barcode(code) => repeats(row, code, rows)
    :missing(field) => row.outcome(field) is :missing
    :out_of_range(field, breach) => row.outcome(field) is :out_of_range(sum, full)
      and (sum <= 0) == (breach == :zero_or_less)
      and not full.any(it => is_blamed(it, rows))
  }
}

// Whether a value belongs in the error for a blamed answer.
pub spec fn is_listed_under(outcome: Outcome, answer: Answer, rows: [Row]) -> Bool {
  match outcome {
    :competing(rivals) => most_contested(rivals, rows) == answer
    :out_of_range(_, full) => full.last_where(it => is_blamed(it, rows)) == answer
    :settled(_) | :missing | :unreadable(_) => false
  }
}

// Whether several offered variants have settled on a barcode, and this row has it too. It counts if
// it's a rival there, since that contest would be a second error for the same answer.
pub spec fn repeats(row: Row, code: Value, rows: [Row]) -> Bool {
  rows.count(other => uses_barcode(other, code)) > 1 and match row.barcode {
    :settled(own) => own == code
    :competing(rivals) => any rival in rivals { rival.reading() == :good(code) }
    :missing | :unreadable(_) | :out_of_range(_, _) => false
  }
}

fn repeated_barcodes(row: Row, rows: [Row]) -> List<Value> {
  claim every code: Value { result.has(code) == repeats(row, code, rows) }

  codes: List<Value> = match row.barcode {
    :settled(code) => [code]
    :competing(rivals) => rivals.filter_map(rival => rival.reading().value())
    :missing | :unreadable(_) | :out_of_range(_, _) => []
  }

  codes.filter(code => rows.count(other => uses_barcode(other, code)) > 1)
}

pub fn uses_barcode(row: Row, code: Value) -> Bool {
  claim result == (row.is_offered and row.barcode == :settled(code))

  row.is_offered and row.barcode.value() == code
}

pub fn is_rival_in(row: Row, answer: Answer) -> Bool {
  row.is_offered and row.outcome(answer.field) is :competing(rivals) and rivals.has(answer)
}

// The rival that competes in the most variants takes the blame, so one answer that clashes with
// several is one error. If that's a tie, it's the newest.
pub fn most_contested(rivals: SomeAnswers, rows: [Row]) -> Answer {
  claim rivals.has(result) and every other in rivals {
    rows.count(row => is_rival_in(row, other)) <= rows.count(row => is_rival_in(row, result))
  }

  rivals.reversed().max_by(rival => rows.count(row => is_rival_in(row, rival)))
    else panic("a contest has rivals")
}

// Whether it's the most contested rival in some offered variant's contest.
pub fn is_blamed(answer: Answer, rows: [Row]) -> Bool {
  claim result == any row in rows {
    row.is_offered
      and row.outcome(answer.field) is :competing(rivals)
      and most_contested(rivals, rows) == answer
  }

  // The first test only saves time.
  rows.any(row => {
    is_rival_in(row, answer)
      and row.outcome(answer.field) is :competing(rivals)
      and most_contested(rivals, rows) == answer
  })
}

fn causes_in(row: Row, field: Field, rows: [Row]) -> List<Cause> {
  match row.outcome(field) {
    :settled(_) => []
    :missing => [:missing(field)]
    :unreadable(bad) => bad.map(answer => Cause.unreadable(answer))
    :competing(rivals) => [:blamed(most_contested(rivals, rows))]
    :out_of_range(sum, full) => {
      if full.last_where(it => is_blamed(it, rows)) is some(answer) { return [:blamed(answer)] }
      [:out_of_range(field, breach_of(sum))]
    }
  }
}

fn causes_of(row: Row, rows: [Row]) -> List<Cause> {
  claim every cause: Cause { result.has(cause) == is_affected(row, cause, rows) }

  if not row.is_offered { return [] }
  repeated = repeated_barcodes(row, rows).map(code => Cause.shared_barcode(code))
  of_barcode = if repeated.is_empty() { causes_in(row, :barcode, rows) } else { repeated }
  causes_in(row, :price, rows) + causes_in(row, :weight, rows) + of_barcode
}

pub fn find(rows: [Row]) -> List<Problem> {
  // No cause appears twice, and none is left out.
  claim every j in 0..result.size {
    every i in 0..j { result[i].cause != result[j].cause }
  }

  claim every row in rows {
    every cause: Cause {
      if is_affected(row, cause, rows) {
        any problem in result { problem.cause == cause }
      }
    }
  }

  // A problem lists every variant that it affects, and no other.
  claim every problem in result {
    every row in rows {
      if is_affected(row, problem.cause, rows) { problem.variants.has(row.variant) }
    }
  }

  claim every problem in result {
    problem.variants.size > 0 and every variant in problem.variants {
      any row in rows {
        row.variant == variant and is_affected(row, problem.cause, rows)
      }
    }
  }

  group(rows.map(row => Finding { row, causes: causes_of(row, rows) }))
}

// This follows one bad answer from the draft to the errors: every offered variant that relies on it
// is affected by the same cause, and no other variant is.
pub proof fn a_bad_answer_has_one_cause(draft: Draft, answer: Answer, row: Row, rows: [Row]) {
  require draft.answers.all.has(answer) and answer.reading() is :bad(_) and row.describes(draft)
  claim is_affected(row, :unreadable(answer), rows)
    == (draft.offers.has(row.variant) and draft.answers.stands(answer, answer.field, row.variant))

  // It doesn't come back as a missing value, or as a contest.
  claim if draft.answers.stands(answer, answer.field, row.variant) {
    row.outcome(answer.field) is :unreadable(_)
  }
}

// An answer that clashes with several others isn't reported as an error for each of them. Here
// `wide` is a rival wherever `narrow` is, and elsewhere too, so `narrow` is never blamed.
pub proof fn a_rival_of_many_takes_the_blame(
  draft: Draft,
  wide: Answer,
  narrow: Answer,
  row: Row,
  rows: [Row],
) {
  require row.describes(draft) and rows.has(row) and wide.field == narrow.field
  require every it in rows {
    if is_rival_in(it, narrow) { is_rival_in(it, wide) }
  }

  require any it in rows { is_rival_in(it, wide) and not is_rival_in(it, narrow) }
  claim not is_affected(row, :blamed(narrow), rows)

  prove rows.count(it => is_rival_in(it, narrow)) < rows.count(it => is_rival_in(it, wide))
  prove every field: Field {
    if row.outcome(field) is :competing(rivals) and rivals.has(narrow) { field == narrow.field }
  }

  prove if row.is_offered
      and row.outcome(narrow.field) is :competing(rivals)
      and rivals.has(narrow) {
    rivals.has(wide)
  }
}

data Finding { row: Row, causes: List<Cause> }

fn group(findings: [Finding]) -> List<Problem> {
  distinct_causes(findings).map(cause => {
    affected = findings.filter(finding => finding.causes.has(cause))
    Problem {
      cause,
      variants: affected.map(finding => finding.row.variant),
      bad_totals: affected.filter_map(finding => bad_total_in(finding.row, cause.field())),
    }
  })
}

fn bad_total_in(row: Row, field: Field) -> BadTotal? {
  :out_of_range(sum, _) = row.outcome(field) else return none
  BadTotal { variant: row.variant, sum }
}

fn distinct_causes(findings: [Finding]) -> List<Cause> {
  claim every j in 0..result.size {
    every i in 0..j { result[i] != result[j] }
  }

  claim every finding in findings {
    every cause in finding.causes { result.has(cause) }
  }

  claim every cause in result {
    any finding in findings { finding.causes.has(cause) }
  }

  var causes = List<Cause>()
  for cause in findings.flat_map(finding => finding.causes) {
    if not causes.has(cause) { causes.push(cause) }
  }

  causes
}
