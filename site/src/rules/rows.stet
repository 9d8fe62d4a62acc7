// What the draft comes to for each variant.
import ./answers { Outcome }
import ./draft { Draft }
import ./scopes { Variant }
import ./values { Field }

pub data Row {
  variant: Variant,
  is_offered: Bool,
  price: Outcome,
  weight: Outcome,
  barcode: Outcome,
}

pub fn Row.outcome(self, field: Field) -> read Outcome {
  match field {
    :price => @price
    :weight => @weight
    :barcode => @barcode
  }
}

pub spec fn Row.describes(self, draft: Draft) -> Bool {
  @is_offered == draft.offers.has(@variant)
    and (every field: Field { draft.answers.outcome(field, @variant) returns _ })
    and @price == draft.answers.outcome(:price, @variant)
    and @weight == draft.answers.outcome(:weight, @variant)
    and @barcode == draft.answers.outcome(:barcode, @variant)
}

pub fn rows_of(draft: Draft) -> List<Row> {
  claim result.map(row => row.variant) == draft.options.variants()
  claim every row in result { row.describes(draft) }

  draft.options.variants().map(variant => Row {
    variant,
    is_offered: draft.offers.has(variant),
    price: draft.answers.outcome(:price, variant),
    weight: draft.answers.outcome(:weight, variant),
    barcode: draft.answers.outcome(:barcode, variant),
  })
}
