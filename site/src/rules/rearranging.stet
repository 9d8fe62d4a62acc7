// Renaming and reordering, which change how the variants are shown and nothing else.
import ./answers { order_is_ignored }
import ./draft { Draft }
import ./options { OptionId, Options }
import ./rows { Row, rows_of }
import ./scopes { ChoiceId, Scope, is_same }

pub type Rearrangement =
  | rename_option(OptionId, Text)
  | rename_choice(ChoiceId, Text)
  | move_option(OptionId, OptionId?)
  | move_choice(ChoiceId, ChoiceId?)

pub fn rearrange(edit draft: Draft, change: Rearrangement) {
  // The draft has the same variants as before, with the same values, contests and bad answers.
  claim are_all_in(rows_of(old draft), rows_of(draft)) by { rows_are_kept(old draft, draft) }

  // And it has no others, by the same lemma the other way round.
  claim are_all_in(rows_of(draft), rows_of(old draft)) by { rows_are_kept(draft, old draft) }
  claim identical(draft, Draft { ..old draft, options: draft.options })

  match change {
    :rename_option(id, name) => draft.options.rename_option(id, name)
    :rename_choice(id, name) => draft.options.rename_choice(id, name)
    :move_option(id, before) => draft.options.move_option(id, before)
    :move_choice(id, before) => draft.options.move_choice(id, before)
  }
}

// Whether each of `rows` is among `others`, perhaps with its choices in another order.
pub spec fn are_all_in(rows: [Row], others: [Row]) -> Bool {
  every row in rows {
    any other in others { is_same_row(row, other) }
  }
}

pub spec fn is_same_row(a: Row, b: Row) -> Bool {
  is_same(a.variant, b.variant) and Row { ..a, variant: b.variant } == b
}

proof fn rows_are_kept(a: Draft, b: Draft) {
  require a.options.has_same_choices_as(b.options)
    and identical(a.answers, b.answers)
    and identical(a.offers, b.offers)
  claim are_all_in(rows_of(a), rows_of(b))

  prove every row in rows_of(a) {
    any other in rows_of(b) { is_same(row.variant, other.variant) }
  } by {
    combination_is_kept(a.options, b.options, row.variant)
  }

  prove every row in rows_of(a) {
    every other in rows_of(b) {
      if is_same(row.variant, other.variant) { is_same_row(row, other) }
    }
  } by {
    row_ignores_order(a, row, other)
  }
}

proof fn combination_is_kept(a: Options, b: Options, ids: [ChoiceId]) {
  require a.has_same_choices_as(b) and a.is_combination(ids)
  claim b.is_combination(ids)

  prove every choice in b.choices { a.has_choice(choice.option, choice.id) }
}

proof fn row_ignores_order(draft: Draft, a: Row, b: Row) {
  require a.describes(draft) and b.describes(draft) and is_same(a.variant, b.variant)
  claim is_same_row(a, b)

  order_is_ignored(draft.answers, :price, a.variant, b.variant)

  // The same goes for the other two fields.
  order_is_ignored(draft.answers, :weight, a.variant, b.variant)
  order_is_ignored(draft.answers, :barcode, a.variant, b.variant)
}
