// What a seller would see of each variant, for comparing two drafts.
import ./draft { Draft }
import ./scopes { Scope }
import ./values { Field }

// An open question has all the answers that stand for it, oldest first.
pub type ShownValue =
  | settled(Int)
  | out_of_range(i128)
  | missing
  | unreadable(List<Text>)
  | competing(List<Text>)

pub data Shown { names: List<Text>, is_offered: Bool, values: List<ShownValue> }

pub fn shown_value(draft: Draft, field: Field, variant: Scope) -> ShownValue {
  texts = draft.answers.standing(field, variant).map(answer => answer.text)
  match draft.answers.outcome(field, variant) {
    :settled(value) => :settled(value)
    :out_of_range(sum, _) => :out_of_range(sum)
    :missing => :missing
    :unreadable(_) => :unreadable(texts)
    :competing(_) => :competing(texts)
  }
}

pub fn shown(draft: Draft) -> List<Shown> {
  draft.options.variants().map(variant => Shown {
    names: draft.options.choices_in(variant).map(choice => choice.name),
    is_offered: draft.offers.has(variant),
    values: Field.all.map(field => shown_value(draft, field, variant)),
  })
}
