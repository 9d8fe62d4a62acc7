// Which part of the form the seller is looking at. None of this is saved.
import ./rules/scopes { ChoiceId, Scope, Variant }
import ./rules/values { Field }

pub table Step | label: Str {
  options      | "Options"
  answers      | "Answers"
  variants     | "Variants"
  problems     | "Problems"
  preview      | "Preview"
}

pub var step = Step.options
pub var field = Field.price
pub var opened: Variant? = none

// The map dims the variants that are outside this scope.
pub var spotlight: Scope = []

// The choice whose values couldn't be kept, if the last removal was refused.
pub var refused: ChoiceId? = none

pub fn go_to(chosen: Step) {
  @step = chosen
  @spotlight = []
  @refused = none
}

pub fn show_refusal(choice: ChoiceId?) { @refused = choice }

pub fn show_field(chosen: Field) { @field = chosen }

pub fn shine_on(scope: Scope) { @spotlight = scope }

pub fn open_variant(variant: Variant) { @opened = variant }

pub fn close_variant() {
  @opened = none
  @spotlight = []
}
