// Which part of the form the seller is looking at. None of this is saved.
import ./rules/scopes { Scope, Variant }
import ./rules/values { Field }

pub table Step | label: Str {
  options      | "Options"
  answers      | "Answers"
  variants     | "Variants"
  problems     | "Problems"
  preview      | "Preview"
}

pub var step = Step.options
pub var field = Field.price
pub var opened: Variant? = none

// The map dims the variants that are outside this scope.
pub var spotlight: Scope = []

pub fn go_to(chosen: Step) {
  @step = chosen
  @spotlight = []
}

pub fn show_field(chosen: Field) { @field = chosen }

pub fn shine_on(scope: Scope) { @spotlight = scope }

pub fn open_variant(variant: Variant) { @opened = variant }

pub fn close_variant() {
  @opened = none
  @spotlight = []
}
