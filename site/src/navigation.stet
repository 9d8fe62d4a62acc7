// Which part of the form the seller is looking at. None of this is saved.
import ./rules/scopes { Scope }
import ./rules/values { Field }

pub table Step | label: Str {
  options      | "Options"
  answers      | "Answers"
}

pub var step = Step.options
pub var field = Field.price

// The map dims the variants that are outside this scope.
pub var spotlight: Scope = []

pub fn go_to(chosen: Step) {
  @step = chosen
  @spotlight = []
}

pub fn show_field(chosen: Field) { @field = chosen }

pub fn shine_on(scope: Scope) { @spotlight = scope }
