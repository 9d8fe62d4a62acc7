// Which part of the form the seller is looking at. None of this is saved.
import ./rules/values { Field }

pub var field = Field.price

pub fn show_field(chosen: Field) { @field = chosen }
