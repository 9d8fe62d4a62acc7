// The three things that a seller is asked about each variant, and how what they type is read.
import json { Json }
import unicode
import ./amounts
import ./barcodes

pub table Field | label: Str | hint: Str {
  price         | "Price"    | "In reais"
  weight        | "Weight"   | "In kg or g"
  barcode       | "Barcode"  | "13 digits"
}

pub Field is Json

// A price in centavos, a weight in grams, or a barcode's number.
pub type Value = Int where it > 0

// Several prices or weights added up. It may be too small or too large to be a Value.
pub type Sum = i128

// The two ways in which a Sum can be out of range.
pub table Breach | label: Str {
  zero_or_less   | "zero or less"
  too_large      | "too large"
}

// This is for a sum that's known to be out of range.
pub fn breach_of(sum: Sum) -> Breach {
  if sum <= 0 { :zero_or_less } else { :too_large }
}

pub type Flaw =
  | not_a_price
  | not_a_weight
  | no_unit
  | not_a_barcode
  | zero
  | wrong_check_digit
  | nothing_to_add_to

// `good` is a full answer. An extra's amount is negative if it takes some off.
pub type Reading = good(Value) | extra(Int) | bad(Flaw)

pub fn Reading.value(self) -> Value? {
  if self is :good(value) { value } else { none }
}

pub table explain(flaw: Flaw) -> Str {
  :not_a_price       => "Write a price in reais, such as 1.299,90."
  :not_a_weight      => "Write a weight such as 2,5 kg or 850 g."
  :no_unit           => "Is that in kg or g? Write the unit after the number."
  :not_a_barcode     => "A barcode has 13 digits, or 12 if it's a UPC."
  :zero              => "It has to be more than zero."
  :wrong_check_digit => "The last digit doesn't match the rest, so one of them is mistyped."
  :nothing_to_add_to => "An extra for everything has nothing to add to. Leave out the sign."
}

// Whether it's meant as an extra, even if the rest of it can't be read.
pub fn Field.is_extra(self, typed: Str) -> Bool {
  self != :barcode and split_sign(typed) is not none
}

// Returns whether the sign is a minus, and what follows it.
fn split_sign(typed: Str) -> (Bool, Str)? {
  text = unicode.trim(typed)
  if text.strip_prefix("+") is some(rest) { return (false, rest) }
  if text.strip_prefix("-") is some(rest) { return (true, rest) }
  (true, try text.strip_prefix("−"))
}

pub fn Field.read(self, typed: Str) -> Reading {
  claim if @is_extra(typed) { result is not :good(_) } else { result is not :extra(_) }

  if self == :barcode { return @read_unsigned(typed) }
  (is_minus, rest) = split_sign(typed) else return @read_unsigned(typed)
  reading = @read_unsigned(rest)
  :good(size) = reading else return reading
  :extra(if is_minus { -size } else { size })
}

fn Field.read_unsigned(self, typed: Str) -> Reading {
  claim result is not :extra(_)

  text = unicode.trim(typed).lower_ascii()
  match self {
    :price => reading_of(read_centavos(text), :not_a_price)
    // A T-shirt's 180 is in grams, and a fan's 3 is in kilograms.
    :weight if amounts.is_whole(text, 3) => :bad(:no_unit)
    :weight => reading_of(read_grams(text), :not_a_weight)
    :barcode => read_barcode(text)
  }
}

fn reading_of(number: Int?, flaw: Flaw) -> Reading {
  found = number else return :bad(flaw)
  :good(Value.of(found) else return :bad(:zero))
}

fn read_centavos(text: Str) -> Int? {
  amounts.read(unicode.trim(text.strip_prefix("r$") else text), 2)
}

fn read_grams(text: Str) -> Int? {
  if text.strip_suffix("kg") is some(kilograms) { return amounts.read(unicode.trim(kilograms), 3) }
  if text.strip_suffix("g") is some(grams) { return amounts.read(unicode.trim(grams), 0) }
  amounts.read(text, 3)
}

fn read_barcode(text: Str) -> Reading {
  digits = text.replace(" ", "").replace("-", "")
  if digits.size is not 12 | 13 { return :bad(:not_a_barcode) }
  code = digits.parse_digits(10) else return :bad(:not_a_barcode)
  if code % 10 != barcodes.check_digit(code / 10) { return :bad(:wrong_check_digit) }
  reading_of(code, :not_a_barcode)
}

pub fn Field.write(self, value: Sum) -> Text {
  if value < 0 { return "−{@write(-value)}" }
  match self {
    :price => "R$ {amounts.write(value, 2)}"
    :weight => write_weight(value)
    :barcode => barcodes.write(Int(value))
  }
}

pub fn Field.write_extra(self, amount: Sum) -> Text {
  if amount < 0 { @write(amount) } else { "+{@write(amount)}" }
}

// Rewrites what was typed in the usual way, so the seller sees how it was understood.
pub fn Field.tidy(self, typed: Str) -> Text {
  match @read(typed) {
    :good(value) => @write(value)
    :extra(amount) => @write_extra(amount)
    :bad(_) => unicode.trim(typed)
  }
}

fn write_weight(grams: Sum) -> Text {
  if grams < 1000 { return "{grams} g" }
  if grams % 100 == 0 { return "{amounts.write(grams / 100, 1)} kg" }
  if grams % 10 == 0 { return "{amounts.write(grams / 10, 2)} kg" }
  "{amounts.write(grams, 3)} kg"
}
