// Numbers as they're written in Brazil, such as 1.299,90. An amount is a whole number of its
// smallest unit, such as centavos, and `places` says how many digits follow the comma.

pub type Places = Int where 0 <= it <= 3

// A dot separates thousands, unless it can be a decimal point. So with two places, "1.299" is over
// a thousand, and "12.99" is under thirteen. Nothing is ever rounded.
pub fn read(text: Str, places: Places) -> Int? {
  (whole, fraction) = split_at_decimal_mark(text, places)
  if fraction.size > places { return none }
  digits = try without_thousands_marks(whole)
  "{digits}{fraction.pad_end(places, fill: '0')}".parse_digits(10)
}

// Whether this is a number with no decimals, where it could have had up to `places` of them.
pub fn is_whole(text: Str, places: Places) -> Bool {
  (_, fraction) = split_at_decimal_mark(text, places)
  fraction.is_empty() and read(text, places) is not none
}

fn split_at_decimal_mark(text: Str, places: Places) -> (Str, Str) {
  if text.cut(',') is (whole, some(fraction)) { return (whole, fraction) }
  if text.cut('.') is (whole, some(fraction)) and fraction.size <= places {
    return (whole, fraction)
  }

  (text, "")
}

fn without_thousands_marks(whole: Str) -> Text? {
  (first, rest) = whole.cut('.')
  if first.is_empty() { return none }
  groups = rest else return whole
  if first.size > 3 or first.starts_with("0") { return none }
  if groups.split('.').any(group => group.size != 3) { return none }
  whole.replace(".", "")
}

pub fn write(amount: i128, places: Places) -> Text {
  unit = Int(10).pow(places)
  whole = with_thousands_marks(amount / unit)
  if places == 0 { whole } else { "{whole},{Int(amount % unit).zero_pad(places)}" }
}

fn with_thousands_marks(whole: i128) -> Text {
  if whole < 1000 { return "{whole}" }
  "{with_thousands_marks(whole / 1000)}.{Int(whole % 1000).zero_pad(3)}"
}
