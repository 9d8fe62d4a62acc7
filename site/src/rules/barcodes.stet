// EAN-13 barcodes. One is kept as a number, so a 12-digit UPC equals the EAN that's the same digits
// after a zero, as it does at a till.

pub const length = 13

// Returns the digit that has to follow a barcode's first twelve.
pub fn check_digit(body: Size) -> Int {
  claim 0 <= result <= 9

  var rest = body, total: Size = 0
  for position in 0..length - 1 {
    total += rest % 10 * if position % 2 == 0 { 3 } else { 1 }
    rest /= 10
  }

  (10 - total % 10) % 10
}

pub fn with_check_digit(body: Size) -> Int { body * 10 + check_digit(body) }

pub fn write(code: Int) -> Text { code.zero_pad(length) }
