// EAN-13 barcodes. One is kept as a number, so a 12-digit UPC equals the EAN that's the same digits
// after a zero, as it does at a till.

pub const length = 13

// Returns the digit that has to follow a barcode's first twelve.
pub fn check_digit(body: Size) -> Int {
  claim 0 <= result <= 9

  var rest = body, total: Size = 0
  for position in 0..length - 1 {
    total += rest % 10 * if position % 2 == 0 { 3 } else { 1 }
    rest /= 10
  }

  (10 - total % 10) % 10
}

pub fn with_check_digit(body: Size) -> Int { body * 10 + check_digit(body) }

pub fn write(code: Int) -> Text {
  claim if code >= 0 { result.parse_digits(10) == code }

  code.zero_pad(length)
}

// Each digit's seven stripes in the left half of a barcode, where 1 is a dark one.
const stripes_of_digit: List<Text> = [
  "0001101", "0011001", "0010011", "0111101", "0100011", "0110001", "0101111", "0111011", "0110111",
  "0001011",
]

// The first digit has no stripes. It's told by which of the next six are mirrored.
const mirrored_for_digit: List<Text> = [
  "000000", "001011", "001101", "001110", "010011", "011001", "011100", "010101", "010110",
  "011010",
]

// Returns a barcode's 95 stripes, with true for a dark one.
pub fn stripes(code: Int) -> List<Bool> {
  digits = write(code).bytes.map(digit => Int(digit - '0'))
  is_mirrored = bits(mirrored_for_digit[digits[0]])
  var found = bits("101")
  for i, digit in digits[1..7] {
    found += if is_mirrored[i] {
      right_half(digit).reversed()
    } else {
      bits(stripes_of_digit[digit])
    }
  }

  found + bits("01010") + digits[7..].flat_map(right_half) + bits("101")
}

fn right_half(digit: Int) -> List<Bool> {
  bits(stripes_of_digit[digit]).map(is_dark => not is_dark)
}

fn bits(pattern: Str) -> List<Bool> { pattern.bytes.map(bit => bit == '1') }

test "the stripes of 4006381333931 are those of the EAN-13 tables" {
  left = "0001101 0100111 0101111 0111101 0001001 0110011"
  right = "1000010 1000010 1000010 1110100 1000010 1100110"
  expect stripes(4_006_381_333_931) == bits("101 {left} 01010 {right} 101".replace(" ", ""))
}
