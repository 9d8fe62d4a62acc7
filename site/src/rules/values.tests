test "a price is read as Brazilians write it, or with a decimal point" {
  for typed in ["1299,90", "1.299,90", "R$ 1.299,9", " r$1299.90 ", "R$\u{a0}1.299,90"] {
    expect Field.price.read(typed) == :good(129_990)
  }

  expect Field.price.read("1.299") == :good(129_900)
  expect Field.price.read("0,05") == :good(5)
}

test "a price is never guessed at or rounded" {
  for typed in ["", "R$", ",", "12,999", "1,299.90", "12.99,90", "0.299", "5-", "12,9O", "1 2"] {
    expect Field.price.read(typed) == :bad(:not_a_price)
  }

  expect Field.price.read("9".repeat(30)) == :bad(:not_a_price)
  expect Field.price.read("0,00") == :bad(:zero)
}

test "a weight with decimals is in kilograms unless it says grams" {
  for typed in ["1,25", "1.250", "1,25 KG", "1250g", "1.250 g"] {
    expect Field.weight.read(typed) == :good(1250)
  }

  for typed in ["2,5 g", "3 lb", "kg", "1,2345"] {
    expect Field.weight.read(typed) == :bad(:not_a_weight)
  }
}

type Whole = Int where 1 <= it < 1_000_000_000_000

// A single dot is left out, since it could be a decimal point.
fn spellings_of(number: Whole) -> List<Text> {
  plain: List<Text> = ["{number}", "0{number}", " {number}\u{a0}", "{number},", "{number}."]
  if number < 1_000_000 { plain } else { plain + [amounts.write(number, 0)] }
}

test "no whole number is taken for kilograms or for grams unless it says which" (number: Whole) {
  for typed in spellings_of(number) {
    expect Field.weight.read(typed) is :bad(flaw) and explain(flaw).contains("kg or g")
    expect Field.weight.read(Field.weight.tidy(typed)) is :bad(_)
    expect Field.weight.read("{typed} g") == :good(number)
    expect Field.weight.read("{typed}kg") == :good(number * 1000)
  }
}

type Thousandths = Int where 0 <= it < 1000

test "a number with decimals is in kilograms" (whole: Whole, thousandths: Thousandths) {
  for mark in [",", "."] {
    expect Field.weight.read("{whole}{mark}{thousandths.zero_pad(3)}")
      == :good(whole * 1000 + thousandths)
    expect Field.weight.read("{whole}{mark}0") == :good(whole * 1000)
  }
}

test "a barcode needs its length and its check digit" {
  expect Field.barcode.read("7 891000 100103") == :good(7_891_000_100_103)
  expect Field.barcode.read("4006381333931") == :good(4_006_381_333_931)
  expect Field.barcode.read("7891000100104") == :bad(:wrong_check_digit)
  expect Field.barcode.read("78910001001") == :bad(:not_a_barcode)
  expect Field.barcode.read("96385074") == :bad(:not_a_barcode)
  expect Field.barcode.read("17891000100100") == :bad(:not_a_barcode)
  expect Field.barcode.read("78910001001O3") == :bad(:not_a_barcode)
  expect Field.barcode.read("0000000000000") == :bad(:zero)
}

test "a UPC is the same barcode with or without a zero before it" {
  expect Field.barcode.read("036000291452") == :good(36_000_291_452)
  expect Field.barcode.read("0036000291452") == :good(36_000_291_452)
  expect Field.barcode.write(36_000_291_452) == "0036000291452"
}

test "values are written with their units" {
  expect Field.price.write(129_905) == "R$ 1.299,05"
  expect Field.weight.write(850) == "850 g"
  expect Field.weight.write(2000) == "2,0 kg"
  expect Field.weight.write(2050) == "2,05 kg"
  expect Field.weight.write(2005) == "2,005 kg"
}

type BarcodeBody = Int where 1 <= it < 1_000_000_000_000

test "a barcode reads back as it was written, but not with one digit wrong" (body: BarcodeBody) {
  code = barcodes.with_check_digit(body)
  written = Field.barcode.write(code)
  expect written.size == 13 and Field.barcode.read(written) == :good(code)
  for at in 0..13 {
    for digit in 0..10 {
      typed = concat([written.bytes[..at], "{digit}", written.bytes[at + 1..]]).utf8_lossy()
      expect typed == written or Field.barcode.read(typed) == :bad(:wrong_check_digit)
    }
  }
}

test "a price or a weight reads back as it was written" (value: Value) {
  expect Field.price.read(Field.price.write(value)) == :good(value)
  expect Field.weight.read(Field.weight.write(value)) == :good(value)
}

test "a price or a weight that starts with a sign is an extra, and the rest is read as usual" {
  expect Field.price.read("+80") == :extra(8000) and Field.price.read("-5") == :extra(-500)
  expect Field.price.read("- R$ 5,50") == :extra(-550)
  expect Field.price.read("\u{a0}−1.299,90 ") == :extra(-129_990)
  expect Field.weight.read("+200 g") == :extra(200) and Field.weight.read("−0,2") == :extra(-200)
  expect Field.price.read("+0") == :bad(:zero) and Field.weight.read("+20") == :bad(:no_unit)
  for typed in ["+", "+abc", "+-5", "--5", "+1,234"] {
    expect Field.price.is_extra(typed) and Field.price.read(typed) == :bad(:not_a_price)
  }

  expect not Field.price.is_extra("R$ -5") and Field.price.read("R$ -5") == :bad(:not_a_price)
}

test "a barcode is never an extra" {
  expect Field.barcode.read("-4006381333931") == :good(4_006_381_333_931)
  expect Field.barcode.read("+4006381333931") == :bad(:not_a_barcode)
  expect not Field.barcode.is_extra("+4006381333931")
}

test "an extra is written with its sign, and so is a sum below zero" {
  expect Field.price.tidy("+80") == "+R$ 80,00" and Field.price.tidy("- r$5,5") == "−R$ 5,50"
  expect Field.weight.tidy("+1200g") == "+1,2 kg" and Field.weight.tidy(" +20 ") == "+20"
  expect Field.price.write(0) == "R$ 0,00" and Field.weight.write(-20) == "−20 g"
  expect Field.price.write(Sum(Int.max_value()) * -2) == "−R$ 184.467.440.737.095.516,14"
}

test "an extra reads back as it was written" (size: Value) {
  (field, amount) = (each(Field.price, Field.weight), size * each(1, -1))
  expect field.read(field.write_extra(amount)) == :extra(amount)
}
