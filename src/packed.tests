import ./fixtures { bytes_of }

const money = Numeric { digits: 5, places: 2, is_signed: true }

fn shown(hex: Str, numeric: Numeric) -> Text { unpack(bytes_of(hex), numeric).text() }
fn fault_in(hex: Str, numeric: Numeric) -> Fault? { first_fault(bytes_of(hex), numeric) }

test "each of the six signs is read" {
  expect shown("12345{each("a", "c", "e", "f")}", money) == "+123.45"
  expect shown("12345{each("b", "d")}", money) == "-123.45"
}

test "an even number of digits has half a byte of padding" {
  expect shown("01234f", Numeric { digits: 4, places: 4 }) == "0.1234"
  expect fault_in("11234f", Numeric { digits: 4 }) == Fault { at: 0, reason: :extra_digit }
}

test "31 digits are shown without rounding" {
  wide = Numeric { digits: 31, places: 2, is_signed: true }
  expect shown("1234567890123456789012345678901d", wide) == "-12345678901234567890123456789.01"
}

test "the first bad byte is the one that's reported" {
  expect fault_in("12a4ff", money) == Fault { at: 1, reason: :bad_high_digit }
  expect fault_in("1b345c", money) == Fault { at: 0, reason: :bad_low_digit }
  expect fault_in(each("404040", "000000"), money) == Fault { at: 2, reason: :bad_packed_sign }
  expect fault_in("123d", Numeric { digits: 3 }) == Fault { at: 1, reason: :negative_unsigned }
}

test "any number of cents reads back" (cents: i32) {
  magnitude = Int(cents).abs()
  (half, mark) = if cents < 0 { ("d", "-") } else { ("c", "+") }
  expect shown("{magnitude.zero_pad(11)}{half}", Numeric { ..money, digits: each(10, 11) })
    == "{mark}{magnitude / 100}.{(magnitude % 100).zero_pad(2)}"
}
