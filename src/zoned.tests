const ebcdic = charset.cp037()
const signed = Numeric { digits: 3, places: 1, is_signed: true }

fn shown(bytes: [u8], sign: SignPlace = SignPlace {}) -> Text {
  Zoned { numeric: signed, sign }.decode(bytes, ebcdic).text()
}

test "a sign is read from each of its four places" {
  expect shown([0xf1, 0xf2, each(0xa3, 0xc3, 0xe3, 0xf3)]) == "+12.3"
  expect shown([0xf1, 0xf2, each(0xb0, 0xd0)]) == "-12.0"
  expect shown([0xd1, 0xf2, 0xf3], SignPlace { is_leading: true }) == "-12.3"
  expect shown([0xf1, 0xf2, 0xf3, 0x60], SignPlace { is_separate: true }) == "-12.3"
  expect shown([0x4e, 0xf1, 0xf2, 0xf3], SignPlace { is_leading: true, is_separate: true })
    == "+12.3"
}

test "a space or a letter in an unsigned number is a fault" {
  plain = Zoned { numeric: Numeric { digits: 2 } }
  expect plain.first_fault([0xf1, each(0x40, 0xc1, 0xd6, 0xfa)], ebcdic)
    == Fault { at: 1, reason: :not_digit }
}

test "a sign has to be a sign, and in its place" {
  trailing = Zoned { numeric: signed }
  expect trailing.first_fault([0xd1, 0xf2, 0xf3], ebcdic) == Fault { at: 0, reason: :not_digit }
  expect trailing.first_fault([0xf1, 0xf2, each(0x40, 0x93, 0xca)], ebcdic)
    == Fault { at: 2, reason: :not_signed_digit }
  separate = Zoned { numeric: signed, sign: SignPlace { is_separate: true } }
  expect separate.first_fault([0xf1, 0xf2, 0xf3, 0x40], ebcdic)
    == Fault { at: 3, reason: :not_sign }
}

test "digits come from the character table" {
  ascii = charset.parse("0x34 0x34\n0x32 0x32")
  plain = Zoned { numeric: Numeric { digits: 2 } }
  expect plain.decode("42", ascii).text() == "42"
  expect plain.first_fault([0xf4, 0xf2], ascii) == Fault { at: 0, reason: :not_digit }
}

test "of two bad bytes, the first is blamed, wherever the sign is" {
  sign = SignPlace { is_leading: each(false, true), is_separate: each(false, true) }
  form = Zoned { numeric: signed, sign }
  var bytes = List.filled(form.size(), u8(0xf1))
  if sign.is_separate {
    bytes[if sign.is_leading { 0 } else { 3 }] = 0x60
  }

  expect form.first_fault(bytes, ebcdic) is none

  for at in reverse 0..bytes.size {
    bytes[at] = 0x40
    expect form.first_fault(bytes, ebcdic)?.at == at
  }
}

test "a SIGN clause does nothing to an unsigned field" {
  sign = SignPlace { is_leading: each(false, true), is_separate: each(false, true) }
  form = Zoned { numeric: Numeric { digits: 2 }, sign }
  expect form.size() == 2 and form.decode([0xf4, 0xf2], ebcdic).text() == "42"
}
