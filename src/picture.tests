const ebcdic = charset.cp037()

fn shown(picture: Picture, bytes: [u8]) -> Text? { picture.value(bytes, ebcdic)?.shown() }

test "text is shown without its padding" {
  expect shown(:text(4), [0x40, 0xc1, 0x40, 0x40]) == `" A"`
}

test "only a field that's filled with 0x00 or 0xFF is let off" {
  expect shown(:text(2), [0x00, 0x00]) == "LOW-VALUES"
  expect shown(:text(2), [0xff, 0xff]) == "HIGH-VALUES"
  expect Picture.text(2).first_fault([0xc1, 0x00], ebcdic) == Fault { at: 1, reason: :not_text }
}

test "binary fields are shown in full, at the ends of their range" {
  widest = Numeric { digits: 18, places: 2, is_signed: true }
  expect shown(:binary(widest), [0x80, 0, 0, 0, 0, 0, 0, 0]) == "-92233720368547758.08"
  expect shown(:binary(widest), [0xff; 8]) == "-0.01"
  expect shown(:binary(Numeric { digits: 10 }), [0xff; 8]) == "18446744073709551615"
  expect shown(:binary(Numeric { digits: 4 }), [0x01, 0x02]) == "258"
  expect shown(:binary(Numeric { digits: each(5, 9) }), [0, 0, 0x01, 0x02]) == "258"
}

test "a field that the file ends in has no value" {
  premium = Picture.packed(Numeric { digits: 5 })
  expect premium.first_fault([0x12, 0x3c], ebcdic) == Fault { at: 2, reason: :cut_off }
  expect shown(premium, [0x12, 0x3c]) is none
}

test "any bytes give a value or a fault inside them" (bytes: [u8; 2], is_signed: Bool) {
  numeric = Numeric { digits: 2, places: 1, is_signed }
  pictures: List<Picture> = [
    :text(2),
    :packed(numeric),
    :zoned(Zoned { numeric }),
    :binary(numeric),
  ]
  for picture in pictures {
    expect shown(picture, bytes) is not none or (try picture.first_fault(bytes, ebcdic)).at < 2
  }
}

test "a binary field of any width has its sign in its first bit" {
  (digits, size, least, most) = each(
    (1, 2, "-32768", "65535"),
    (4, 2, "-32768", "65535"),
    (5, 4, "-2147483648", "4294967295"),
    (9, 4, "-2147483648", "4294967295"),
    (10, 8, "-9223372036854775808", "18446744073709551615"),
  )
  signed = Picture.binary(Numeric { digits, is_signed: true })
  expect signed.size() == size
  expect shown(signed, List.filled(size, u8(0xff))) == "-1"
  expect shown(signed, concat([[0x80], List.filled(size - 1, u8(0))])) == least
  expect shown(signed, concat([List.filled(size - 1, u8(0)), [0x80]])) == "+128"
  expect shown(:binary(Numeric { digits }), List.filled(size, u8(0xff))) == most
}
