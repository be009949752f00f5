fn picture_of(written: Str, usage: Usage = :display) -> Picture {
  parse(1, written, usage, SignPlace {})
}

test "S and V give a sign and a point, and take no room" {
  money = Numeric { digits: 9, places: 2, is_signed: true }
  expect picture_of(each("S9(7)V99", "S99(06)V9(2)"), :packed) == :packed(money)
  expect picture_of("S9(7)V99", :packed).size() == 5
  expect picture_of("S9(7)V99", :binary).size() == 4
  expect picture_of("S9(7)V99").size() == 9
  expect picture_of("V999", :packed) == :packed(Numeric { digits: 3, places: 3 })
}

test "letters and edited numbers are text" {
  expect picture_of("X(3)A99") == :text(6)
  expect picture_of("$Z,ZZ9.99CR") == :text(11)
}

test "a picture that can't be read exactly is refused" {
  written = each("9(3)PP", "9V9V9", "9S", "SV", "X(0)", "X(3", "N(4)", "X(99999999999999999)")
  expect picture_of(written) fails Mistake { .. }
  expect picture_of("X(4)", :packed) fails Mistake { message: "X(4) COMP-3 isn't a number", .. }
  expect picture_of("9(19)", :binary) fails Mistake { message: "COMP holds at most 18 digits", .. }
}
