test "the built-in table is EBCDIC" {
  expect cp037().decode([0xd1, 0x96, 0xa2, 0x51, 0x40, 0xf7]) == "José 7"
}

// These are from Python's cp037 codec, and not from tables/cp037.txt.
test "the built-in table has all of code page 037, and no control code" {
  printable: List<Text> = [
    " \u{a0}âäàáãåçñ¢.<(+|&éêëèíîïìß!$*);¬",
    "-/ÂÄÀÁÃÅÇÑ¦,%_>?øÉÊËÈÍÎÏÌ`:#@'=\"",
    "Øabcdefghi«»ðýþ±°jklmnopqrªºæ¸Æ¤",
    "µ~stuvwxyz¡¿ÐÝÞ®^£¥·©§¶¼½¾[]¯¨´×",
    "\{ABCDEFGHI\u{ad}ôöòóõ}JKLMNOPQR¹ûüùúÿ",
    "\\÷STUVWXYZ²ÔÖÒÓÕ0123456789³ÛÜÙÚ",
  ]
  chars = cp037()
  expect chars.decode(List.filled_by(0xff - 0x40, at => u8(0x40 + at))) == printable.join("")
  for byte in 0..0x40 { expect chars.char(u8(byte)) is none }
  expect chars.char(0xff) is none
}

test "a supplied table decides what each byte means" {
  greek = parse("# Greek\r\n\r\n0xC1\t0x03A9\t#OMEGA\r\n0xc2 0x41\r\n")
  expect greek.decode([0xc2, 0xc1]) == "AΩ"
}

test "a byte that's left out, undefined or a control code isn't text" {
  sparse = parse("0x01 0x41\n0x02 #UNDEFINED\n0x03 0x1B\n0x04 0x202E")
  expect sparse.first_fault([1, 1, each(0, 2, 3, 4), 0]) == Fault { at: 2, reason: :not_text }
}

test "a bad table is refused at its line" {
  second = each("0x100 0x41", "C1 0x41", "0xC1 A", "0xC1 0xD800", "0xC1 0x41 0x42", "0x40 0x21")
  expect parse("0x40 0x20\n{second}") fails Mistake { line: 2, .. }
}

expect parse("# nothing") fails Mistake { message: "the table has no characters", .. }
