import ../charset
import ../copybook/copybook
import ../outline
import ./query

// Whether some row passes, for a record that holds one field, F.
fn is_passed(text: Str, clauses: Str, record: [u8]) -> Bool {
  (root, chars) = (copybook.parse("01 F PIC {clauses}."), charset.cp037())
  criterion = query.parse(text, root)[0]
  outline.of_record(root, record, chars).any(row => criterion.passes(row, record, chars))
}

test "each symbol compares as it's written" {
  passed = [u8(0xf4), 0xf5, 0xf6].map(digit => {
    ["=", "<>", "<", "<=", ">", ">="]
      .filter(symbol => is_passed("F {symbol} 5", "9", [digit]))
      .join(" ")
  })

  expect passed == ["<> < <=", "= <= >=", "<> > >="]
}

test "text is compared exactly, apart from trailing spaces, and HAS sees those too" {
  record: [u8; 4] = [0x40, 0xc1, 0x40, 0x40]
  expect is_passed(
    "F {each("= ' A'", "= ' A      '", "<> 'A'", "HAS 'A  '", "HAS ''")}",
    "X(4)",
    record,
  )
  failing = each("= 'A'", "= ' a'", "= ' A\t'", "<> ' A '", "HAS 'A   '", "HAS 'a'", "INVALID")
  expect not is_passed("F {failing}", "X(4)", record)
}

test "LOW-VALUES and HIGH-VALUES have no text, and equal only their own word" {
  (fill, word, other) =
    each((u8(0x00), "LOW-VALUES", "HIGH-VALUES"), (u8(0xff), "HIGH-VALUES", "LOW-VALUES"))
  for check in ["= {word}", "<> {other}", "<> ''", "<> '{word}'"] {
    expect is_passed("F {check}", "XX", [fill, fill])
  }

  for check in [
    "<> {word}",
    "= {other}",
    "= ''",
    "= '{word}'",
    "HAS ''",
    "HAS 'VALUES'",
    "INVALID",
  ] {
    expect not is_passed("F {check}", "XX", [fill, fill])
  }
}

test "a damaged or cut-off field is INVALID, and passes nothing else" {
  record = [u8(0xf1), 0x05][..each(1, 2)]
  expect is_passed("F INVALID", "XX", record) and is_passed("F INVALID", "99", record)
  expect not is_passed("F {each("= '1'", "<> 'A'", "<> LOW-VALUES", "HAS '1'")}", "XX", record)
  expect not is_passed("F {each("= 1", "<> 0", ">= 0")}", "99", record)
}
