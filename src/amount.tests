fn number(text: Str) -> Amount { parse(text) else panic("{text} isn't a number") }

test "a number may have a sign and a point" {
  expect parse("-012.50") == Amount { sign: :minus, digits: "01250", places: 2 }
  expect parse("+.5") == Amount { sign: :plus, digits: "5", places: 1 }
  expect parse("5.") == Amount { sign: :unsigned, digits: "5", places: 0 }
  expect parse(each("", "-", ".", "+.", "1.2.3", "--1", "1-", "1,000", "1E3", "0x1", "٣")) is none
}

test "amounts are ordered by their exact values" {
  // Each row's numbers are equal, and less than those below.
  rows = [
    "-1{"0".repeat(40)}",
    "-10 -010.0",
    "-9.99",
    "-.01",
    "0 -0 +0.00 -.0 000",
    "0.{"0".repeat(40)}1",
    ".5 0.50",
    "341.75 +0341.750",
    "341.751",
    "1234567890123456789.01",
    "1234567890123456789.02",
  ]

  (left, right) = (each(0..11), each(0..11))
  expected: Order = if left < right { :less } else if left > right { :greater } else { :equal }
  for mine in rows[left].words() {
    for theirs in rows[right].words() { expect number(mine).compare(number(theirs)) == expected }
  }
}
