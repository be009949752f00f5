import random
import ../model/fields { pick }
import ./copybook

pub fn kinds(source: Str) -> List<Kind> { split(source).map(token => token.kind) }

test "a period ends an entry only outside a picture or a literal" {
  expect kinds("01 9,999.99, 'IT''S. '.")
    == [:word("01"), :word("9,999.99"), :literal("IT'S. "), :period]
}

test "a rule is one token, however long it is" {
  rule = Kind.rule([:word("WHEN"), :word("KIND"), :word("="), :literal("a"), :literal("b")])
  expect kinds("{each("", "      ", "000100")}*@when KIND='a',{" ".repeat(80)}'b'") == [rule]
}

test "what can't be split is refused at its line" {
  long = "{"       05 A PIC 9".pad_end(76)}COMP-3."
  expect split("\n{each("01 'A", "000100X01 A.", long)}") fails Mistake { line: 2, .. }
}

test "no text makes it panic" (source: Text) {
  _ = split(source) catch _ {}
}

test "a listing's word is skipped between entries, or on a line of its own" {
  expect kinds("01 A\nSKIP2\nCOMP. EJECT\nSKIP1 05 B") == kinds("01 A COMP. 05 B")
}

test "a comma before an entry's period is part of its picture" {
  expect copybook.parse("01 R. 05 A PIC 999,. 05 B PIC X.").size == 5
}

test "an edited field has a byte for each symbol, whatever separator follows it" (seed: u64) {
  var rng = random.new(seed), symbols = "Z"
  for _ in 0..rng.below(5) { symbols.push(pick(edit rng, "Z9B0/,.+-*$".bytes)) }
  separator = each(".", ", VALUE ZERO.", "; VALUE ZERO.")
  expect copybook.parse("01 A PIC {symbols}{separator}").size == symbols.size
}
