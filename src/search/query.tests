import ../amount { Amount }
import ../copybook/copybook
import ../sample

fn parsed(text: Str) -> List<Criterion> {
  root = copybook.parse(sample.layout_source.utf8_lossy()) catch _ { panic("the example is sound") }
  parse(text, root)
}

fn check_of(text: Str) -> Check { parsed(text)[0].check }

fn refusal_of(text: Str) -> Text {
  _ = parsed(text) catch e { return e.message }
  panic("{text} was accepted")
}

test "tests are joined by AND, in either case, and need no spaces around a symbol or a quote" {
  text = each(
    "LAST-NAME HAS 'BRIEN' and BALANCE<0 AND PAID INVALID",
    "  last-name has'BRIEN'And balance < 0 and Paid invalid ",
  )

  zero = Amount { sign: :unsigned, digits: "0", places: 0 }
  expect parsed(text) == [
    Criterion { field: "LAST-NAME", check: :has("BRIEN") },
    Criterion { field: "BALANCE", check: :number(:less, zero) },
    Criterion { field: "PAID", check: :invalid },
  ]
}

test "each symbol may be followed at once by a sign" {
  relation = each(Relation.all)
  expect check_of("PAID{relation.symbol}-.5")
    == :number(relation, Amount { sign: :minus, digits: "5", places: 1 })
}

test "text is quoted as in a rule, and LOW-VALUES and HIGH-VALUES aren't" {
  expect check_of(each(`LAST-NAME = 'O''BRIEN'`, `LAST-NAME = "O'BRIEN"`))
    == :equals(:text("O'BRIEN"))
  expect check_of("STREET HAS ' a AND b<c '") == :has(" a AND b<c ")
  expect check_of("STREET = low-values") == :equals(:low_values)
  expect check_of("STREET <> HIGH-VALUES") == :differs(:high_values)
  expect check_of("STREET <> 'HIGH-VALUES'") == :differs(:text("HIGH-VALUES"))
}

test "a name that isn't a field's is refused" {
  expect refusal_of("NO-SUCH = 1") == "No field that's read is named NO-SUCH."
  expect refusal_of("IS-AUTO INVALID") == "No field that's read is named IS-AUTO."
  expect refusal_of("filler {each("= 'A'", "INVALID")}")
    == "FILLER isn't read, so it can't be tested."

  group = each("HOLDER", "POLICY", "COVER", "HOME-COVER", "CLAIM")
  expect refusal_of("{group} = 'A'") == "{group} is a group, so name one of its fields."
}

test "a test that suits no field of its name is refused" {
  expect refusal_of("PREMIUM {each("= 'A'", "<> '1'", "HAS '1'", "= LOW-VALUES")}")
    == "PREMIUM is a number, so it can be compared only with a number, without quotes."
  expect refusal_of("LAST-NAME {each("=", "<")} 1")
    == "LAST-NAME is text, so it needs =, <> or HAS, and quotes."
  expect refusal_of("LAST-NAME > {each("'A'", "LOW-VALUES")}") == "> is for numbers only."
}

test "a search that can't be read is refused, and says where" {
  value = "Expected a number, text in quotes, LOW-VALUES or HIGH-VALUES"
  symbol = "Expected =, <>, <, <=, >, >=, HAS or INVALID after PAID,"
  expect refusal_of("LAST-NAME = 'PEÑA") == "A quote isn't closed."
  expect refusal_of("PAID < 0 AND") == "Expected a field's name at the end."
  expect refusal_of("= 1") == "Expected a field's name in place of = 1."
  expect refusal_of("PAID") == "{symbol} at the end."
  expect refusal_of("PAID =< 1") == "{symbol} in place of =< 1."
  expect refusal_of("PAID <") == "{value} at the end."
  expect refusal_of("PAID < 1,000") == "{value} in place of 1,000."
  expect refusal_of("LAST-NAME = PEÑA") == "{value} in place of PEÑA."
  expect refusal_of("STREET HAS LOW-VALUES") == "Expected text in quotes in place of LOW-VALUES."
  expect refusal_of("PAID < 0 OR PAID > 9") == "Expected AND in place of OR PAID > 9."
  expect refusal_of("POLICY-TYPE = 'H' 'R'") == "Expected AND in place of 'R'."
}

test "a name may be a keyword, a group's too, or have an accent" {
  root = copybook.parse("01 HAS. 05 AND PIC 9. 05 INVALID PIC X. 05 HAS PIC X. 05 année PIC 9.")
  criteria = parse("and = 1 and invalid invalid and has has 'A' and ANNÉE = 1", root)
  expect criteria.map(each => each.field) == ["AND", "INVALID", "HAS", "ANNéE"]
}

const pieces: List<Text> = [
  "PAID", "STREET", " ", " AND ", "HAS", "INVALID", "<", "=", ">", "'", "\"", "-", ".", "1", "Ñ",
  "\t",
]

test "any text is read or refused" (choices: List<u8>, tail: Text) {
  text = choices.map(choice => pieces[choice % pieces.size]).join("")
  _ = parsed(each("", "PAID", "STREET = ") + text + tail) catch e {
    expect not e.message.is_empty()
  }
}
