// Works out how a field is stored from its PICTURE, USAGE, SIGN and BLANK clauses.
import ../amount { Numeric }
import ../mistake { Mistake }
import ../picture { Picture, max_binary_digits }
import ../records { Length }
import ../zoned { SignPlace, Zoned }

pub table Usage | suffix: Str {
  display       | ""
  packed        | " COMP-3"
  binary        | " COMP"
}

// One symbol of a picture, and how many times it's repeated.
data Run { symbol: u8, count: Length }

// A picture with any of these is for people to read, so it's shown as text.
const text_symbols = ascii_set("XAZB0/,.+-*$CRD")

pub fn parse(
  line: Size,
  written: Str,
  usage: Usage,
  sign: SignPlace,
  is_blank_when_zero: Bool = false,
) -> Picture {
  require not written.is_empty()  // No token is an empty word.

  unsupported = Mistake { line, message: "the picture {written} isn't supported" }
  runs = parse_runs(written) else fail unsupported

  if numeric_of(runs) is some(numeric) {
    return match usage {
      :display => :zoned(Zoned { numeric, sign, is_blank_when_zero })
      :packed => :packed(numeric)
      :binary if numeric.digits <= max_binary_digits => :binary(numeric)
      :binary => fail Mistake { line, message: "COMP holds at most {max_binary_digits} digits" }
    }
  }

  if not runs.all(run => run.symbol == '9' or text_symbols.has(run.symbol)) { fail unsupported }
  if usage is not :display {
    fail Mistake { line, message: "{written}{usage.suffix} isn't a number" }
  }

  :text(runs.sum(run => run.count))
}

// Returns none if a count is malformed, or the counts add up to more than any size can be.
fn parse_runs(written: [u8]) -> List<Run>? {
  var runs = List<Run>(), rest = written
  var total: Size = 1  // This leaves room for a separate sign.
  while rest.first() is some(symbol) {
    var count: Length = 1
    rest = rest[1..]
    if rest.strip_prefix("(") is some(inside) {
      (digits, after) = inside.cut(')')
      count = try Length.of(try digits.parse_digits(10))
      rest = try after
    }

    total = try Size.of(total + count)
    runs.push(Run { symbol, count })
  }

  runs
}

// Returns none unless the picture is some 9s, with at most one V and perhaps an S in front.
fn numeric_of(runs: [Run]) -> Numeric? {
  var digits = 0, point: Int? = none, is_signed = false
  for index, run in runs {
    match run.symbol {
      '9' => digits += run.count
      'S' if index == 0 and run.count == 1 => is_signed = true
      'V' if point is none and run.count == 1 => point = digits
      else => return none
    }
  }

  if digits == 0 { return none }
  Numeric { digits, places: digits - (point else digits), is_signed }
}
