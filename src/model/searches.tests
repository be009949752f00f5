// Makes up searches, and judges them by what the writer of each record says it should show.
import random { Rng }
import ./fields { pick }
import ./samples { Need, Sample }

pub data Wanted { tests: List<Test> }

// `value` is written as the screen would show it.
data Test { field: Text, verb: Text, value: Text = "" }

pub fn Wanted.text(self) -> Text {
  @tests.map(each => "{each.field} {each.verb} {each.value}").join(" AND ")
}

// Each test is about a field that one of the records shows, and a value at or near the one there.
pub fn any_search(edit rng: Rng, records: [Sample]) -> Wanted? {
  var candidates = List<Test>()
  for record in records {
    for at, line in record.lines {
      // Bytes that weren't read have their heading's name, which may be a group's.
      is_unread = at > 0 and record.lines[at - 1].label == line.label
      if line.blame is some(blame) and blame.field is not "FILLER" | "(unused)" and not is_unread {
        candidates.push(Test { field: blame.field, verb: "INVALID" })
      }

      if line.shown is some(shown) {
        candidates.push(test_near(edit rng, need_at(record, at).field, shown))
      }
    }
  }

  if candidates.is_empty() { return none }
  var tests = List<Test>()
  for _ in 0..pick(edit rng, [1, 1, 2, 3]) { tests.push(pick(edit rng, candidates)) }
  Wanted { tests }
}

// The field that a line's value or problem comes from. For a heading, that's its type or its count.
fn need_at(record: Sample, at: Size) -> Need {
  record.needs[at] else panic("that line shows no field")
}

fn is_number(shown: Str) -> Bool {
  not shown.starts_with("\"") and not shown.ends_with("VALUES")
}

fn test_near(edit rng: Rng, field: Str, shown: Str) -> Test {
  if is_number(shown) {
    verbs: List<Text> = ["=", "<>", "<", "<=", ">", ">="]
    longer = if shown.has('.') { copy shown } else { "{shown}." }
    values: List<Text> = [
      shown,
      "{longer}00",
      "{longer}01",
      "-{shown.trim_chars("-").trim_chars("+")}",
      "0",
    ]
    return Test { field, verb: pick(edit rng, verbs), value: pick(edit rng, values) }
  }

  if rng.chance(0.3) {
    return Test { field, verb: "HAS", value: pick(edit rng, parts) }
  }

  value = if rng.chance(0.6) { copy shown } else { pick(edit rng, wordings) }
  Test { field, verb: if rng.chance(0.6) { "=" } else { "<>" }, value }
}

const parts: List<Text> = [`"A"`, `"B7"`, `" "`, `"A "`, `""`]
const wordings: List<Text> = [`"A"`, `""`, "LOW-VALUES", "HIGH-VALUES"]

pub fn Wanted.finds(self, record: Sample) -> Bool {
  @tests.all(each => each.first_line(record) is not none)
}

// The line that a valid record opens at. A field's own line is better than a heading that shows it.
pub fn Wanted.opening_line(self, record: Sample) -> Size {
  first = @tests[0].first_line(record) else panic("the record wasn't found")
  need = need_at(record, first)
  record.lines.find_where(
    line => line.shown is not none
      and line.label.cut('(').0 == need.field
      and line.start == need.start
  ) else first
}

// What a found record's Contents begins with.
pub fn Wanted.evidence(self, record: Sample) -> List<Text> {
  var seen = Set<(Text, Size)>(), texts = List<Text>()
  for each in @tests {
    at = each.first_line(record) else panic("the record wasn't found")
    (line, start) = (record.lines[at], need_at(record, at).start)
    if seen.has((each.field, start)) { continue }
    seen.add((each.field, start))

    finding = if each.verb == "INVALID" {
      line.blame.map(blame => "✗ {blame.reason.title}")
    } else {
      copy line.shown
    }

    texts.push("{each.field}{record.subscripts(at)} {finding else panic("it passed")}")
  }

  texts
}

fn Test.first_line(self, record: Sample) -> Size? {
  for at, line in record.lines {
    if @verb == "INVALID" {
      if line.blame is some(blame) and blame.field == @field { return at }
    } else if line.shown is some(shown)
        and record.needs[at] is some(need)
        and need.field == @field {
      if @accepts(shown, need.end - need.start) { return at }
    }
  }

  none
}

fn Test.accepts(self, shown: Str, size: Size) -> Bool {
  if @verb == "HAS" {
    return shown.starts_with("\"")
      and shown.trim_chars("\"").pad_end(size).contains(@value.trim_chars("\""))
  }

  if not is_number(shown) { return (shown == @value) == (@verb == "=") }
  (held, wanted) = (signed_digits(shown), signed_digits(@value))
  @verb.has(if held < wanted { '<' } else if held > wanted { '>' } else { '=' })
}

// Forty digits on each side of the point, each with the number's sign. These sort as numbers do.
fn signed_digits(number: Str) -> List<Int> {
  (whole, fraction) = number.trim_chars("-").trim_chars("+").cut('.')
  digits = whole.pad_start(40, '0') + (fraction else "").pad_end(40, '0')
  digits.bytes.map(digit => (Int(digit) - '0') * (if number.starts_with("-") { -1 } else { 1 }))
}
