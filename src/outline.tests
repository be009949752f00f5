import codec
import random
import ./copybook/copybook
import ./fixtures { bytes_of }
import ./model/fields
import ./model/layouts
import ./model/samples { Blame }

const ebcdic = charset.cp037()

// Each row's name and offset, and then its value or its problem.
fn lines(source: Str, hex: Str) -> List<Text> {
  root = copybook.parse(source)
  record = bytes_of(hex)
  of_record(root, record, ebcdic).map(row => {
    var line = "{" ".repeat(row.depth)}{row.label()}@{row.span.start}"
    if row.value(record, ebcdic) is some(value) { line.add(" {value.shown()}") }
    if row.problem is some(problem) { line.add(" {problem.fault.reason.name}@{problem.offset()}") }
    line
  })
}

test "nested repeats are read at their own offsets" {
  source = "01 R. 05 G OCCURS 2. 10 A PIC X. 10 B PIC S9 COMP-3 OCCURS 2. 05 Z PIC 9."
  expect lines(source, "c1 1c 2d c2 3c 4d f9") == [
    "R@0",
    " G@0",
    "  G(1)@0",
    `   A@0 "A"`,
    "   B@1",
    "    B(1)@1 +1",
    "    B(2)@2 -2",
    "  G(2)@3",
    `   A@3 "B"`,
    "   B@4",
    "    B(1)@4 +3",
    "    B(2)@5 -4",
    " Z@6 9",
  ]
}

test "a damaged field doesn't hide the next" {
  expect lines("01 R. 05 FILLER PIC X. 05 A PIC 999 COMP-3. 05 B PIC 9.", "07 12ff f5")
    == ["R@0", " FILLER@0", " A@1 bad_high_digit@2", " B@3 5"]
}

test "a short record has one problem, where it ends" {
  source = "01 R. 05 A PIC XX. 05 FILLER PIC XX. 05 B PIC X OCCURS 999999999999."
  expect lines(source, "c1") == ["R@0", " A@0 cut_off@1"]
  expect lines(source, "c1c1") == ["R@0", ` A@0 "AA"`, " FILLER@2 cut_off@2"]
  expect lines(source, "c1c1 0000 c2")[4..] == [`  B(1)@4 "B"`, "  B(2)@5 cut_off@5"]
}

const two_kinds = """
  01 R. 05 K PIC X. 05 BODY PIC XX.
  *@WHEN K = 'A' 'B'
  05 WORDS REDEFINES BODY PIC XX.
  *@WHEN K = 'C'
  05 SUM REDEFINES BODY PIC S9 COMP-3.
  05 Z PIC 9.
  """

test "the same bytes are read as their type says" {
  expect lines(two_kinds, "{each("c1", "c2")} 5dc1 f9")[2..]
    == [" BODY@1", `  WORDS@1 ")A"`, " Z@3 9"]
  expect lines(two_kinds, "c3 5dc1 f9")[2..] == [" BODY@1", "  SUM@1 -5", "  (unused)@2", " Z@3 9"]
}

test "an unknown type is flagged at the type field, and no overlay is tried" {
  expect lines(two_kinds, "{each("c4", "81", "40", "00")} 5dc1 f9")[2..]
    == [" BODY@1 unknown_type@0", " Z@3 9"]
  expect lines(two_kinds, "07 5dc1 f9")[1..] == [" K@0 not_text@0", " BODY@1 not_text@0", " Z@3 9"]
}

test "each occurrence has its own type, which may come after the overlay" {
  source = "05 P PIC X. 05 G OCCURS 2.\n*@WHEN K = 1\n10 A PIC X.\n*@WHEN K = 2\n10 B REDEFINES A PIC 9. 10 K PIC 9 COMP-3."
  found = lines(source, "c1 f7 2f f8 1f")
  expect found.has("    B@1 7") and found.has(`    A@3 "8"`)
  expect lines(source, "c1 f7 2f f8 3f").has("   (overlay)@3 unknown_type@4")
  expect lines(source, "c1 f7 2f").last() == "   (overlay)@3 cut_off@3"
}

test "a type field outside a repeat selects for every occurrence" {
  source = "05 K PIC 9. 05 G OCCURS 2. 10 A PIC X.\n*@WHEN K = 2\n10 B REDEFINES A PIC 9."
  expect lines(source, "f2 f7 f8").last() == "    B@2 8"
}

test "a type that only begins with a listed one is unknown" {
  source = "05 K PIC XX. 05 A PIC X.\n*@WHEN K = 'A'\n05 B REDEFINES A PIC 9."
  expect lines(source, "c140 f7").last() == "  B@2 7"
  expect lines(source, "c1c2 f7").last() == " A@2 unknown_type@0"
}

test "a type field in nested repeats is read from its own occurrence" {
  source = """
    05 G OCCURS 2. 10 H OCCURS 2. 15 K PIC 9. 15 A PIC X.
    *@WHEN K = 1
    15 B REDEFINES A PIC 9.
    """
  expect lines(source, "f1f5 f2f6 f3f7 f1f8").filter_map(line => line.cut_text("     ").1) == [
    "B@1 5",
    "B@7 8",
  ]
}

test "a type field and a count are found after an overlay that's longer than what it redefines" {
  source = """
    05 A PIC X.
    *@WHEN K = 1
    05 B REDEFINES A PIC 999.
    05 G OCCURS 1.
    *@WHEN J = 4
    10 C PIC X.
    *@WHEN J = 5
    10 D REDEFINES C PIC XX.
    10 J PIC 9.
    05 K PIC 9.
    *@WHEN L = 6
    05 E. 10 L PIC 9.
    05 N PIC 9. 05 F PIC 9 OCCURS 0 TO 3 DEPENDING ON N.
    """
  found = lines(source, "f3f3f3 c1c2 f5 f1 f6 f1 f7f8f9")
  expect found.has("  B@0 333") and found.has(`    D@3 "AB"`) and found.has("   L@7 6")
  expect found.last_items(2) == ["  F(1)@9 7", "  (unused)@10"]
}

test "each kind of record can have its own 01" {
  source = "*@WHEN H = 'H'\n01 HEAD. 05 H PIC X.\n*@WHEN D = 'D'\n01 LINE. 05 D PIC X. 05 N PIC 9."
  expect lines(source, "c4 f1") == ["(overlay)@0", " LINE@0", `  D@0 "D"`, "  N@1 1"]
  expect lines(source, "e9 f1") == ["(overlay)@0 unknown_type@0"]
}

test "an overlay can be the one that's always used" {
  source = "05 A PIC XX.\n*@ALWAYS\n05 B REDEFINES A PIC 9."
  expect lines(source, "f1 00") == ["A@0", " B@0 1", " (unused)@1"]
}

const counted = "05 N PIC S9. 05 A PIC 9 OCCURS 1 TO 3 TIMES DEPENDING ON N."

test "only the occurrences in use are read" {
  expect lines(counted, "f2 f7f840")[2..] == [" A@1", "  A(1)@1 7", "  A(2)@2 8", "  (unused)@3"]
  expect lines(counted, "f1 f74040").last() == "  (unused)@2"
  expect lines(counted, "f3 f7f840").last() == "  A(3)@3 not_digit@3"
}

test "a bad count is flagged, and no occurrence is read" {
  expect lines(counted, "{each("f0", "f4", "d1")} f7f8f9")[2..] == [" A@1 bad_count@0"]
  expect lines(counted, "40 f7f8f9")[2..] == [" A@1 not_signed_digit@0"]
}

// One line of a generated layout.
type Line =
  | group
  | repeated_group
  | field
  | packed
  | filler
  | repeated_field
  | varying
  | overlays
  | close

fn generated_layout(steps: [Line]) -> Text {
  var source = "01 R. 02 K PIC 9.\n", level = 2
  for number, step in steps.first_items(12) {
    name = "{level} F{number}"
    inner = "{level + 1} K{number} PIC 9."
    source.add(match step {
      :group => "{name}. {inner}\n"
      :repeated_group => "{name} OCCURS 2. {inner}\n"
      :field => "{name} PIC S99.\n"
      :packed => "{name} PIC 99 COMP-3.\n"
      :filler => "{level} PIC XX.\n"
      :repeated_field => "{name} PIC X OCCURS 2.\n"
      :varying => "{name} PIC X OCCURS 0 TO 2 DEPENDING ON K.\n"
      :overlays =>
        "*@WHEN K = 1\n{name} PIC XXX.\n*@WHEN K = 2\n{level} G REDEFINES F{number}. {inner}\n"
      :close => ""
    })

    if step is :group | :repeated_group | :overlays { level += 1 }
    if step is :close and level > 2 { level -= 1 }
  }

  source
}

test "in any layout, each byte is in one row, and a short record is flagged" (
  steps: List<Line>,
  noise: List<u8>,
  cut: u8,
) {
  root = copybook.parse(generated_layout(steps)) catch e {
    expect e.message.contains("DEPENDING ON")
    return
  }

  var record: List<u8> = [each(0xf0, 0xf1, 0xf2, 0xf3)]
  record.extend(noise)
  record.grow_to(root.size, 0xf1)
  record.truncate(each(root.size, 1 + cut % root.size))
  rows = of_record(root, record, ebcdic)

  var covered = 0
  for at, row in rows {
    if rows.get(at + 1) is some(next) and next.depth > row.depth { continue }
    expect row.span.start == covered and row.landing_offset() <= min(record.size, root.size - 1)
    covered = row.span.end()
  }

  if record.size == root.size {
    expect covered == root.size
  } else {
    expect covered > record.size and rows.any(row => row.problem?.fault.reason == :cut_off)
  }
}

test "any field shows the value that was stored, or else the first byte that was spoiled" (
  seed: u64,
) {
  var rng = random.new(seed)
  for _ in 0..20 {
    form = fields.any_form(edit rng)
    var stored = fields.any_value(edit rng, form)
    if rng.chance(0.5) { stored = fields.damaged(edit rng, form, stored) }

    root = copybook.parse("01 A {form.clauses()}.")
    expect root.size == stored.bytes.size
    row = of_record(root, stored.bytes, ebcdic)[0]
    expect row.value(stored.bytes, ebcdic)?.shown() == stored.shown
    expect row.problem?.fault == stored.fault
  }
}

// Returns the layout and the first difference, if the outline isn't the one that was written.
fn mismatch(source: Str, root: Item, sample: samples.Sample) -> Text? {
  actual = of_record(root, sample.bytes, ebcdic).map(row => samples.Line {
    label: row.label(),
    depth: row.depth,
    start: row.span.start,
    size: row.span.size,
    shown: row.shown_field()?.value(sample.bytes, ebcdic)?.shown(),
    blame: row.problem.map(problem => {
      raw = problem.span.bytes_in(sample.bytes)
      Blame { field: problem.field, raw, offset: problem.offset(), reason: problem.fault.reason }
    }),
  })

  if actual == sample.lines { return none }
  var at = 0
  while actual.get(at) == sample.lines.get(at) { at += 1 }
  expected = sample.lines[at..].first_items(1)
  "{source}{codec.hex(sample.bytes)}\nexpected {expected}\nfound {actual[at..].first_items(1)}"
}

test "in any layout, the overlays, values and offending bytes are those that were written" (
  seed: u64,
) {
  var rng = random.new(seed)
  layout = layouts.any_layout(edit rng)
  source = layout.copybook()
  root = copybook.parse(source)
  for damage in [0.0, 0.05, 0.3] {
    expect mismatch(source, root, samples.any_sample(edit rng, layout, damage)) is none
  }
}

test "in any layout, a short record is read up to its end, and flagged there" (seed: u64) {
  var rng = random.new(seed)
  layout = layouts.any_layout(edit rng)
  source = layout.copybook()
  root = copybook.parse(source)
  whole = samples.any_sample(edit rng, layout, 0.02)
  for _ in 0..3 {
    short = whole.cut_to(rng.below(whole.bytes.size))
    expect mismatch(source, root, short) is none
    expect short.lines.any(line => line.blame?.reason == :cut_off)
  }
}

test "spaces are a zero in a field that's BLANK WHEN ZERO, if they fill it" {
  source = "01 A PIC 9V99 BLANK WHEN ZERO."
  expect lines(source, each("404040", "f0f0f0")) == ["A@0 0.00"]
  expect lines(source, "f1f2f3") == ["A@0 1.23"]
  expect lines(source, "4040f3") == ["A@0 not_digit@0"]
  expect lines(source, "f14040") == ["A@0 not_digit@1"]
  expect lines("01 A PIC 9V99.", "404040") == ["A@0 not_digit@0"]
}

test "a group's SIGN clause passes over its unsigned fields" {
  expect lines("01 R. 05 G SIGN LEADING SEPARATE. 10 U PIC 99. 10 S PIC S99.", "f1f2 4ef1f2")[2..]
    == ["  U@0 12", "  S@2 +12"]
}

test "a whole clause that can't apply to its field changes nothing" {
  source = """
    01 R.
    05 N PIC S999 COMP-3 SIGN LEADING SEPARATE.
    05 T PIC XX BLANK WHEN ZERO.
    05 JUST PIC X.
    """

  expect copybook.parse(source).size == 5
  expect lines(source, "123d 4040 05") == ["R@0", " N@0 -123", ` T@2 ""`, " FILLER@4"]
}
