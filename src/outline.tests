import codec
import ./copybook/copybook

const ebcdic = charset.cp037()

// Each row's name and offset, and then its value or its problem.
fn lines(source: Str, hex: Str) -> List<Text> {
  root = copybook.parse(source)
  record = codec.from_hex(hex.replace(" ", "")) else panic("that isn't hex")
  of_record(root, record, ebcdic).map(row => {
    var line = "{" ".repeat(row.depth)}{row.label()}@{row.span.start}"
    if row.value(record, ebcdic) is some(value) { line.add(" {value.shown()}") }
    if row.problem is some(problem) { line.add(" {problem.fault.reason.name}@{problem.offset()}") }
    line
  })
}

test "nested repeats are read at their own offsets" {
  source = "01 R. 05 G OCCURS 2. 10 A PIC X. 10 B PIC S9 COMP-3 OCCURS 2. 05 Z PIC 9."
  expect lines(source, "c1 1c 2d c2 3c 4d f9") == [
    "R@0",
    " G@0",
    "  G(1)@0",
    `   A@0 "A"`,
    "   B@1",
    "    B(1)@1 +1",
    "    B(2)@2 -2",
    "  G(2)@3",
    `   A@3 "B"`,
    "   B@4",
    "    B(1)@4 +3",
    "    B(2)@5 -4",
    " Z@6 9",
  ]
}

test "a damaged field doesn't hide the next" {
  expect lines("01 R. 05 FILLER PIC X. 05 A PIC 999 COMP-3. 05 B PIC 9.", "07 12ff f5")
    == ["R@0", " FILLER@0", " A@1 bad_high_digit@2", " B@3 5"]
}

test "a short record has one problem, where it ends" {
  source = "01 R. 05 A PIC XX. 05 FILLER PIC XX. 05 B PIC X OCCURS 999999999999."
  expect lines(source, "c1") == ["R@0", " A@0 cut_off@1"]
  expect lines(source, "c1c1") == ["R@0", ` A@0 "AA"`, " FILLER@2 cut_off@2"]
  expect lines(source, "c1c1 0000 c2")[4..] == [`  B(1)@4 "B"`, "  B(2)@5 cut_off@5"]
}
