import ./tokens

fn nested(source: Str) -> Node { nest(entries.parse(tokens.split(source))) }

test "a group is as large as its fields and their repeats" {
  expect nested(
    "01 R. 05 A PIC X. 05 G OCCURS 3. 10 B PIC XX OCCURS 2. 10 C PIC 9. 05 D PIC X."
  ).size == 17
}

test "overlays share their bytes, and the largest sets the size" {
  expect nested(
    "05 A PIC X(4). 05 B REDEFINES A PIC X(6). 05 C REDEFINES A PIC X. 05 D PIC X."
  ).size == 7
  expect nested("01 HEADER PIC X(4). 01 DETAIL PIC X(9).").size == 9
}

test "fields take their group's usage and sign" {
  expect nested("01 R COMP-3. 05 G. 10 A PIC 9(5). 05 B PIC 9(5) DISPLAY.").size == 8
  expect nested("01 R LEADING SEPARATE. 05 A PIC S9. 05 B PIC 9.").size == 3
}

test "entries that don't fit together are refused at their line" {
  source = each(
    "01 R.\n05 A.",
    "01 R.\n05 A PIC X. 10 B PIC X.",
    "05 A PIC X. 05 B PIC X.\n05 C REDEFINES A PIC X.",
    "05 A PIC X.\n01 B PIC X.",
    "01 R.\n05 A PIC X(9999999999) OCCURS 9999999999.",
  )
  expect nested(source) fails Mistake { line: 2, .. }
}

expect nested("") fails Mistake { message: "the layout has no fields", .. }
