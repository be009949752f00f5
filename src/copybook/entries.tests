import random
import ../fixtures { refusal }
import ../layout { Item }
import ../model/fields
import ../model/layouts
import ./copybook

fn entries_of(source: Str) -> List<Entry> { parse(tokens.split(source)) }

test "clauses come in any order, over several lines" {
  expect entries_of("05 Rate usage is comp-3 occurs 4 times\n picture is s9v99.") == [
    Entry {
      line: 1,
      level: 5,
      name: "RATE",
      picture: "S9V99",
      usage: :packed,
      occurs: Occurs { max: 4 },
    },
  ]
}

test "an entry with no name is filler" {
  expect entries_of("05 PIC X.") == [Entry { line: 1, level: 5, picture: "X" }]
}

test "a SIGN clause gives the sign's place" {
  expect entries_of("05 A PIC S9 SIGN IS LEADING SEPARATE CHARACTER.")[0].sign
    == SignPlace { is_leading: true, is_separate: true }
  expect entries_of("05 A PIC S9 TRAILING.")[0].sign == SignPlace {}
}

test "each spelling of BLANK WHEN ZERO is known" {
  clause = each("BLANK WHEN ZERO", "BLANK ZEROS", "BLANK WHEN ZEROES")
  expect entries_of("05 PIC 9 {clause}.")
    == [Entry { line: 1, level: 5, picture: "9", is_blank_when_zero: true }]
}

test "each spelling of a usage is known" {
  (usage, spellings) = each(
    (Usage.display, "DISPLAY"),
    (Usage.packed, "COMP-3 COMPUTATIONAL-3 PACKED-DECIMAL"),
    (Usage.binary, "BINARY COMP COMP-4 COMP-5 COMPUTATIONAL COMPUTATIONAL-4 COMPUTATIONAL-5"),
  )
  for spelling in spellings.words() { expect entries_of("05 PIC 9 {spelling}.")[0].usage == usage }
}

test "a usage that would be misread is refused" {
  usages = "COMP-1 COMP-2 COMPUTATIONAL-1 COMPUTATIONAL-2 SYNC SYNCHRONIZED INDEX POINTER NATIONAL"
  for usage in usages.words() {
    expect entries_of("05 {usage} PIC 9.") fails Mistake { line: 1, .. }
  }
}

test "a count's range may be one number, and starts at 0 without TO" {
  expect entries_of("05 A OCCURS 2 TO 2 DEPENDING N.")[0].occurs
    == Occurs { min: 2, max: 2, depending_on: "N" }
  expect entries_of("05 A OCCURS 2 DEPENDING ON N.")[0].occurs
    == Occurs { min: 0, max: 2, depending_on: "N" }
}

test "what doesn't affect the bytes is skipped" {
  extra = each(
    "VALUE IS ALL '*'",
    "VALUE X'00'",
    "VALUE -1.5",
    "JUSTIFIED RIGHT",
    "ASCENDING KEY IS A INDEXED BY I J",
  )
  expect entries_of("05 A OCCURS 2 {extra} PIC X.\n88 IS-ON VALUE 'Y' 'Z'.\n66 B RENAMES A.")
    == entries_of("05 A OCCURS 2 PIC X.")
}

test "an entry that might shift the fields is refused at its line" {
  second = each(
    "05 B PIC X",
    "05 B PIC X\n05 C PIC X.",
    "88 B VALUE 'Y'\n05 C PIC X.",
    "05 B OCCURS 2 INDEXED BY I\n10 C PIC X.",
    "05 B PIC 9 COMP SYNC.",
    "05 COMP-2.",
    "05 B PIC 9 COMP COMP-3.",
    "05 B PIC X OCCURS 0.",
    "05 B PIC X OCCURS 1 TO 2.",
    "05 B PIC X OCCURS 3 TO 2 DEPENDING ON A.",
    "05 B PIC X OCCURS N.",
    "05\nB\nPIC 'X'.",
    "05\nB PIC X",
    "77 B PIC X.",
    "05 B PIC 999 VALUE COMP-3.",
    "05 B PIC S9 LEADING CHARACTER.",
    "88 B VALUE 1 THRU.",
  )
  expect entries_of("01 A.\n{second}") fails Mistake { line: 2, .. }
}

test "rules belong to the entry below them" {
  found = entries_of("01 A.\n*@WHEN K = 'X ', 07\n*@ALWAYS\n05 B.\n05 C.")
  condition = Condition { line: 2, field: "K", codes: [:text("X"), :number(7)] }
  expect found[1].rules == [:when(condition), :always]
  expect found[0].rules.is_empty() and found[2].rules.is_empty()
}

test "a rule that's malformed or misplaced is refused, and never ignored" {
  rule = each("*@WEHN K = 1", "*@WHEN K 1", "*@WHEN K =", "*@WHEN K = X", "*@ALWAYS 1")
  expect entries_of("01 A.\n{rule}\n05 B.") fails Mistake { line: 2, .. }
  misplaced = each("01 A.\n*@ALWAYS", "01 A\n*@ALWAYS\n. 05 B.", "01 A.\n*@ALWAYS\n88 B. 05 C.")
  expect entries_of(misplaced) fails Mistake {
    message: "a rule belongs just above the overlay that it selects",
    ..,
  }
}

test "words that are skipped don't swallow a count, a usage or a group" {
  second = each(
    "05 B PIC 9 OCCURS 3 INDEXED BY I DEPENDING ON N.",
    "05 B PIC 9 OCCURS 3 ASCENDING KEY B DEPENDING ON N.",
    "05 B PIC 9(4) OCCURS 2 INDEXED BY I COMP-X.",
    "88 B VALUE 'Y'\n05 G COMP-3.\n10 C PIC 999.",
    "66 B RENAMES A\n01 G.\n05 C PIC 999.",
  )
  expect entries_of("01 A.\n{second}") fails Mistake { line: 2, .. }
}

// Each clause at its longest, and the parts of it that are whole clauses too.
const clauses: List<(Text, List<Text>)> = [
  ("USAGE IS COMP-3", ["COMP-3"]),
  ("USAGE DISPLAY", ["DISPLAY"]),
  (
    "SIGN IS LEADING SEPARATE CHARACTER",
    ["SIGN IS LEADING", "SIGN IS LEADING SEPARATE", "LEADING"],
  ),
  ("SIGN TRAILING", ["TRAILING"]),
  ("BLANK WHEN ZERO", []),
  ("BLANK ZEROES", []),
  ("JUSTIFIED RIGHT", ["JUSTIFIED"]),
  ("VALUE IS ALL ZEROS", []),
  ("OCCURS 1 TO 2 TIMES DEPENDING ON N", ["OCCURS 1"]),
  ("INDEXED BY I", []),
  ("ASCENDING KEY IS K", []),
  ("REDEFINES A", []),
]

test "a clause that's cut short is refused, wherever it is in its entry" {
  (clause, whole) = each(clauses)
  words = clause.words().list()
  entry = each("05 _ PIC S9.", "05 B _ PIC S9.", "05 B PIC S9 _.", "05 B PIC S9 _ JUST.", "05 _.")
  for size in 1..=words.size {
    start = words[..size].join(" ")
    source = "01 A.\n{entry.replace("_", start)}"
    if size == words.size or whole.has(start) {
      expect entries_of(source).size == 2
    } else {
      expect entries_of(source) fails Mistake { line: 2, .. }
    }
  }
}

test "a field is never left without its name, unless that's a whole clause" {
  (clause, whole) = each(clauses + [("EJECT SKIP1 SKIP2 SKIP3", [])])
  for word in clause.words() {
    found = entries_of("05 {word} PIC S9.") catch _ { continue }
    expect found[0].name == word or whole.has(word)
  }
}

test "a SIGN clause is never ignored for want of an S" {
  sign = "{each("", "SIGN ", "SIGN IS ")}{each("LEADING", "TRAILING")}{each("", " SEPARATE")}"
  picture = each("999", "9V9 COMP-3", "X", "-99")
  entry = each("05 B PIC {picture} {sign}.", "05 {sign} PIC {picture}.")
  expect entries_of("01 A.\n{entry}") fails Mistake { line: 2, .. }
}

// The layout, or none if it's refused.
fn layout_of(source: Str) -> Item? {
  copybook.parse(source) catch _ { return none }
}

test "words that don't affect the bytes never change what those around them mean" (seed: u64) {
  var rng = random.new(seed)
  var lines = layouts.any_layout(edit rng).copybook().lines().map(line => copy line)
  at = rng.below(lines.size)
  entry = lines[at].strip_suffix(".") else return

  // They go between any two clauses, perhaps before one that has to be refused.
  whole = entry + fields.pick(edit rng, ["", "", " COMP-X", " COMP-6", " DISPLAY-1", " SYNC"])
  lines[at] = "{whole}."
  expected = layout_of(lines.join("\n"))
  skipped = each("INDEXED BY I J", "ASCENDING KEY IS K", "VALUE ZERO", "JUSTIFIED RIGHT")
  for clause in [" OCCURS", " DEPENDING", " PIC", " COMP", " DISPLAY", " SIGN", " SYNC"] {
    lines[at] = "{whole.replace(clause, " {skipped}{clause}")}."
    found = layout_of(lines.join("\n"))
    expect found == expected or (found is none and clause == " DEPENDING")
  }
}

test "a condition or a second name changes nothing, or is refused if it has no period" (seed: u64) {
  var rng = random.new(seed)
  source = layouts.any_layout(edit rng).copybook()
  extra = each(
    "88 C VALUE 'Y'",
    "88 C VALUES ARE 1 THRU 5, 7 THROUGH 9, 10 ZERO WHEN SET TO FALSE IS 11",
    "88 C VALUE X'01' X'02' LOW-VALUES",
    "66 C RENAMES A OF B THRU D",
  )
  lines = source.lines()
  at = rng.between(1, lines.size)
  if not lines[at - 1].ends_with(".") { return }
  (above, below) = (lines[..at].join("\n"), lines[at..].join("\n"))
  expect copybook.parse("{above}\n{extra}.\n{below}") == copybook.parse(source)
  expect layout_of("{above}\n{extra}\n{below}") is none
}

test "an entry that no compiler accepts is refused at its line" {
  entry = each(
    "05 USAGE PIC S999 COMP-3.",
    "05 SIGN PIC X.",
    "05 BLANK PIC 99.",
    "05 N PIC 999 SIGN LEADING SEPARATE.",
  )
  expect refusal("01 R.\n05 A PIC X.\n{entry}").starts_with("3: ")
}

test "an entry that begins with a whole clause is FILLER" {
  root = copybook.parse("01 R.\n05 A PIC X.\n{each("05 USAGE COMP-3 PIC S999.", "05 PIC X.")}")
  expect root.shape is :group([_, Item { name: "FILLER", shape: :filler, .. }])
}

test "a reserved word that's out of place is refused, and says why" {
  (entry, message) = each(
    ("05 ZERO PIC X.", "ZERO can't be a name, or begin a clause"),
    ("05 B PIC X RIGHT.", "RIGHT can't be a name, or begin a clause"),
    ("05 B PIC 999 VALUE COMP-3.", "expected a value"),
    ("05 INDEXED PIC X.", "expected a name after INDEXED"),
    ("88 B VALUE 1 THRU.", "expected something after THRU"),
  )
  expect refusal("01 R.\n05 A PIC X.\n{entry}") == "3: {message}"
}
