import random
import ../fixtures { file_of }
import ../model/decks
import ../model/fields
import ../model/layouts
import ../sample

fn refusal(source: Str) -> Text {
  _ = parse(source) catch e { return "{e.line}: {e.message}" }
  "accepted"
}

// The two rules are on lines 2 and 4.
fn with_rules(first: Str, second: Str) -> Text {
  above = "05 K PIC X. 05 N PIC 9. 05 T OCCURS 2. 10 INNER PIC X. 05 TWIN PIC X. 05 TWIN PIC X."
  refusal("{above}\n{first}\n05 A PIC X.\n{second}\n05 B REDEFINES A PIC 9.")
}

test "overlays that nothing selects are refused" {
  expect with_rules("", "").starts_with("5: B is an overlay, so it needs *@WHEN")
  expect refusal("01 A PIC X.\n01 B PIC X.").starts_with("2: B is an overlay")
}

test "rules that could select two overlays are refused" {
  first = "*@WHEN K = 'A'"
  expect with_rules(first, "*@WHEN K = 'B'") == "accepted"
  expect with_rules(first, "*@WHEN K = 'A '") == "4: 'A' already selects an overlay"
  expect with_rules(first, "*@WHEN N = 1") == "4: these overlays are already selected by K"
  expect with_rules(first, "*@ALWAYS").starts_with("5: B is marked *@ALWAYS")
}

test "a rule has to name just one field" {
  expect with_rules("*@WHEN TWIN = 'A'", "") == "2: more than one field is named TWIN"
  name = each("NOTHING", "INNER", "T")
  expect with_rules("*@WHEN {name} = 'A'", "").starts_with("2: {name} isn't a field")
}

test "a rule can't name two fields, even if one of them is redefined" {
  source = """
    01 R.
       05 HDR.
          10 KIND PIC X.
       05 ITEM.
    *@ALWAYS
          10 KIND PIC X.
          10 KIND-N REDEFINES KIND PIC 9.
          10 B PIC X(2).
    *@WHEN KIND = '1'
          10 NOTE REDEFINES B PIC X(2).
    *@WHEN KIND = '2'
          10 PAID REDEFINES B PIC S999 COMP-3.
    """

  expect refusal(source) == "9: more than one field is named KIND"
}

// Where each type and each count is read from, or else why the layout is refused.
fn keys_or_refusal(source: Str) -> Text {
  root = parse(source) catch e { return "{e.line}: {e.message}" }
  "{keys_in(root)}"
}

fn keys_in(item: Item) -> List<Reference> {
  match item.shape {
    :field(_) | :filler => []
    :group(items) => items.flat_map(keys_in)
    :repeat(repeat) =>
      [copy repeat.counter].filter_map(each => each) + keys_in(repeat.element.value)
    :choice(choice) =>
      [copy choice.type_field] + choice.overlays.flat_map(each => keys_in(each.item))
  }
}

test "a field that's always read is as much in reach under *@ALWAYS" (seed: u64) {
  var rng = random.new(seed)
  original = layouts.any_layout(edit rng).copybook()
  keys = keys_in(parse(original))
  if keys.is_empty() { return }

  for at, line in original.lines() {
    // This is any entry that isn't an overlay. Half the time it takes a type's or a count's name.
    [level, word, ..] = line.words().list() else continue
    own = word.trim_suffix(".")
    is_overlay = line.contains("REDEFINES")
      or original.contains("REDEFINES {own} ")
      or original.contains("REDEFINES {own}.")
      or (at > 0 and original.lines()[at - 1].starts_with("*@"))
    if level == "1" or not own.starts_with("N") or line.starts_with("*@") or is_overlay { continue }

    name = if rng.chance(0.5) { copy own } else { fields.pick(edit rng, keys).name }
    var lines = original.lines().map(each => copy each)
    entry = line.replace(" {own}", " {name}")
    lines[at] = "\n{entry}"
    expected = keys_or_refusal(lines.join("\n"))
    lines[at] = "*@ALWAYS\n{entry}"
    expect keys_or_refusal(lines.join("\n")) == expected
  }
}

test "each kind of record may have a type field of the same name" {
  source = """
    *@WHEN KIND = 'H'
    01 HDR.
       05 KIND PIC X.
       05 H PIC X(2).
    *@WHEN KIND = 'D'
    01 DET.
       05 KIND PIC X.
       05 D PIC S999 COMP-3.
    """

  file = file_of(source, [0xc8, 0xc1, 0xc1, 0xc4, 0x40, 0x40])
  expect file.invalid == [1]
  expect file.rows(1).filter_map(row => row.problem) is [problem]
    and problem.field == "D"
    and problem.fault.reason is :bad_packed_sign
}

test "a type has to suit its field" {
  (field, code) = each(("K", "'AB'"), ("K", "1"), ("N", "'1'"))
  expect with_rules("*@WHEN {field} = {code}", "") == "2: {field} can never be {code}"
}

test "nothing that's read may move with a varying repeat" {
  varying = "10 A PIC X OCCURS 0 TO 3 DEPENDING ON N."
  expect refusal("05 N PIC 9. 05 G. {varying} 05 FILLER PIC X.") == "accepted"
  expect refusal("05 N PIC 9. 05 G. {varying}\n05 Z PIC X.").starts_with("2: Z follows a DEPENDING")
  expect refusal("05 N PIC 9. 05 G. 10 B PIC X. {varying}\n05 Z PIC X.").starts_with("2: Z follows")
  expect refusal("05 N PIC 9. 05 G OCCURS 2. {varying}").starts_with("1: G repeats")
  expect refusal("05 N PIC X. 05 G. {varying}") == "1: A depends on N, which isn't a whole number"
}

test "a separate sign can't push a field past the largest size" {
  expect refusal("01 A PIC S9({Size.largest()}) LEADING SEPARATE.").ends_with("isn't supported")
}

test "a generated layout is accepted, and has the size of its fields" (seed: u64) {
  var rng = random.new(seed)
  layout = layouts.any_layout(edit rng)
  expect parse(layout.copybook()).size == layout.size()
}

test "a field in one overlay can't control anything in another, or after them" {
  first =
    "05 K PIC 9.\n*@WHEN K = 1\n05 A. 10 N PIC 9.\n*@WHEN K = 2\n05 B REDEFINES A. 10 C PIC X."
  level = each(10, 5)
  expect refusal("{first}\n{level} D PIC X OCCURS 0 TO 2 DEPENDING ON N.")
    == "6: N isn't a field, or is in another repeat or overlay"
}

// Each line gets its sequence number in columns 73 to 80.
fn numbered(cards: [Str]) -> Text {
  var source = ""
  for at, card in cards {
    source.add("{card.pad_end(72)}{(10 * at + 10).zero_pad(8)}\n")
  }

  source
}

test "a card's sequence number isn't one of its rule's types" {
  rule = each("*@WHEN N = 1", "*@WHEN K = 'A'", "*@ALWAYS")
  above = "05 N PIC 99. 05 K PIC X. 05 A PIC X."
  overlay = "05 B REDEFINES A PIC 9."
  expect parse(numbered(["       {above}", "      {rule}", "       {overlay}"]))
    == parse("{above}\n{rule}\n{overlay}")
}

test "a layout is the same on any cards, or is refused if they could be meant another way" (
  seed: u64,
) {
  var rng = random.new(seed)
  source = layouts.any_layout(edit rng).copybook()
  for _ in 0..5 {
    deck = decks.any_deck(edit rng, source)
    if deck.is_doubtful and refusal(deck.text) != "accepted" { continue }
    expect refusal(deck.text) == "accepted"
    expect parse(deck.text) == parse(source)
  }
}

test "a card whose change mark begins with * isn't dropped as a comment" {
  first = "       01 R. 05 A PIC X."
  expect refusal("{first}\n*CHG1      05 B PIC X.").starts_with("2: this could be a comment")
  expect refusal("{first} 05 B PIC X\n**NEW* OCCURS 3\n       .").starts_with("2: this could be")
  expect parse("{first}\n*CHG1 *@ALWAYS\n       05 B REDEFINES A PIC 9.")
    == parse("{first}\n      *@ALWAYS\n       05 B REDEFINES A PIC 9.")
}

test "a continuation joins a word that's split, and never two types" {
  expect refusal("       05 K PIC 99.\n      *@WHEN K = 1 2\n      -    3 4\n       05 B PIC 9.")
    == "3: a rule can't be continued, so write another *@WHEN"
  expect parse(numbered(["       05 POLICY-", "      -    NUMBER PIC X."])).name == "POLICY-NUMBER"
}

test "a clause that runs past column 72 isn't cut short" {
  (clause, end) = each(("COMP-3", 74), ("COMP-3", 80), ("COMP SYNC", 77), ("COMP-2", 74))
  card = "       05 A PIC S9(7)V99 {clause.pad_start(end - 25)}"
  expect refusal("       01 R.\n{card}\n       VALUE ZERO.") == past_the_code
  expect refusal("       01 R.\n{"05 A PIC ZZ9.99.".pad_start(75)}") == past_the_code
  expect refusal("\n{"1 N2".pad_start(79)}\n**NEW* VALUE ZERO.\n       2 N1 PIC X.")
    == past_the_code
}

const past_the_code = "2: this line runs past column 72, where a card's code ends"

test "a card that begins with tabs is refused, but free format may have them" {
  source = sample.layout_source.utf8_lossy().replace("9(4) COMP.", "9(4)\n→COMP VALUE ZERO.")
  expect refusal(source.replace("→", "\t\t")).starts_with("19: a tab ")
  expect file_of(source.replace("→", " ".repeat(16)), sample.bytes).invalid.size == 7
  expect parse("01 R.\n\t05 A PIC 9(4)\n\t\tCOMP VALUE ZERO.\n\t05 B PIC XX.").size == 4
}

test "a comment ends at a lone CR" {
  expect parse("01 R.\r05 A PIC X. *> a note\r05 B PIC X.\r").size == 2
}

// The layout, or none if it's refused.
fn layout_of(source: Str) -> Item? {
  parse(source) catch _ { return none }
}

test "words that don't affect the bytes never change what those around them mean" (seed: u64) {
  var rng = random.new(seed)
  var lines = layouts.any_layout(edit rng).copybook().lines().map(line => copy line)
  at = rng.below(lines.size)
  entry = lines[at].strip_suffix(".") else return

  // They go between any two clauses, perhaps before one that has to be refused.
  whole = entry + fields.pick(edit rng, ["", "", " COMP-X", " COMP-6", " DISPLAY-1", " SYNC"])
  lines[at] = "{whole}."
  expected = layout_of(lines.join("\n"))
  skipped = each("INDEXED BY I J", "ASCENDING KEY IS K", "VALUE ZERO", "JUSTIFIED RIGHT")
  for clause in [" OCCURS", " DEPENDING", " PIC", " COMP", " DISPLAY", " SIGN", " SYNC"] {
    lines[at] = "{whole.replace(clause, " {skipped}{clause}")}."
    found = layout_of(lines.join("\n"))
    expect found == expected or (found is none and clause == " DEPENDING")
  }
}

test "a condition or a second name changes nothing, or is refused if it has no period" (seed: u64) {
  var rng = random.new(seed)
  source = layouts.any_layout(edit rng).copybook()
  extra = each(
    "88 C VALUE 'Y'",
    "88 C VALUES ARE 1 THRU 5, 7 THROUGH 9, 10 ZERO WHEN SET TO FALSE IS 11",
    "88 C VALUE X'01' X'02' LOW-VALUES",
    "66 C RENAMES A OF B THRU D",
  )
  lines = source.lines()
  at = rng.between(1, lines.size)
  if not lines[at - 1].ends_with(".") { return }
  (above, below) = (lines[..at].join("\n"), lines[at..].join("\n"))
  expect parse("{above}\n{extra}.\n{below}") == parse(source)
  expect layout_of("{above}\n{extra}\n{below}") is none
}

test "an entry that no compiler accepts is refused at its line" {
  entry = each(
    "05 USAGE PIC S999 COMP-3.",
    "05 SIGN PIC X.",
    "05 BLANK PIC 99.",
    "05 N PIC 999 SIGN LEADING SEPARATE.",
  )
  expect refusal("01 R.\n05 A PIC X.\n{entry}").starts_with("3: ")
}

test "an entry that begins with a whole clause is FILLER" {
  root = parse("01 R.\n05 A PIC X.\n{each("05 USAGE COMP-3 PIC S999.", "05 PIC X.")}")
  expect root.shape is :group([_, Item { name: "FILLER", shape: :filler, .. }])
}

test "a comma before an entry's period is part of its picture" {
  expect parse("01 R. 05 A PIC 999,. 05 B PIC X.").size == 5
}

test "an edited field has a byte for each symbol, whatever separator follows it" (seed: u64) {
  var rng = random.new(seed), symbols = "Z"
  for _ in 0..rng.below(5) { symbols.push(fields.pick(edit rng, "Z9B0/,.+-*$".bytes)) }
  separator = each(".", ", VALUE ZERO.", "; VALUE ZERO.")
  expect parse("01 A PIC {symbols}{separator}").size == symbols.size
}
