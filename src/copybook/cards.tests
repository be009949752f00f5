import random
import ../fixtures { file_of, refusal }
import ../model/decks
import ../model/fields { pick }
import ../model/layouts
import ../sample
import ./copybook
import ./tokens { Token, kinds, split }

test "a card's margins and comments are dropped" {
  cards =
    "000100* 05 NOT-A-FIELD.\n000200/\n{"CHG7   01 rec.".pad_end(72)}POLICY01\n000400\n       EJECT"
  expect split(cards) == [
    Token { line: 3, kind: :word("01") },
    Token { line: 3, kind: :word("REC") },
    Token { line: 3, kind: :period },
  ]
}

test "free format has no margins" {
  expect kinds("* note\n01 {" ".repeat(90)}A. *> note") == [:word("01"), :word("A"), :period]
}

test "a level number in column 7 or before makes it free format" {
  expect kinds("{" ".repeat(each(0..=6))}01 A") == [:word("01"), :word("A")]
}

test "a card ends at column 72, and may have spaces past column 80" {
  card = "{"A".pad_start(72)}B{" ".repeat(20)}"
  expect kinds("{card}\n{"       .".pad_end(72)}B") == [:word("A"), :period]
  expect split(card) fails Mistake { line: 1, .. }  // Nothing shows that B is a label.
}

test "a comment may run into the margin of cards that have no labels" {
  expect kinds("{"       A.".pad_end(each(70, 72))}*> note") == [:word("A"), :period]

  // Only half of this *> is in the code, so it's left for the parser to refuse.
  expect kinds("{"       A.".pad_end(71)}*> note") == [:word("A"), :period, :word("*")]
}

test "a comment among cards may start in any column, unless the rest could be a card's code" {
  indent = each(0..=8)
  comment = "{" ".repeat(indent)}* 05 NOT-A-FIELD"
  if indent == 5 {
    expect split("       01 A.\n{comment}") fails Mistake { line: 2, .. }
  } else {
    expect kinds("       01 A.\n{comment}") == [:word("01"), :word("A"), :period]
  }

  // Column 7 is blank in these two, and what follows it could be a clause.
  if indent is 2 | 5 {
    expect split("       01 A\n{comment}") fails Mistake { line: 2, .. }
  } else {
    expect kinds("       01 A\n{comment}") == [:word("01"), :word("A")]
  }
}

test "a literal can be continued on the next card" {
  expect kinds("       'AB\n      -    'CD'") == [:literal("ABCD")]
}

test "a rule may end in the margin, unless that could be a label" {
  long = "      *@WHEN K = {"1 2".pad_start(56)}"
  expect kinds("       01 A\n{long}").last() is some(:rule([.., :word("1"), :word("2")]))
  expect split("{"       01 A.".pad_end(72)}00000010\n{long}") fails Mistake { line: 2, .. }
  expect split("       01 A\n{"      *@WHEN K = 1".pad_end(72)}00000020") fails Mistake {
    line: 2,
    ..,
  }
}

test "a quoted type or a comment in the margin isn't a label" {
  tail = each("'A'", `"A"`, "'A' *> a note")
  labeled = "{"       01 A.".pad_end(72)}00000010"
  expect kinds("{labeled}\n      *@WHEN K = {tail.pad_start(60)}").last()
    is some(:rule([.., :literal("A")]))
}

test "a marked continuation isn't taken for a comment, and a line of dashes is one" {
  above = each("       01 A PIC ZZ9.", "      *@WHEN K = 1")
  expect split("{above}\n*CHG1 -    99.") fails Mistake { line: 2, .. }
  expect split("{above}\n*{"-".repeat(60)}") == split(above)
}

// Perhaps a mark, and then any spaces and tabs, of which one is a tab in columns 1 to 6.
fn any_tabbed_indent(edit rng: random.Rng) -> Text {
  var indent = "{"A10 B"[..rng.below(6)].pad_end(rng.below(6))}\t"
  for _ in 0..rng.below(8) { indent.push(pick(edit rng, " \t".bytes)) }
  indent
}

test "however a card is indented by tabs, its code is refused and its comment is skipped" (
  seed: u64,
) {
  var rng = random.new(seed)
  (above, indent) = ("       01 A PIC 9.\n", any_tabbed_indent(edit rng))
  code = each("COMP", "COMP VALUE ZERO.", "COMP *> a note", "PIC 9/99", "VALUE -1", "-1", ".")
  expect split("{above}{indent}{code}") fails Mistake { line: 2, .. }

  comment = each("", "* COMP VALUE ZERO.", "*> COMP", "*********", "/")
  expect kinds("{above}{indent}{comment}") == kinds(above)
  expect kinds("{above}{indent}*@ALWAYS") == kinds("{above}      *@ALWAYS")
}

test "a tab is a space in a card's code, and in a comment" {
  expect kinds("{each("000100", "      ", "       ")}\tPIC\tX") == [:word("PIC"), :word("X")]
  expect kinds("       01\n{each("*\tA note", "*\tA   * note", "      *\tA note")}")
    == [:word("01")]
}

// Each line gets its sequence number in columns 73 to 80.
fn numbered(cards: [Str]) -> Text {
  var source = ""
  for at, card in cards {
    source.add("{card.pad_end(72)}{(10 * at + 10).zero_pad(8)}\n")
  }

  source
}

test "a card's sequence number isn't one of its rule's types" {
  rule = each("*@WHEN N = 1", "*@WHEN K = 'A'", "*@ALWAYS")
  above = "05 N PIC 99. 05 K PIC X. 05 A PIC X."
  overlay = "05 B REDEFINES A PIC 9."
  expect copybook.parse(numbered(["       {above}", "      {rule}", "       {overlay}"]))
    == copybook.parse("{above}\n{rule}\n{overlay}")
}

test "a layout is the same on any cards, or is refused if they could be meant another way" (
  seed: u64,
) {
  var rng = random.new(seed)
  source = layouts.any_layout(edit rng).copybook()
  for _ in 0..5 {
    deck = decks.any_deck(edit rng, source)
    if deck.is_doubtful and refusal(deck.text) != "accepted" { continue }
    expect refusal(deck.text) == "accepted"
    expect copybook.parse(deck.text) == copybook.parse(source)
  }
}

test "a card whose change mark begins with * isn't dropped as a comment" {
  first = "       01 R. 05 A PIC X."
  expect refusal("{first}\n*CHG1      05 B PIC X.").starts_with("2: this could be a comment")
  expect refusal("{first} 05 B PIC X\n**NEW* OCCURS 3\n       .").starts_with("2: this could be")
  expect copybook.parse("{first}\n*CHG1 *@ALWAYS\n       05 B REDEFINES A PIC 9.")
    == copybook.parse("{first}\n      *@ALWAYS\n       05 B REDEFINES A PIC 9.")
}

test "a continuation joins a word that's split, and never two types" {
  expect refusal("       05 K PIC 99.\n      *@WHEN K = 1 2\n      -    3 4\n       05 B PIC 9.")
    == "3: a rule can't be continued, so write another *@WHEN"
  expect copybook.parse(numbered(["       05 POLICY-", "      -    NUMBER PIC X."])).name
    == "POLICY-NUMBER"
}

test "a clause that runs past column 72 isn't cut short" {
  (clause, end) = each(("COMP-3", 74), ("COMP-3", 80), ("COMP SYNC", 77), ("COMP-2", 74))
  card = "       05 A PIC S9(7)V99 {clause.pad_start(end - 25)}"
  expect refusal("       01 R.\n{card}\n       VALUE ZERO.") == past_the_code
  expect refusal("       01 R.\n{"05 A PIC ZZ9.99.".pad_start(75)}") == past_the_code
  expect refusal("\n{"1 N2".pad_start(79)}\n**NEW* VALUE ZERO.\n       2 N1 PIC X.")
    == past_the_code
}

const past_the_code = "2: this line runs past column 72, where a card's code ends"

test "a card that begins with tabs is refused, but free format may have them" {
  source = sample.layout_source.utf8_lossy().replace("9(4) COMP.", "9(4)\n→COMP VALUE ZERO.")
  expect refusal(source.replace("→", "\t\t")).starts_with("19: a tab ")
  expect file_of(source.replace("→", " ".repeat(16)), sample.bytes).invalid.size == 7
  expect copybook.parse("01 R.\n\t05 A PIC 9(4)\n\t\tCOMP VALUE ZERO.\n\t05 B PIC XX.").size == 4
}

test "a comment ends at a lone CR" {
  expect copybook.parse("01 R.\r05 A PIC X. *> a note\r05 B PIC X.\r").size == 2
}

test "a card that's refused says why" {
  (card, message) = each(
    ("000200X    05 A PIC X.", "expected a space, *, / or - in column 7"),
    (
      "{"           05 A PIC X.".pad_end(80)}X",
      "this line is longer than a card, whose code ends at column 72",
    ),
    ("\t\t\t\t\t\t\t05 A PIC X.", "a tab in columns 1 to 6 could be any width, so use spaces"),
  )
  expect refusal("       01 R.\n{card}") == "2: {message}"
}

test "a * between tabs begins a comment" {
  expect copybook.parse("       01 R.\n\t*\t05 B PIC X.\n           05 A PIC X.").size == 1
}
