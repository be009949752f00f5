// Splits a copybook into tokens, in either card format or free format.
import ../mistake { Mistake }

pub type Kind =
  | word(Text)     // in capitals
  | literal(Text)  // without its quotes
  | period
  | rule(List<Kind>)  // the words of a comment that starts with *@

pub data Token { line: Size, kind: Kind }

// On a card, columns 1 to 6 number the line, 7 marks a comment or a continuation, 8 to 72 hold the
// code, and 73 to 80 are a margin for a label, such as the deck's name or another number.
const indicator_column = 6
const code_end = 72
const card_width = 80

data Line { number: Size, text: Text, is_rule: Bool = false }

pub fn split(source: Str) -> List<Token> {
  // A mainframe's own line ending is NEL.
  text = source.replace("\r\n", "\n").replace("\r", "\n").replace("\u{85}", "\n")
  var tokens = List<Token>()
  for line in code_lines(text.lines()) {
    kinds = split_line(line)
    if line.is_rule {
      tokens.push(Token { line: line.number, kind: :rule(kinds) })
    } else {
      for kind in kinds {
        // These words only lay out a listing, but within an entry's line they could be names.
        is_apart = kinds.size == 1 or tokens.last()?.kind is not some(:word(_) | :literal(_))
        if is_apart and kind is :word("EJECT" | "SKIP1" | "SKIP2" | "SKIP3") { continue }
        tokens.push(Token { line: line.number, kind })
      }
    }
  }

  tokens
}

// Whether a level number stands where a card has its sequence number or its indicator.
fn is_free_format(line: Str) -> Bool {
  line.size - line.trim_start().size <= indicator_column and starts_with_level(line)
}

fn starts_with_level(code: Str) -> Bool {
  code.words().first() is some(word) and word.size <= 2 and word.parse_digits(10) is not none
}

// Drops comments and the margins of cards, and joins a continuation to the line before it.
fn code_lines(source: [Str]) -> List<Line> {
  is_free = source.any(is_free_format)
  is_labeled = source.any(has_label)
  var lines = List<Line>()
  for index, whole in source {
    number = index + 1
    is_card = not is_free and not is_early_comment(number, whole, lines)
    text = if is_card { past_the_mark(number, whole) } else { copy whole }

    if text.trim_start().strip_prefix("*@") is some(rule) {
      label = if is_free { "" } else { rule_label(number, whole, is_labeled) }
      lines.push(Line { number, text: rule.trim_suffix(label), is_rule: true })
    } else if text.trim_start().starts_with("*") or (is_card and text.starts_with("/")) {
      continue
    } else if is_card {
      add_card(edit lines, number, whole, is_labeled)
    } else {
      lines.push(Line { number, text })
    }
  }

  lines
}

// Whether a comment begins before column 7. A card may have any mark there, even one that begins
// with *, so it's refused if the rest could be code. `above` has the lines before it.
fn is_early_comment(line: Size, card: Str, above: [Line]) -> Bool {
  is_starred = columns(card, 0, indicator_column).trim_start().starts_with("*")
  if not is_starred or indicator(card) == "*" { return false }
  if card.trim_start().starts_with("*@") or indicator(card) is not "" | "-" { return true }

  is_mid_entry =
    above.last() is some(last) and not last.is_rule and not last.text.trim_end().ends_with(".")
  code = code_of(card)
  is_continuation = indicator(card) == "-" and code.starts_with("  ")
  if starts_with_level(code) or ((is_mid_entry or is_continuation) and not code.is_blank()) {
    message = "this could be a comment or a marked card, so move its * to column 7 or remove it"
    fail Mistake { line, message }
  }

  true
}

// A card from column 7 on. Nobody can tell where that is if a tab comes before it, so only a
// comment may follow such a tab.
fn past_the_mark(line: Size, card: Str) -> Text {
  (mark, after_tab) = card.cut('\t')
  is_tabbed = mark.char_count() < indicator_column and not card.trim_start().starts_with("*")
  if is_tabbed and after_tab?.trim_start() is some(rest) {
    if rest.is_empty() or rest[0] is '*' | '/' { return rest }
    fail Mistake { line, message: "a tab in columns 1 to 6 could be any width, so use spaces" }
  }

  columns(card, indicator_column, card.size)
}

fn indicator(card: Str) -> Text { columns(card, indicator_column, indicator_column + 1).trim() }
fn code_of(card: Str) -> Text { columns(card, indicator_column + 1, code_end) }
fn margin(card: Str) -> Text { columns(card, code_end, card.size) }

// Whether the margin has something that can't be code or a comment, since an entry ended before it.
fn has_label(card: Str) -> Bool {
  code = code_of(card)
  is_comment = columns(card, 0, indicator_column + 1).contains("*") or card.contains("*>")
  not is_comment
    and code.ends_with(" ")
    and code.trim_end().ends_with(".")
    and not margin(card).is_blank()
}

// What has to be cut from the end of a rule's card. A long rule may run into the margin and past
// it, but a label is never taken for a type.
fn rule_label(line: Size, card: Str, is_labeled: Bool) -> Text {
  rest = margin(card)
  is_too_long = card.trim_end().char_count() > card_width
  if rest.is_blank() or is_too_long or rest.has('\'') or rest.has('"') or card.contains("*>") {
    return ""
  }

  stands_apart = columns(card, code_end - 2, code_end).is_blank()
  if stands_apart != is_labeled {
    message = "columns 73 to 80 could be a type or a label, so clear them or split this rule"
    fail Mistake { line, message }
  }

  if is_labeled { rest } else { "" }
}

fn add_card(edit lines: List<Line>, line: Size, card: Str, is_labeled: Bool) {
  code = code_of(card)
  if card.trim_end().char_count() > card_width and not code.contains("*>") {
    fail Mistake { line, message: "this line is longer than a card, whose code ends at column 72" }
  }

  // Free format that's indented looks just like cards that have no labels.
  if not is_labeled and not margin(card.cut_text("*>").0).is_blank() {
    fail Mistake { line, message: "this line runs past column 72, where a card's code ends" }
  }

  match indicator(card) {
    "" => if not code.is_blank() { lines.push(Line { number: line, text: code }) }
    "-" if not lines.is_empty() => {
      edit last = lines[lines.size - 1]
      if last.is_rule {
        fail Mistake { line, message: "a rule can't be continued, so write another *@WHEN" }
      }

      last.text = joined(last.text, code.trim_start())
    }
    else => fail Mistake { line, message: "expected a space, *, / or - in column 7" }
  }
}

// A continued literal opens its quote again, and keeps its spaces. A continued word has none.
fn joined(start: Str, rest: Str) -> Text {
  if rest.starts_with("'") or rest.starts_with("\"") { return start + rest[1..] }
  start.trim_end() + rest
}

fn columns(line: Str, start: Size, end: Size) -> Text {
  var text = ""
  for column, char in line.char_list() {
    if start <= column < end { text.push_char(char) }
  }

  text
}

const word_end = ascii_set_where(byte => byte <= ' ' or byte is '\'' | '"' | '=')

fn split_line(line: Line) -> List<Kind> {
  var kinds = List<Kind>(), rest: Str = line.text.trim()
  while not rest.is_empty() and not rest.starts_with("*>") {
    if rest[0] is '\'' | '"' {
      (literal, after) = cut_literal(rest)
        else fail Mistake { line: line.number, message: "a quote isn't closed" }
      kinds.push(:literal(literal))
      rest = after.trim_start()
    } else {
      end = max(rest.find_in(word_end) else rest.size, 1)
      add_word(edit kinds, rest[..end])
      rest = rest[end..].trim_start()
    }
  }

  kinds
}

// Returns the literal that `text` starts with, and what follows it. Two quotes stand for one.
pub fn cut_literal(text: Str) -> (Text, Str)? {
  quote = text[..1]
  var literal = "", rest = text[1..]
  loop {
    (piece, after) = rest.cut_text(quote)
    literal.add(piece)
    rest = try after
    if not rest.starts_with(quote) { return (literal, rest) }
    literal.add(quote)
    rest = rest[1..]
  }
}

// Only a word's last character can be a separator, since a picture such as 9,999.99 may hold one.
fn add_word(edit kinds: List<Kind>, text: Str) {
  bare = text.strip_suffix(".") else text.strip_suffix(",") else text.trim_suffix(";")
  word = bare.upper_ascii()
  if not word.is_empty() { kinds.push(:word(word)) }
  if text.ends_with(".") { kinds.push(:period) }
}
