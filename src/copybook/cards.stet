// Finds the code and the rules among a copybook's lines, which are either cards or free format.
import ../mistake { Mistake }

// A rule's text is what follows its *@.
pub data Line { number: Size, text: Text, is_rule: Bool = false }

// Drops comments and the margins of cards, and joins a continuation to the line before it.
pub fn code_lines(source: Str) -> List<Line> {
  // A mainframe's own line ending is NEL.
  text = source.replace("\r\n", "\n").replace("\r", "\n").replace("\u{85}", "\n")
  all = text.lines()
  if all.any(is_free_format) { free_lines(all) } else { card_lines(all) }
}

// Whether a level number stands where a card has its mark or its indicator.
fn is_free_format(line: Str) -> Bool {
  line.size - line.trim_start().size <= mark_width and starts_with_level(line)
}

fn starts_with_level(code: Str) -> Bool {
  code.words().first() is some(word) and word.size <= 2 and word.parse_digits(10) is not none
}

fn free_lines(source: [Str]) -> List<Line> {
  var lines = List<Line>()
  for index, text in source {
    if text.trim_start().strip_prefix("*@") is some(rule) {
      lines.push(Line { number: index + 1, text: rule, is_rule: true })
    } else if not text.trim_start().starts_with("*") {
      lines.push(Line { number: index + 1, text })
    }
  }

  lines
}

fn card_lines(source: [Str]) -> List<Line> {
  cards = List.filled_by(source.size, index => Card.new(index + 1, source[index]))
  has_labels = cards.any(card => card.has_sure_label())
  var lines = List<Line>()
  for card in cards {
    match card.kind(lines.last(), has_labels) {
      :comment | :blank => {}
      :rule(text) => lines.push(Line { number: card.number, text, is_rule: true })
      :code => lines.push(Line { number: card.number, text: card.code })
      :continuation => {
        edit last = lines[lines.size - 1]
        last.text = joined(last.text, card.code.trim_start())
      }
    }
  }

  lines
}

// A continued literal opens its quote again, and keeps its spaces. A continued word has none.
fn joined(start: Str, rest: Str) -> Text {
  if rest.starts_with("'") or rest.starts_with("\"") { return start + rest[1..] }
  start.trim_end() + rest
}

const mark_width = 6
const code_width = 65
const card_width = 80

// One line of cards, cut into its parts.
data Card {
  number: Size,
  text: Str,
  mark: Str,       // columns 1 to 6, for a sequence number or a change mark
  body: Str,       // all that follows the mark
  indicator: Str,  // column 7, or empty if that's a space
  code: Str,       // columns 8 to 72
  margin: Str,     // from column 73 on, for a label such as the deck's name or another number
  // The text after a tab in the mark. If there is any, nobody can tell which columns it's in.
  after_early_tab: Str,
  // Where a *> is in `text`. It makes a comment of the rest of the line.
  inline_comment: Size?,
}

fn Card.new(number: Size, text: Str) -> Card {
  from text

  (mark, body) = cut_columns(text, mark_width)
  (indicator, rest) = cut_columns(body, 1)
  (code, margin) = cut_columns(rest, code_width)
  after_early_tab = if mark.find('\t') is some(tab) { text[tab..].trim_start() } else { "" }
  Card {
    number,
    text,
    mark,
    body,
    indicator: indicator.trim(),
    code,
    margin,
    after_early_tab,
    inline_comment: text.find_bytes("*>"),
  }
}

fn cut_columns(text: Str, count: Size) -> (Str, Str) {
  from text

  first = text.first_chars(count)
  (first, text[first.size..])
}

type Kind = comment | rule(Text) | blank | code | continuation

// Every refusal of a card is here, in the order that they're tried. `above` is the last line of
// code or rule before it, and `has_labels` says whether the deck's margins hold labels.
fn Card.kind(self, above: read Line?, has_labels: Bool) -> Kind {
  if @comment() is some(comment) {
    if comment.strip_prefix("*@") is some(rule) {
      label = @rule_label(has_labels) else fail @mistake(
        "columns 73 to 80 could be a type or a label, so clear them or split this rule"
      )
      return :rule(rule.trim_suffix(label))
    }

    if @could_be_marked_code(above) {
      fail @mistake(
        "this could be a comment or a marked card, so move its * to column 7 or remove it"
      )
    }

    return :comment
  }

  if not @after_early_tab.is_empty() {
    fail @mistake("a tab in columns 1 to 6 could be any width, so use spaces")
  }

  if @is_too_long() and not @code.contains("*>") {
    fail @mistake("this line is longer than a card, whose code ends at column 72")
  }

  // Free format that's indented looks just like cards that have no labels.
  if not has_labels and @runs_into_margin() {
    fail @mistake("this line runs past column 72, where a card's code ends")
  }

  match (@indicator, above) {
    ("", _) => if @code.is_blank() { :blank } else { :code }
    ("-", some(line)) if line.is_rule =>
      fail @mistake("a rule can't be continued, so write another *@WHEN")
    ("-", some(_)) => :continuation
    else => fail @mistake("expected a space, *, / or - in column 7")
  }
}

fn Card.mistake(self, message: Str) -> Mistake { Mistake { line: @number, message } }

// If the whole card is a comment or a rule, this is its text, from the * or the / that begins it.
fn Card.comment(self) -> Str? {
  from self

  if @has_starred_mark() {
    return if @indicator == "*" { @body } else { @text.trim_start() }
  }

  if @after_early_tab.get(0) is some(first) {
    return if first is '*' | '/' { @after_early_tab } else { none }
  }

  text = @body.trim_start()
  if @indicator == "/" or text.starts_with("*") { text } else { none }
}

fn Card.has_starred_mark(self) -> Bool { @mark.trim_start().starts_with("*") }

// Whether a comment that begins before column 7 could be code whose change mark begins with *.
fn Card.could_be_marked_code(self, above: read Line?) -> Bool {
  if not @has_starred_mark() or @indicator is not "" | "-" or @code.is_blank() { return false }

  is_mid_entry = above is some(line) and not line.is_rule and not ends_entry(line.text)
  is_continuation = @indicator == "-" and @code.starts_with("  ")
  starts_with_level(@code) or is_mid_entry or is_continuation
}

fn ends_entry(code: Str) -> Bool { code.trim_end().ends_with(".") }
fn Card.is_too_long(self) -> Bool { @text.trim_end().char_count() > card_width }

// Whether the margin has text that isn't part of a *> comment.
fn Card.runs_into_margin(self) -> Bool {
  (start, end) = (@text.size - @margin.size, @inline_comment else @text.size)
  start < end and not @text[start..end].is_blank()
}

// Whether the margin has something that can't be code, since an entry ended before it. A card with
// a * in columns 1 to 7 or a *> is no evidence, whatever kind it is, since that may be prose.
fn Card.has_sure_label(self) -> Bool {
  may_be_prose = @mark.has('*') or @indicator == "*" or @inline_comment is not none
  not may_be_prose and @code.ends_with(" ") and ends_entry(@code) and not @margin.is_blank()
}

// What has to be cut from the end of a rule, or none if that can't be told. A long rule may run
// into the margin and past it, but a label is never taken for a type.
fn Card.rule_label(self, has_labels: Bool) -> Str? {
  from self

  has_quote = @margin.has('\'') or @margin.has('"')
  if @margin.is_blank() or has_quote or @is_too_long() or @inline_comment is not none { return "" }

  stands_apart = cut_columns(@code, code_width - 2).1.is_blank()
  if stands_apart != has_labels { return none }
  if has_labels { @margin } else { "" }
}
