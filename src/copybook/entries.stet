// Reads a copybook's entries, each of which is a level number, a name and clauses up to a period.
import ../layout { Code }
import ../mistake { Mistake }
import ../records { Length }
import ../zoned { SignPlace }
import ./keywords { clause_of }
import ./pictures { Usage }
import ./tokens { Kind, Token }

pub const filler = "FILLER"
const misplaced_rule = "a rule belongs just above the overlay that it selects"

pub data Occurs { min: Size = 0, max: Length, depending_on: Text? = none }

// `*@WHEN FIELD = 'A' 'B'` selects the overlay below it for those types. `*@ALWAYS` selects it for
// every record.
pub type Rule = always | when(Condition)
pub data Condition { line: Size, field: Text, codes: List<Code> }

pub data Entry {
  line: Size,
  level: Int,
  name: Text = filler,
  picture: Text? = none,
  usage: Usage? = none,
  sign: SignPlace? = none,
  is_blank_when_zero: Bool = false,
  occurs: Occurs? = none,
  redefines: Text? = none,
  rules: List<Rule> = [],
}

pub fn Entry.mistake(self, predicate: Str) -> Mistake {
  Mistake { line: @line, message: "{@name} {predicate}" }
}

pub fn parse(source: [Token]) -> List<Entry> {
  var entries = List<Entry>(), sentence = List<Token>(), rules = List<Rule>()
  for token in source {
    match token.kind {
      :rule(kinds) => {
        var words = Words { line: token.line, kinds }
        if not sentence.is_empty() { fail words.mistake(misplaced_rule) }
        rules.push(parse_rule(edit words))
      }
      :word(_) | :literal(_) => sentence.push(token)
      :period if sentence.is_empty() => {}
      :period => {
        var words = Words { line: sentence[0].line, kinds: sentence.map(word => word.kind) }
        if parse_entry(edit words) is some(entry) {
          entries.push(Entry { ..entry, rules: replace(edit rules, []) })
        }

        if not rules.is_empty() { fail words.mistake(misplaced_rule) }
        sentence.clear()
      }
    }
  }

  if sentence.first() is some(token) {
    fail Mistake { line: token.line, message: "this entry doesn't end with a period" }
  }

  if not rules.is_empty() {
    fail Mistake { line: source[source.size - 1].line, message: misplaced_rule }
  }

  entries
}

fn parse_rule(edit words: Words) -> Rule {
  if words.kinds is [:word("ALWAYS")] { return :always }
  if not words.eat("WHEN") {
    fail words.mistake("expected *@WHEN FIELD = VALUE, or *@ALWAYS")
  }

  field = words.word("the name of a type field")
  if not words.eat("=") { fail words.mistake("expected = after {field}") }

  var codes: List<Code> = [parse_code(edit words)]
  while not words.is_done() { codes.push(parse_code(edit words)) }
  :when(Condition { line: words.line, field, codes })
}

fn parse_code(edit words: Words) -> Code {
  wanted = "a type, in quotes or as a whole number"
  match words.next(wanted) {
    :literal(text) => :text(text.trim_end())
    :word(word) if word.to_int() is some(number) => :number(number)
    else => fail words.mistake("expected {wanted}")
  }
}

// Returns none for a condition or a second name, since neither has bytes of its own.
fn parse_entry(edit words: Words) -> Entry? {
  level = words.number("a level number")
  if level is 66 | 88 {
    check_ignored_entry(words)
    return none
  }

  if level is not 1..=49 {
    fail words.mistake("level {level} can't be part of a record")
  }

  var entry = Entry { line: words.line, level }
  if words.name() is some(name) { entry.name = name }
  while not words.is_done() { parse_clause(edit words, edit entry) }
  if entry.sign is not none and entry.picture is some(written) and not written.starts_with("S") {
    fail entry.mistake("has a SIGN clause, but no S in its picture")
  }

  entry
}

// A level 66 or 88 isn't read, but it has to end where it seems to.
fn check_ignored_entry(words: Words) {
  // Without its period, it would swallow the next entry and shift all the others.
  if holds_entry(words.kinds) { fail words.mistake("this entry doesn't end with a period") }
  if words.kinds.last() is some(:word(last)) and keywords.needs_more(last) {
    fail words.mistake("expected something after {last}")
  }
}

// Whether an entry that has bytes begins among a condition's values.
fn holds_entry(kinds: [Kind]) -> Bool {
  for at in 0..kinds.size {
    match kinds[at..] {
      [:word(word), ..] if clause_of(word) is some(:picture | :occurs | :redefines) => return true
      [_, :word(_), :literal(_), ..] => {}  // That's a prefix, as in X'00'.
      [:word(level), :word(name), ..] if level.parse_digits(10) is some(1..=49) => {
        if keywords.follows_level(name) { return true }
      }
      else => {}
    }
  }

  false
}

fn parse_clause(edit words: Words, edit entry: Entry) {
  word = words.word("a clause")
  clause = clause_of(word) else {
    if keywords.is_reserved(word) {
      fail words.mistake("{word} can't be a name, or begin a clause")
    }

    fail words.mistake("expected a clause or a period before {word}")
  }

  match clause {
    :picture if entry.picture is none => {
      words.skip("IS")
      entry.picture = words.word("a picture")
    }
    :before_usage => {
      words.skip("IS")
      if words.next_clause() is not some(:usage(_) | :unsupported) {
        fail words.mistake("expected a usage, such as COMP-3, after USAGE")
      }
    }
    :usage(usage) if entry.usage is none => entry.usage = usage
    :before_sign => {
      words.skip("IS")
      if words.next_clause() is not some(:sign) {
        fail words.mistake("expected LEADING or TRAILING after SIGN")
      }
    }
    :sign if entry.sign is none => {
      is_separate = words.eat("SEPARATE")
      if is_separate { words.skip("CHARACTER") }
      entry.sign = SignPlace { is_leading: word == "LEADING", is_separate }
    }
    :occurs if entry.occurs is none => entry.occurs = parse_occurs(edit words)
    :redefines if entry.redefines is none => entry.redefines = words.name_after(word)
    :picture | :usage(_) | :sign | :occurs | :redefines => {
      fail words.mistake("{word} repeats or contradicts an earlier clause")
    }
    :blank => {
      words.skip("WHEN")
      wanted = "WHEN ZERO after BLANK"
      if not keywords.is_zero(words.word(wanted)) { fail words.mistake("expected {wanted}") }

      entry.is_blank_when_zero = true
    }
    :depending => fail words.mistake("DEPENDING ON belongs just after the count of an OCCURS")
    :values => {
      for optional in ["IS", "ALL", "X"] { words.skip(optional) }
      if words.next("a value") is :word(value) and not keywords.can_be_value(value) {
        fail words.mistake("expected a value")
      }
    }
    :names => {
      for optional in ["BY", "KEY", "IS"] { words.skip(optional) }
      _ = words.name_after(word)
      while words.name() is not none {}
    }
    :justified => words.skip("RIGHT")
    :unsupported => fail words.mistake("{word} isn't supported")
  }
}

fn parse_occurs(edit words: Words) -> Occurs {
  first = words.number("a count after OCCURS")
  is_range = words.eat("TO")
  (low, high) = if is_range { (first, words.number("a count after TO")) } else { (0, first) }
  most = Length.of(high) else fail words.mistake("nothing can occur {high} times")
  if low > high {
    fail words.mistake("nothing can occur {low} to {high} times")
  }

  words.skip("TIMES")
  if words.eat("DEPENDING") {
    words.skip("ON")
    return Occurs { min: low, max: most, depending_on: words.name_after("DEPENDING") }
  }

  if is_range { fail words.mistake("expected DEPENDING ON") }
  Occurs { max: most }
}

// The words of one entry, and how many of them have been read.
data Words { line: Size, kinds: List<Kind>, at: Size = 0 }

fn Words.mistake(self, take message: Text) -> Mistake { Mistake { line: @line, message } }
fn Words.is_done(self) -> Bool { @at == @kinds.size }

fn Words.next(edit self, wanted: Str) -> Kind {
  kind = @kinds.get(@at) else fail @mistake("expected {wanted}")
  @at += 1
  kind
}

fn Words.word(edit self, wanted: Str) -> Text {
  :word(word) = @next(wanted) else fail @mistake("expected {wanted}")
  word
}

fn Words.number(edit self, wanted: Str) -> Int {
  word = @word(wanted)
  word.parse_digits(10) else fail @mistake("expected {wanted}, but found {word}")
}

fn Words.eat(edit self, wanted: Str) -> Bool {
  is_next = @kinds.get(@at) is some(:word(word)) and word == wanted
  if is_next { @at += 1 }
  is_next
}

fn Words.skip(edit self, optional: Str) { _ = @eat(optional) }

fn Words.next_clause(self) -> keywords.Clause? {
  if @kinds.get(@at) is some(:word(word)) { clause_of(word) } else { none }
}

fn Words.name_after(edit self, keyword: Str) -> Text {
  @name() else fail @mistake("expected a name after {keyword}")
}

// Takes the next word if it can be a name.
fn Words.name(edit self) -> Text? {
  :word(word) = try @kinds.get(@at) else return none
  if not keywords.can_be_name(word) { return none }
  @at += 1
  word
}
