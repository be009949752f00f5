// Punches a free-format copybook onto cards, in the ways that people and their editors do.
import random { Rng }
import ./fields { pick }

// `is_doubtful` means that the cards could also be meant another way, so they may be refused.
pub data Deck { text: Text = "", is_doubtful: Bool = false }

// What may stand in columns 1 to 6, in place of a number.
const change_marks: List<Text> = ["CHG1", "*CHG1", "**NEW*", "  *A01", "JB*"]

// What's in columns 73 to 80.
type Label = blank | sequence | short_sequence | name | name_and_sequence

data Punch { rng: Rng, label: Label, is_numbered: Bool, cards: Size = 0, deck: Deck = Deck {} }

pub fn any_deck(edit rng: Rng, source: Str) -> Deck {
  label = if rng.chance(0.3) { Label.blank } else { pick(edit rng, Label.all) }
  is_numbered = rng.chance(0.5)
  var punch = Punch { rng: random.new(rng.next()), label, is_numbered }
  for line in source.lines() {
    if punch.rng.chance(0.1) {
      punch.card(pick(edit punch.rng, ["* 05 OLD PIC X.", "/", ""]))
    }

    if line.starts_with("*@") { punch.rule(line) } else { punch.entry(line) }
  }

  // A mainframe's own line ending is NEL, and iconv keeps it.
  ending = pick(edit rng, ["\n", "\r\n", "\r", "\u{85}"])
  Deck { ..punch.deck, text: punch.deck.text.replace("\n", ending) }
}

// `text` begins at column 7.
fn Punch.card(edit self, text: Str, label: Label? = none) {
  @cards += 1
  number = 10 * @cards
  left = if @rng.chance(0.02) {
    pick(edit @rng, change_marks)
  } else if @is_numbered {
    number.zero_pad(6)
  } else {
    ""
  }

  // Some people begin a comment before column 7.
  if left.contains("*") and not text.starts_with("*") { @deck.is_doubtful = true }
  right = match label else @label {
    :blank => ""
    :sequence => number.zero_pad(8)
    :short_sequence => number.zero_pad(4)
    :name => "POLICY"
    :name_and_sequence => "POL{number.zero_pad(5)}"
  }

  card = "{left.pad_end(6)}{text.pad_end(66)}{right}"
  @deck.text.add(if @rng.chance(0.5) { "{card}\n" } else { "{card.trim_end()}\n" })
}

fn Punch.entry(edit self, line: Str) {
  // Indented free format looks just like bare cards, but its code may reach into their margin.
  if @label is :blank and not @is_numbered and line.size < 70 and @rng.chance(0.05) {
    @deck.is_doubtful = true
    @card(line.trim_suffix(".").pad_start(@rng.between(67, 74)).trim_end())
    return @card(" VALUE ZERO.")
  }

  var text = ""
  for word in line.words() {
    if not text.is_empty() and (text.size + word.size >= 66 or @rng.chance(0.1)) {
      @card(replace(edit text, ""))
    }

    text.add(" {word}")
    if word.size > 1 and @rng.chance(0.03) {
      split = text.size - @rng.between(1, word.size - 1)
      @card(text[..split])
      text = "-   {text[split..]}"
    }
  }

  @card(text)
}

// Rules are added to a deck later, so they needn't be labeled as its other cards are.
fn Punch.rule(edit self, line: Str) {
  if @rng.chance(0.05) {
    // Its types run up to the margin, or into it, or past it.
    (start, end) = (line.cut(' ').0, line.cut(' ').1 else "")
    text = start + end.pad_start(@rng.between(64, 78) - start.size)
    label: Label = if text.size <= 66 { @label } else { :blank }
    @deck.is_doubtful = true
    @card(text, label)
  } else if @rng.chance(0.05) and line.cut_last(' ') is (start, some(last)) {
    // COBOL has no way to continue a comment, but someone will try.
    @deck.is_doubtful = true
    @card(start)
    @card("-   {last}")
  } else if @rng.chance(0.02) {
    @deck.is_doubtful = true
    @card(line, pick(edit @rng, Label.all))
  } else {
    @card(line, if @rng.chance(0.8) { @label } else { Label.blank })
  }
}
