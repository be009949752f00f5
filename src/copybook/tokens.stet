// Splits a copybook into tokens.
import ../mistake { Mistake }
import ./cards { Line }

pub type Kind =
  | word(Text)     // in capitals
  | literal(Text)  // without its quotes
  | period
  | rule(List<Kind>)  // the words of a comment that starts with *@

pub data Token { line: Size, kind: Kind }

pub fn split(source: Str) -> List<Token> {
  var tokens = List<Token>()
  for line in cards.code_lines(source) {
    kinds = split_line(line)
    if line.is_rule {
      tokens.push(Token { line: line.number, kind: :rule(kinds) })
    } else {
      for kind in kinds {
        // These words only lay out a listing, but within an entry's line they could be names.
        is_apart = kinds.size == 1 or tokens.last()?.kind is not some(:word(_) | :literal(_))
        if is_apart and kind is :word("EJECT" | "SKIP1" | "SKIP2" | "SKIP3") { continue }
        tokens.push(Token { line: line.number, kind })
      }
    }
  }

  tokens
}

const word_end = ascii_set_where(byte => byte <= ' ' or byte is '\'' | '"' | '=')

fn split_line(line: Line) -> List<Kind> {
  var kinds = List<Kind>(), rest: Str = line.text.trim()
  while not rest.is_empty() and not rest.starts_with("*>") {
    if rest[0] is '\'' | '"' {
      (literal, after) = cut_literal(rest)
        else fail Mistake { line: line.number, message: "a quote isn't closed" }
      kinds.push(:literal(literal))
      rest = after.trim_start()
    } else {
      end = max(rest.find_in(word_end) else rest.size, 1)
      add_word(edit kinds, rest[..end])
      rest = rest[end..].trim_start()
    }
  }

  kinds
}

// Returns the literal that `text` starts with, and what follows it. Two quotes stand for one.
pub fn cut_literal(text: Str) -> (Text, Str)? {
  quote = text[..1]
  var literal = "", rest = text[1..]
  loop {
    (piece, after) = rest.cut_text(quote)
    literal.add(piece)
    rest = try after
    if not rest.starts_with(quote) { return (literal, rest) }
    literal.add(quote)
    rest = rest[1..]
  }
}

// Only a word's last character can be a separator, since a picture such as 9,999.99 may hold one.
fn add_word(edit kinds: List<Kind>, text: Str) {
  bare = text.strip_suffix(".") else text.strip_suffix(",") else text.trim_suffix(";")
  word = bare.upper_ascii()
  if not word.is_empty() { kinds.push(:word(word)) }
  if text.ends_with(".") { kinds.push(:period) }
}
