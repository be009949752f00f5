// A character table, in the format of Unicode's mapping files. Each line has a byte and its code
// point, as in `0xC1 0x0041 # A`.
import ./fault { Fault }
import ./mistake { Mistake }

// A byte has none if the table leaves it out, or gives it a control code.
pub type Charset { chars: [Char?; 256] }
  // No byte of a file can reach the terminal as a control code.
  claim every entry in @chars { not (entry is some(char) and char.is_unsafe_to_print()) }

const cp037_source: [u8] = embed "../tables/cp037.txt"

pub fn cp037() -> Charset {
  parse(cp037_source.utf8_lossy()) catch _ { panic("the built-in table is well formed") }
}

pub fn parse(source: Str) -> Charset {
  var chars: [Char?; 256] = [none; 256], listed = Set<u8>()
  for index, text in source.lines() {
    line = index + 1
    words = text.cut('#').0.words().list()
    if words.is_empty() { continue }
    if words.size > 2 {
      fail Mistake { line, message: "expected a byte and one code point" }
    }

    byte = parse_byte(words[0])
      else fail Mistake { line, message: "{words[0]} isn't a byte, such as 0xC1" }
    if listed.has(byte) { fail Mistake { line, message: "{words[0]} is listed twice" } }
    listed.add(byte)

    // A byte on its own is one that the code page doesn't define.
    word = words.get(1) else continue
    char = parse_char(word)
      else fail Mistake { line, message: "{word} isn't a code point, such as 0x0041" }
    if not char.is_unsafe_to_print() { chars[byte] = char }
  }

  if listed.is_empty() {
    fail Mistake { line: 1, message: "the table has no characters" }
  }

  Charset { chars }
}

fn parse_hex(word: Str) -> Int? { (try word.strip_prefix("0x")).parse_digits(16) }
fn parse_byte(word: Str) -> u8? { u8.of(try parse_hex(word)) }
fn parse_char(word: Str) -> Char? { Char.of(try u32.of(try parse_hex(word))) }

pub fn Charset.char(self, byte: u8) -> Char? { @chars[byte] }

pub fn Charset.first_fault(self, bytes: [u8]) -> Fault? {
  claim (result is none) == bytes.all(byte => @char(byte) is not none)
  claim if result is some(found) {
    found.at < bytes.size
      and @char(bytes[found.at]) is none
      and every at in 0..found.at { @char(bytes[at]) is not none }
  }

  Fault { at: try bytes.find_where(byte => @char(byte) is none), reason: :not_text }
}

pub fn Charset.decode(self, bytes: [u8]) -> Text {
  require @first_fault(bytes) is none
  claim utf8_chars(result.bytes).size == bytes.size
  claim every at, byte in bytes {
    @char(byte) is some(char) and Int(char) == utf8_chars(result.bytes)[at]
  }

  var text = ""
  for byte in bytes {
    text.push_char(@char(byte) else panic("every byte has a character"))
  }

  text
}
