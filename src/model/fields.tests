// Writes fields as a mainframe would, and says what the browser should show for each. Nothing in
// this folder works out a size, an offset or a value with the program's code, or a slip there would
// be in both.
import codec
import random { Rng }
import ../fault { Fault, Reason }

pub table Storage   | clause: Str {
  packed            | " COMP-3"
  binary            | " COMP"
  trailing          | ""
  leading           | " SIGN LEADING"
  blank_when_zero   | " BLANK WHEN ZERO"
  trailing_separate | " SIGN TRAILING SEPARATE"
  leading_separate  | " SIGN LEADING SEPARATE"
}

pub data Number { storage: Storage, whole: Size, places: Size, is_signed: Bool }
pub type Form = text(Size) | number(Number)

// A damaged field has a fault, and shows no value.
pub data Stored { bytes: List<u8>, shown: Text?, fault: Fault? = none }

pub fn pick<T: Copy>(edit rng: Rng, choices: [T]) -> T { choices[rng.below(choices.size)] }

pub fn any_form(edit rng: Rng) -> Form {
  if rng.chance(0.25) { return :text(rng.between(1, 4)) }
  storage = pick(edit rng, Storage.all)
  digits = rng.between(1, pick(edit rng, [5, 10, if storage is :binary { 18 } else { 31 }]))
  places = if rng.chance(0.5) { rng.between(0, digits) } else { 0 }
  is_signed = rng.chance(0.7) and storage is not :blank_when_zero
  :number(Number { storage, whole: digits - places, places, is_signed })
}

pub fn Form.clauses(self) -> Text {
  match self {
    :text(size) => "PIC X({size})"
    :number(number) => {
      sign = if number.is_signed { "S" } else { "" }
      whole = if number.whole > 0 { "9({number.whole})" } else { "" }
      places = if number.places > 0 { "V{"9".repeat(number.places)}" } else { "" }
      is_sign_clause = number.storage.clause.contains("SIGN")
      clause = if is_sign_clause and not number.is_signed { "" } else { number.storage.clause }
      "PIC {sign}{whole}{places}{clause}"
    }
  }
}

pub fn Form.size(self) -> Size {
  var rng = random.new(0)
  any_value(edit rng, self).bytes.size
}

pub fn any_value(edit rng: Rng, form: Form) -> Stored {
  match form {
    :text(size) if rng.chance(0.1) => {
      (fill, name) = pick(edit rng, [(u8(0x00), "LOW-VALUES"), (u8(0xff), "HIGH-VALUES")])
      Stored { bytes: List.filled(size, fill), shown: name }
    }
    :text(size) => store_text(any_text(edit rng, "AB7 ", size), size)
    :number(number) => {
      digits = any_text(edit rng, "000123456789", number.whole + number.places)
      store_number(edit rng, number, digits, number.is_signed and rng.chance(0.5))
    }
  }
}

fn any_text(edit rng: Rng, alphabet: Str, size: Size) -> Text {
  var text = ""
  for _ in 0..size { text.push_char(pick(edit rng, alphabet.char_list())) }
  text
}

table ebcdic(char: u8) -> u8 {
  ' '       => 0x40
  '+'       => 0x4e
  '-'       => 0x60
  '0'..='9' => 0xf0 + (char - '0')
  else      => 0xc1 + (char - 'A')
}

pub fn store_text(text: Str, size: Size) -> Stored {
  Stored { bytes: text.pad_end(size).bytes.map(ebcdic), shown: "\"{text.trim_end()}\"" }
}

pub fn store_number(edit rng: Rng, number: Number, digits: Str, wants_minus: Bool) -> Stored {
  // Only a binary field has no minus zero.
  is_minus = wants_minus and (number.storage is not :binary or digits.count("0") < digits.size)
  mark = if is_minus { "-" } else if number.is_signed { "+" } else { "" }
  half_bytes: List<u8> = if is_minus { [0xb, 0xd] } else { [0xa, 0xc, 0xe, 0xf] }
  half_byte = pick(edit rng, half_bytes)

  var bytes = digits.bytes.map(ebcdic)
  match number.storage {
    :packed => {
      hex = "{"0".repeat(1 - digits.size % 2)}{digits}{Int(half_byte).hex(1)}"
      bytes = codec.from_hex(hex) else panic("that isn't hex")
    }
    :binary => {
      value = "{mark}{digits}".to_int() else panic("18 digits fit in an Int")
      size = match digits.size {
        1..=4 => 2
        5..=9 => 4
        else => 8
      }

      bytes = copy u64.wrap(value).be_bytes().last_items(size)
    }
    :blank_when_zero => if digits.count("0") == digits.size { bytes = bytes.map(_ => ebcdic(' ')) }
    _ if not number.is_signed => {}
    :leading => bytes[0] = half_byte * 16 + bytes[0] % 16
    :trailing => bytes[digits.size - 1] = half_byte * 16 + bytes[digits.size - 1] % 16
    :leading_separate => bytes.insert(0, ebcdic(mark[0]))
    :trailing_separate => bytes.push(ebcdic(mark[0]))
  }

  var whole: Str = digits[..number.whole]
  while whole.starts_with("0") { whole = whole[1..] }
  point = if number.places > 0 { "." } else { "" }
  Stored { bytes, shown: "{mark}{whole.pad_start(1, '0')}{point}{digits[number.whole..]}" }
}

// Spoils one byte, and may fill those after it with noise. Nothing can spoil a binary field.
pub fn damaged(edit rng: Rng, form: Form, sound: Stored) -> Stored {
  var bytes = copy sound.bytes
  at = rng.below(bytes.size)
  choices = bad_bytes(form, bytes, at)
  if choices.is_empty() or sound.shown is some("LOW-VALUES" | "HIGH-VALUES") { return sound }
  (byte, reason) = pick(edit rng, choices)
  bytes[at] = byte
  if rng.chance(0.5) { bytes = bytes[..at + 1] + rng.bytes(bytes.size - at - 1) }

  // Once a blank number isn't all spaces, its first space is a bad digit.
  was_blank = form is :number(_) and reason is :not_digit and sound.bytes.all(each => each == 0x40)
  Stored { bytes, shown: none, fault: Fault { at: if was_blank { 0 } else { at }, reason } }
}

fn bad_bytes(form: Form, bytes: [u8], at: Size) -> List<(u8, Reason)> {
  :number(number) = form else return [(0x05, :not_text), (0x27, :not_text)]
  is_last = at == bytes.size - 1
  match (number.storage, number.is_signed, at == 0, is_last) {
    (:binary, _, _, _) => []
    (:packed, _, _, _) => bad_packed_bytes(number, bytes[at], at == 0, is_last)
    (:blank_when_zero, _, _, _) if at == 0 or bytes[0] == 0x40 => [(0xc1, :not_digit)]
    (:leading, true, true, _) | (:trailing, true, _, true) => [
      (0x40, :not_signed_digit),
      (0x91, :not_signed_digit),
      (0xca, :not_signed_digit),
    ]
    (:leading_separate, true, true, _) | (:trailing_separate, true, _, true) => [
      (0x40, :not_sign),
      (0xf1, :not_sign),
    ]
    else => [(0x40, :not_digit), (0xc1, :not_digit), (0xd1, :not_digit), (0xfa, :not_digit)]
  }
}

fn bad_packed_bytes(number: Number, byte: u8, is_first: Bool, is_last: Bool) -> List<(u8, Reason)> {
  (high, low) = (byte & 0xf0, byte & 0x0f)
  var bad: List<(u8, Reason)> = [(0xa0 | low, :bad_high_digit)]
  bad.push(if is_last { (high | 0x9, :bad_packed_sign) } else { (high | 0xa, :bad_low_digit) })
  if is_last and not number.is_signed { bad.push((high | 0xd, :negative_unsigned)) }
  if is_first and (number.whole + number.places) % 2 == 0 { bad.push((0x10 | low, :extra_digit)) }
  bad
}
