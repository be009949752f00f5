// The ways in which a field is stored, and the value that its bytes hold.
import ./amount { Amount, Numeric }
import ./charset { Charset }
import ./fault { Fault }
import ./packed
import ./records { Length }
import ./zoned { Zoned }

// COBOL's limit, since the largest binary field has eight bytes.
pub const max_binary_digits = 18

pub type Picture = text(Length) | packed(Numeric) | zoned(Zoned) | binary(Numeric)

pub type Value =
  | text(Text)
  | number(Amount)
  // Programs fill a whole text field with 0x00 or 0xFF on purpose, so neither is damage.
  | low_values
  | high_values

// Whether the value is this whole number, however many zeros are in front of it.
pub spec fn Value.is_number(self, number: Int) -> Bool {
  self is :number(amount) and amount.places == 0 and amount.units() == number
}

// Whether `text` is `content` and then only padding, none of which is left in `content`.
pub spec fn is_padded_form(text: [u8], content: [u8]) -> Bool {
  content.is_prefix_of(text)
    and (every at in content.size..text.size { is_padding(text[at]) })
    and not (content.last() is some(last) and is_padding(last))
}

// The others are control codes, which a character table never gives.
spec fn is_padding(byte: u8) -> Bool { byte is ' ' | '\t' | '\n' | '\x0c' | '\r' }

pub fn Picture.size(self) -> Length {
  match self {
    :text(length) => length
    :packed(numeric) => packed.size(numeric)
    :zoned(form) => form.size()
    :binary(numeric) => if numeric.digits <= 4 { 2 } else if numeric.digits <= 9 { 4 } else { 8 }
  }
}

pub fn Picture.is_whole_number(self) -> Bool {
  match self {
    :text(_) => false
    :packed(numeric) | :binary(numeric) => numeric.places == 0
    :zoned(form) => form.numeric.places == 0
  }
}

spec fn is_all(bytes: [u8], fill: u8) -> Bool {
  every byte in bytes { byte == fill }
}

// There are fewer bytes than the field needs if the file ends inside it.
pub fn Picture.first_fault(self, bytes: [u8], chars: Charset) -> Fault? {
  require bytes.size <= @size()
  claim if bytes.size < @size() { result is some(found) and found.at == bytes.size }
  claim (result?.reason == :cut_off) == (bytes.size < @size())
  claim if bytes.size == @size() and self is :packed(numeric) {
    result == packed.first_fault(bytes, numeric)
  }

  claim if bytes.size == @size() and self is :zoned(form) {
    result == form.first_fault(bytes, chars)
  }

  claim if bytes.size == @size() and self is :binary(_) { result is none }

  claim if bytes.size == @size() and self is :text(_) {
    is_filled = is_all(bytes, 0x00) or is_all(bytes, 0xff)
    if is_filled { result is none } else { result == chars.first_fault(bytes) }
  }

  if bytes.size < @size() { return Fault { at: bytes.size, reason: :cut_off } }
  match self {
    :text(_) => if fill_value(bytes) is none { chars.first_fault(bytes) } else { none }
    :packed(numeric) => packed.first_fault(bytes, numeric)
    :zoned(form) => form.first_fault(bytes, chars)
    :binary(_) => none
  }
}

pub fn Picture.value(self, bytes: [u8], chars: Charset) -> Value? {
  require bytes.size <= @size()

  // A damaged field never has a value, and a sound one always has.
  claim (result is none) == (@first_fault(bytes, chars) is not none)
  claim if self is :packed(numeric) and result is some(found) {
    found is :number(number) and number == packed.unpack(bytes, numeric)
  }

  claim if self is :zoned(form) and result is some(found) {
    found is :number(number) and number == form.decode(bytes, chars)
  }

  claim if self is :binary(numeric) and result is some(found) {
    found is :number(number) and number == binary_amount(bytes, numeric)
  }

  claim if self is :text(_) and result is some(found) {
    match found {
      :low_values => is_all(bytes, 0x00)
      :high_values => is_all(bytes, 0xff)
      :text(text) =>
        not is_all(bytes, 0x00) and not is_all(bytes, 0xff) and text == chars.decode(bytes)
      :number(_) => false
    }
  }

  if @first_fault(bytes, chars) is not none { return none }
  match self {
    :text(_) => fill_value(bytes) else Value.text(chars.decode(bytes))
    :packed(numeric) => Value.number(packed.unpack(bytes, numeric))
    :zoned(form) => Value.number(form.decode(bytes, chars))
    :binary(numeric) => Value.number(binary_amount(bytes, numeric))
  }
}

fn fill_value(bytes: [u8]) -> Value? {
  if bytes.all(byte => byte == 0x00) { return :low_values }
  if bytes.all(byte => byte == 0xff) { :high_values } else { none }
}

// Big-endian, in two's complement if it's signed.
spec fn binary_number(bytes: [u8], is_signed: Bool) -> Int {
  plain = big_endian(bytes)
  if is_signed and bytes.first() is some(0x80..=0xff) { plain - pow256(bytes.size) } else { plain }
}

// It may have more digits than its picture.
fn binary_amount(bytes: [u8], numeric: Numeric) -> Amount {
  spec stored = binary_number(bytes, numeric.is_signed)
  claim result.units() == stored and result.places == numeric.places
  claim (result.sign is :minus) == (stored < 0)
  claim (result.sign is :unsigned) == not numeric.is_signed

  var number: i128 = if numeric.is_signed and bytes[0] >= 0x80 { -1 } else { 0 }
  spec initial = number
  for at, byte in bytes {
    invariant number == initial * pow256(at) + big_endian(bytes[..at])

    number = number * 256 + byte
  }

  magnitude = if number < 0 { -number } else { number }
  digits = "{magnitude}".pad_start(numeric.digits, '0')
  proof decimal_back(magnitude)
  spec zeros = digits.size - decimal(magnitude).size
  proof amount.leading_zeros_add_nothing(digits.bytes, zeros)
  numeric.amount(digits, number < 0)
}

// Text loses the spaces that pad it.
pub fn Value.shown(self) -> Text {
  claim if self is :number(number) { result == number.text() }
  claim if self is :text(text) {
    result.size >= 2
      and result[0] == '"'
      and result[result.size - 1] == '"'
      and is_padded_form(text.bytes, result.bytes[1..result.size - 1])
  }

  match self {
    :text(text) => "\"{text.trim_end()}\""
    :number(number) => number.text()
    :low_values => "LOW-VALUES"
    :high_values => "HIGH-VALUES"
  }
}
