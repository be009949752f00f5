// Zoned decimal (DISPLAY): a character for each digit. A sign is either a character of its own, or
// replaces the high half of the first or the last digit.
import ./amount { Amount, Numeric }
import ./charset { Charset }
import ./fault { Fault, Reason }
import ./packed

pub data SignPlace { is_leading: Bool = false, is_separate: Bool = false }
pub data Zoned { numeric: Numeric, sign: SignPlace = SignPlace {} }

// What the byte at some position is for, and what's reported if it isn't that.
table Role     | reason: Reason {
  digit        | :not_digit
  signed_digit | :not_signed_digit
  sign         | :not_sign
}

// What one byte adds to the number.
data Part { digit: Char?, is_minus: Bool = false }

pub fn Zoned.size(self) -> Size {
  @numeric.digits + (if @numeric.is_signed and @sign.is_separate { 1 } else { 0 })
}

fn Zoned.role(self, at: Size) -> Role {
  sign_at = if @sign.is_leading { 0 } else { @size() - 1 }
  if not @numeric.is_signed or at != sign_at { return :digit }
  if @sign.is_separate { :sign } else { :signed_digit }
}

fn digit_of_byte(byte: u8, chars: Charset) -> Char? {
  char = try chars.char(byte)
  if char is '0'..='9' { char } else { none }
}

fn read_part(byte: u8, role: Role, chars: Charset) -> Part? {
  match role {
    :digit => Part { digit: try digit_of_byte(byte, chars) }
    :signed_digit if digit_of_byte(byte, chars) is some(digit) => Part { digit }
    :signed_digit if byte >= 0xa0 => {
      // The bits decide, since code pages give these bytes different letters.
      Part { digit: try digit_of_byte(byte | 0xf0, chars), is_minus: packed.is_minus(byte >> 4) }
    }
    :sign if chars.char(byte) is some('+') => Part { digit: none }
    :sign if chars.char(byte) is some('-') => Part { digit: none, is_minus: true }
    :signed_digit | :sign => none
  }
}

pub fn Zoned.first_fault(self, bytes: [u8], chars: Charset) -> Fault? {
  require bytes.size == @size()

  for at, byte in bytes {
    if read_part(byte, @role(at), chars) is none { return Fault { at, reason: @role(at).reason } }
  }

  none
}

pub fn Zoned.decode(self, bytes: [u8], chars: Charset) -> Amount {
  require bytes.size == @size(), @first_fault(bytes, chars) is none

  var digits = "", is_negative = false
  for at, byte in bytes {
    piece = read_part(byte, @role(at), chars) else panic("the field has no fault")
    if piece.digit is some(digit) { digits.push_char(digit) }
    if piece.is_minus { is_negative = true }
  }

  @numeric.amount(digits, is_negative)
}
