// Zoned decimal (DISPLAY): a character for each digit. A sign is either a character of its own, or
// replaces the high half of the first or the last digit.
import ./amount { Amount, Numeric }
import ./charset { Charset }
import ./fault { Fault, Reason }
import ./packed

pub data SignPlace { is_leading: Bool = false, is_separate: Bool = false }

pub data Zoned {
  numeric: Numeric,
  sign: SignPlace = SignPlace {},
  is_blank_when_zero: Bool = false,
}
  where numeric.digits < Size.largest()  // This leaves room for a separate sign.

// What the byte at some position is for, and what's reported if it isn't that.
table Role     | reason: Reason {
  digit        | :not_digit
  signed_digit | :not_signed_digit
  sign         | :not_sign
}

// What one byte adds to the number.
data Part { digit: Char?, is_minus: Bool = false }

pub fn Zoned.size(self) -> Size {
  @numeric.digits + (if @numeric.is_signed and @sign.is_separate { 1 } else { 0 })
}

fn Zoned.role(self, at: Size) -> Role {
  sign_at = if @sign.is_leading { 0 } else { @size() - 1 }
  if not @numeric.is_signed or at != sign_at { return :digit }
  if @sign.is_separate { :sign } else { :signed_digit }
}

fn digit_of_byte(byte: u8, chars: Charset) -> Char? {
  char = try chars.char(byte)
  if char is '0'..='9' { char } else { none }
}

fn read_part(byte: u8, role: Role, chars: Charset) -> Part? {
  match role {
    :digit => Part { digit: try digit_of_byte(byte, chars) }
    :signed_digit if digit_of_byte(byte, chars) is some(digit) => Part { digit }
    :signed_digit if byte >= 0xa0 => {
      // The bits decide, since code pages give these bytes different letters.
      Part { digit: try digit_of_byte(byte | 0xf0, chars), is_minus: packed.is_minus(byte >> 4) }
    }
    :sign if chars.char(byte) is some('+') => Part { digit: none }
    :sign if chars.char(byte) is some('-') => Part { digit: none, is_minus: true }
    :signed_digit | :sign => none
  }
}

fn Zoned.is_blank(self, bytes: [u8], chars: Charset) -> Bool {
  @is_blank_when_zero and bytes.all(byte => chars.char(byte) is some(' '))
}

// Spaces stand for zero only where the layout says so, and only if they fill the field.
spec fn Zoned.holds_blank_zero(self, bytes: [u8], chars: Charset) -> Bool {
  @is_blank_when_zero and every byte in bytes { chars.char(byte) == ' ' }
}

spec fn is_digit_in(chars: Charset, byte: u8) -> Bool { chars.char(byte) is some('0'..='9') }

// The position of the byte that holds the sign, if the field is signed.
spec fn Zoned.sign_position(self) -> Int {
  if @sign.is_leading {
    0
  } else if @sign.is_separate {
    @numeric.digits
  } else {
    @numeric.digits - 1
  }
}

// A digit that shares its byte with a sign is the one that the byte would be with a high half of F.
spec fn without_sign(byte: u8, chars: Charset) -> u8 {
  if is_digit_in(chars, byte) { byte } else { 0xf0 + byte % 16 }
}

// Whether the byte at this position is one that the field can hold there.
spec fn Zoned.is_sound(self, bytes: [u8], chars: Charset, at: Int) -> Bool {
  if @holds_blank_zero(bytes, chars) { return true }
  byte = bytes[at]
  if not @numeric.is_signed or at != @sign_position() { return is_digit_in(chars, byte) }
  if @sign.is_separate { return chars.char(byte) is some('+' | '-') }
  is_digit_in(chars, byte) or (byte / 16 >= 0xa and is_digit_in(chars, without_sign(byte, chars)))
}

// The byte that holds a digit, counting from the most significant.
spec fn Zoned.digit_byte(self, bytes: [u8], chars: Charset, index: Int) -> u8 {
  follows_sign = @numeric.is_signed and @sign.is_leading and @sign.is_separate
  without_sign(bytes[if follows_sign { index + 1 } else { index }], chars)
}

spec fn Zoned.holds_minus(self, bytes: [u8], chars: Charset) -> Bool {
  if not @numeric.is_signed or @holds_blank_zero(bytes, chars) { return false }
  byte = bytes[@sign_position()]
  if @sign.is_separate { return chars.char(byte) is some('-') }
  not is_digit_in(chars, byte) and (byte / 16) is 0xb | 0xd
}

pub fn Zoned.first_fault(self, bytes: [u8], chars: Charset) -> Fault? {
  require bytes.size == @size()
  claim if result is none {
    every at in 0..bytes.size { @is_sound(bytes, chars, at) }
  }

  claim if result is some(found) {
    found.at < bytes.size
      and not @is_sound(bytes, chars, found.at)
      and every at in 0..found.at { @is_sound(bytes, chars, at) }
  }

  if @is_blank(bytes, chars) { return none }
  for at, byte in bytes {
    if read_part(byte, @role(at), chars) is none { return Fault { at, reason: @role(at).reason } }
  }

  none
}

pub fn Zoned.decode(self, bytes: [u8], chars: Charset) -> Amount {
  require bytes.size == @size(), @first_fault(bytes, chars) is none
  claim result.digits.size == @numeric.digits and result.places == @numeric.places
  claim every index in 0..@numeric.digits {
    if @holds_blank_zero(bytes, chars) {
      result.digits[index] == '0'
    } else {
      chars.char(@digit_byte(bytes, chars, index)) == Char(result.digits[index])
    }
  }

  claim (result.sign is :minus) == @holds_minus(bytes, chars)
  claim (result.sign is :unsigned) == not @numeric.is_signed

  if @is_blank(bytes, chars) { return @numeric.amount("0".repeat(@numeric.digits), false) }

  var digits = "", is_negative = false
  for at, byte in bytes {
    invariant digits.size
      == if @numeric.is_signed and @sign.is_separate and at > @sign_position() {
        at - 1
      } else {
        at
      }

    invariant every index in 0..digits.size {
      chars.char(@digit_byte(bytes, chars, index)) == Char(digits[index])
    }

    invariant is_negative == (at > @sign_position() and @holds_minus(bytes, chars))

    piece = read_part(byte, @role(at), chars) else panic("the field has no fault")
    if piece.digit is some(digit) { digits.push_char(digit) }
    if piece.is_minus { is_negative = true }
  }

  @numeric.amount(digits, is_negative)
}
