// Packed decimal (COMP-3): two digits to a byte, with the sign in the last half-byte. An even
// number of digits is padded with a 0 in front.
import ./amount { Amount, Numeric, Sign }
import ./fault { Fault, Reason }

pub fn size(numeric: Numeric) -> Size { numeric.digits / 2 + 1 }

// B and D are minus. A, C, E and F are plus.
pub fn is_minus(sign: u8) -> Bool { sign == 0xb or sign == 0xd }

// Whether the byte at this position is one that a packed field can hold there.
spec fn is_sound(bytes: [u8], numeric: Numeric, at: Int) -> Bool {
  high = bytes[at] / 16
  low = bytes[at] % 16
  is_padding = at == 0 and 2 * bytes.size - 1 > numeric.digits
  is_sign = low is 0xa | 0xc | 0xe | 0xf or (numeric.is_signed and low is 0xb | 0xd)
  (if is_padding { high == 0 } else { high <= 9 })
    and (if at == bytes.size - 1 { is_sign } else { low <= 9 })
}

pub fn first_fault(bytes: [u8], numeric: Numeric) -> Fault? {
  require bytes.size == size(numeric)
  claim if result is none {
    every at in 0..bytes.size { is_sound(bytes, numeric, at) }
  }

  claim if result is some(found) {
    found.at < bytes.size
      and not is_sound(bytes, numeric, found.at)
      and every at in 0..found.at { is_sound(bytes, numeric, at) }
  }

  for at, byte in bytes {
    if byte_fault(byte, at, numeric) is some(reason) { return Fault { at, reason } }
  }

  none
}

fn byte_fault(byte: u8, at: Size, numeric: Numeric) -> Reason? {
  high = byte >> 4
  low = byte & 0xf
  if high > 9 { return :bad_high_digit }
  if at == 0 and numeric.digits % 2 == 0 and high != 0 { return :extra_digit }
  if at < size(numeric) - 1 {
    return if low > 9 { :bad_low_digit } else { none }
  }

  if low <= 9 { return :bad_packed_sign }
  if is_minus(low) and not numeric.is_signed { :negative_unsigned } else { none }
}

spec fn half_byte(bytes: [u8], index: Int) -> Int {
  if index % 2 == 0 { bytes[index / 2] / 16 } else { bytes[index / 2] % 16 }
}

pub fn unpack(bytes: [u8], numeric: Numeric) -> Amount {
  require bytes.size == size(numeric), first_fault(bytes, numeric) is none
  spec sign_index = 2 * bytes.size - 1
  claim result.digits.size == numeric.digits and result.places == numeric.places
  claim every at in 0..numeric.digits {
    result.digits[at] == '0' + half_byte(bytes, sign_index - numeric.digits + at)
  }

  claim (result.sign is :minus) == (half_byte(bytes, sign_index) is 0xb | 0xd)
  claim (result.sign is :unsigned) == not numeric.is_signed

  padding = 1 - numeric.digits % 2
  var digits = ""
  for index in padding..padding + numeric.digits {
    byte = bytes[index / 2]
    digits.push('0' + (if index % 2 == 0 { byte >> 4 } else { byte & 0xf }))
  }

  numeric.amount(digits, is_minus(bytes[bytes.size - 1] & 0xf))
}
