// What can be wrong with a record's bytes.

pub table Reason    | message: Str {
  not_text          | "the character table has no printable character for this byte"
  bad_high_digit    | "the high half of this byte isn't a digit (0-9)"
  bad_low_digit     | "the low half of this byte isn't a digit (0-9)"
  extra_digit       | "the high half of this byte is padding, and must be 0"
  bad_packed_sign   | "the low half of this byte isn't a sign (A-F)"
  negative_unsigned | "a minus sign in an unsigned field"
  not_digit         | "this byte isn't a digit"
  not_signed_digit  | "this byte isn't a digit with a sign"
  not_sign          | "this byte isn't + or -"
  unknown_type      | "unknown type, which selects no overlay"
  bad_count         | "the count is outside the range that the layout allows"
  cut_off           | "the file ends here, before the record does"
}

// `at` is the position of the first bad byte in its field.
pub data Fault { at: Size, reason: Reason }
