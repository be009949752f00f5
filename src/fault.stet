// What can be wrong with a record's bytes.

pub table Reason    | title: Str     | message: Str {
  not_text          | "not text"     | "the table has no printable character for this byte"
  bad_high_digit    | "bad digit"    | "the high half of this byte isn't a digit (0-9)"
  bad_low_digit     | "bad digit"    | "the low half of this byte isn't a digit (0-9)"
  extra_digit       | "extra digit"  | "the high half of this byte is padding, and must be 0"
  bad_packed_sign   | "bad sign"     | "the low half of this byte isn't a sign (A-F)"
  negative_unsigned | "bad sign"     | "a minus sign in an unsigned field"
  not_digit         | "bad digit"    | "this byte isn't a digit"
  not_signed_digit  | "bad digit"    | "this byte isn't a digit with a sign"
  not_sign          | "bad sign"     | "this byte isn't + or -"
  unknown_type      | "unknown type" | "no overlay is listed for this type, so none was read"
  bad_count         | "bad count"    | "the count is outside the range that the layout allows"
  cut_off           | "cut off"      | "the file ends here, before the record does"
}

// `at` is the position of the first bad byte in its field.
pub data Fault { at: Size, reason: Reason }
