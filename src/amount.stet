// Decimal numbers, kept as the digits that were stored. A packed field can hold more digits than a
// machine integer, and nothing here does arithmetic, so nothing can be rounded.

// What a picture such as S9(5)V99 says: seven digits, two of them after the point, and a sign.
pub data Numeric { digits: Size, places: Size = 0, is_signed: Bool = false }
  where 1 <= digits and places <= digits

// A field whose picture has no S is `unsigned`.
pub type Sign = unsigned | plus | minus

// The last `places` of the digits come after the implied point.
pub data Amount { sign: Sign, digits: Text, places: Size }
  where places <= digits.size and digits.bytes.all(digit => digit.is_digit())

pub fn Numeric.amount(self, take digits: Text, is_negative: Bool) -> Amount {
  sign: Sign = if is_negative { :minus } else if @is_signed { :plus } else { :unsigned }
  Amount { sign, digits, places: @places }
}

// The digits before the point, without leading zeros, or "0".
fn Amount.whole_part(self) -> Str {
  spec stored = @digits.bytes[..@digits.size - @places]
  claim value_of_digits(result.bytes, 10) == value_of_digits(stored, 10)
  claim result.size > 0 and result.bytes.all(digit => digit.is_digit())

  whole = @digits[..@digits.size - @places]
  zeros = whole.skip(0, "0")
  proof leading_zeros_add_nothing(whole.bytes, zeros)
  if zeros == whole.size { "0" } else { whole[zeros..] }
}

pub proof fn leading_zeros_add_nothing(digits: [u8], zeros: Int) {
  require 0 <= zeros <= digits.size, every at in 0..zeros { digits[at] == '0' }
  claim value_of_digits(digits, 10) == value_of_digits(digits[zeros..], 10)

  if digits.size > 0 {
    leading_zeros_add_nothing(digits[..digits.size - 1], min(zeros, digits.size - 1))
  }
}

pub fn Amount.text(self) -> Text {
  // The text is the sign, the whole part, and then a point and every stored place.
  spec start = if @sign is :unsigned { 0 } else { 1 }
  spec point = start + @whole_part().size
  claim (result[0] == '-') == (@sign is :minus), (result[0] == '+') == (@sign is :plus)
  claim result.size == if @places == 0 { point } else { point + 1 + @places }
  claim result.bytes[start..point] == @whole_part().bytes
  claim if @places > 0 {
    result[point] == '.' and result.bytes[point + 1..] == @digits.bytes[@digits.size - @places..]
  }

  mark = match @sign {
    :unsigned => ""
    :plus => "+"
    :minus => "-"
  }

  whole = "{mark}{@whole_part()}"
  if @places == 0 { whole } else { "{whole}.{@digits[@digits.size - @places..]}" }
}

// The amount without its point, so that -1.25 is -125.
pub spec fn Amount.units(self) -> Int {
  magnitude = value_of_digits(@digits.bytes, 10)
  if @sign is :minus { -magnitude } else { magnitude }
}

// Returns none if the amount has decimal places, or doesn't fit.
pub fn Amount.to_int(self) -> Int? {
  claim (result is not none) == (@places == 0 and Int.min_value() <= @units() <= Int.max_value())
  claim if result is some(number) { number == @units() }

  @text().to_int()
}

// Reads a number as a person writes it, with or without a sign and a point.
pub fn parse(text: Str) -> Amount? {
  sign: Sign = match try text.get(0) {
    '-' => :minus
    '+' => :plus
    else => :unsigned
  }

  (whole, after_point) = (if sign is :unsigned { text } else { text[1..] }).cut('.')
  fraction = after_point else ""
  digits = whole + fraction
  if digits.is_empty() or not digits.bytes.all(digit => digit.is_digit()) { return none }
  Amount { sign, digits, places: fraction.size }
}

// The exact difference, in units of the last decimal place that either amount has.
pub spec fn Amount.minus(self, other: Amount) -> Int {
  places = max(@places, other.places)
  with_zeros(@units(), places - @places) - with_zeros(other.units(), places - other.places)
}

spec fn with_zeros(number: Int, zeros: Int) -> Int {
  if zeros <= 0 { number } else { 10 * with_zeros(number, zeros - 1) }
}

pub type Order = less | equal | greater

// Goes by value alone, so leading zeros, trailing zeros and the sign of a zero don't count.
pub fn Amount.compare(self, other: Amount) -> Order {
  claim (result is :less) == (@minus(other) < 0), (result is :greater) == (@minus(other) > 0)

  (whole, places) = (max(@whole_size(), other.whole_size()), max(@places, other.places))
  proof all_digits_give_the_value(self, places)
  proof all_digits_give_the_value(other, places)
  for place in 1 - whole..places + 1 {
    invariant @up_to(place - 1) == other.up_to(place - 1)

    proof first_difference_decides(self, other, place, places)
    (mine, theirs) = (@signed_digit(place), other.signed_digit(place))
    if mine < theirs { return :less }
    if mine > theirs { return :greater }
  }

  :equal
}

fn Amount.whole_size(self) -> Size { @digits.size - @places }

// Place 1 has the tenths, 0 the ones and -1 the tens. Those that aren't stored hold 0.
fn Amount.signed_digit(self, place: Int) -> Int {
  claim result == @signed(digit_at(@digits.bytes, @whole_size() + place - 1))

  digit = Int(@digits.get(@whole_size() + place - 1) else '0') - '0'
  if @sign is :minus { -digit } else { digit }
}

spec fn Amount.signed(self, magnitude: Int) -> Int {
  if @sign is :minus { -magnitude } else { magnitude }
}

spec fn digit_at(digits: [u8], at: Int) -> Int {
  if 0 <= at < digits.size { digit_of(digits[at]) } else { 0 }
}

// The number that the first `count` digits spell, with zeros for any that are missing.
spec fn leading(digits: [u8], count: Int) -> Int {
  claim result >= 0

  if count <= 0 {
    0
  } else {
    10 * leading(digits, count - 1) + digit_at(digits, count - 1)
  }
}

// The amount without the digits after this place, and in units of it.
spec fn Amount.up_to(self, place: Int) -> Int {
  @signed(leading(@digits.bytes, @whole_size() + place))
}

proof fn leading_is_a_prefix(digits: [u8], count: Int) {
  require 0 <= count <= digits.size
  claim leading(digits, count) == value_of_digits(digits[..count], 10)

  if count > 0 { leading_is_a_prefix(digits, count - 1) }
}

proof fn all_digits_give_the_value(number: Amount, places: Int) {
  require places >= number.places
  claim number.up_to(places) == with_zeros(number.units(), places - number.places)

  if places > number.places {
    all_digits_give_the_value(number, places - 1)
  } else {
    leading_is_a_prefix(number.digits.bytes, number.digits.size)
  }
}

proof fn first_difference_decides(left: Amount, right: Amount, place: Int, last: Int) {
  require place <= last
  decreases last - place
  claim if left.up_to(place) < right.up_to(place) { left.up_to(last) < right.up_to(last) }
  claim if left.up_to(place) > right.up_to(place) { left.up_to(last) > right.up_to(last) }

  if place < last { first_difference_decides(left, right, place, last - 1) }
}

expect Amount { sign: :minus, digits: "0012340", places: 2 }.text() == "-123.40"
expect Amount { sign: :plus, digits: "00005", places: 2 }.text() == "+0.05"
expect Amount { sign: :unsigned, digits: "075", places: 3 }.text() == "0.075"
expect Amount { sign: :unsigned, digits: "000", places: 0 }.text() == "0"
expect Amount { sign: :minus, digits: "000", places: 2 }.text() == "-0.00"
expect Amount { sign: :minus, digits: "007", places: 0 }.to_int() == -7
expect Amount { sign: :plus, digits: "9".repeat(19), places: 0 }.to_int() is none
