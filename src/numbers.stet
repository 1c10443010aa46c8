// Exact decimal numbers. Samples, scales, offsets and errors are all whole counts of one small
// unit, 10^-21, so that nothing is rounded once a reading has become a sample.
part lemmas/numbers

const places = 21
pub const one: i128 = 1_000_000_000_000_000_000_000

// A sample has at most 15 digits before its point, so it has at most 36 in all. That leaves an i128
// room for the sums and differences of a fit.
const max_digits = 36
pub const sample_limit: i128 = one * 1_000_000_000_000_000

pub type Sample = i128 where -sample_limit < it < sample_limit

pub table Misreading | advice: Literal {
  not_a_number       | "isn't a number"
  too_large          | "has more than 15 digits before the point"
}

// `is_rounded` is true if the sample isn't the value that was written.
pub data Reading { sample: Sample, is_rounded: Bool }

fn split_sign(text: [u8]) -> (Bool, [u8]) {
  if text.strip_prefix("-") is some(rest) { return (true, rest) }
  (false, text.strip_prefix("+") else text)
}

// Reads a number such as 3.3, -40, .5 or 1.2e-05. One with too many places is rounded.
pub fn read_sample(text: [u8]) -> Reading {
  (is_negative, unsigned) = split_sign(text)
  mark = unsigned.find_where(byte => byte is 'e' | 'E')
  exponent = if mark is some(at) { read_exponent(unsigned[at + 1..]) } else { 0 }
  (whole, after_point) = unsigned[..mark else unsigned.size].cut('.')
  fraction = after_point else whole[..0]
  if whole.is_empty() and fraction.is_empty() { fail Misreading.not_a_number }
  if not (is_digits(whole) and is_digits(fraction)) { fail Misreading.not_a_number }

  size = nearest_sample(whole, fraction, exponent)
  if is_negative { Reading { ..size, sample: -size.sample } } else { size }
}

fn is_digits(text: [u8]) -> Bool { text.all(byte => byte.is_digit()) }

// No text is long enough to bring a digit back into a sample's places from this far away, so any
// larger exponent reads the same.
const far_exponent = 1 << 60

fn read_exponent(text: [u8]) -> Int {
  (is_negative, digits) = split_sign(text)
  if digits.is_empty() or not is_digits(digits) { fail Misreading.not_a_number }
  size = min(digits.to_int() else far_exponent, far_exponent)
  if is_negative { -size } else { size }
}

const powers_of_ten = list_powers_of_ten()

fn list_powers_of_ten() -> List<i128> {
  var powers: List<i128> = [1]
  for at in 1..max_digits { powers.push(powers[at - 1] * 10) }

  powers
}

// This is 1 for a negative power, so 10^power is always ten_to(power) / ten_to(-power).
spec fn ten_to(power: Int) -> Int {
  claim result >= 1

  if power <= 0 { 1 } else { 10 * ten_to(power - 1) }
}

spec fn value_of(digits: [u8]) -> Int {
  last = digits.last() else return 0
  10 * value_of(digits[..digits.size - 1]) + (Int(last) - '0')
}

// Whether `units` is the integer that's nearest to top / bottom, or the even one of two.
spec fn is_nearest(units: Int, top: Int, bottom: Int) -> Bool {
  miss = (units * bottom - top).abs()
  2 * miss < bottom or (2 * miss == bottom and units % 2 == 0)
}

// Returns the sample that's nearest to whole.fraction * 10^exponent. A tie goes to the even one.
fn nearest_sample(whole: [u8], fraction: [u8], exponent: Int) -> Reading {
  proved require every byte in whole + fraction { '0' <= byte <= '9' }
  proved require -far_exponent <= exponent <= far_exponent
  claim never panics

  // The number that was written is exactly top / bottom units.
  spec digits = whole + fraction
  spec shift = exponent - fraction.size + 21
  spec top = value_of(digits) * ten_to(shift)
  spec bottom = ten_to(-shift)
  claim if succeeds { is_nearest(result.sample, top, bottom) }
  claim if succeeds { result.is_rounded == (result.sample * bottom != top) }

  // It's refused just when it's at least halfway from the largest sample to the limit.
  claim fails == (2 * top >= (2 * sample_limit - 1) * bottom)

  // Past the whole units, all that matters is the next digit, and whether any other isn't 0.
  var units: i128 = 0, tenths = 0, has_more = false
  spec kept = whole.size + exponent + places  // how many digits count whole units
  spec var rest = 0                           // the value of the digits after the tenths
  for at in 0..whole.size + fraction.size {
    invariant units == 0 or 0 < units <= sample_limit - ten_to(kept - at)
    invariant 0 <= tenths <= 9
    invariant if at <= kept {
      units == value_of(digits[..at]) * ten_to(kept - at) and tenths == 0 and rest == 0
    } else {
      value_of(digits[..at]) == (10 * units + tenths) * ten_to(at - kept - 1) + rest
    }

    invariant 0 <= rest < ten_to(at - kept - 1) and has_more == (rest > 0)

    digit = Int(if at < whole.size { whole[at] } else { fraction[at - whole.size] }) - '0'
    power = whole.size - 1 - at + exponent + places  // The digit counts 10^power units.
    spec rest = if power < -1 { 10 * rest + digit } else { rest }
    if power >= max_digits {
      proof far_digit_is_too_large(digits, at, shift)
      if digit != 0 { fail Misreading.too_large }
    } else if power >= 0 {
      proof power_is_listed(power)
      units += powers_of_ten[power] * digit
    } else if power == -1 {
      tenths = digit
    } else if digit != 0 {
      has_more = true
    }
  }

  if tenths > 5 or (tenths == 5 and (has_more or units % 2 == 1)) { units += 1 }
  sample = Sample.of(units) else fail Misreading.too_large
  Reading { sample, is_rounded: tenths > 0 or has_more }
}

spec fn digit_count(size: Int) -> Int {
  claim result >= 0 and size < ten_to(result) and (size <= 0 or ten_to(result - 1) <= size)

  if size <= 0 { 0 } else { 1 + digit_count(size / 10) }
}

// Rounds a number to its first `digits` significant digits. A tie goes to the even digit.
pub fn round_to_digits(units: i128, digits: Int) -> i128 {
  require units.abs() <= 4 * sample_limit and digits >= 1

  // `place` is what the last digit that's kept counts.
  spec place = ten_to(digit_count(units.abs()) - digits)
  claim result % place == 0 and is_nearest(result / place, units, place)

  var unit: i128 = 1
  for kept in digits..count_digits(units) {
    invariant unit == ten_to(kept - digits)

    unit *= 10
  }

  (units.div_round(unit, :half_even) else never) * unit
}

fn count_digits(units: i128) -> Int {
  proved require units.abs() <= 4 * sample_limit
  claim result == digit_count(units.abs())

  var count = 0, rest = units.abs()
  while rest != 0 {
    invariant rest >= 0 and count + digit_count(rest) == digit_count(units.abs())

    rest /= 10
    count += 1
  }

  count
}

// Writes a number in full, with no exponent and no trailing zeros.
pub fn text_of(units: i128) -> Text {
  sign = if units < 0 { "-" } else { "" }
  whole = units.abs() / one
  var fraction = "{units.abs() % one}".pad_start(places, '0')
  while fraction.ends_with("0") { _ = fraction.pop() }

  if fraction.is_empty() { "{sign}{whole}" } else { "{sign}{whole}.{fraction}" }
}
