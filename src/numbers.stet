// Exact decimal numbers. Samples, scales, offsets and errors are all whole counts of one small
// unit, 10^-21, so that nothing is rounded on the way in or out, or in between.

const places = 21
pub const one: i128 = 1_000_000_000_000_000_000_000

// A sample has at most 15 digits before its point, so it has at most 36 in all. That leaves an i128
// room for the sums and differences of a fit.
const max_digits = 36
pub const sample_limit: i128 = one * 1_000_000_000_000_000

pub type Sample = i128 where -sample_limit < it < sample_limit

pub table Misreading | advice: Literal {
  not_a_number       | "isn't a number"
  too_large          | "has more than 15 digits before the point"
  too_many_places    | "has more than 21 digits after the point"
}

fn split_sign(text: [u8]) -> (Bool, [u8]) {
  if text.strip_prefix("-") is some(rest) { return (true, rest) }
  (false, text.strip_prefix("+") else text)
}

// Reads a number such as 3.3, -40, .5 or 1.2e-05. One that a Sample can't hold exactly is refused.
pub fn read_sample(text: [u8]) -> Sample {
  (is_negative, unsigned) = split_sign(text)
  mark = unsigned.find_where(byte => byte is 'e' | 'E')
  exponent = if mark is some(at) { read_exponent(unsigned[at + 1..]) } else { 0 }
  (whole, after_point) = unsigned[..mark else unsigned.size].cut('.')
  fraction = after_point else whole[..0]
  if whole.is_empty() and fraction.is_empty() { fail Misreading.not_a_number }
  if not (is_digits(whole) and is_digits(fraction)) { fail Misreading.not_a_number }

  var units: i128 = 0
  for at, digit in whole { units += units_of(digit, whole.size - 1 - at + exponent) }
  for at, digit in fraction { units += units_of(digit, -1 - at + exponent) }

  if is_negative { -units } else { units }
}

fn is_digits(text: [u8]) -> Bool { text.all(byte => byte.is_digit()) }

fn read_exponent(text: [u8]) -> Int {
  (is_negative, digits) = split_sign(text)
  if digits.is_empty() or not is_digits(digits) { fail Misreading.not_a_number }
  too_far = if is_negative { Misreading.too_many_places } else { Misreading.too_large }
  size = u32.of(digits.to_u64() else fail too_far) else fail too_far
  if is_negative { -Int(size) } else { size }
}

const powers_of_ten = list_powers_of_ten()

fn list_powers_of_ten() -> List<i128> {
  var powers: List<i128> = [1]
  for at in 1..max_digits { powers.push(powers[at - 1] * 10) }

  powers
}

// Returns what a digit is worth in the place for 10^power. A zero may be in any place.
fn units_of(digit: u8, power: Int) -> i128 {
  if digit == '0' { return 0 }
  if power < -places { fail Misreading.too_many_places }
  if power + places >= max_digits { fail Misreading.too_large }
  powers_of_ten[power + places] * (digit - '0')
}

// Writes a number in full, with no exponent and no trailing zeros.
pub fn text_of(units: i128) -> Text {
  sign = if units < 0 { "-" } else { "" }
  whole = units.abs() / one
  var fraction = "{units.abs() % one}".pad_start(places, '0')
  while fraction.ends_with("0") { _ = fraction.pop() }

  if fraction.is_empty() { "{sign}{whole}" } else { "{sign}{whole}.{fraction}" }
}
