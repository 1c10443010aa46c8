// Facts that the proof in numbers.stet uses.
part of numbers

proof fn powers_multiply(a: Int, b: Int) {
  require a >= 0 and b >= 0
  claim ten_to(a + b) == ten_to(a) * ten_to(b)

  if a > 0 { powers_multiply(a - 1, b) }
}

proof fn power_is_listed(power: Int) {
  require 0 <= power < max_digits
  claim powers_of_ten[power] == ten_to(power) and 10 * ten_to(power) <= sample_limit

  if power > 0 { power_is_listed(power - 1) }
}

proof fn digit_counts(digits: [u8], at: Int) {
  require every byte in digits { '0' <= byte <= '9' }
  claim value_of(digits) >= 0
  claim if 0 <= at < digits.size and digits[at] != '0' {
    value_of(digits) >= ten_to(digits.size - 1 - at)
  }

  if digits.size > 0 { digit_counts(digits[..digits.size - 1], at) }
}

proof fn far_digit_is_too_large(digits: [u8], at: Int, shift: Int) {
  require every byte in digits { '0' <= byte <= '9' }
  require 0 <= at < digits.size and digits.size - 1 - at + shift >= max_digits
  claim if digits[at] != '0' {
    value_of(digits) * ten_to(shift) >= sample_limit * ten_to(-shift)
  }

  after = digits.size - 1 - at
  digit_counts(digits, at)
  prove ten_to(max_digits) == sample_limit
  if shift >= 0 { powers_multiply(after, shift) } else { powers_multiply(after + shift, -shift) }
}
