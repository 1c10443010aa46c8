// Reads a number that mustn't be counted as rounded.
fn read_exact(text: Str) -> Sample {
  reading = read_sample(text)
  expect not reading.is_rounded
  reading.sample
}

fn read_rounded(text: Str) -> Sample {
  reading = read_sample(text)
  expect reading.is_rounded
  reading.sample
}

expect read_exact("3.3") == one * 33 / 10
expect read_exact("-40") == one * -40
expect read_exact("0.000000000000000000001") == 1
expect read_exact("-999999999999999.999999999999999999999") == 1 - sample_limit

test "a number may be spelled in several ways" {
  spelling =
    each("0.5", ".5", "+0.50", "5e-1", "5.E-01", "0.005e+2", "00.5000000000000000000000000")
  expect read_exact(spelling) == one / 2
}

test "what a float prints is read exactly" {
  expect text_of(read_exact("1.2345678901234567e-05")) == "0.000012345678901234567"
  expect text_of(read_exact("3.3000000000000003")) == "3.3000000000000003"
  expect text_of(read_exact("2.4e9")) == "2400000000"
  expect text_of(read_exact("-0.0")) == "0"
  expect text_of(read_exact("-0.25")) == "-0.25"
}

test "what isn't a number is refused" {
  text = each(
    "",
    "-",
    ".",
    "e5",
    "1e",
    "1e+",
    "--1",
    "1.2.3",
    "1,5",
    "1 2",
    "0x10",
    "nan",
    "inf",
    "1e1.5",
    "1.00000000000000000000000x",
    "xe-99999999999999999999",
    "1e-99999999999999999999x",
  )
  expect read_sample(text) fails :not_a_number
}

test "a number that would have to be clamped is refused" {
  expect read_sample(each("1e15", "-1000000000000000", "1e99999999999999999999")) fails :too_large
}

test "a number is too large if it rounds up to 16 digits" {
  nines = "999999999999999.999999999999999999999"
  expect read_sample(each("", "-") + nines + each("5", "51", "9")) fails :too_large
  expect read_rounded(nines + each("4", "4999999999")) == sample_limit - 1
}

test "a float with over 21 places goes to the nearest sample" {
  expect text_of(read_rounded("6.123233995736766e-17")) == "0.000000000000000061232"
  expect text_of(read_rounded("1.234567890123456789e-04")) == "0.000123456789012345679"
  expect read_rounded("1.0000000000000000000001") == one
  expect read_rounded("-2.9999999999999999999996") == one * -3
}

test "a tie goes to the even sample" {
  expect read_rounded(each("5e-22", "-5e-22")) == 0
  expect read_rounded(each("1.5e-21", "2.5e-21", "2.5000e-21", "2500e-24")) == 2
  expect read_rounded(each("-1.5e-21", "-2.5e-21")) == -2
}

test "every digit counts, however far out it is" {
  expect read_rounded("5.0000000001e-22") == 1
  zeros = "0".repeat(5000)
  expect read_rounded("2.5{zeros}e-21") == 2
  expect read_rounded("2.5{zeros}1e-21") == 3
  expect read_rounded("25{zeros}1e-5023") == 3
  expect read_rounded("1.4{"9".repeat(5000)}e-21") == 1
  expect read_rounded("1.{zeros}1") == one
  expect read_exact(each("1.{zeros}", "0.{zeros}1e5001", "1{zeros}e-5000", "10e-{zeros}1")) == one
}

test "a number that's too small is 0, whatever its exponent" {
  // These lie around the ends of the integer types.
  exponent = each(
    "23",
    "324",
    "4294967296",
    "99999999999",
    "9223372036854775807",
    "9223372036854775808",
    "18446744073709551616",
    "99999999999999999999",
  )
  sign = each("", "-")
  expect text_of(read_rounded("{sign}9.9e-{exponent}")) == "0"
  expect read_exact("{sign}0.0e{each("-", "+")}{exponent}") == 0
  expect read_sample("{sign}0.01e{exponent}") fails :too_large
}

expect read_rounded("1e-22") == 0

test "every sample reads back as it's written" (sample: Sample) {
  expect read_exact(text_of(sample)) == sample
}

type Places = Int where 0 <= it <= 45

// A round trip would miss a slip that reading and writing share, and only tries one spelling.
test "a sample reads the same wherever its point is put" (sample: Sample, after_point: Places) {
  digits = "{sample.abs()}".pad_start(after_point, '0')
  point = digits.size - after_point
  sign = if sample < 0 { "-" } else { "" }
  expect read_exact("{sign}{digits[..point]}.{digits[point..]}e{after_point - 21}") == sample
}

// Each of these is some way from one sample to the next, in hundred-thousandths of the gap.
const ways = [0, 1, 9_999, 10_000, 49_999, 50_000, 50_001, 51_000, 60_000, 99_999]

test "a number between two samples goes to the nearer, wherever its point is put" (
  sample: Sample,
  after_point: Places,
) {
  (below, way) = (sample.abs(), each(ways))
  above = below + 1
  even = if below % 2 == 0 { below } else { above }
  nearest = if way < 50_000 { below } else if way > 50_000 { above } else { even }

  digits = "{below}{way.zero_pad(5)}".pad_start(after_point, '0')
  point = digits.size - after_point
  sign = if sample < 0 { "-" } else { "" }
  text = "{sign}{digits[..point]}.{digits[point..]}e{after_point - 26}"
  if nearest == sample_limit {
    expect read_sample(text) fails :too_large
  } else {
    expected = if sample < 0 { -nearest } else { nearest }
    expect read_sample(text) == Reading { sample: expected, is_rounded: way != 0 }
  }
}

test "no text causes a panic" (text: List<u8>) {
  _ = read_sample(text).sample catch _ { 0 }
}

fn shorten(text: Str, digits: Int) -> Text { text_of(round_to_digits(read_exact(text), digits)) }

test "significant digits are counted from the first that isn't 0" {
  expect shorten("0.651324011517192272727", 4) == "0.6513"
  expect shorten("-39.706203261085414045431", 17) == "-39.706203261085414"
  expect shorten("2666.666", 2) == "2700"
  expect shorten("-0.007666", 2) == "-0.0077"
  expect shorten("0.000000000000000000016", 1) == "0.00000000000000000002"
}

test "a number that's short enough is unchanged" {
  text = each("0", "-40", "0.5", "100000000000000", "0.000000000000000000001")
  expect shorten(text, each(1, 17)) == text
}

test "a tie goes to the even digit, and every later digit counts" {
  sign = each("", "-")
  expect shorten(sign + each("2.35", "2.45", "2.449999999999999999999"), 2) == "{sign}2.4"
  expect shorten(sign + "2.450000000000000000001", 2) == "{sign}2.5"
}

test "rounding can carry into a new digit" {
  expect shorten("9.95", 2) == "10"
  expect shorten("-999999999999999.999999999999999999999", 17) == "-1000000000000000"
  expect round_to_digits(4 * sample_limit - 1, each(1, 36)) == 4 * sample_limit
}
