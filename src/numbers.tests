expect read_sample("3.3") == one * 33 / 10
expect read_sample("-40") == one * -40
expect read_sample("0.000000000000000000001") == 1
expect read_sample("-999999999999999.999999999999999999999") == 1 - sample_limit

test "a number may be spelled in several ways" {
  spelling =
    each("0.5", ".5", "+0.50", "5e-1", "5.E-01", "0.005e+2", "00.5000000000000000000000000")
  expect read_sample(spelling) == one / 2
}

test "what a float prints is read exactly" {
  expect text_of(read_sample("1.2345678901234567e-05")) == "0.000012345678901234567"
  expect text_of(read_sample("3.3000000000000003")) == "3.3000000000000003"
  expect text_of(read_sample("2.4e9")) == "2400000000"
  expect text_of(read_sample("-0.0")) == "0"
  expect text_of(read_sample("-0.25")) == "-0.25"
}

test "what isn't a number is refused" {
  text = each(
    "",
    "-",
    ".",
    "e5",
    "1e",
    "1e+",
    "--1",
    "1.2.3",
    "1,5",
    "1 2",
    "0x10",
    "nan",
    "inf",
    "1e1.5",
  )
  expect read_sample(text) fails :not_a_number
}

test "a number that would have to be rounded or clamped is refused" {
  expect read_sample(each("1e15", "-1000000000000000", "1e99999999999999999999")) fails :too_large
  expect read_sample(
    each("1e-22", "1.0000000000000000000001", "1e-99999999999")
  ) fails :too_many_places
}

test "every sample reads back as it's written" (sample: Sample) {
  expect read_sample(text_of(sample)) == sample
}

type Places = Int where 0 <= it <= 45

// A round trip would miss a slip that reading and writing share, and only tries one spelling.
test "a sample reads the same wherever its point is put" (sample: Sample, after_point: Places) {
  digits = "{sample.abs()}".pad_start(after_point, '0')
  point = digits.size - after_point
  sign = if sample < 0 { "-" } else { "" }
  expect read_sample("{sign}{digits[..point]}.{digits[point..]}e{after_point - 21}") == sample
}

test "no text causes a panic" (text: List<u8>) {
  _ = read_sample(text) catch _ { 0 }
}
