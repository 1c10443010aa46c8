// Reads an uploaded history, which has one number on each line.
import error
import ./numbers { Sample }

const byte_order_mark = "\u{feff}"

// `rounded` counts the readings whose sample has a different value.
pub data Contents { samples: List<Sample>, rounded: Int }

// Blank lines are skipped. Any other line that isn't a sample fails the whole file.
pub fn read(file: [u8], max_samples: Int) -> Contents {
  claim if succeeds { 1 <= result.samples.size <= max_samples }

  var samples = List<Sample>(), rounded = 0, line_number = 0
  for line in (file.strip_prefix(byte_order_mark) else file).split('\n') {
    line_number += 1
    text = line.trim()
    if text.is_empty() { continue }
    reading = numbers.read_sample(text) catch misreading {
      fail error.bad_request("line {line_number} {misreading.advice}", code: "bad_sample")
    }

    samples.push(reading.sample)
    if reading.is_rounded { rounded += 1 }
    if samples.size > max_samples {
      fail error.new(413, "the file has more than {max_samples} samples")
    }
  }

  if samples.is_empty() { fail error.bad_request("the file has no samples") }
  Contents { samples, rounded }
}
