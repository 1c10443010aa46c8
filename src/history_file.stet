// Reads an uploaded history, which has one number on each line.
import error
import ./numbers { Sample }

const byte_order_mark = "\u{feff}"

// Blank lines are skipped. Any other line that isn't a sample fails the whole file.
pub fn read(file: [u8], max_samples: Int) -> List<Sample> {
  claim if succeeds { 1 <= result.size <= max_samples }

  var samples = List<Sample>(), line_number = 0
  for line in (file.strip_prefix(byte_order_mark) else file).split('\n') {
    line_number += 1
    text = line.trim()
    if text.is_empty() { continue }
    reading = numbers.read_sample(text) catch misreading {
      fail error.bad_request("line {line_number} {misreading.advice}", code: "bad_sample")
    }

    samples.push(reading.sample)
    if samples.size > max_samples {
      fail error.new(413, "the file has more than {max_samples} samples")
    }
  }

  if samples.is_empty() { fail error.bad_request("the file has no samples") }
  samples
}
