// What's known about one telemetry field, apart from the samples themselves.
import ./numbers { Sample }

// A name suits a path and a packet definition, and a spreadsheet can't take it for a formula.
pub type FieldName = Text where is_name(it)

fn is_name(text: Str) -> Bool {
  1 <= text.size <= 100
    and (text[0].is_letter() or text[0] == '_')
    and text.bytes.all(byte => byte.is_letter() or byte.is_digit() or byte is '_' | '-' | '.')
}

pub data Field { sample_count: Size, low: Sample, high: Sample }

// Returns the field as it is after an upload. `earlier` is none for a new field.
pub fn Field.with_samples(earlier: Field?, samples: [Sample]) -> Field {
  require not samples.is_empty()

  low = samples.min() else panic("there are samples")
  high = samples.max() else panic("there are samples")
  field = earlier else return Field { sample_count: samples.size, low, high }
  Field {
    sample_count: field.sample_count + samples.size,
    low: min(field.low, low),
    high: max(field.high, high),
  }
}
