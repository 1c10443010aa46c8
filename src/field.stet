// What's known about one telemetry field, apart from the samples themselves.
import ./encoding { Width }
import ./fit { Fit }
import ./numbers { Sample }

// A name suits a path and a packet definition, and a spreadsheet can't take it for a formula.
pub type FieldName = Text where is_name(it)

fn is_name(text: Str) -> Bool {
  1 <= text.size <= 100
    and (text[0].is_letter() or text[0] == '_')
    and text.bytes.all(byte => byte.is_letter() or byte.is_digit() or byte is '_' | '-' | '.')
}

pub type Progress = waiting | done(Fit)

// Each upload gives the field a new `revision`, which no other history has ever had.
pub data Field {
  revision: Text,
  sample_count: Size,
  low: Sample,
  high: Sample,
  fits: Map<Width, Progress> = Map(),
}

// Returns the field as it is after an upload. `earlier` is none for a new field.
pub fn Field.with_samples(earlier: Field?, samples: [Sample], revision: Str) -> Field {
  require not samples.is_empty()
  claim result.revision == revision

  // No fit outlasts the history that it was made for.
  claim every _, progress in result.fits { progress is :waiting }

  low = samples.min() else panic("there are samples")
  high = samples.max() else panic("there are samples")
  field = earlier else return Field { revision, sample_count: samples.size, low, high }
  Field {
    revision,
    sample_count: field.sample_count + samples.size,
    low: min(field.low, low),
    high: max(field.high, high),
    fits: Map.of(field.fits.keys(), width => (width, Progress.waiting)),
  }
}

pub fn Field.is_waiting(self, width: Width) -> Bool { @fits.get(width) is some(:waiting) }

// Keeps a fit that was found for `revision`, if that's still the history and the fit is wanted.
pub fn Field.record(edit self, revision: Str, found: Fit) {
  claim if revision == old @revision and (old self).is_waiting(found.encoding.width) {
    @fits.get(found.encoding.width) == some(Progress.done(found))
  } else {
    identical(self, old self)
  }

  width = found.encoding.width
  if revision == @revision and @is_waiting(width) { @fits[width] = :done(found) }
}

// Returns the fits from the narrowest to the widest.
pub fn Field.sorted_fits(self) -> List<(Width, Progress)> {
  @fits.keys().sorted().map(width => (width, @fits[width]))
}
