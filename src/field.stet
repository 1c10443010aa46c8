// What's known about one telemetry field, apart from the samples themselves.
import ./encoding { Width }
import ./extent { Extent }
import ./fit { Fit }
import ./numbers { Sample }
import ./range { Range }

// A name suits a path and a packet definition, and a spreadsheet can't take it for a formula.
pub type FieldName = Text where is_name(it)

fn is_name(text: Str) -> Bool {
  1 <= text.size <= 100
    and (text[0].is_letter() or text[0] == '_')
    and text.bytes.all(byte => byte.is_letter() or byte.is_digit() or byte is '_' | '-' | '.')
}

pub type Progress = waiting | done(Fit)

// Each upload or change of range gives the field a new `revision`, which no field has ever had.
// `low` and `high` are samples, and `range` is what its team has declared.
pub data Field {
  revision: Text,
  sample_count: Size,
  low: Sample,
  high: Sample,
  fits: Map<Width, Progress> = Map(),
  range: Range? = none,
}

// Returns the field as it is after an upload. `earlier` is none for a new field.
pub fn Field.with_samples(earlier: Field?, samples: [Sample], revision: Str) -> Field {
  require not samples.is_empty()
  claim result.revision == revision and result.range == earlier?.range

  // No fit outlasts the history that it was made for.
  claim every _, progress in result.fits { progress is :waiting }

  low = samples.min() else panic("there are samples")
  high = samples.max() else panic("there are samples")
  field = earlier else return Field { revision, sample_count: samples.size, low, high }
  Field {
    ..field.revised(revision),
    sample_count: field.sample_count + samples.size,
    low: min(field.low, low),
    high: max(field.high, high),
  }
}

// Returns the field with its range set or removed. If that's no change, it keeps its fits.
pub fn Field.with_range(self, range: Range?, revision: Str) -> Field {
  claim result.range == range
  claim if range == @range {
    identical(result, self)
  } else {
    result.revision == revision and every _, progress in result.fits { progress is :waiting }
  }

  if range == @range { self } else { Field { ..@revised(revision), range } }
}

fn Field.revised(self, revision: Str) -> Field {
  Field { ..self, revision, fits: Map.of(@fits.keys(), width => (width, Progress.waiting)) }
}

pub fn Field.extent(self, width: Width) -> Extent { Extent(@low, @high, @range, width) }

pub fn Field.is_waiting(self, width: Width) -> Bool { @fits.get(width) is some(:waiting) }

// Keeps a fit that was found for `revision`, if the field is still at it and the fit is wanted.
pub fn Field.record(edit self, revision: Str, found: Fit) {
  claim if revision == old @revision and (old self).is_waiting(found.encoding.width) {
    @fits.get(found.encoding.width) == some(Progress.done(found))
  } else {
    identical(self, old self)
  }

  width = found.encoding.width
  if revision == @revision and @is_waiting(width) { @fits[width] = :done(found) }
}

// Returns the fits from the narrowest to the widest.
pub fn Field.sorted_fits(self) -> List<(Width, Progress)> {
  @fits.keys().sorted().map(width => (width, @fits[width]))
}
