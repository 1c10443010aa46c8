// Test helpers that read numbers as a user would write them, with spaces between them.
import ./numbers { Sample }
import ./range { Range }

pub fn samples_of(text: Str) -> List<Sample> {
  text.words().map(word => numbers.read_sample(word).sample catch _ { panic("bad sample") })
}

// An empty text is no range.
pub fn range_of(ends: Str) -> Range? {
  [low, high] = samples_of(ends) else return none
  Range { low, high }
}
