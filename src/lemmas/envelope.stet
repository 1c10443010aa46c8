// Facts about lines and envelopes.
part of envelope

// A line that falls away faster than any of the envelope's stays hidden.
pub proof fn stays_hidden(envelope: Envelope, added: Line, from: Int, to: Int) {
  require envelope.lines.size > 0
  require every line in envelope.lines {
    if from <= to { from == to or line.code <= added.code } else { added.code <= line.code }
  }

  claim if added.height(from) <= envelope.height(from) { added.height(to) <= envelope.height(to) }

  moves_by_at_least(envelope, added.code, from, to)
}

proof fn moves_by_at_least(envelope: Envelope, code: Int, from: Int, to: Int) {
  require envelope.lines.size > 0
  require every line in envelope.lines {
    if from <= to { from == to or line.code <= code } else { code <= line.code }
  }

  claim envelope.height(from) + code * from <= envelope.height(to) + code * to

  prove every line in envelope.lines {
    line.height(from) + code * from <= envelope.height(to) + code * to
  }
}

pub proof fn moves_by_at_most(envelope: Envelope, code: Int, from: Int, to: Int) {
  require envelope.lines.size > 0
  require every line in envelope.lines {
    if to <= from { from == to or line.code <= code } else { code <= line.code }
  }

  claim envelope.height(to) + code * to <= envelope.height(from) + code * from

  moves_by_at_least(envelope, code, to, from)
}

// An envelope is never under the straight line through two of its neighboring points.
pub proof fn is_convex(envelope: Envelope, scale: Int, other: Int) {
  require envelope.lines.size > 0

  spec slope = envelope.height(scale + 1) - envelope.height(scale)
  claim envelope.height(scale) + (other - scale) * slope <= envelope.height(other)

  spec near = if other <= scale { scale } else { scale + 1 }
  prove every line in envelope.lines {
    if line.height(near) == envelope.height(near) {
      envelope.height(scale) + (other - scale) * slope <= envelope.height(other)
    }
  } by {
    prove (other - near) * (slope + line.code) <= 0
  }
}
