// Facts about lines and envelopes.
part of envelope

spec fn Line.may_show(self, first: Line, last: Line, from: Int, to: Int) -> Bool {
  self == first
    or self == last
    or (@height(to) > first.height(to) and @height(from) > last.height(from))
}

proof fn dropped_lines_are_hidden(
  all: [Line],
  kept: [Line],
  first: Line,
  last: Line,
  from: Int,
  to: Int,
  scale: Int,
) {
  require from <= scale <= to
  require all.has(first) and first.height(from) == highest_of(all, from)
  require all.has(last) and last.height(to) == highest_of(all, to)
  require every line in kept { all.has(line) }
  require every line in all { kept.has(line) or not line.may_show(first, last, from, to) }
  claim highest_of(kept, scale) == highest_of(all, scale)

  prove every line in all { line.height(scale) <= highest_of(kept, scale) } by {
    stays_under(line, first, from, to, scale)
    stays_under(line, last, from, to, scale)
  }
}

// A line that's under another at two scales is under it between them.
proof fn stays_under(line: Line, other: Line, from: Int, to: Int, scale: Int) {
  require from <= scale <= to
  claim if line.height(from) <= other.height(from) and line.height(to) <= other.height(to) {
    line.height(scale) <= other.height(scale)
  }
}

// A line that falls away faster than any of the envelope's stays hidden.
pub proof fn stays_hidden(envelope: Envelope, added: Line, from: Int, to: Int) {
  require envelope.lines.size > 0
  require every line in envelope.lines {
    if from <= to { from == to or line.code <= added.code } else { added.code <= line.code }
  }

  claim if added.height(from) <= envelope.height(from) { added.height(to) <= envelope.height(to) }

  moves_by_at_least(envelope, added.code, from, to)
}

proof fn moves_by_at_least(envelope: Envelope, code: Int, from: Int, to: Int) {
  require envelope.lines.size > 0
  require every line in envelope.lines {
    if from <= to { from == to or line.code <= code } else { code <= line.code }
  }

  claim envelope.height(from) + code * from <= envelope.height(to) + code * to

  prove every line in envelope.lines {
    line.height(from) + code * from <= envelope.height(to) + code * to
  }
}

pub proof fn moves_by_at_most(envelope: Envelope, code: Int, from: Int, to: Int) {
  require envelope.lines.size > 0
  require every line in envelope.lines {
    if to <= from { from == to or line.code <= code } else { code <= line.code }
  }

  claim envelope.height(to) + code * to <= envelope.height(from) + code * from

  moves_by_at_least(envelope, code, to, from)
}

// An envelope is never under the straight line through two of its neighboring points.
pub proof fn is_convex(envelope: Envelope, scale: Int, other: Int) {
  require envelope.lines.size > 0

  spec slope = envelope.height(scale + 1) - envelope.height(scale)
  claim envelope.height(scale) + (other - scale) * slope <= envelope.height(other)

  spec near = if other <= scale { scale } else { scale + 1 }
  prove every line in envelope.lines {
    if line.height(near) == envelope.height(near) {
      envelope.height(scale) + (other - scale) * slope <= envelope.height(other)
    }
  } by {
    prove (other - near) * (slope + line.code) <= 0
  }
}
