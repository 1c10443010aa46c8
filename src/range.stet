// The values that a team declares for a field. A fit must hold more than these: see extent.stet.
import ./numbers { Sample }

// Both ends are included.
pub data Range { low: Sample, high: Sample } where low < high
