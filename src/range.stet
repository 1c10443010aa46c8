// The values that a fit has to have codes for, whether or not any sample is near them.
import ./numbers { Sample }

// Both ends are included.
pub data Range { low: Sample, high: Sample } where low < high
