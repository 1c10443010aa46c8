// For proofs only: any scale and offset at all, which the search's answer is compared with.

// A scale and offset of any size, and an error that they may or may not keep within.
pub spec data Rival { scale: Int, offset: Int, error: Int }
