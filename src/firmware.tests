// Test helpers that encode as firmware does, in floats that it has read from a row of the sheet.

// Returns the codes that a value may get in 32-bit floats, whichever way a tie is rounded.
pub fn codes_in_f32(value: Str, scale: Str, offset: Str) -> List<F64> {
  [x, step, start] =
    [value, scale, offset].map(it => it.to_f32() else panic("not a number")) else never

  steps = (x - start) / step
  [F64(steps.round()), F64(steps.round_half_even()), F64((steps + 0.5).floor())]
}

pub fn codes_in_f64(value: Str, scale: Str, offset: Str) -> List<F64> {
  [x, step, start] =
    [value, scale, offset].map(it => it.to_float() else panic("not a number")) else never

  steps = (x - start) / step
  [steps.round(), steps.round_half_even(), (steps + 0.5).floor()]
}
