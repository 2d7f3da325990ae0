// Rounding error, whole numbers and round ones.

// Anything thinner than this many pixels is rounding error. Without it, a frame that's exactly 1920
// pixels wide could need 1921, and two solids that share an edge could leak along it.
pub const hairline = 1e-6

// Converts a float that has been rounded already.
pub fn as_int(rounded: F64) -> Int {
  rounded.to_int() else panic("the canvas is near enough to the origin")
}

// Returns the largest of …, 0.5, 1, 2, 5, 10, … that fits in `limit`, and its decimal places.
pub fn round_spacing(limit: F64) -> (F64, Int) {
  exponent = as_int(limit.log10().floor())
  power = F64.from_decimal(1, exponent)
  digit = if limit >= 5.0 * power { 5.0 } else if limit >= 2.0 * power { 2.0 } else { 1.0 }
  (digit * power, max(-exponent, 0))
}
