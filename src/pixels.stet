// Converts file units to pixels. The factor is kept as an exact fraction, so that the answer on a
// tie doesn't depend on floating-point error.
import ./commands { Units }

// Dots per inch. Its places and its limit keep every product below within an i128.
pub type Resolution = Decimal(3) where 0 < it <= 1_000_000, "must be above 0 and at most 1000000"

// A file may choose units so large that a position in pixels doesn't fit in 64 bits.
pub type Pixels = i128

// The width or height of something visible. A 32-bit length comes to no more than this at any
// scale.
pub type Extent = Pixels where 1 <= it <= i128(1) << 123

// An inch is 254,000 × 10^-7 meters, and a magnification and a resolution are each in thousandths.
const divisor = 254_000 * 1000 * 1000

// There are `pixels` pixels in every `units` file units.
pub type Scale { pub readonly pixels: i128, pub readonly units: i128 }
  where 1 <= pixels <= i128(1) << 92, 1 <= units <= i128(1) << 69

pub fn Scale.new(units: Units, resolution: Resolution) -> Scale {
  require units.are_positive()

  // A unit is numerator / denominator × 10^-7 meters, magnified, and an inch is 0.0254 meters.
  claim result.pixels * (units.denominator * 10_000_000 * 1000 * 254 * 1000)
    == result.units * (units.numerator * units.magnification * 10_000 * resolution.units)

  Scale {
    pixels: i128(units.numerator) * units.magnification * resolution.units,
    units: i128(units.denominator) * divisor,
  }
}

// Returns the nearest whole number of pixels. A half goes away from zero.
pub fn Scale.round(self, length: i32) -> Pixels {
  claim 2 * (result * @units - length * @pixels).abs() <= @units
  claim if 2 * (result * @units - length * @pixels).abs() == @units {
    (result * @units > length * @pixels) == (length > 0)
  }

  claim result == @nearest(length)

  (@pixels * length).div_round(@units, :half_up) else never
}

// Returns the fewest pixels that cover a length. Rules use this, so that a thin one doesn't vanish.
pub fn Scale.round_up(self, length: i32) -> Pixels {
  claim (result - 1) * @units < length * @pixels <= result * @units
  claim if length > 0 { result > 0 }
  claim result == @covering(length)

  (@pixels * length).div_round(@units, :ceiling) else never
}

// The same two roundings for claims to use, on a length of any size.
pub spec fn Scale.nearest(self, length: Int) -> Int {
  opaque

  magnitude = (2 * length.abs() * @pixels + @units) / (2 * @units)
  if length < 0 { -magnitude } else { magnitude }
}

pub spec fn Scale.covering(self, length: Int) -> Int {
  opaque

  Int(length * @pixels).ceil_div(Int(@units))
}

// Rounding two lengths apart comes within a pixel of rounding their sum.
pub proof fn rounds_apart(scale: Scale, first: Int, second: Int) {
  claim (scale.nearest(first) + scale.nearest(second) - scale.nearest(first + second)).abs() <= 1

  spec error = scale.nearest(first) + scale.nearest(second) - scale.nearest(first + second)

  // Each rounding is out by at most half a pixel, and the error is a whole number.
  is_within_half(scale, first)
  is_within_half(scale, second)          // the second rounding
  is_within_half(scale, first + second)  // the third rounding
  prove -3 * scale.units <= 2 * error * scale.units <= 3 * scale.units
}

// So does rounding the second one up.
pub proof fn rounds_up_apart(scale: Scale, first: Int, second: Int) {
  claim (scale.nearest(first) + scale.covering(second) - scale.nearest(first + second)).abs() <= 1

  // Rounding up is out by less than a pixel, and the other two by at most half of one.
  spec error = scale.nearest(first) + scale.covering(second) - scale.nearest(first + second)
  prove -scale.units <= error * scale.units < 2 * scale.units
}

proof fn is_within_half(scale: Scale, length: Int) {
  claim 2 * (scale.nearest(length) * scale.units - length * scale.pixels).abs() <= scale.units
}
