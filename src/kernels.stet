// Vector arithmetic on 16 numbers at a time. These are inlined into the `simd` loops that use them.
import math { pi }
import ./earth { Place }

pub const lane_count = 16

pub type Lanes = [F32; lane_count]

// A Place in single precision, which is good to about a meter.
pub data Point { x: F32, y: F32, z: F32 }

pub data Points { x: Lanes, y: Lanes, z: Lanes }

pub fn to_point(place: Place) -> Point {
  Point { x: F32(place.x), y: F32(place.y), z: F32(place.z) }
}

// Spare lanes repeat the last place, so that they never hold anything far away.
pub fn to_points(places: [Place]) -> Points {
  require 1 <= places.size <= lane_count

  var x = [F32(0); lane_count], y = [F32(0); lane_count], z = [F32(0); lane_count]
  for lane in 0..lane_count {
    point = to_point(places[min(lane, places.size - 1)])
    (x[lane], y[lane], z[lane]) = (point.x, point.y, point.z)
  }

  Points { x, y, z }
}

// Returns the arcsine of `sine`, given its square, which is at most 1/4. The coefficients are the
// usual minimax ones for single precision.
inline fn small_asin(sine: F32, square: F32) -> F32 {
  high = (0.042163199 * square + 0.024181311) * square + 0.045470026
  sine + sine * square * ((high * square + 0.074953003) * square + 0.16666752)
}

// Returns the great-circle kilometers from one point to each of the others.
pub inline fn distances(from: Point, to: Points) -> Lanes {
  var km = [F32(0); lane_count]
  for lane in 0..lane_count {
    (dx, dy, dz) = (to.x[lane] - from.x, to.y[lane] - from.y, to.z[lane] - from.z)
    square = (dx * dx + dy * dy + dz * dz) * 0.25
    sine = square.sqrt()

    // Past the polynomial's range, asin(s) = pi/2 - 2 asin(sqrt((1 - s) / 2)).
    folded = (1.0 - sine).abs() * 0.5
    is_far = square > 0.25
    folded_sine = folded.sqrt()
    angle =
      small_asin(if is_far { folded_sine } else { sine }, if is_far { folded } else { square })
    km[lane] =
      F32(2.0 * earth.radius_km) * (if is_far { F32(pi / 2.0) - 2.0 * angle } else { angle })
  }

  km
}

// `decays` is 0 from here on, where its true value is about 15 in a billion.
pub const cutoff: F32 = 18.0

// Returns exp(-x) for each x that isn't negative, as the 64th power of a short Taylor series.
pub inline fn decays(xs: Lanes) -> Lanes {
  var weights = [F32(0); lane_count]
  for lane in 0..lane_count {
    is_kept = xs[lane] < cutoff
    y = (if is_kept { xs[lane] } else { cutoff }) * (-1.0 / 64.0)
    root = 1.0 + y * (1.0 + y * (0.5 + y * (1.0 / 6.0 + y * (1.0 / 24.0 + y * (1.0 / 120.0)))))
    power_4 = (root * root) * (root * root)
    power_16 = (power_4 * power_4) * (power_4 * power_4)
    weights[lane] = if is_kept { (power_16 * power_16) * (power_16 * power_16) } else { 0.0 }
  }

  weights
}

pub inline fn lane_minimums(a: Lanes, b: Lanes) -> Lanes {
  var lower = [F32(0); lane_count]
  for lane in 0..lane_count {
    lower[lane] = if a[lane] < b[lane] { a[lane] } else { b[lane] }
  }

  lower
}

// Returns a bit for each lane that's below the limit.
pub inline fn lanes_below(xs: Lanes, limit: F32) -> u32 {
  var mask: u32 = 0
  for lane in 0..lane_count {
    mask |= if xs[lane] < limit { u32(1) << lane } else { 0 }
  }

  mask
}
