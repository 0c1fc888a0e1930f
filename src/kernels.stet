// Vector arithmetic on 16 numbers at a time. These are inlined into the `simd` loops that use them.
import math { pi }
import cpu/simd
import cpu/simd512
import ./earth { Place }

pub const lane_count = 16

pub type Lanes = [F32; lane_count]
pub type Indexes = [u32; lane_count]

pub const zeros: Lanes = [0.0; lane_count]
pub const infinities: Lanes = [F32.infinity(); lane_count]

// A Place in single precision, measured from an origin that all the points share. It's good to
// about a meter anywhere, and to a few millimeters within a city around the origin.
pub data Point { x: F32, y: F32, z: F32 }

pub data Points { x: Lanes = zeros, y: Lanes = zeros, z: Lanes = zeros }

pub fn to_point(place: Place, origin: Place) -> Point {
  Point { x: F32(place.x - origin.x), y: F32(place.y - origin.y), z: F32(place.z - origin.z) }
}

pub fn Point.to_place(self, origin: Place) -> Place {
  Place { x: origin.x + F64(@x), y: origin.y + F64(@y), z: origin.z + F64(@z) }
}

pub fn Point.squared_chord(self, other: Point) -> F32 {
  (dx, dy, dz) = (@x - other.x, @y - other.y, @z - other.z)
  dx * dx + dy * dy + dz * dz
}

pub fn Points.at(self, lane: Size) -> Point { Point { x: @x[lane], y: @y[lane], z: @z[lane] } }

pub fn Points.set(edit self, lane: Size, point: Point) {
  (@x[lane], @y[lane], @z[lane]) = (point.x, point.y, point.z)
}

// Spare lanes repeat the last point, so that they never hold anything far away.
pub fn to_points(points: [Point]) -> Points {
  require 1 <= points.size <= lane_count
  claim every lane in 0..lane_count {
    identical(result.at(lane), points[min(lane, points.size - 1)])
  }

  var all = Points {}
  for lane in 0..lane_count { all.set(lane, points[min(lane, points.size - 1)]) }
  all
}

// Returns the arcsine of `sine`, given its square, which is at most 1/4. The coefficients are the
// usual minimax ones for single precision.
inline fn small_asin(sine: F32, square: F32) -> F32 {
  high = (0.042163199 * square + 0.024181311) * square + 0.045470026
  sine + sine * square * ((high * square + 0.074953003) * square + 0.16666752)
}

// Returns the kilometers of any arcs, given the squares of their chords.
inline fn long_arcs(squared_chords: Lanes) -> Lanes {
  var km = zeros
  for lane in 0..lane_count {
    square = squared_chords[lane] * 0.25
    sine = square.sqrt()

    // Past the polynomial's range, asin(s) = pi/2 - 2 asin(sqrt((1 - s) / 2)).
    folded = (1.0 - sine).abs() * 0.5
    is_far = square > 0.25
    folded_sine = folded.sqrt()
    angle =
      small_asin(if is_far { folded_sine } else { sine }, if is_far { folded } else { square })
    km[lane] =
      F32(2.0 * earth.radius_km) * (if is_far { F32(pi / 2.0) - 2.0 * angle } else { angle })
  }

  km
}

// Up to this square of a chord, which is about 1,400 km, three terms of a series give the arc.
const short_square: F32 = 0.05

// Six terms of the arcsine's series, in double precision.
spec fn series_km(squared_chord: F64) -> F64 {
  x = squared_chord / 4.0
  tail = 15.0 / 336.0 + x * (105.0 / 3456.0 + x * (945.0 / 42_240.0))
  6371.0 * squared_chord.sqrt() * (1.0 + x * (1.0 / 6.0 + x * (3.0 / 40.0 + x * tail)))
}

spec fn is_near_series(km: F32, squared_chord: F32) -> Bool {
  if 0.0 <= squared_chord <= short_square {
    (F64(km) - series_km(F64(squared_chord))).abs() <= 0.001
  } else {
    true
  }
}

spec fn fused_squared_chord(from: Point, to: Point) -> F32 {
  (dx, dy, dz) = (to.x - from.x, to.y - from.y, to.z - from.z)
  dx.mul_add(dx, dy.mul_add(dy, dz * dz))
}

inline fn short_arc(squared_chord: F32) -> F32 {
  claim is_near_series(result, squared_chord)

  bend = squared_chord.mul_add(F32(earth.radius_km * 3.0 / 640.0), F32(earth.radius_km / 24.0))
  squared_chord.sqrt() * squared_chord.mul_add(bend, F32(earth.radius_km))
}

// Returns the great-circle kilometers between the two points in each lane.
pub inline fn paired_distances(from: Points, to: Points) -> Lanes {
  // A short arc is within a meter of its own chord's, whatever the other lanes hold.
  claim every lane in 0..lane_count {
    is_near_series(result[lane], fused_squared_chord(from.at(lane), to.at(lane)))
  }

  simd512.enable()
  var squares = zeros
  for lane in 0..lane_count {
    (dx, dy, dz) = (to.x[lane] - from.x[lane], to.y[lane] - from.y[lane], to.z[lane] - from.z[lane])
    squares[lane] = dx.mul_add(dx, dy.mul_add(dy, dz * dz))
  }

  var km = zeros
  for lane in 0..lane_count { km[lane] = short_arc(squares[lane]) }

  if lanes_below([short_square; lane_count], squares) != 0 {
    long = long_arcs(squares)
    for lane in 0..lane_count {
      km[lane] = if squares[lane] > short_square { long[lane] } else { km[lane] }
    }
  }

  km
}

// Returns the great-circle kilometers from one point to each of the others.
pub inline fn distances(from: Point, to: Points) -> Lanes {
  repeated = Points { x: [from.x; lane_count], y: [from.y; lane_count], z: [from.z; lane_count] }
  paired_distances(repeated, to)
}

// Returns false only if every point is farther away than its limit. An arc is longer than its
// chord.
pub inline fn may_be_within(from: Point, to: Points, limits_km: Lanes) -> Bool {
  var squares = zeros, limits = zeros
  for lane in 0..lane_count {
    (dx, dy, dz) = (to.x[lane] - from.x, to.y[lane] - from.y, to.z[lane] - from.z)
    squares[lane] = dx.mul_add(dx, dy.mul_add(dy, dz * dz)) * F32(earth.radius_km * earth.radius_km)
    limits[lane] = limits_km[lane] * limits_km[lane].abs()
  }

  lanes_below(squares, limits) != 0
}

const log2_e: F32 = 1.442695

// Adding this rounds a number to a whole one, and leaves a float's exponent for it in the low bits.
const exponent_shifter: F32 = 12_583_039.0

// The first eight terms of the series for e to this power.
spec fn series_exp(x: F64) -> F64 {
  tail = 1.0 / 24.0 + x * (1.0 / 120.0 + x * (1.0 / 720.0 + x / 5040.0))
  1.0 + x * (1.0 + x * (0.5 + x * (1.0 / 6.0 + x * tail)))
}

inline fn small_power_of_two(x: F32) -> F32 {
  claim if -0.5 <= x <= 0.5 {
    (F64(result) - series_exp(F64(x) * 0.6931471805599453)).abs() <= 5e-7
  }

  high = x.mul_add(0.0013400432, 0.0096760365).mul_add(x, 0.05550327)
  high.mul_add(x, 0.24022107).mul_add(x, 0.6931472).mul_add(x, 1.0)
}

// Returns 2 to a power from -126 to 127, within a part in a million.
inline fn power_of_two(power: F32) -> F32 {
  shifted = power + exponent_shifter
  small_power_of_two(power - (shifted - exponent_shifter)) * F32.from_bits(shifted.bits() <<% 23)
}

// A smaller weight is raised to this power of two, since the processor is slow on tiny numbers.
const least_power: F32 = -50.0

// Returns exp((lowest - cost) * sharpness) in each lane. No cost may be below the lowest.
pub inline fn decays(costs: Lanes, lowest: Lanes, sharpness: F32) -> Lanes {
  var weights = zeros
  rate = sharpness * log2_e
  for lane in 0..lane_count {
    power = (lowest[lane] - costs[lane]) * rate
    weights[lane] = power_of_two(if power > least_power { power } else { least_power })
  }

  weights
}

// Unlike `clamp`, this takes two instructions and has no guard.
pub inline fn between(x: F32, low: F32, high: F32) -> F32 {
  // That holds even if `x` is NaN.
  claim if low <= high { low <= result <= high }
  claim if low <= x <= high { result == x }

  raised = if x > low { x } else { low }
  if raised < high { raised } else { high }
}

pub inline fn sums(a: Lanes, b: Lanes) -> Lanes {
  claim every lane in 0..lane_count { identical(result[lane], a[lane] + b[lane]) }

  var lanes = zeros
  for lane in 0..lane_count { lanes[lane] = a[lane] + b[lane] }
  lanes
}

pub inline fn products(a: Lanes, b: Lanes) -> Lanes {
  claim every lane in 0..lane_count { identical(result[lane], a[lane] * b[lane]) }

  var lanes = zeros
  for lane in 0..lane_count { lanes[lane] = a[lane] * b[lane] }
  lanes
}

pub inline fn lane_minimums(a: Lanes, b: Lanes) -> Lanes {
  claim every lane in 0..lane_count { not (a[lane] < result[lane] or b[lane] < result[lane]) }
  claim every lane in 0..lane_count {
    identical(result[lane], a[lane]) or identical(result[lane], b[lane])
  }

  var lower = zeros
  for lane in 0..lane_count {
    lower[lane] = if a[lane] < b[lane] { a[lane] } else { b[lane] }
  }

  lower
}

// Combines the lanes by halves.
inline fn fold(xs: Lanes, combine: fn(F32, F32) -> F32) -> F32 {
  var eight = [F32(0); 8], four = [F32(0); 4]
  for lane in 0..8 { eight[lane] = combine(xs[lane], xs[lane + 8]) }
  for lane in 0..4 { four[lane] = combine(eight[lane], eight[lane + 4]) }
  combine(combine(four[0], four[2]), combine(four[1], four[3]))
}

pub inline fn total(xs: Lanes) -> F32 { fold(xs, (a, b) => a + b) }

spec fn are_numbers(xs: Lanes) -> Bool {
  every x in xs { not x.is_nan() }
}

pub inline fn least(xs: Lanes) -> F32 {
  claim if are_numbers(xs) {
    every x in xs { result <= x }
  }

  claim any x in xs { identical(result, x) }

  fold(xs, (a, b) => if a < b { a } else { b })
}

pub inline fn most(xs: Lanes) -> F32 {
  claim if are_numbers(xs) {
    every x in xs { result >= x }
  }

  claim any x in xs { identical(result, x) }

  fold(xs, (a, b) => if a > b { a } else { b })
}

// Returns a bit for each lane that's below its limit.
pub inline fn lanes_below(xs: Lanes, limits: Lanes) -> u32 {
  claim result < 1 << lane_count
  claim every lane in 0..lane_count { has_bit(result, lane) == (xs[lane] < limits[lane]) }

  var mask: u32 = 0
  for lane in 0..lane_count {
    mask |= if xs[lane] < limits[lane] { u32(1) << lane } else { 0 }
  }

  mask
}

pub inline fn lanes_equal(a: Indexes, b: Indexes) -> u32 {
  claim result < 1 << lane_count
  claim every lane in 0..lane_count { has_bit(result, lane) == (a[lane] == b[lane]) }

  var mask: u32 = 0
  for lane in 0..lane_count {
    mask |= if a[lane] == b[lane] { u32(1) << lane } else { 0 }
  }

  mask
}

// Returns a bit for each lane that has any of these bits set.
pub inline fn lanes_with(xs: Indexes, bits: u32) -> u32 {
  claim result < 1 << lane_count
  claim every lane in 0..lane_count { has_bit(result, lane) == (xs[lane] & bits != 0) }

  var mask: u32 = 0
  for lane in 0..lane_count {
    mask |= if xs[lane] & bits != 0 { u32(1) << lane } else { 0 }
  }

  mask
}

pub inline fn gather(items: [F32], indexes: Indexes) -> Lanes {
  claim every lane in 0..lane_count { identical(result[lane], items[indexes[lane]]) }

  simd.enable_gathers()
  var found = zeros
  for lane in 0..lane_count { found[lane] = items[Int(indexes[lane])] }
  found
}

pub inline fn gather_indexes(items: [u32], indexes: Indexes) -> Indexes {
  claim every lane in 0..lane_count { items.get(indexes[lane]) == result[lane] }

  simd.enable_gathers()
  var found = [u32(0); lane_count]
  for lane in 0..lane_count { found[lane] = items[Int(indexes[lane])] }
  found
}

pub inline fn load(items: [F32], group: Size) -> Lanes {
  claim every lane in 0..lane_count { identical(result[lane], items[group * lane_count + lane]) }

  part = items.chunk(group, lane_count)
  var lanes = zeros
  for lane in 0..lane_count { lanes[lane] = part[lane] }
  lanes
}

pub inline fn store(edit items: [F32], group: Size, lanes: Lanes) {
  claim every at, item in items {
    identical(item, if at / lane_count == group { lanes[at % lane_count] } else { (old items)[at] })
  }

  edit part = items.chunk(group, lane_count)
  for lane in 0..lane_count { part[lane] = lanes[lane] }
}

// Returns e to a power from -87 to 88.
pub inline fn exp(power: F32) -> F32 { power_of_two(power * log2_e) }

// Maps the keys evenly onto the numbers between 1 and 2.
pub inline fn one_to_two(key: u32) -> F32 {
  claim 1.0 < result < 2.0

  F32.from_bits((key >> 9) | 0x3f80_0001)
}

// Returns a number between 0 and 1 for each key. Keys that are close get ones that are far apart.
pub inline fn scatter(keys: Indexes, stride: u32) -> Lanes {
  claim every spot in result { 0.0 < spot < 1.0 }

  var spots = zeros
  for lane in 0..lane_count { spots[lane] = one_to_two(keys[lane] *% stride) - 1.0 }

  spots
}

pub fn counting_from(first: u32) -> Indexes {
  var numbers = [first; lane_count]
  for lane in 0..lane_count { numbers[lane] += u32(lane) }
  numbers
}
