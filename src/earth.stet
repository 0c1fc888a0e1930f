// Places on the Earth, which is taken to be a sphere.

pub const radius_km = 6371.0

pub type Latitude = F64 where -90.0 <= it <= 90.0, "must be from -90 to 90"
pub type Longitude = F64 where -180.0 <= it <= 180.0, "must be from -180 to 180"

// A point on the sphere of radius 1. In this form the poles and the date line aren't special.
pub data Place { x: F64, y: F64, z: F64 }

pub fn place(latitude: Latitude, longitude: Longitude) -> Place {
  north = latitude.to_radians()
  east = longitude.to_radians()
  Place { x: north.cos() * east.cos(), y: north.cos() * east.sin(), z: north.sin() }
}

pub fn Place.axes(self) -> [F64; 3] { [@x, @y, @z] }

// Returns the place that's straight above or below this point, unless it's at the Earth's core.
pub fn Place.on_surface(self) -> Place? {
  length = (@x * @x + @y * @y + @z * @z).sqrt()
  if length < 1e-6 { none } else { Place { x: @x / length, y: @y / length, z: @z / length } }
}

// This puts places in the same order as their distances do, and is quicker to work out.
pub inline fn Place.squared_chord(self, other: Place) -> F64 {
  (dx, dy, dz) = (@x - other.x, @y - other.y, @z - other.z)
  dx * dx + dy * dy + dz * dz
}

// Returns the great-circle distance.
pub inline fn Place.km_to(self, other: Place) -> F64 {
  x = @squared_chord(other) / 4.0

  // Opposite points can round to just over 1.
  if x > 0.005 { return 2.0 * radius_km * min(x.sqrt(), 1.0).asin() }

  // Up to there, which is 900 km, this much of the arcsine's series is good to 15 digits.
  low = (1.0 + x * (1.0 / 6.0)) + (x * x) * (3.0 / 40.0 + x * (15.0 / 336.0))
  high = (x * x) * (x * x) * (105.0 / 3456.0 + x * (945.0 / 42_240.0))
  2.0 * radius_km * x.sqrt() * (low + high)
}

test "the series matches the arcsine" (step: u16) {
  (here, there) = (place(40.0, 0.0), place(40.0, F64(step) / 5000.0))
  plain = 2.0 * radius_km * (here.squared_chord(there).sqrt() / 2.0).asin()
  expect here.km_to(there).is_near(plain, plain * 2e-15)
}

test "distances match known ones" {
  expect place(51.5074, -0.1278).km_to(place(48.8566, 2.3522)).is_near(343.6, 0.1)
  expect place(0.0, 179.5).km_to(place(0.0, -179.5)).is_near(111.19, 0.01)
  expect place(90.0, 10.0).km_to(place(-90.0, 70.0)).is_near(20_015.09, 0.01)
  expect place(12.0, 34.0).km_to(place(12.0, 34.0)) == 0.0
}
