import random

const core = Place { x: 0.0, y: 0.0, z: 0.0 }

fn draw_place(edit rng: random.Rng, degrees: F64) -> Place {
  earth.place(degrees * (rng.float() - 0.5), 2.0 * degrees * (rng.float() - 0.5))
}

test "vector distances match plain ones, across a town or the world" (seed: u16) {
  var rng = random.new(seed)
  for degrees in [0.1, 10.0, 180.0] {
    from = draw_place(edit rng, degrees)
    places = List.filled_by(lane_count, _ => draw_place(edit rng, degrees))
    origin = each(core, draw_place(edit rng, degrees))
    points = to_points(places.map(place => to_point(place, origin)))
    for lane, km in distances(to_point(from, origin), points) {
      exact = from.km_to(places[lane])

      // Near the far side of the world, a chord says little about its arc.
      tolerance = if exact < 19_000.0 { 0.002 + exact * 2e-6 } else { 10.0 }
      expect (F64(km) - exact).abs() <= tolerance
    }
  }
}

test "the nearest and farthest places have distances" {
  points = [earth.place(37.0, 21.0), earth.place(-37.0, -159.0)].map(place => to_point(place, core))
  km = distances(points[0], to_points(points))
  expect km[0] == 0.0 and (km[15] - 20_015.0).abs() < 10.0
}

test "decays match exp, until they're too small to matter" {
  for step in 0..1800 {
    x = F32(step) / 100.0
    expect (F64(decays([x; lane_count], zeros, 1.0)[3]) / (-F64(x)).exp() - 1.0).abs() < 1e-5
  }

  expect decays([each(42.0, 1e9, F32.infinity()); lane_count], zeros, 1.0)
    .all(x => 0.0 <= x < 1e-15)
}

test "lanes are compared one by one, and combined" {
  var xs = [F32(5); lane_count]
  (xs[0], xs[15]) = (1.0, 4.0)
  expect lanes_below(xs, [5.0; lane_count]) == 0x8001
  expect lanes_below(lane_minimums(xs, [3.0; lane_count]), [3.0; lane_count]) == 1
  expect (least(xs), most(xs), total(xs)) == (1.0, 5.0, 75.0)
}
