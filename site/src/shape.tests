import ./strip { Moisture, Segment, Side, percent, soaked }

fn ray(size: Size, moisture: Moisture, swells: Side = :top) -> List<Strip> {
  List.filled(size, Strip { segment: Segment { swells }, moisture })
}

fn tip(strips: [Strip]) -> Point { profile(strips).last() else panic("a ray has a tip") }

// Whether the ray at this bearing covers the pore, while the other five are wide open.
fn covers(bearing: Bearing, lid: List<Strip>) -> Bool {
  var rays = List.filled(6, ray(4, soaked))
  rays[Int(bearing)] = lid
  covers_pore(skeleton(rays))
}

test "a ray lies flat at 79%" {
  expect tip(ray(4, 79 * percent)).minus(Point { x: 46.0 }).length() < 1e-9
}

test "a soaked ray is an arc that reaches down" {
  // Four segments of 28° make 112° of a circle whose radius is 20.46 mm.
  expect tip(ray(4, soaked)).minus(Point { x: 24.97, z: -28.13 }).length() < 0.1
  expect tip(ray(1, soaked, swells: :underside)).z > 0.0
}

test "a damp segment moves nothing that's nearer to the hub" (moisture: Moisture) {
  var strips = ray(4, 50 * percent)
  strips[2].moisture = moisture
  expect profile(strips)[..=2 * pieces] == profile(ray(4, 50 * percent))[..=2 * pieces]
}

test "a ray is in one piece, and each segment is a 10 mm arc that turns by its own curl" (
  strips: [Strip; 5],
) {
  line = profile(strips)
  var end = Point { x: 6.0 }, slope = 0.0
  for at, strip in strips {
    curl = (F64(strip.curl()) / 1000.0).to_radians()
    chord = if curl == 0.0 { 10.0 } else { 20.0 * (curl / 2.0).sin() / curl }
    middle = slope + curl / 2.0
    end = end.plus(Point { x: chord * middle.cos(), z: chord * middle.sin() })
    slope += curl

    // An arc that would end inside the sac lies on it. Three straight pieces reach up to 0.04 mm
    // further than the arc that they follow.
    inside = max(9.8 - end.minus(Point { z: 9.0 }).length(), 0.0)
    expect line[3 * (at + 1)].minus(end).length().is_near(inside, 0.04 * F64(at + 1))
  }
}

test "no ray passes through the sac" (first: Strip, second: Strip) {
  for point in profile([first, second] + ray(3, 0)) + profile(ray(5, first.moisture)) {
    expect point.minus(sac_center).length() > sac_radius
  }
}

test "each ray points its own way" {
  lines = skeleton(List.filled(6, ray(1, 79 * percent)))
  expect lines[Int(Bearing.northeast)][pieces].minus(Point { x: 8.0, y: 13.856 }).length() < 0.01
  expect lines[Int(Bearing.west)][pieces].minus(Point { x: -16.0 }).length() < 0.01
}

test "one dry ray of four or five segments covers the pore, whichever ray it is" {
  bearing = each(Bearing.all)
  expect covers(bearing, ray(4, 0)) and covers(bearing, ray(5, 0))
  expect not covers(bearing, ray(3, 0))
  expect not covers(bearing, ray(5, 0, swells: :underside))
}

test "a longer ray stays over the pore until it's damper" {
  bearing = each(Bearing.all)
  expect covers(bearing, ray(4, 42 * percent)) and not covers(bearing, ray(4, 45 * percent))

  // By hand, the tip of this arc is 2.6 mm short of the pore at 50%, and 4.2 mm short at 51%.
  expect covers(bearing, ray(5, 50 * percent)) and not covers(bearing, ray(5, 51 * percent))
}
