// The shape that a star's strips give it, in millimeters from the middle of its base.
import ./design { Bearing, ray_count }
import ./space { Point }
import ./strip { Strip, degree }

pub const segment_length = 10.0
pub const hub_radius = 6.0

// The spore sac is a ball that sits on the hub, with a pore at its top.
pub const sac_radius = 9.0
pub const sac_center = Point { z: sac_radius }
pub const pore = Point { z: 2.0 * sac_radius }

// A ray covers the pore if it passes over it, no further to the side than this.
const cover_reach = 3.5

// Each segment is an arc, which is followed in this many straight pieces.
pub const pieces = 3

// The middle line of a ray, from the hub to the tip, as if it pointed east. Segment i ends at the
// point `(i + 1) * pieces`.
pub fn profile(strips: [Strip]) -> List<Point> {
  claim result.size == strips.size * pieces + 1

  var at = Point { x: hub_radius }, slope = 0.0
  var line: List<Point> = [at]
  for strip in strips {
    turn = (F64(strip.curl()) / F64(degree * pieces)).to_radians()
    for _ in 0..pieces {
      middle = slope + turn / 2.0
      at = at.plus(Point { x: middle.cos(), z: middle.sin() }.times(segment_length / F64(pieces)))
      slope += turn
      line.push(draped_over_sac(at))
    }
  }

  line
}

// A ray that would curl into the sac lies on it.
fn draped_over_sac(point: Point) -> Point {
  clearance = sac_radius + 0.8
  offset = point.minus(sac_center)
  distance = offset.length()
  if distance >= clearance { return point }
  sac_center.plus(offset.times(clearance / distance))
}

// `line` is the profile `eastward`, turned to point along this bearing.
spec fn lies_along(line: [Point], eastward: [Point], bearing: Bearing) -> Bool {
  angle = bearing.degrees.to_radians()
  line.size == eastward.size and every at, point in eastward {
    identical(line[at], Point { x: angle.cos() * point.x, y: angle.sin() * point.x, z: point.z })
  }
}

// The middle line of every ray, each pointing its own way.
pub fn skeleton(rays: [List<Strip>]) -> List<List<Point>> {
  // No ray is left out, and each has the shape that its own strips give it.
  claim result.size == ray_count
  claim every bearing: Bearing {
    lies_along(result[Int(bearing)], profile(rays[Int(bearing)]), bearing)
  }

  Bearing.all.map(bearing => {
    outward = Point.polar(1.0, bearing.degrees.to_radians())
    profile(rays[Int(bearing)]).map(point => Point { ..outward.times(point.x), z: point.z })
  })
}

// Some part of this ray is higher than the pore, which is 18 mm up, and within 3.5 mm to its side.
pub spec fn is_lid(line: [Point]) -> Bool {
  any point in line { point.z > 18.0 and point.distance_to(Point {}) <= 3.5 }
}

// Whether this point of a ray would stop a drop that's falling toward `spot`.
pub fn shelters(point: Point, spot: Point) -> Bool {
  point.z > spot.z and point.distance_to(spot) <= cover_reach
}

// Whether any ray arches over the pore, and so keeps the rain off it.
pub fn covers_pore(lines: [List<Point>]) -> Bool {
  claim result == any line in lines { is_lid(line) }

  lines.any(line => line.any(point => shelters(point, pore)))
}
