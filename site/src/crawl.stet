// How a star that changes its shape stands, tips and slides on the moss.
//
// It moves far too slowly to have any momentum. So at each step it first settles under its weight,
// and then slides to wherever the drags on its feet cancel. Nothing else pushes it along.
import ./design { Bearing, ray_count }
import ./shape { pieces }
import ./space { Point, mix }
import ./springs { Spring, balance }
import ./strip { Barb, Strip }

// The star weighs 1, so a foot that bears all of it sinks about a millimeter and a half.
const moss_stiffness = 0.6

// The sac is weighted, which rights the star gently, and firmly once it leans past `steepest`. So
// it never rolls over. It also tips only gradually.
const righting = 10.0
const firm_righting = 400.0
const steepest = 0.8
const tipping_drag = 150.0

// A barb that digs in drags this many times as hard as the smooth foot that it's on.
const barb_grip = 14.0

// `tilt` points to the side of the star that's raised, and its length is the angle in radians.
pub data Pose { position: Point = Point {}, heading: F64 = 0.0, tilt: Point = Point {} }

// Where a point of the star is in the glade.
pub fn Pose.place(self, point: Point) -> Point {
  tilted(point, @tilt).turned(@heading).plus(@position)
}

pub fn Pose.toward(self, other: Pose, share: F64) -> Pose {
  Pose {
    position: @position.toward(other.position, share),
    heading: mix(@heading, other.heading, share),
    tilt: @tilt.toward(other.tilt, share),
  }
}

fn tilted(point: Point, tilt: Point) -> Point {
  angle = tilt.length()
  if angle < 1e-9 { return point }
  uphill = tilt.times(1.0 / angle)
  reach = point.dot(uphill)
  (sin, cos) = (angle.sin(), angle.cos())
  Point {
    ..point.plus(uphill.times(reach * (cos - 1.0) - point.z * sin)),
    z: reach * sin + point.z * cos,
  }
}

// A point of the star that could touch the ground, before and after a change of shape.
pub data Foot { from: Point, to: Point, outward: Point, barb: Barb }

// A ray's first point is on the smooth hub, and each segment in turn has the next `pieces` points.
spec fn has_barb_of_its_segment(foot: Foot, strips: [Strip], at: Int) -> Bool {
  (if at == 0 { foot.barb == :smooth }) and every index, strip in strips {
    if index * pieces < at <= (index + 1) * pieces { foot.barb == strip.segment.barb }
  }
}

// From `first` on, these feet are the points of one ray, and their barbs lie along it.
spec fn has_feet_of(
  all: [Foot],
  first: Int,
  bearing: Bearing,
  strips: [Strip],
  from: [Point],
  to: [Point],
) -> Bool {
  0 <= first and first + to.size <= all.size and to.size <= from.size and every at, point in to {
    foot = all[first + at]
    identical(foot.from, from[at])
      and identical(foot.to, point)
      and identical(foot.outward, Point.polar(1.0, bearing.degrees.to_radians()))
      and has_barb_of_its_segment(foot, strips, at)
  }
}

spec fn count_points(lines: [List<Point>]) -> Int { lines.sum(line => line.size) }

// A segment's barbs run along the whole of it.
pub fn feet(rays: [List<Strip>], from: [List<Point>], to: [List<Point>]) -> List<Foot> {
  require rays.size == ray_count and from.size == ray_count and to.size == ray_count

  // The feet are every point of every ray, in order, each with the barb of its own segment.
  claim result.size == count_points(to)
  claim every ray in 0..ray_count {
    has_feet_of(result, count_points(to[..ray]), Bearing.all[ray], rays[ray], from[ray], to[ray])
  }

  var all = List<Foot>()
  for ray, bearing in Bearing.all {
    invariant all.size == count_points(to[..ray])
    invariant every done in 0..ray {
      has_feet_of(
        all,
        count_points(to[..done]),
        Bearing.all[done],
        rays[done],
        from[done],
        to[done],
      )
    }

    outward = Point.polar(1.0, bearing.degrees.to_radians())
    spec earlier = all
    for at, point in to[ray] {
      invariant all.size == earlier.size + at and identical(all[..earlier.size], earlier)
      invariant has_feet_of(all, earlier.size, bearing, rays[ray], from[ray], to[ray][..at])

      barb = if at == 0 { Barb.smooth } else { rays[ray][(at - 1) / pieces].segment.barb }
      all.push(Foot { from: from[ray][at], to: point, outward, barb })
    }
  }

  all
}

// The pose after one step, in which the feet have moved as given.
pub fn Pose.crawled(self, feet: [Foot]) -> Pose {
  (tilt, height) = settle(feet, @tilt)
  var drags = List<Spring>()
  for foot in feet {
    to = tilted(foot.to, tilt)
    weight = -(to.z + height) * moss_stiffness
    if weight > 0.0 {
      drags.extend(drags_on(Foot { ..foot, from: tilted(foot.from, @tilt), to }, weight))
    }
  }

  // A star that's poised on one point would otherwise be free to spin.
  drags.push(Spring { along: Point { z: 1.0 }, stiffness: 1.0 })
  slide = balance(drags)
  moved = @position.plus(chord(Point { x: slide.x, y: slide.y }, slide.z).turned(@heading))
  Pose { position: Point { ..moved, z: height }, heading: @heading + slide.z, tilt }
}

// Where a slide gets to, when the star turns steadily as it goes and so bends it into an arc.
fn chord(slide: Point, turn: F64) -> Point {
  half = turn / 2.0
  if half == 0.0 { slide } else { slide.turned(half).times(half.sin() / half) }
}

// The tilt and the height at which the moss bears the star's weight.
fn settle(feet: [Foot], tilt: Point) -> (Point, F64) {
  points = feet.map(foot => tilted(foot.to, tilt))
  lowest = points.map(point => point.z).min() else panic("a star has feet")
  height = -lowest - 0.5

  // The three ways to move are to raise the east side, to raise the north side, and to rise.
  var springs = points.map(point => Spring {
    along: Point { x: -point.x, y: -point.y, z: -1.0 },
    start: -(point.z + height),
    stiffness: moss_stiffness,
    catches: :when_stretched,
  })

  for along in [Point { x: 1.0 }, Point { y: 1.0 }] {
    springs.push(Spring { along, start: along.dot(tilt), stiffness: righting })
    springs.push(Spring { along, stiffness: tipping_drag })
  }

  lean = tilt.length()
  if lean > 0.0 {
    along = tilt.times(1.0 / lean)
    springs.push(Spring {
      along,
      start: lean - steepest,
      stiffness: firm_righting,
      catches: :when_stretched,
    })
  }

  // This all but slack spring holds the height while no foot is touching.
  springs.push(Spring { along: Point { z: 1.0 }, stiffness: 0.001 })
  move = balance(springs, load: Point { z: -1.0 })
  new_tilt = tilt.plus(Point { x: move.x, y: move.y })

  // Tipping isn't quite linear, so make sure that the lowest foot is still in the moss.
  new_lowest = feet.map(foot => tilted(foot.to, new_tilt).z).min() else panic("a star has feet")
  (new_tilt, min(height + move.z, -new_lowest - 0.01))
}

// The drags on a foot that bears this weight. The three ways to move are to slide east, to slide
// north, and to turn.
fn drags_on(foot: Foot, weight: F64) -> [Spring; 3] {
  // Only the third depends on the barb. It lies along the ray, and catches as this foot's barb
  // does.
  claim result[0].catches == :always and result[1].catches == :always
  claim result[2].catches == :like(foot.barb)
  claim identical(result[2].along.x, foot.outward.x)
    and identical(result[2].along.y, foot.outward.y)

  [
    drag(foot, Point { x: 1.0 }, weight),
    drag(foot, Point { y: 1.0 }, weight),
    Spring { ..drag(foot, foot.outward, weight * barb_grip), catches: :like(foot.barb) },
  ]
}

// A spring whose stretch is how far the foot slips over the ground in this direction.
fn drag(foot: Foot, direction: Point, stiffness: F64) -> Spring {
  Spring {
    along: Point { ..direction, z: foot.to.cross(direction).z },
    start: foot.to.minus(foot.from).dot(direction),
    stiffness,
  }
}
