import ./design { Design }
import ./helpers/sample_stars { all_rays, pulls, pushes, star, thin }
import ./shape { skeleton }
import ./strip { Moisture, Segment, soak, soaked }

// Where a star is after it has spent twelve hours in each of these airs.
fn after(design: Design, airs: [Moisture]) -> Pose {
  var rays = design.rays.map(ray => ray.map(segment => Strip { segment })), pose = Pose {}
  for air in airs {
    for _ in 0..144 {
      before = skeleton(rays)
      for edit ray in rays {
        for edit strip in ray {
          strip.moisture = soak(strip.moisture, air, strip.segment.thickness)
        }
      }

      pose = pose.crawled(feet(rays, before, skeleton(rays)))
    }
  }

  pose
}

fn with_east(ray: Str) -> Design { star(ray + "-{thin}".repeat(5)) }

test "a star stands on its tips when it's soaked, and lies down again when it's dry" {
  // The tips reach 28.1 mm down, and each of the six sinks by 0.28 mm.
  expect after(with_east(thin), [soaked]).position.z.is_near(27.87, 0.05)
  expect after(with_east(thin), [soaked, 0]).position.z.abs() < 0.5
}

test "a star whose rays are all alike goes nowhere" {
  ray = each(thin, pulls, pushes, "t1iu3ot2s")
  pose = after(star(all_rays(ray)), [soaked, 0])
  expect pose.position.distance_to(Point {}) < 0.01 and pose.heading.abs() < 0.001
}

test "a barb that pulls moves the star toward it as it stands, and lets go as it lies down" {
  standing = after(with_east(pulls), [soaked]).position
  expect 10.0 < standing.x < 21.0 and standing.y.abs() < 0.01
  expect after(with_east(pulls), [soaked, 0]).position.x.is_near(standing.x, 0.5)
}

test "a barb that pushes slides as the star stands, and moves it away as it lies down" {
  expect after(with_east(pushes), [soaked]).position.x.abs() < 0.5
  expect -21.0 < after(with_east(pushes), [soaked, 0]).position.x < -10.0
}

test "a barb is on the three points of the segment that it was put on, and on no others" {
  (ray, index) = (each(0..6), each(0..4))
  var rays = List.filled(6, List.filled(4, Strip { segment: Segment {} }))
  rays[ray][index].segment.barb = :push
  lines = skeleton(rays)

  // Each ray has thirteen points, the first of which is on the hub.
  first = 13 * ray + 3 * index + 1
  for at, foot in feet(rays, lines, lines) {
    expect foot.barb == if first <= at < first + 3 { :push } else { :smooth }
  }
}

test "a barb that never touches the ground does nothing" {
  expect after(with_east("t1st1su1su1i"), [soaked, 0])
    == after(with_east("t1st1su1su1s"), [soaked, 0])
}

test "thin and thick segments make a slow crawl, even with no barbs" {
  design = star("t2st2st1st1s-{thin}-{thin}-t1st1st2st2s-{thin}-{thin}")
  once = after(design, [soaked, 0]).position.x
  twice = after(design, [soaked, 0, soaked, 0]).position.x
  expect once.abs() > 1.0 and (twice / once).is_near(2.0, 0.2)
}

test "turning a design turns its track" {
  east = after(with_east(pulls), [soaked, 0]).position
  turned = after(with_east(pulls).turned(), [soaked, 0]).position
  expect turned.distance_to(east.turned(60.0.to_radians())) < 0.01
}

test "a star with one long leg tips away from it" {
  expect after(star("{thin}-t1s-t1s-t1s-t1s-t1s"), [soaked]).tilt.x > 0.3
}

test "a pose tips a point, turns it counterclockwise, and then moves it" {
  pose = Pose {
    position: Point { x: 100.0, y: 200.0, z: 3.0 },
    heading: 90.0.to_radians(),
    tilt: Point { x: 30.0.to_radians() },
  }

  // The east ray is raised and now points north, so the top of the star leans south.
  expect pose.place(Point { x: 10.0 }).minus(Point { x: 100.0, y: 208.66, z: 8.0 }).length() < 0.01
  expect pose.place(Point { z: 10.0 }).minus(Point { x: 100.0, y: 195.0, z: 11.66 }).length() < 0.01
}

test "a pose between two others is the same share of the way in place, heading and tilt" {
  from = Pose { position: Point { x: 4.0 }, heading: 1.0, tilt: Point { y: 0.5 } }
  to = Pose { position: Point { x: 8.0, y: -4.0, z: 12.0 }, heading: 3.0 }
  expect from.toward(to, 0.25)
    == Pose { position: Point { x: 5.0, y: -1.0, z: 3.0 }, heading: 1.5, tilt: Point { y: 0.375 } }
}
