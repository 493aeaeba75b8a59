import ./design { Ray, star }
import ./glade { Glade }
import ./strip { soaked }
import ./weather { Shower }

const thin = "t1st1st1st1s"

fn all_rays(ray: Str) -> Design { star(ray + "-{ray}".repeat(5)) }

// The sac after a trial in dry air, with one shower on the second afternoon.
fn after_shower(design: Design, minutes: Int, drifts: [Drift] = []) -> Sac {
  weather = Weather { sun: 0, dew: 0, showers: [Shower.at(2, 12, minutes)] }
  run(design, weather, drifts)[last_step].sac
}

test "dew opens the star, but releases nothing" {
  frames = run(all_rays(thin), Weather { sun: 0, dew: soaked, showers: [] }, [])
  expect frames[0].is_covered and not frames[last_step].is_covered
  expect frames[last_step].sac.held == 1000
}

test "rain releases nothing until the rays have opened" {
  // The strips are 41% damp after four drops, which still covers the pore, and 49% after five.
  expect after_shower(all_rays(thin), 20).held == 1000
  expect after_shower(all_rays(thin), 30).held == 960
}

test "one thick ray keeps a shower off, while the others are wide open" {
  expect after_shower(star("t4st4st4st4st4s" + "-{thin}".repeat(5)), 3 * hour).held == 1000
}

test "a thick ray holds every spore through the April showers, whichever ray it is" {
  var design = star("{thin}-{thin}-{thin}-t4st4st4st4st4s-{thin}-{thin}")
  for _ in 0..each(0..6) { design = design.turned() }
  frames = run(design, Glade.showers.weather(), Glade.showers.drifts())
  end_of_day_4 = (4 * day - first_minute) / step_minutes
  expect frames[end_of_day_4].sac.held == 1000

  // The long rain on day 5 lifts it.
  expect frames[last_step].sac.held < 1000
}

test "rays too short to cover the pore lose a puff to every drop, until the sac is empty" {
  expect after_shower(all_rays("t1s"), 15).beyond == 60
  expect after_shower(all_rays("t1s"), day).beyond == 1000
}

test "spores that land on a drift are trapped" {
  expect after_shower(all_rays("t1s"), day, drifts: [
    Drift { center: Point {}, radius: 41.0 },
  ]).in_leaves == 1000
  expect after_shower(all_rays("t1s"), day, drifts: [
    Drift { center: Point {}, radius: 17.0 },
  ]).beyond == 1000
}

test "puffs land on the ground 18 to 40 mm from the star, and evenly all around it" {
  center = Point { x: 300.0, y: -200.0, z: 30.0 }
  first = each(1, 552, last_step - 49)
  offsets = List.filled_by(50, i => landing_place(center, minute_of(first + i)).minus(center))
  expect offsets.all(it => it.z == -30.0 and 18.0 <= it.x.hypot(it.y) <= 40.0)
  for (east, north) in [(1.0, 1.0), (1.0, -1.0), (-1.0, 1.0), (-1.0, -1.0)] {
    expect 11 <= offsets.count(it => it.x * east > 0.0 and it.y * north > 0.0) <= 14
  }
}

test "at the edge of a drift, the puffs on the moss score and the others are lost" {
  // This drift is so wide that its edge runs straight from north to south, through the star.
  drift = Drift { center: Point { x: -1e6 }, radius: 1e6 }
  weather = Weather { sun: 0, dew: 0, showers: [Shower.at(2, 12, day)] }
  frames = run(all_rays("t1s"), weather, [drift])
  to_the_east = frames.count(frame => frame.puff is some(puff) and puff.lands.x > 0.0)
  expect 24 <= to_the_east <= 26
  expect frames[last_step].sac.beyond == 20 * to_the_east
  expect frames[last_step].sac.in_leaves == 1000 - 20 * to_the_east
}

// How many centimeters east a star ends up under the oak, when its rays stand on their fourth
// segments, and the east one is this.
fn kneeling_walk(east: Str) -> Text {
  design = star(east + "-u1su1st1st1st1s".repeat(5))
  (run(design, Glade.oak.weather(), [])[last_step].pose.position.x / 10.0).to_fixed(1)
}

test "a barb that isn't at a tip walks the star, if its segment bears on the ground" {
  expect kneeling_walk("u1su1st1st1it1s") == "6.9"
  expect kneeling_walk("u1su1st1st1ot1s") == "-8.1"
  expect kneeling_walk("u1su1st1it1st1s") == "0.0"
}

test "any star stays on the ground, upright and in one piece" (a: Ray, b: Ray, c: Ray, d: Ray) {
  set_time_limit(120s)
  frames = run(Design { rays: [a, b, c, d, b, c] }, Glade.showers.weather(), [])
  for step in 1..=last_step by 7 {
    frame = frames[step]
    heights = skeleton(frame.rays).flat_map(line => line.map(point => frame.pose.place(point).z))
    expect heights.all(z => z > -3.0) and heights.any(z => z < 0.0)
    expect frame.pose.tilt.length() < 1.0
    expect frame.pose.position.distance_to(frames[step - 1].pose.position) < 15.0
    expect frame.is_covered == covers_pore(skeleton(frame.rays))
  }
}

test "a star whose rays curl under it unevenly doesn't fall on its side" {
  design = star(
    each("u1ou1ou1ou3o-t2i-u2ou1s-u1ou1ou1o-t2i-u2ou1s", "t1s-u1i-t1i-u2ou2iu2iu1iu1i-u1i-t1i")
  )
  expect run(design, Glade.showers.weather(), []).all(frame => frame.pose.tilt.length() < 1.0)
}

test "a star that vaults over one long leg comes down gradually" {
  frames = run(star("t1s-u1i-t1i-u3ou3iu3iu2iu1i-u1i-t1i"), Glade.showers.weather(), [])
  for step in 1..=last_step {
    expect frames[step].pose.position.distance_to(frames[step - 1].pose.position) < 6.0
  }
}
