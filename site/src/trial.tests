import ./design { Ray }
import ./glade { Glade }
import ./helpers/sample_glades { drawn_plan, oak_with, open_moss, patch }
import ./helpers/sample_stars { all_rays, star, thin }
import ./helpers/trials { frames_of }
import ./plan { setting_of }
import ./setting { Setting }
import ./strip { Barb, soaked }
import ./weather { Shower }

// Dry air, with one shower on the second afternoon.
fn one_shower(minutes: Int, ground: Ground) -> Setting {
  weather = Weather { sun: 0, dews: [0; 5], showers: [Shower.at(2, 12, minutes)] }
  Setting { ..oak_with(ground: ground), weather }
}

fn after_shower(code: Str, minutes: Int, ground: Ground = Ground {}) -> Sac {
  frames_of(star(code), one_shower(minutes, ground))[last_step].sac
}

test "dew opens the star, but releases nothing" {
  frames =
    frames_of(star(all_rays(thin)), open_moss(Weather { sun: 0, dews: [soaked; 5], showers: [] }))
  expect frames[0].is_covered and not frames[last_step].is_covered
  expect frames[last_step].sac.held == 1000
}

test "rain releases nothing until the rays have opened" {
  // The strips are 41% damp after four drops, which still covers the pore, and 49% after five.
  expect after_shower(all_rays(thin), 20).held == 1000
  expect after_shower(all_rays(thin), 30).held == 960
}

test "one thick ray keeps a shower off, while the others are wide open" {
  expect after_shower("t4st4st4st4st4s" + "-{thin}".repeat(5), 3 * hour).held == 1000
}

test "a thick ray holds every spore through the April showers, whichever ray it is" {
  var design = star("{thin}-{thin}-{thin}-t4st4st4st4st4s-{thin}-{thin}")
  for _ in 0..each(0..6) { design = design.turned() }
  frames = frames_of(design, Glade.showers.setting())
  end_of_day_4 = (4 * day - first_minute) / step_minutes
  expect frames[end_of_day_4].sac.held == 1000

  // The long rain on day 5 lifts it.
  expect frames[last_step].sac.held < 1000
}

// Whether a drop that falls straight down meets one of the star's rays before it reaches the pore.
fn has_ray_overhead(frame: Frame) -> Bool {
  mouth = frame.pose.place(Point { z: 18.0 })
  points = skeleton(frame.rays).flat_map(line => line.map(point => frame.pose.place(point)))
  points.any(point => point.z > mouth.z and (point.x - mouth.x).hypot(point.y - mouth.y) <= 3.5)
}

test "rain doesn't pass through a ray that a leaning star holds straight above its center" {
  code = "t4it4it4it4it4i-t3it3it3it3i-t2it2it2it2i-t1st1st1st1st1s-t5ot5ot5ot5ot5o-t1ot1ot1ot1ot1o"

  // It's raining at 16:00 on day 5, and the east ray is half open, but the star leans under it.
  frame = frames_of(star(code), open_moss(Glade.oak.weather()))[1140]
  expect Glade.oak.weather().is_raining(minute_of(1140)) and frame.sac.held > 0
  expect has_ray_overhead(frame) and not covers_pore(skeleton(frame.rays))
  expect frame.puff is none and frame.is_covered
}

test "rays too short to cover the pore lose a puff to every drop, until the sac is empty" {
  expect after_shower(all_rays("t1s"), 15).beyond == 60
  expect after_shower(all_rays("t1s"), day).beyond == 1000
}

fn heap(east: F64, radius: F64) -> Ground {
  Ground { patches: [patch(:leaves, east, 0.0, radius)] }
}

test "spores that land on a drift are lost" {
  expect after_shower(all_rays("t1s"), day, ground: heap(0.0, 41.0)).lost == 1000
  expect after_shower(all_rays("t1s"), day, ground: heap(0.0, 17.0)).beyond == 1000
}

test "puffs land on the ground 18 to 40 mm from the star, and evenly all around it" {
  center = Point { x: 300.0, y: -200.0, z: 30.0 }
  first = each(1, 552, last_step - 49)
  offsets = List.filled_by(50, i => landing_place(center, minute_of(first + i)).minus(center))
  expect offsets.all(it => it.z == -30.0 and 18.0 <= it.x.hypot(it.y) <= 40.0)
  for (east, north) in [(1.0, 1.0), (1.0, -1.0), (-1.0, 1.0), (-1.0, -1.0)] {
    expect 11 <= offsets.count(it => it.x * east > 0.0 and it.y * north > 0.0) <= 14
  }
}

test "at the edge of a drift, the puffs on the moss score and the others are lost" {
  // This drift is so wide that its edge runs straight from north to south, through the star.
  drift = heap(-1e6, 1e6)
  frames = frames_of(star(all_rays("t1s")), one_shower(day, drift))
  to_the_east = frames.count(frame => frame.puff is some(puff) and puff.lands.x > 0.0)
  expect 24 <= to_the_east <= 26
  expect frames[last_step].sac.beyond == 20 * to_the_east
  expect frames[last_step].sac.lost == 1000 - 20 * to_the_east
}

test "a trial that's moved to other ground is just as if it had been run there" (
  rays: [Ray; 6],
  seed: u32,
  other_seed: u32,
) {
  set_time_limit(120s)
  (setting, other) = (setting_of(drawn_plan(seed)), setting_of(drawn_plan(other_seed)).ground)
  frames = frames_of(Design { rays }, setting)
  expect on_other_ground(frames, other)
    == frames_of(Design { rays }, Setting { ..setting, ground: other })
}

// How many centimeters east a star ends up under the oak, when its rays stand on their fourth
// segments, and the east one is this.
fn kneeling_walk(east: Str) -> Text {
  design = star(east + "-u1su1st1st1st1s".repeat(5))
  (frames_of(design, open_moss(Glade.oak.weather()))[last_step].pose.position.x / 10.0).to_fixed(1)
}

test "a barb that isn't at a tip walks the star, if its segment bears on the ground" {
  expect kneeling_walk("u1su1st1st1it1s") == "6.9"
  expect kneeling_walk("u1su1st1st1ot1s") == "-8.1"
  expect kneeling_walk("u1su1st1it1st1s") == "0.0"
}

// A point of a star that's in the moss after a step. `at` is where it is from the star's center,
// and `moved` is how far the rays' curling and the star's tipping took it. Both are as the star
// faces.
data Contact { at: Point, moved: Point, weight: F64, outward: Point, barb: Barb }

// This reads the design and the frames, and not `feet`, so that it doesn't share a mistake there.
fn contacts(design: Design, before: Frame, after: Frame) -> List<Contact> {
  var found = List<Contact>()
  old_lines = skeleton(before.rays)
  for ray, line in skeleton(after.rays) {
    for at, point in line {
      now = Pose { tilt: after.pose.tilt }.place(point)
      depth = -(now.z + after.pose.position.z)
      if depth <= 0.0 { continue }
      was = Pose { tilt: before.pose.tilt }.place(old_lines[ray][at])
      found.push(Contact {
        at: Point { ..now, z: 0.0 },
        moved: Point { ..now.minus(was), z: 0.0 },
        weight: 0.6 * depth,
        outward: Point.polar(1.0, (60.0 * F64(ray)).to_radians()),
        barb: if at == 0 { :smooth } else { design.rays[ray][at.ceil_div(3) - 1].barb },
      })
    }
  }

  found
}

// How a whole star moved in one step, as it faced. `slide` is where its center got to.
data Stride { slide: Point, turn: F64 }

fn stride_between(before: Pose, after: Pose) -> Stride {
  slide = Point { ..after.position.minus(before.position), z: 0.0 }.turned(-before.heading)
  Stride { slide, turn: after.heading - before.heading }
}

// From where a point of the star was on the ground, straight to where it ends up.
fn Stride.carries(self, point: Point) -> Point { @slide.plus(point.turned(@turn)).minus(point) }

// A steady turn takes each point along an arc. This is as long as that arc, and points the way that
// it sets off, which is how the point's foot feels the ground go by.
fn Stride.sweeps(self, point: Point) -> Point {
  half = @turn / 2.0
  @carries(point).turned(-half).times(if half == 0.0 { 1.0 } else { half / half.sin() })
}

// A star has only its feet to move it. With smooth ones it would be carried no further than they
// moved. A barb drags 15 times as hard along its ray as across it, which gives a leverage of at
// most (15 + 1) / (2 × √15), by Kantorovich's inequality.
const most_leverage = 2.07

fn expect_no_further_than_its_feet(stride: Stride, touching: [Contact]) {
  // This limits the spot that bears its weight. Its center goes further only by swinging around it.
  furthest = touching.map(it => it.moved.length()).max() else panic("it's off the ground")
  weight = touching.sum(it => it.weight)
  moment = Point {
    x: touching.sum(it => it.weight * it.at.x),
    y: touching.sum(it => it.weight * it.at.y),
  }

  expect stride.carries(moment.times(1.0 / weight)).length() <= most_leverage * furthest + 1e-6

  // That swing is limited too, since a turn carries the other feet along with it.
  carried = touching.sum(it => it.weight * stride.sweeps(it.at).length().pow(2.0))
  moved = touching.sum(it => it.weight * it.moved.length().pow(2.0))
  expect (carried + stride.turn.pow(2.0)).sqrt() <= most_leverage * moved.sqrt() + 1e-6
}

// Only one stride cancels the drags, so this leaves no room for a star to move in any other way.
fn expect_drags_to_cancel(stride: Stride, touching: [Contact]) {
  var force = Point {}, torque = stride.turn
  for contact in touching {
    slip = contact.moved.plus(stride.sweeps(contact.at))
    outward = slip.dot(contact.outward)
    digs_in = (contact.barb == :pull and outward < 0.0) or (contact.barb == :push and outward > 0.0)
    grip = contact.outward.times(if digs_in { 14.0 * outward } else { 0.0 })
    drag = slip.plus(grip).times(contact.weight)
    force = force.plus(drag)
    torque += contact.at.cross(drag).z
  }

  expect force.length() < 0.001 and torque.abs() < 0.01
}

// Checks every step of a star's trial, and returns the longest of them.
fn check_each_step(design: Design, weather: Weather) -> F64 {
  frames = frames_of(design, open_moss(weather))
  var longest = 0.0
  for step, frame in frames {
    lines = skeleton(frame.rays)
    heights = lines.flat_map(line => line.map(point => frame.pose.place(point).z))
    expect heights.all(z => z > -3.0) and heights.any(z => z < 0.0)
    expect frame.pose.tilt.length() < 1.0
    expect frame.is_covered == (covers_pore(lines) or has_ray_overhead(frame))
    if step == 0 { continue }

    before = frames[step - 1]
    (stride, touching) = (stride_between(before.pose, frame.pose), contacts(design, before, frame))
    expect_no_further_than_its_feet(stride, touching)
    expect_drags_to_cancel(stride, touching)
    longest = max(longest, stride.slide.length())
  }

  longest
}

test "any star stays upright on the ground, and goes only where its feet take it" (
  rays: [Ray; 6],
  glade: Glade,
) {
  set_time_limit(120s)
  _ = check_each_step(Design { rays }, glade.weather())
}

test "so does any star in any weather that a player can make" (rays: [Ray; 6], seed: u32) {
  set_time_limit(120s)
  _ = check_each_step(Design { rays }, setting_of(drawn_plan(seed)).weather)
}

test "thin legs take a long stride as they dry, when the long rain stops" {
  code =
    "t1st1st1st1st1s-t1st1st1st1st1i-t1st1st1st1st1o-t3st3st3st3s-t1st1st1st1st1o-t1st1st1st1st1i"
  expect check_each_step(star(code), Glade.gap.weather()).is_near(34.8, 0.05)
}

// Of 4,000 random stars, these took the longest step, sank deepest, leaned furthest and tipped
// fastest.
test "the most awkward stars stay upright on the ground, and go only where their feet take them" {
  (code, glade) = each(
    (
      "u1su1ou1su1iu1i-t1ot1st1ot1ot1s-u1ou1iu1iu1ou1i-u4o-t5st5ot5st5it5s-u2iu2ou2ou2ou2i",
      Glade.showers,
    ),
    ("t1o-t4st4o-t4st4s-u3it3iu3ou3ou3i-u1su1su1ot1iu1o-t2i", Glade.showers),
    ("u5s-u1su5ou2su3o-u4iu3ou1su1ou5o-t5st2i-t5ot4st5o-t4i", Glade.ring),
    (
      "t1ot1ot1it1st1o-u1iu1su1su1iu1s-u1iu1su1ou1su1s-t3ot3ot3ot3it3s-t1it1ot1it1st1s-t2st2st2s",
      Glade.drought,
    ),
  )
  _ = check_each_step(star(code), glade.weather())
}

test "a star whose rays curl under it unevenly doesn't fall on its side" {
  design = star(
    each("u1ou1ou1ou3o-t2i-u2ou1s-u1ou1ou1o-t2i-u2ou1s", "t1s-u1i-t1i-u2ou2iu2iu1iu1i-u1i-t1i")
  )
  expect frames_of(design, open_moss(Glade.showers.weather()))
    .all(frame => frame.pose.tilt.length() < 1.0)
}

test "a star that vaults over one long leg comes down gradually" {
  frames =
    frames_of(star("t1s-u1i-t1i-u3ou3iu3iu2iu1i-u1i-t1i"), open_moss(Glade.showers.weather()))
  for step in 1..=last_step {
    expect frames[step].pose.position.distance_to(frames[step - 1].pose.position) < 6.0
  }
}

test "a star that spins half way around stays over the feet that it spins on" {
  design =
    star("u1su1ou1su1iu1i-t1ot1st1ot1ot1s-u1ou1iu1iu1ou1i-u4o-t5st5ot5st5it5s-u2iu2ou2ou2ou2i")
  frames = frames_of(design, open_moss(Glade.showers.weather()))
  var spins = 0
  for at in 1..=last_step {
    (before, after) = (frames[at - 1], frames[at])
    if (after.pose.heading - before.pose.heading).abs() < 3.0 { continue }
    spins += 1

    // No foot moves more than 14 mm, and those feet are close together.
    for foot in contacts(design, before, after) {
      was = Pose { ..before.pose, tilt: Point {} }.place(foot.at)
      expect foot.moved.length() < 14.5
      expect Pose { ..after.pose, tilt: Point {} }.place(foot.at).distance_to(was) < 29.0
    }
  }

  expect spins == 2
}
