// A trial is the whole of one star's time in one glade. It's worked out in advance, as a frame for
// every step, so that the time-lapse can be played, paused and wound back.
import ./crawl { Pose, feet }
import ./design { Design, ray_count }
import ./ground { Ground, is_in_leaves, is_on_moss }
import ./sac { Sac, spores_at_first, spores_in_a_puff }
import ./shape { covers_pore, is_lid, pore, shelters, skeleton }
import ./space { Point }
import ./strip { Moisture, Strip, soak, step_minutes }
import ./weather { Weather, day, hour }

// It runs from late on the first afternoon, through five nights, to the sixth morning.
pub const first_minute = 17 * hour
pub const last_step = (5 * day + 7 * hour - first_minute) / step_minutes
pub type Step = Int where 0 <= it <= last_step

pub fn minute_of(step: Step) -> Int { first_minute + step * step_minutes }

// The spores that one raindrop released. The breeze carries them together, and they're lost if they
// land in leaves.
pub data Puff { from: Point, lands: Point, count: Int, is_lost: Bool }

pub data Frame {
  rays: List<List<Strip>>,
  pose: Pose,
  is_covered: Bool,
  sac: Sac,
  puff: Puff? = none,
} where rays.size == ray_count

// These rays are the design's, segment for segment, each with its side, thickness and barb.
spec fn is_built_to(rays: [List<Strip>], design: Design) -> Bool {
  rays.size == ray_count and every ray, segments in design.rays {
    rays[ray].size == segments.size
      and every at, segment in segments { rays[ray][at].segment == segment }
  }
}

// The star is set down at the origin, bone dry and facing east, with its sac full.
spec fn is_fresh(frame: Frame) -> Bool {
  (every strips in frame.rays {
    every strip in strips { strip.moisture == 0 }
  })
    and frame.pose.position.x == 0.0
    and frame.pose.position.y == 0.0
    and frame.pose.heading == 0.0
    and frame.sac.held == spores_at_first
    and frame.puff is none
}

// Every strip is still the same segment, and has soaked for a step by its own thickness.
spec fn have_soaked(before: [List<Strip>], after: [List<Strip>], air: Moisture) -> Bool {
  after.size == before.size and every ray, strips in before {
    after[ray].size == strips.size and every at, strip in strips {
      after[ray][at].segment == strip.segment
        and after[ray][at].moisture == soak(strip.moisture, air, strip.segment.thickness)
    }
  }
}

// The star gets from one pose to the next by crawling on its own rays, and nothing else moves it.
spec fn has_crawled(before: Frame, after: Frame) -> Bool {
  own_feet = feet(after.rays, skeleton(before.rays), skeleton(after.rays))
  identical(after.pose, before.pose.crawled(own_feet))
}

// As the star now stands in the glade, some ray is in the way of a drop that falls toward its pore.
spec fn is_under_a_ray(frame: Frame) -> Bool {
  mouth = frame.pose.place(Point { z: 18.0 })
  any line in skeleton(frame.rays) {
    any point in line {
      frame.pose.place(point).z > mouth.z and frame.pose.place(point).distance_to(mouth) <= 3.5
    }
  }
}

// The center counts as covered just when one of the rays, as it's now curled, arches over the pore
// or is straight above it. Those differ only when the star leans.
spec fn knows_its_cover(frame: Frame) -> Bool {
  has_lid = any line in skeleton(frame.rays) { is_lid(line) }
  frame.is_covered == (has_lid or is_under_a_ray(frame))
}

// Spores leave just when it rains on an uncovered sac that has some, a full puff at a time, and
// never come back. The puff that's drawn holds the very spores that left.
spec fn releases_fairly(before: Frame, after: Frame, is_raining: Bool) -> Bool {
  released = before.sac.held - after.sac.held
  shown = if after.puff is some(puff) { puff.count } else { 0 }
  released >= 0
    and shown == released
    and (released == 0 or released == min(before.sac.held, spores_in_a_puff))
    and (after.puff is none) == (released == 0)
    and (released > 0) == (is_raining and not after.is_covered and before.sac.held > 0)
}

// A puff leaves from where the star now is, and is marked by whether it lands in leaves.
spec fn lands_fairly(frame: Frame, minute: Int, ground: Ground) -> Bool {
  if frame.puff is some(puff) {
    identical(puff.from, frame.pose.position)
      and identical(puff.lands, landing_place(puff.from, minute))
      and puff.is_lost == not is_on_moss(ground, puff.lands)
  } else {
    true
  }
}

// How many spores this frame's puff puts on open moss, and how many in the leaves.
spec fn on_moss(frame: Frame, ground: Ground) -> Int {
  if frame.puff is some(puff) and is_on_moss(ground, puff.lands) { puff.count } else { 0 }
}

spec fn off_moss(frame: Frame, ground: Ground) -> Int {
  if frame.puff is some(puff) and not is_on_moss(ground, puff.lands) { puff.count } else { 0 }
}

// The score is every spore of these frames that landed on open moss, and the rest are lost.
spec fn adds_up(frames: [Frame], sac: Sac, ground: Ground) -> Bool {
  sac.beyond == frames.sum(frame => on_moss(frame, ground))
    and sac.lost == frames.sum(frame => off_moss(frame, ground))
}

pub fn run(design: Design, weather: Weather, ground: Ground) -> List<Frame> {
  claim result.size == last_step + 1 and is_fresh(result[0])
  claim every frame in result { is_built_to(frame.rays, design) }
  claim every step in 1..=last_step {
    have_soaked(result[step - 1].rays, result[step].rays, weather.air(minute_of(step)))
  }

  claim every step in 1..=last_step { has_crawled(result[step - 1], result[step]) }
  claim every frame in result { knows_its_cover(frame) }
  claim every step in 1..=last_step {
    releases_fairly(result[step - 1], result[step], weather.is_raining(minute_of(step)))
  }

  // Rain never passes through a ray, however the star leans.
  claim every frame in result { frame.puff is none or not is_under_a_ray(frame) }

  claim every step in 1..=last_step { lands_fairly(result[step], minute_of(step), ground) }
  claim every step in 0..=last_step { adds_up(result[..=step], result[step].sac, ground) }

  var frames: List<Frame> = [first_frame(design)]
  for step in 1..=last_step {
    invariant frames.size == step and is_fresh(frames[0])
    invariant every frame in frames { is_built_to(frame.rays, design) }

    frames.push(next_frame(frames[step - 1], minute_of(step), weather, ground))
  }

  frames
}

// The same trial on other ground, which changes only where spores are lost. It's far quicker than
// running it again.
pub fn on_other_ground(take frames: List<Frame>, ground: Ground) -> List<Frame> {
  var sac = Sac.full()
  for edit frame in frames {
    if edit frame.puff is some(puff) {
      puff.is_lost = is_in_leaves(ground, puff.lands)
      _ = sac.strike(puff.is_lost)
    }

    frame.sac = sac
  }

  frames
}

fn first_frame(design: Design) -> Frame {
  claim is_built_to(result.rays, design) and is_fresh(result)
  claim knows_its_cover(result)

  rays = design.rays.map(ray => ray.map(segment => Strip { segment }))
  lines = skeleton(rays)
  settled = Pose {}.crawled(feet(rays, lines, lines))
  pose = Pose { tilt: settled.tilt, position: Point { z: settled.position.z } }
  Frame { rays, pose, is_covered: has_cover(lines, pose), sac: Sac.full() }
}

fn next_frame(before: Frame, minute: Int, weather: Weather, ground: Ground) -> Frame {
  claim have_soaked(before.rays, result.rays, weather.air(minute))
  claim has_crawled(before, result)
  claim releases_fairly(before, result, weather.is_raining(minute))
  claim knows_its_cover(result)
  claim result.puff is none or not is_under_a_ray(result)
  claim lands_fairly(result, minute, ground)
  claim result.sac.beyond == before.sac.beyond + on_moss(result, ground)
  claim result.sac.lost == before.sac.lost + off_moss(result, ground)

  air = weather.air(minute)
  rays = before.rays.map(ray => ray.map(strip => soaked_in(strip, air)))
  lines = skeleton(rays)
  pose = before.pose.crawled(feet(rays, skeleton(before.rays), lines))
  var frame = Frame { rays, pose, is_covered: has_cover(lines, pose), sac: before.sac }

  // While it rains, one drop falls on the center at each step.
  if weather.is_raining(minute) and not frame.is_covered and frame.sac.held > 0 {
    lands = landing_place(pose.position, minute)
    is_lost = is_in_leaves(ground, lands)
    count = frame.sac.strike(is_lost)
    frame.puff = Puff { from: pose.position, lands, count, is_lost }
  }

  frame
}

// A lid covers the pore however the star leans, and a lean can bring the pore under another ray.
fn has_cover(lines: [List<Point>], pose: Pose) -> Bool {
  mouth = pose.place(pore)
  covers_pore(lines) or lines.any(line => line.any(point => shelters(pose.place(point), mouth)))
}

fn soaked_in(strip: Strip, air: Moisture) -> Strip {
  Strip { ..strip, moisture: soak(strip.moisture, air, strip.segment.thickness) }
}

// Puffs land all around the star. Turning by the golden angle spreads them evenly, and the same way
// in every trial, so that a better score comes from a better design and not from luck.
fn landing_place(star: Point, minute: Int) -> Point {
  turns = F64(minute / step_minutes)
  distance = 18.0 + 22.0 * (turns * 0.7548776662).floor_mod(1.0)
  Point { ..star, z: 0.0 }.plus(Point.polar(distance, turns * 2.3999632297))
}
