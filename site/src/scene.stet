// What there is to see at one instant of a trial, which may fall between two frames.
import ./crawl { Pose }
import ./shape { skeleton }
import ./space { Point, mix }
import ./strip { Moisture, Strip, soaked, step_minutes }
import ./trial { Frame, Step, first_minute, last_step }

// `lines` are the rays' middle lines, before `pose` places them in the glade.
pub data Scene {
  playhead: F64,
  minute: F64,
  rays: List<List<Strip>>,
  lines: List<List<Point>>,
  pose: Pose,
}

// The last step that the playhead has reached.
pub fn step_at(playhead: F64) -> Step { playhead.floor().to_int_clamped(0, last_step) }

pub fn Scene.at(frames: [Frame], playhead: F64) -> Scene {
  step = step_at(playhead)
  (before, after) = (frames[step], frames[min(step + 1, last_step)])
  share = playhead - F64(step)
  var rays = before.rays
  for ray, strips in after.rays {
    for at, strip in strips {
      rays[ray][at].moisture = moisture_between(rays[ray][at].moisture, strip.moisture, share)
    }
  }

  Scene {
    playhead,
    minute: F64(first_minute) + playhead * F64(step_minutes),
    lines: skeleton(rays),
    rays,
    pose: before.pose.toward(after.pose, share),
  }
}

fn moisture_between(before: Moisture, after: Moisture, share: F64) -> Moisture {
  mix(F64(before), F64(after), share).round().to_int_clamped(0, soaked)
}

// The points where the star has been up to this step, without those where it only sat.
pub fn track(frames: [Frame], step: Step) -> List<Point> {
  var points: List<Point> = [Point {}]
  for at, frame in frames[..=step] {
    point = Point { ..frame.pose.position, z: 0.0 }
    if at == step or point.distance_to(points[points.size - 1]) >= 2.0 { points.push(point) }
  }

  points
}
