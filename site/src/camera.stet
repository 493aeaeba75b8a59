// The view of the glade, which looks north and down. It keeps no state, so a moment looks the
// same whether it was played to or wound back to.
import ./glade { clearing }
import ./place { Place }
import ./scene { step_at, track }
import ./space { Point, mix }
import ./trial { Frame, last_step }

// The sine and cosine of the angle that the camera looks down at.
pub const ground_squash = 0.72
const height_squash = 0.694

// A unit vector from the ground toward the camera.
pub const toward_eye = Point { y: -height_squash, z: ground_squash }

// A point as it's seen, in millimeters to the right of the origin and below it.
pub fn flatten(point: Point) -> (F64, F64) {
  (point.x, -point.y * ground_squash - point.z * height_squash)
}

// `focus` is the spot of ground in the middle of the picture. `scale` is in pixels a millimeter.
pub data Camera { focus: Point, scale: F64, width: F64, height: F64 }

pub fn Camera.project(self, point: Point) -> (F64, F64) {
  (right, down) = flatten(point.minus(@focus))
  (@width / 2.0 + right * @scale, @height / 2.0 + down * @scale)
}

// Over this many steps at the end, the camera draws back to show the whole track.
const closing_steps = 110.0

// The shares of the picture's height that the clock lies over at the top, and the report at the
// bottom, and the shares of its width and height that the map takes up in the top right corner.
pub data Overlays { top: F64 = 0.0, bottom: F64 = 0.0, map_width: F64 = 0.0, map_height: F64 = 0.0 }

pub fn Camera.at(
  frames: [Frame],
  place: Place,
  playhead: F64,
  width: F64,
  height: F64,
  overlays: Overlays,
) -> Camera {
  close = Camera {
    focus: steady_position(frames, playhead).plus(Point { y: 14.0 }),
    scale: min(width / 170.0, height / 125.0),
    width,
    height,
  }

  progress = (1.0 - (F64(last_step) - playhead) / closing_steps).clamp(0.0, 1.0)
  if progress == 0.0 { return close }
  wide = closing_shot(frames, place, width, height, overlays)
  eased = progress * progress * (3.0 - 2.0 * progress)
  Camera {
    ..close,
    focus: close.focus.toward(wide.focus, eased),
    scale: 1.0 / mix(1.0 / close.scale, 1.0 / wide.scale, eased),
  }
}

// The star moves in fits and starts, so follow its average over some hours.
fn steady_position(frames: [Frame], playhead: F64) -> Point {
  reach = 60
  share = playhead - F64(step_at(playhead))
  var total = Point {}
  for offset in -reach..=reach {
    (here, next) = (step_at(playhead + F64(offset)), step_at(playhead + F64(offset + 1)))
    total = total.plus(frames[here].pose.position.toward(frames[next].pose.position, share))
  }

  Point { ..total.times(1.0 / F64(2 * reach + 1)), z: 0.0 }
}

// The corners of the smallest box on the ground that holds the origin and these points.
pub fn bounds(points: [Point], margin: F64) -> (Point, Point) {
  var low = Point {}, high = Point {}
  for point in points {
    low = Point { x: min(low.x, point.x), y: min(low.y, point.y) }
    high = Point { x: max(high.x, point.x), y: max(high.y, point.y) }
  }

  (low.minus(Point { x: margin, y: margin }), high.plus(Point { x: margin, y: margin }))
}

// No part of a star is further than this from its center.
const star_reach = 60.0

fn closing_shot(
  frames: [Frame],
  place: Place,
  width: F64,
  height: F64,
  overlays: Overlays,
) -> Camera {
  trail = track(frames, last_step)
  without_map = Overlays { top: overlays.top, bottom: overlays.bottom }
  if place == :given(:ring) {
    return showing(trail + [clearing], width, height, without_map)
  }

  // Aiming a little low is usually enough to keep the star clear of the report.
  usual = showing(trail, width, height, Overlays { bottom: 0.14 })
  end = trail[trail.size - 1]
  (_, lowest) = usual.project(end.minus(Point { y: star_reach }))
  shot = if lowest <= height * (1.0 - overlays.bottom) {
    usual
  } else {
    showing(trail, width, height, without_map)
  }

  if place.keeps_map() and is_behind_map(end, shot, overlays) {
    showing(trail, width, height, overlays)
  } else {
    shot
  }
}

// Whether the map could hide any of a star that stands on this spot.
fn is_behind_map(spot: Point, camera: Camera, overlays: Overlays) -> Bool {
  (right, top) = camera.project(spot.plus(Point { x: star_reach, y: star_reach, z: star_reach }))
  right > camera.width * (1.0 - overlays.map_width) and top < camera.height * overlays.map_height
}

// The margin leaves room for a star or the clearing around each point.
fn showing(points: [Point], width: F64, height: F64, overlays: Overlays) -> Camera {
  (low, high) = bounds(points, 90.0)
  size = high.minus(low)
  (above, below) = (height * overlays.top, height * overlays.bottom)
  beside = width * overlays.map_width
  scale = min((width - beside) / size.x, (height - above - below) / (size.y * ground_squash))
  shift = Point { x: beside / 2.0 / scale, y: (above - below) / 2.0 / scale / ground_squash }
  Camera { focus: low.toward(high, 0.5).plus(shift), scale, width, height }
}
