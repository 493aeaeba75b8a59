// What the painters share.
import browser
import math { tau }
import ../camera { Camera, flatten, ground_squash }
import ../space { Point }

pub type Pen = CanvasRenderingContext2D

// A canvas off the page, for what's painted once and shown in many frames.
pub fn blank_sheet(width: F64, height: F64) -> Pen {
  canvas = document.create_element("canvas").as<HTMLCanvasElement>() else panic("not a canvas")
  canvas.width = width.ceil().to_int_clamped(1, 8192)
  canvas.height = height.ceil().to_int_clamped(1, 8192)
  canvas.get_context("2d") else panic("this browser has no 2D canvas")
}

// After this, the pen's coordinates are millimeters east and north on the ground.
pub fn aim_at_ground(pen: Pen, camera: Camera) {
  (x, y) = camera.project(Point {})
  pen.set_transform(camera.scale, 0, 0, -camera.scale * ground_squash, x, y)
}

// After this, the pen's coordinates are what `flatten` gives, for things that stand up.
pub fn aim_upright(pen: Pen, camera: Camera) {
  (x, y) = camera.project(Point {})
  pen.set_transform(camera.scale, 0, 0, camera.scale, x, y)
}

// Begins a path through these points, for a pen that's aimed upright.
pub fn trace_through(pen: Pen, points: [Point]) {
  pen.begin_path()
  for point in points {
    (x, y) = flatten(point)
    pen.line_to(x, y)
  }
}

// Adds a circle to the path, so that many can be filled at once.
pub fn add_circle(pen: Pen, x: F64, y: F64, radius: F64) {
  pen.move_to(x + radius, y)
  pen.arc(x, y, radius, 0, tau)
}

pub fn fill_circle(pen: Pen, x: F64, y: F64, radius: F64) {
  pen.begin_path()
  add_circle(pen, x, y, radius)
  pen.fill()
}

// A round patch of color that fades toward its edge.
pub fn glow(pen: Pen, x: F64, y: F64, radius: F64, middle: Str, edge: Str) {
  fade = pen.create_radial_gradient(x, y, 0, x, y, radius)
  fade.add_color_stop(0, middle)
  fade.add_color_stop(1, edge)
  pen.fill_style = fade
  fill_circle(pen, x, y, radius)
}

// A badge's text is 3.8 mm high, unless that would be fewer than this many of the page's pixels.
const smallest_text = 11.5

// How much a badge has to be enlarged to be read. `density` is the canvas's pixels to one of the
// page's.
pub fn badge_zoom(camera: Camera, density: F64) -> F64 {
  max(1.0, smallest_text * density / (3.8 * camera.scale))
}

pub fn badge_radius(text: Str, zoom: F64) -> F64 { (2.3 + 0.9 * F64(text.size)) * zoom }

// A disc with a letter or two on it, for a pen that's aimed upright.
pub fn paint_badge(pen: Pen, x: F64, y: F64, text: Str, zoom: F64, face: Str, ink: Str) {
  pen.fill_style = face
  fill_circle(pen, x, y, badge_radius(text, zoom))

  // Browsers have a smallest font, so the text is written large and then shrunk.
  pen.save()
  pen.transform(0.1 * zoom, 0, 0, 0.1 * zoom, x, y)
  pen.font = "bold 38px sans-serif"
  pen.text_align = :center
  pen.fill_style = ink
  pen.fill_text(text, 0, 13.5)
  pen.restore()
}

// A number from 0 to 1 that looks random, but is always the same for the same arguments.
pub fn scatter(a: Int, b: Int, salt: Int) -> F64 {
  var bits =
    (u32.wrap(a) *% 0x9e37_79b1) +% (u32.wrap(b) *% 0x85eb_ca77) +% (u32.wrap(salt) *% 0xc2b2_ae3d)
  bits = (bits ^ (bits >> 15)) *% 0x2c1b_3c6d
  bits = (bits ^ (bits >> 12)) *% 0x297a_2d39
  F64(bits ^ (bits >> 15)) / 4_294_967_296.0
}

// One spot in each square of ground that's in view, with a number from 0 to 1 to vary it by.
pub fn spots_in_view(camera: Camera, spacing: F64, salt: Int) -> List<(Point, F64)> {
  across = (camera.width / camera.scale / spacing / 2.0).to_int_clamped(0, 99) + 2
  along = (camera.height / camera.scale / ground_squash / spacing / 2.0).to_int_clamped(0, 99) + 2
  middle_column = (camera.focus.x / spacing).to_int_clamped(-9999, 9999)
  middle_row = (camera.focus.y / spacing).to_int_clamped(-9999, 9999)
  var spots = List<(Point, F64)>()
  for row in middle_row - along..=middle_row + along {
    for column in middle_column - across..=middle_column + across {
      x = F64(column) + scatter(column, row, salt)
      y = F64(row) + scatter(column, row, salt + 1)
      spots.push((Point { x, y }.times(spacing), scatter(column, row, salt + 2)))
    }
  }

  spots
}
