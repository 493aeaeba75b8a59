// What a star leaves behind it: its track and its spores.
import browser
import math { pi, tau }
import ../camera { Camera, flatten }
import ../scene { Scene, step_at, track }
import ../shape { pore }
import ../space { Point }
import ../trial { Frame, Puff, last_step, minute_of }
import ../weather { day, hour }
import ./color { Color }
import ./pen { Pen, add_circle, aim_upright, glow, paint_badge, scatter, trace_through }

const chalk = "#fdf6e0"
const free_spore = Color(0xffd45c)
const lost_spore = Color(0xb4a9c4)

// How many steps a puff is drawn in the air for. Even the last has landed by the end.
fn flight_steps(step: Int) -> F64 { F64(min(12, last_step - step)) }

pub fn paint_track(pen: Pen, camera: Camera, frames: [Frame], scene: Scene, badge_zoom: F64) {
  aim_upright(pen, camera)
  pen.line_cap = :round
  pen.line_join = :round
  step = step_at(scene.playhead)
  trace_through(pen, track(frames, step) + [Point { ..scene.pose.position, z: 0.0 }])
  pen.stroke_style = "rgb(10 14 8 / 0.5)"
  pen.line_width = 2.6
  pen.stroke()
  pen.stroke_style = chalk
  pen.line_width = 1.1
  pen.stroke()

  // The start and each noon are marked, which shows how far each night took it.
  paint_marker(pen, Point {}, 1, badge_zoom)
  for at in 0..=step {
    if minute_of(at) % day == 12 * hour {
      paint_marker(pen, frames[at].pose.position, minute_of(at) / day + 1, badge_zoom)
    }
  }
}

fn paint_marker(pen: Pen, spot: Point, day_number: Int, zoom: F64) {
  (x, y) = flatten(Point { ..spot, z: 0.0 })
  paint_badge(pen, x, y, "{day_number}", zoom, face: chalk, ink: "#22301c")
}

pub fn paint_fallen_spores(pen: Pen, camera: Camera, frames: [Frame], playhead: F64) {
  aim_upright(pen, camera)
  for step, frame in frames[..=step_at(playhead)] {
    if frame.puff is some(puff) and playhead - F64(step) >= flight_steps(step) {
      paint_spores(pen, puff, step, puff.lands, 5.5, color_on_landing(puff))
    }
  }
}

pub fn paint_flying_spores(pen: Pen, camera: Camera, frames: [Frame], playhead: F64) {
  aim_upright(pen, camera)
  for step, frame in frames[..=step_at(playhead)] {
    puff = frame.puff else continue
    if playhead - F64(step) >= flight_steps(step) { continue }
    age = (playhead - F64(step)) / flight_steps(step)
    mouth = frame.pose.place(pore)
    if age < 0.1 { paint_raindrop(pen, mouth) }

    // A puff shoots up, and then drifts down to where it lands.
    rise = Point { z: 26.0 * (age.sqrt() * pi).sin() }
    middle = mouth.toward(puff.lands, age * age * (3.0 - 2.0 * age)).plus(rise)
    color = free_spore.toward(color_on_landing(puff), age * age)
    paint_spores(pen, puff, step, middle, 1.0 + 4.5 * age.sqrt(), color)
  }
}

fn color_on_landing(puff: Puff) -> Color {
  if puff.is_lost { lost_spore } else { free_spore }
}

// Each dot is one spore.
fn paint_spores(pen: Pen, puff: Puff, step: Int, middle: Point, spread: F64, color: Color) {
  (x, y) = flatten(middle)
  glow(pen, x, y, spread * 1.6, color.css(alpha: 0.3), color.css(alpha: 0.0))
  pen.begin_path()
  for spore in 0..puff.count {
    offset = Point.polar(spread * scatter(step, spore, 1).sqrt(), tau * scatter(step, spore, 2))
    (right, down) = flatten(offset)
    add_circle(pen, x + right, y + down, 0.42)
  }

  pen.fill_style = color.css()
  pen.fill()
}

fn paint_raindrop(pen: Pen, mouth: Point) {
  trace_through(pen, [mouth, mouth.plus(Point { x: 2.5, z: 45.0 })])
  pen.stroke_style = "rgb(220 240 255 / 0.45)"
  pen.line_width = 0.6
  pen.stroke()
}
