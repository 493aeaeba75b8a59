// The moss, which is one tile that repeats as far as a star could crawl.
import browser
import math { tau }
import random
import ../space { Point }
import ./color { Color }
import ./pen { Pen, fill_circle, glow }
import ./tile { blank_tile, tile_size, wrapped }

const shade = Color(0x24421f)
const bright = Color(0x86a83e)

pub fn moss_tile() -> HTMLCanvasElement {
  pen = blank_tile("#2c4522")
  pen.line_cap = :round
  var rng = random.new(7)
  for _ in 0..9000 {
    spot = Point { x: rng.float(), y: rng.float() }.times(tile_size)
    color = shade.toward(bright, lushness(spot) * 0.7 + rng.float() * 0.22)
    (size, angle) = (1.6 + rng.float() * 1.9, rng.float() * tau)
    for at in wrapped(spot, 9.0) { paint_tuft(pen, at, size, angle, color) }
  }

  for _ in 0..34 {
    spot = Point { x: rng.float(), y: rng.float() }.times(tile_size)
    (size, angle) = (1.8 + rng.float() * 1.4, rng.float() * tau)
    for at in wrapped(spot, 9.0) { paint_sorrel(pen, at, size, angle) }
  }

  pen.canvas
}

// The moss grows in cushions. These waves fit the tile a whole number of times, so it has no seams.
fn lushness(spot: Point) -> F64 {
  (x, y) = (spot.x * tau / tile_size, spot.y * tau / tile_size)
  broad = (2.0 * x + (y * 2.0).sin() * 1.3).sin() * (3.0 * y + (x + 1.0).cos() * 1.7).sin()
  fine = (7.0 * x + 3.0 * y).sin() * (8.0 * y - 2.0 * x).cos()
  0.5 + 0.32 * broad + 0.18 * fine
}

fn paint_tuft(pen: Pen, at: Point, size: F64, angle: F64, color: Color) {
  pen.stroke_style = color.css()
  pen.line_width = 0.62
  pen.begin_path()
  for frond in 0..7 {
    tip = at.plus(Point.polar(size, angle + F64(frond) * tau / 7.0))
    pen.move_to(at.x, at.y)
    pen.line_to(tip.x, tip.y + size * 0.5)
  }

  pen.stroke()
}

// Wood sorrel has three leaflets, each like a heart.
fn paint_sorrel(pen: Pen, at: Point, size: F64, angle: F64) {
  glow(pen, at.x, at.y - 1.5, size * 2.4, "rgb(10 25 8 / 0.6)", "rgb(10 25 8 / 0)")
  for leaflet in 0..3 {
    pen.fill_style = Color(0x7fb35c).times(0.8 + 0.1 * F64(leaflet)).css()
    for lobe in [-0.33, 0.33] {
      middle = at.plus(Point.polar(size, angle + F64(leaflet) * tau / 3.0 + lobe))
      fill_circle(pen, middle.x, middle.y, size * 0.6)
    }
  }
}
