// The fallen leaves, which are painted once for each glade.
import browser
import math { pi, tau }
import random
import ../camera { Camera, bounds, ground_squash }
import ../glade { Drift, Glade, clearing, is_in_leaves }
import ../space { Point }
import ./color { Color }
import ./pen { Pen, add_circle, aim_at_ground, blank_sheet, glow }
import ./toadstools { paint_fairy_ring }

const pixels_a_millimeter = 5.0
const colors = [Color(0x8a4a22), Color(0xa0622a), Color(0x6e3d20), Color(0x93512f), Color(0x7d5a2c)]

// `low` and `high` are the corners of the ground that the sheet covers.
pub type Litter { sheet: HTMLCanvasElement, low: Point, high: Point }

pub fn Litter.new(glade: Glade) -> Litter {
  drifts = glade.drifts()
  edge = edge_of(drifts)
  (low, high) = bounds(edge, 25.0)
  size = high.minus(low).times(pixels_a_millimeter)
  pen = blank_sheet(size.x, size.y * ground_squash)
  pen.scale(pixels_a_millimeter, pixels_a_millimeter * ground_squash)
  pen.translate(-low.x, -low.y)

  pen.fill_style = "#2e1d10"
  pen.begin_path()
  for drift in drifts {
    add_circle(pen, drift.center.x, drift.center.y, drift.radius - 3.0)
  }

  pen.fill()
  for spot in edge {
    glow(pen, spot.x, spot.y, 9.0, "rgb(30 20 10 / 0.4)", "rgb(30 20 10 / 0)")
  }

  strew_leaves(pen, drifts, low, high, is_oak: glade != :gap)

  // Leaves are ragged, so a dotted line shows just where they stop counting.
  pen.fill_style = "rgb(255 240 205 / 0.75)"
  pen.begin_path()
  for spot in edge { add_circle(pen, spot.x, spot.y, 0.65) }
  pen.fill()
  if glade == :ring { paint_fairy_ring(pen, clearing) }
  Litter { sheet: pen.canvas, low, high }
}

pub fn Litter.paint(self, pen: Pen, camera: Camera) {
  aim_at_ground(pen, camera)
  pen.draw_image(@sheet, @low.x, @low.y, @high.x - @low.x, @high.y - @low.y)
}

// Points 5 mm apart, all along the line between leaves and moss.
fn edge_of(drifts: [Drift]) -> List<Point> {
  drifts.flat_map(drift => {
    count = (tau * drift.radius / 5.0).to_int_clamped(1, 999)
    rim = List.filled_by(count, i => Point.polar(drift.radius + 0.01, tau * F64(i) / F64(count)))
    rim.map(offset => drift.center.plus(offset)).filter(spot => not is_in_leaves(drifts, spot))
  })
}

fn strew_leaves(pen: Pen, drifts: [Drift], low: Point, high: Point, is_oak: Bool) {
  size = high.minus(low)
  tries = (size.x * size.y / 140.0).to_int_clamped(0, 9999)
  outline = leaf_outline(is_oak)
  var rng = random.new(3)
  for attempt in 0..tries {
    middle = low.plus(Point { x: rng.float() * size.x, y: rng.float() * size.y })
    half = Point.polar(15.0 + rng.float() * 9.0, rng.float() * tau)
    reach = [
      half.times(0.85),
      half.times(-0.85),
      half.turned(pi / 2.0).times(0.3),
      half.turned(pi / 2.0).times(-0.3),
    ]
    if not reach.all(offset => is_in_leaves(drifts, middle.plus(offset))) { continue }

    // The leaves that fell first lie deeper, in the dark.
    depth = 0.45 + 0.5 * F64(attempt) / F64(tries) + 0.12 * rng.float()
    pen.save()
    pen.transform(half.x, half.y, -half.y, half.x, middle.x, middle.y)
    paint_leaf(pen, outline, colors[rng.below(colors.size)].times(depth))
    pen.restore()
  }
}

// A leaf that runs from -1 to 1. An oak's has lobes, and a beech's is a pointed oval.
fn leaf_outline(is_oak: Bool) -> Path2D {
  outline = Path2D()
  for i in -60..=60 {
    along = F64(i.abs()) / 60.0
    oval = (along * pi).sin().abs()
    width = if is_oak {
      oval.sqrt() * (0.2 + 0.3 * along) * (0.62 + 0.5 * (along * 4.5 * pi).sin().abs())
    } else {
      oval.pow(0.85) * (0.6 - 0.2 * along)
    }

    outline.line_to(along * 2.0 - 1.0 + width * 0.3, width.copysign(F64(i)))
  }

  outline
}

fn paint_leaf(pen: Pen, outline: Path2D, color: Color) {
  // Its shadow is a larger copy, which is much quicker to paint than a stroke or a blur.
  pen.save()
  pen.scale(1.06, 1.2)
  pen.fill_style = "rgb(20 10 4 / 0.33)"
  pen.fill(outline, :nonzero)
  pen.restore()

  // One half is paler, as if the leaf were folded along its midrib.
  fold = pen.create_linear_gradient(0, -0.5, 0, 0.5)
  for (at, brightness) in [(0.0, 1.05), (0.5, 0.8), (0.51, 1.12), (1.0, 0.95)] {
    fold.add_color_stop(at, color.times(brightness).css())
  }

  pen.fill_style = fold
  pen.fill(outline, :nonzero)
  pen.stroke_style = color.times(1.4).css(alpha: 0.6)
  pen.line_width = 0.016
  pen.begin_path()
  pen.move_to(-1.2, 0)
  pen.line_to(0.9, 0)
  for root in [-0.5, -0.08, 0.34] {
    pen.move_to(root + 0.3, 0.27)
    pen.line_to(root, 0)
    pen.line_to(root + 0.3, -0.27)
  }

  pen.stroke()
}
