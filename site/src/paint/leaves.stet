// The fallen leaves, which are painted once for each of the five glades.
import browser
import math { pi, tau }
import random
import ../camera { Camera, bounds, ground_squash }
import ../glade { Glade, clearing }
import ../ground { Ground, Patch, is_in_leaves }
import ../space { Point }
import ./color { Color }
import ./pen { Pen, add_circle, aim_at_ground, blank_sheet, glow }
import ./tile { blank_tile, lay_tiles, tile_size, wrapped }
import ./toadstools { paint_fairy_ring }

const pixels_a_millimeter = 5.0
const soil = "#2e1d10"
const colors = [Color(0x8a4a22), Color(0xa0622a), Color(0x6e3d20), Color(0x93512f), Color(0x7d5a2c)]

// The heaps are on the sheet, and `low` and `high` are the corners of the ground that it covers. A
// ground of leaves is a tile that's laid under them, around its one patch of moss.
pub type Litter {
  sheet: HTMLCanvasElement,
  low: Point,
  high: Point,
  endless: (Patch, HTMLCanvasElement)?,
}

pub fn Litter.new(glade: Glade) -> Litter {
  ground = glade.ground()
  heaps = ground.patches.filter(patch => patch.cover == :leaves)
  hole = ground.patches.first_where(patch => patch.cover == :moss)
  rim = Ground { patches: heaps }.edge()
  edge = rim.filter(spot => not is_in_leaves(ground, spot))
  (low, high) = bounds(rim, 25.0)
  size = high.minus(low).times(pixels_a_millimeter)
  pen = blank_sheet(size.x, size.y * ground_squash)
  pen.scale(pixels_a_millimeter, pixels_a_millimeter * ground_squash)
  pen.translate(-low.x, -low.y)

  paint_soil(pen, heaps, hole)
  for spot in edge {
    glow(pen, spot.x, spot.y, 9.0, "rgb(30 20 10 / 0.4)", "rgb(30 20 10 / 0)")
  }

  outline = leaf_outline(is_oak: glade != :gap)
  strew_leaves(pen, heaps, low, high, outline)
  paint_edge(pen, edge)
  if glade == :ring { paint_fairy_ring(pen, clearing) }
  Litter { sheet: pen.canvas, low, high, endless: hole.map(moss => (moss, leaf_tile(outline))) }
}

pub fn Litter.paint(self, pen: Pen, camera: Camera) {
  if @endless is some((hole, leaves)) { lay_tiles(pen, camera, leaves, around: hole) }
  aim_at_ground(pen, camera)
  pen.draw_image(@sheet, @low.x, @low.y, @high.x - @low.x, @high.y - @low.y)
}

fn paint_soil(pen: Pen, heaps: [Patch], hole: Patch?) {
  pen.save()

  // Where the heaps lie on a ground of leaves, its leaves show between theirs.
  if hole is some(moss) {
    pen.begin_path()
    add_circle(pen, moss.center.x, moss.center.y, moss.radius + 40.0)
    pen.clip()
  }

  pen.fill_style = soil
  pen.begin_path()
  for heap in heaps {
    add_circle(pen, heap.center.x, heap.center.y, heap.radius - 3.0)
  }

  pen.fill()
  pen.restore()
}

// Leaves are ragged, so a dotted line shows just where they stop counting.
pub fn paint_edge(pen: Pen, edge: [Point]) {
  pen.fill_style = "rgb(255 240 205 / 0.75)"
  pen.begin_path()
  for spot in edge { add_circle(pen, spot.x, spot.y, 0.65) }
  pen.fill()
}

fn strew_leaves(pen: Pen, drifts: [Patch], low: Point, high: Point, outline: Path2D) {
  size = high.minus(low)
  tries = (size.x * size.y / 140.0).to_int_clamped(0, 9999)
  var rng = random.new(3)
  for attempt in 0..tries {
    middle = low.plus(Point { x: rng.float() * size.x, y: rng.float() * size.y })
    half = Point.polar(15.0 + rng.float() * 9.0, rng.float() * tau)
    reach = [
      half.times(0.85),
      half.times(-0.85),
      half.turned(pi / 2.0).times(0.3),
      half.turned(pi / 2.0).times(-0.3),
    ]
    if not reach.all(offset => drifts.any(it => it.has(middle.plus(offset)))) { continue }
    drop_leaf(pen, outline, middle, half, leaf_color(edit rng, F64(attempt) / F64(tries)))
  }
}

pub fn oak_leaf_tile() -> HTMLCanvasElement { leaf_tile(leaf_outline(is_oak: true)) }

fn leaf_tile(outline: Path2D) -> HTMLCanvasElement {
  pen = blank_tile(soil)
  count = 480
  var rng = random.new(5)
  for leaf in 0..count {
    middle = Point { x: rng.float(), y: rng.float() }.times(tile_size)
    half = Point.polar(15.0 + rng.float() * 9.0, rng.float() * tau)
    color = leaf_color(edit rng, F64(leaf) / F64(count))
    for at in wrapped(middle, 30.0) { drop_leaf(pen, outline, at, half, color) }
  }

  pen.canvas
}

// The leaves that fell first lie deeper, in the dark. `lateness` runs from 0 to 1.
fn leaf_color(edit rng: random.Rng, lateness: F64) -> Color {
  depth = 0.45 + 0.5 * lateness + 0.12 * rng.float()
  colors[rng.below(colors.size)].times(depth)
}

// `half` runs from the leaf's middle to its tip.
fn drop_leaf(pen: Pen, outline: Path2D, middle: Point, half: Point, color: Color) {
  pen.save()
  pen.transform(half.x, half.y, -half.y, half.x, middle.x, middle.y)
  paint_leaf(pen, outline, color)
  pen.restore()
}

// A leaf that runs from -1 to 1. An oak's has lobes, and a beech's is a pointed oval.
fn leaf_outline(is_oak: Bool) -> Path2D {
  outline = Path2D()
  for i in -60..=60 {
    along = F64(i.abs()) / 60.0
    oval = (along * pi).sin().abs()
    width = if is_oak {
      oval.sqrt() * (0.2 + 0.3 * along) * (0.62 + 0.5 * (along * 4.5 * pi).sin().abs())
    } else {
      oval.pow(0.85) * (0.6 - 0.2 * along)
    }

    outline.line_to(along * 2.0 - 1.0 + width * 0.3, width.copysign(F64(i)))
  }

  outline
}

fn paint_leaf(pen: Pen, outline: Path2D, color: Color) {
  // Its shadow is a larger copy, which is much quicker to paint than a stroke or a blur.
  pen.save()
  pen.scale(1.06, 1.2)
  pen.fill_style = "rgb(20 10 4 / 0.33)"
  pen.fill(outline, :nonzero)
  pen.restore()

  // One half is paler, as if the leaf were folded along its midrib.
  fold = pen.create_linear_gradient(0, -0.5, 0, 0.5)
  for (at, brightness) in [(0.0, 1.05), (0.5, 0.8), (0.51, 1.12), (1.0, 0.95)] {
    fold.add_color_stop(at, color.times(brightness).css())
  }

  pen.fill_style = fold
  pen.fill(outline, :nonzero)
  pen.stroke_style = color.times(1.4).css(alpha: 0.6)
  pen.line_width = 0.016
  pen.begin_path()
  pen.move_to(-1.2, 0)
  pen.line_to(0.9, 0)
  for root in [-0.5, -0.08, 0.34] {
    pen.move_to(root + 0.3, 0.27)
    pen.line_to(root, 0)
    pen.line_to(root + 0.3, -0.27)
  }

  pen.stroke()
}
