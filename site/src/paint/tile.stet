// A square of ground that's painted once, and repeats as far as a star could crawl.
import browser
import ../camera { Camera }
import ../ground { Patch }
import ../space { Point }
import ./pen { Pen, add_circle, aim_at_ground, blank_sheet }

pub const tile_size = 260.0
const pixels_a_millimeter = 5.0

// The pen's coordinates are millimeters from a corner.
pub fn blank_tile(color: Str) -> Pen {
  pen = blank_sheet(tile_size * pixels_a_millimeter, tile_size * pixels_a_millimeter)
  pen.scale(pixels_a_millimeter, pixels_a_millimeter)
  pen.fill_style = color
  pen.fill_rect(0, 0, tile_size, tile_size)
  pen
}

// Something within `reach` of an edge of the tile is painted again past the opposite edge.
pub fn wrapped(spot: Point, reach: F64) -> List<Point> {
  var copies = List<Point>()
  for x in [spot.x - tile_size, spot.x, spot.x + tile_size] {
    for y in [spot.y - tile_size, spot.y, spot.y + tile_size] {
      if -reach < x < tile_size + reach and -reach < y < tile_size + reach {
        copies.push(Point { x, y })
      }
    }
  }

  copies
}

// Covers all the ground in view, or all that's outside the patch `around`.
pub fn lay_tiles(pen: Pen, camera: Camera, tile: HTMLCanvasElement, around: Patch? = none) {
  pen.reset_transform()
  pen.begin_path()
  pen.rect(0, 0, camera.width, camera.height)

  // The path stays where it was traced, while the pattern follows the pen to the ground.
  aim_at_ground(pen, camera)
  if around is some(hole) { add_circle(pen, hole.center.x, hole.center.y, hole.radius) }
  fill_with(pen, tile)
}

pub fn lay_patch(pen: Pen, camera: Camera, tile: HTMLCanvasElement, patch: Patch) {
  aim_at_ground(pen, camera)
  pen.begin_path()
  add_circle(pen, patch.center.x, patch.center.y, patch.radius)
  fill_with(pen, tile)
}

// The pen has to be aimed at the ground.
fn fill_with(pen: Pen, tile: HTMLCanvasElement) {
  pattern = pen.create_pattern(tile, "repeat") else return
  pen.scale(1.0 / pixels_a_millimeter, 1.0 / pixels_a_millimeter)
  pen.fill_style = pattern
  pen.fill(:evenodd)
}
