// The ground of a glade that was made. It can change at every move of a drag and be meters wide, so
// it's laid from tiles in each frame, and isn't painted leaf by leaf.
import browser
import ../camera { Camera }
import ../ground { Ground }
import ../space { Point }
import ./leaves { paint_edge }
import ./pen { Pen, add_circle, aim_at_ground }
import ./tile { lay_patch, lay_tiles }

// The pen has already laid moss everywhere. `edge` is the ground's own.
pub fn paint_patches(
  pen: Pen,
  camera: Camera,
  ground: Ground,
  edge: [Point],
  moss: HTMLCanvasElement,
  leaves: HTMLCanvasElement,
) {
  if ground.cover == :leaves { lay_tiles(pen, camera, leaves) }
  for patch in ground.patches {
    lay_patch(pen, camera, if patch.cover == :moss { moss } else { leaves }, patch)
  }

  // A shadow softens the leaves that the edge cuts through.
  aim_at_ground(pen, camera)
  pen.fill_style = "rgb(24 16 8 / 0.28)"
  for width in [6.5, 4.0] {
    pen.begin_path()
    for spot in edge { add_circle(pen, spot.x, spot.y, width) }
    pen.fill()
  }

  paint_edge(pen, edge)
}
