// Finds the ray that's under the pointer.
import ./camera { Camera }
import ./design { Bearing }
import ./scene { Scene }

// A press counts if it's within this many millimeters of a ray's middle line.
const reach = 7.0

pub fn ray_at(scene: Scene, camera: Camera, x: F64, y: F64) -> Bearing? {
  var nearest: Bearing? = none, shortest = reach * camera.scale
  for ray, bearing in Bearing.all {
    for point in scene.lines[ray] {
      (at_x, at_y) = camera.project(scene.pose.place(point))
      distance = (at_x - x).hypot(at_y - y)
      if distance < shortest { (nearest, shortest) = (bearing, distance) }
    }
  }

  nearest
}
