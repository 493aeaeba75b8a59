// What the small map and the editor's large one both draw.
import ./playback
import ./space { Point }

// A map has to have room for these.
pub fn corners_of_patches() -> List<Point> {
  playback.ground.patches.flat_map(patch => {
    reach = Point { x: patch.radius, y: patch.radius }
    corners: List<Point> = [patch.center.minus(reach), patch.center.plus(reach)]
    corners
  })
}

// The patches and the star's track, for a map whose y runs north.
pub view GroundOnMap(trail: List<Point>) {
  for at, patch in playback.ground.patches key at {
    <circle
      class="patch on-{patch.cover.name}"
      cx={patch.center.x}
      cy={patch.center.y}
      r={patch.radius}
    />
  }
  <polyline
    class="track"
    points={trail.map(point => "{point.x.round()},{point.y.round()}").join(" ")}
  />
}
