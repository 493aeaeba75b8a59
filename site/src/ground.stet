// What covers a glade's floor. Spores score on moss, and are lost in fallen leaves.
import math { tau }
import ./space { Point }

pub table Cover | label: Str {
  moss          | "Moss"
  leaves        | "Leaves"
}

pub data Patch { cover: Cover, center: Point, radius: F64 }

// `cover` lies everywhere, and each patch is laid over it and over the patches before.
pub data Ground { cover: Cover = :moss, patches: List<Patch> = [] }

// A point that's just on a patch's edge is outside it.
pub fn Patch.has(self, point: Point) -> Bool { @center.distance_to(point) < @radius }

spec fn is_inside(patch: Patch, point: Point) -> Bool {
  patch.center.distance_to(point) < patch.radius
}

// Wherever the ground or a patch puts leaves on the point, some newer patch puts moss on it.
pub spec fn is_on_moss(ground: Ground, point: Point) -> Bool {
  (ground.cover == :moss or has_moss_from(ground, 0, point)) and every at, patch in ground.patches {
    patch.cover == :moss or not is_inside(patch, point) or has_moss_from(ground, at + 1, point)
  }
}

spec fn has_moss_from(ground: Ground, first: Int, point: Point) -> Bool {
  any at, patch in ground.patches {
    at >= first and patch.cover == :moss and is_inside(patch, point)
  }
}

pub fn is_in_leaves(ground: Ground, point: Point) -> Bool {
  claim result == not is_on_moss(ground, point)

  newest = ground.patches.find_last_where(patch => patch.has(point))
  if newest is some(at) { ground.patches[at].cover == :leaves } else { ground.cover == :leaves }
}

// Points about 5 mm apart, all along the line where leaves meet moss.
pub fn Ground.edge(self) -> List<Point> {
  @patches.flat_map(patch => {
    count = (tau * patch.radius / 5.0).to_int_clamped(1, 999)
    List.filled_by(count, i => tau * F64(i) / F64(count)).filter_map(angle => {
      inner = patch.center.plus(Point.polar(patch.radius - 0.01, angle))
      outer = patch.center.plus(Point.polar(patch.radius + 0.01, angle))
      if is_in_leaves(self, inner) == is_in_leaves(self, outer) { none } else { outer }
    })
  })
}
