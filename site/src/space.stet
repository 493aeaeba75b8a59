// Points in the glade, in millimeters. x is east, y is north and z is up.

pub data Point { x: F64 = 0.0, y: F64 = 0.0, z: F64 = 0.0 }

// The level point at this distance and angle, counterclockwise from the east.
pub fn Point.polar(distance: F64, angle: F64) -> Point {
  Point { x: distance * angle.cos(), y: distance * angle.sin() }
}

pub fn Point.plus(self, other: Point) -> Point {
  Point { x: @x + other.x, y: @y + other.y, z: @z + other.z }
}

pub fn Point.minus(self, other: Point) -> Point {
  Point { x: @x - other.x, y: @y - other.y, z: @z - other.z }
}

pub fn Point.times(self, factor: F64) -> Point {
  Point { x: @x * factor, y: @y * factor, z: @z * factor }
}

pub fn Point.dot(self, other: Point) -> F64 { @x * other.x + @y * other.y + @z * other.z }

pub fn Point.cross(self, other: Point) -> Point {
  Point {
    x: @y * other.z - @z * other.y,
    y: @z * other.x - @x * other.z,
    z: @x * other.y - @y * other.x,
  }
}

pub fn Point.length(self) -> F64 { @dot(self).sqrt() }

// The distance along the ground, leaving out any difference in height.
pub fn Point.distance_to(self, other: Point) -> F64 { (@x - other.x).hypot(@y - other.y) }

pub fn Point.toward(self, other: Point, share: F64) -> Point {
  @plus(other.minus(self).times(share))
}

// Turned counterclockwise about the vertical.
pub fn Point.turned(self, angle: F64) -> Point {
  (sin, cos) = (angle.sin(), angle.cos())
  Point { x: @x * cos - @y * sin, y: @x * sin + @y * cos, z: @z }
}

pub fn mix(from: F64, to: F64, share: F64) -> F64 { from + (to - from) * share }
