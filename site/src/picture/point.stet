// A position or a direction in space. y points up, and z toward the viewer.
pub data Point { x: F64 = 0.0, y: F64 = 0.0, z: F64 = 0.0 }
pub Point is vector

pub fn Point.dot(self, other: Point) -> F64 { @x * other.x + @y * other.y + @z * other.z }

pub fn Point.cross(self, other: Point) -> Point {
  Point {
    x: @y * other.z - @z * other.y,
    y: @z * other.x - @x * other.z,
    z: @x * other.y - @y * other.x,
  }
}

pub fn Point.length(self) -> F64 { @dot(self).sqrt() }

// The same direction at another length. A zero has no direction, and stays zero.
pub fn Point.with_length(self, length: F64) -> Point {
  present = @length()
  if present == 0.0 { self } else { self * (length / present) }
}

pub fn Point.toward(self, other: Point, share: F64) -> Point { self + (other - self) * share }
