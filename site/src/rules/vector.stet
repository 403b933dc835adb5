// A position or a velocity in the picture, with y pointing down.
pub data Vector { x: F64 = 0.0, y: F64 = 0.0 }
pub Vector is vector

pub fn xy(x: F64, y: F64) -> Vector { Vector { x, y } }

// The vector of length 1 that points `angle` radians clockwise from the right.
pub fn heading(angle: F64) -> Vector { xy(angle.cos(), angle.sin()) }

pub fn Vector.dot(self, other: Vector) -> F64 { @x * other.x + @y * other.y }
pub fn Vector.length(self) -> F64 { @dot(self).sqrt() }
pub fn Vector.distance_to(self, other: Vector) -> F64 { (other - self).length() }

// The point that lies `part` of the way to `other`.
pub fn Vector.toward(self, other: Vector, part: F64) -> Vector { self + (other - self) * part }

// A vector of zero has no direction, and stays zero.
pub fn Vector.with_length(self, wanted: F64) -> Vector {
  length = @length()
  if length == 0.0 { self } else { self * (wanted / length) }
}

pub fn Vector.limited_to(self, longest: F64) -> Vector {
  if @length() > longest { @with_length(longest) } else { self }
}

expect xy(10.0, -2.0).distance_to(xy(5.0, 10.0)) == 13.0
expect xy(3.0, 4.0).with_length(10.0) == xy(6.0, 8.0)
expect xy(0.0, 0.0).with_length(10.0) == xy(0.0, 0.0)
expect xy(3.0, 4.0).limited_to(10.0) == xy(3.0, 4.0)
expect xy(6.0, 8.0).limited_to(5.0) == xy(3.0, 4.0)
