// A position or a direction, seen from the spot. Lengths are in metres.
pub data Vector { east: F64, north: F64, up: F64 }

pub fn Vector.plus(self, other: Vector) -> Vector {
  Vector { east: @east + other.east, north: @north + other.north, up: @up + other.up }
}

pub fn Vector.times(self, factor: F64) -> Vector {
  Vector { east: @east * factor, north: @north * factor, up: @up * factor }
}

pub fn Vector.dot(self, other: Vector) -> F64 {
  @east * other.east + @north * other.north + @up * other.up
}

pub fn Vector.length(self) -> F64 { @dot(self).sqrt() }

// In degrees clockwise from north.
pub fn Vector.bearing(self) -> F64 { @east.atan2(@north).to_degrees() }

// The bearing is in degrees clockwise from north, and the altitude in degrees above the horizon.
pub fn direction(bearing: F64, altitude: F64) -> Vector {
  level = altitude.to_radians().cos()
  Vector {
    east: level * bearing.to_radians().sin(),
    north: level * bearing.to_radians().cos(),
    up: altitude.to_radians().sin(),
  }
}
