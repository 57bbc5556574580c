// Places and directions on the bay. x runs to the right of the picture, and y runs down it.

pub data Vector { x: F64 = 0.0, y: F64 = 0.0 }
pub Vector is vector

// Degrees clockwise from the top of the picture, where the town is.
pub type Bearing = F64 where 0.0 <= it < 360.0

pub fn at(x: F64, y: F64) -> Vector { Vector { x, y } }

pub fn Vector.length(self) -> F64 { (@x * @x + @y * @y).sqrt() }
pub fn Vector.distance_to(self, other: Vector) -> F64 { (other - self).length() }
pub fn Vector.bearing(self) -> Bearing { bearing(@x.atan2(-@y).to_degrees()) }
pub fn Vector.bearing_to(self, other: Vector) -> Bearing { (other - self).bearing() }

pub fn bearing(degrees: F64) -> Bearing {
  // A tiny negative angle rounds up to 360, which is the same direction as 0.
  Bearing.of(degrees.floor_mod(360.0)) else 0.0
}

// One unit in the given direction.
pub fn toward(degrees: F64) -> Vector {
  radians = degrees.to_radians()
  at(radians.sin(), -radians.cos())
}

// The shorter turn from one bearing to another, in degrees. Clockwise is positive.
pub fn turn(from: Bearing, to: Bearing) -> F64 {
  claim -180.0 <= result <= 180.0
  claim if from == to { result == 0.0 }
  claim result == to - from or result == to - from - 360.0 or result == to - from + 360.0

  change = to - from
  if change > 180.0 { change - 360.0 } else if change < -180.0 { change + 360.0 } else { change }
}

pub fn blend(from: F64, to: F64, share: F64) -> F64 { from + (to - from) * share }

// Rises smoothly from 0 to 1 as the value goes from `low` to `high`.
pub fn ramp(value: F64, low: F64, high: F64) -> F64 {
  share = ((value - low) / (high - low)).clamp(0.0, 1.0)
  share * share * (3.0 - 2.0 * share)
}
