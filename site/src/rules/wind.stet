import ./geometry { Bearing, Vector, bearing, toward }

// As sailors have it, a wind is named for where it comes from.
pub data Wind { from: Bearing, knots: F64 }

pub fn Wind.downwind(self) -> Bearing { bearing(@from + 180.0) }

// The way that the air moves, in knots.
pub fn Wind.flow(self) -> Vector { toward(@from) * -@knots }
