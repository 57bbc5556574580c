// The true wind, which no skipper gets to see. The day's sea breeze fades, and behind a belt of
// light air a land breeze spreads out from the shore.
import math { tau }
import random { Rng }
import ./bay
import ./geometry { Vector, bearing, blend, ramp }
import ./wind { Wind }

pub type Weather {
  sea_from: F64,
  sea_knots: F64,
  // The wind swings through this many degrees as the land breeze takes over.
  swing: F64,
  land_knots: F64,
  // This is when the land breeze begins to reach the jetty.
  turning_minute: F64,
  // It's this many minutes later at the right edge of the bay, and as much earlier at the left.
  lag_to_right: F64,
  phase: F64,
}

pub fn Weather.new(edit rng: Rng) -> Weather {
  sea_from = 180.0 + either_way(edit rng, 15.0, 55.0)

  // The wind may go either way round to get to the land.
  land_from = either_way(edit rng, 5.0, 40.0) + (if rng.chance(0.5) { 360.0 } else { 0.0 })
  Weather {
    sea_from,
    sea_knots: blend(9.5, 12.0, rng.float()),
    swing: land_from - sea_from,
    land_knots: blend(8.0, 10.0, rng.float()),
    turning_minute: blend(4.0, 16.0, rng.float()),
    lag_to_right: either_way(edit rng, 10.0, 24.0),
    phase: tau * rng.float(),
  }
}

fn either_way(edit rng: Rng, least: F64, most: F64) -> F64 {
  size = blend(least, most, rng.float())
  if rng.chance(0.5) { size } else { -size }
}

pub fn Weather.wind_at(self, place: Vector, minute: F64) -> Wind {
  land = @land_share(place, minute)
  fading = blend(1.0, 0.6, ramp(minute, 0.0, 70.0))
  lull = 1.0 - 1.7 * land * (1.0 - land)

  // Broad, slow shifts and puffs drift along the shore.
  shift = 11.0 * (place.x / 330.0 + minute / 13.0 + @phase).sin()
  puff = 1.0 + 0.22 * (place.x / 260.0 - place.y / 700.0 - minute / 29.0 + 2.0 * @phase).sin()
  Wind {
    from: bearing(@sea_from + @swing * land + shift),
    knots: blend(@sea_knots * fading, @land_knots, land) * lull * puff,
  }
}

const front_units_per_minute = 11.5
const minutes_to_turn = 36.0

// How far the land breeze has taken over at a place, from 0 to 1.
fn Weather.land_share(self, place: Vector, minute: F64) -> F64 {
  offset = place - bay.landing
  arrival = @turning_minute
    + offset.y / front_units_per_minute
    + @lag_to_right * offset.x / (bay.width / 2.0)
  ramp(minute, arrival, arrival + minutes_to_turn)
}
