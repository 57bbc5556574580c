// How hard a lateen sail pulls. "Off the wind" is the angle from the bow to where the wind comes
// from, so it's 0 pointing straight upwind and 180 running straight away from it.
import ./geometry { blend, ramp }

// Nearer to the wind than this, the sail only flaps.
pub const no_go = 35.0

// The share of its pull that a sail keeps when the wind presses it against the mast.
pub const backed_pull = 0.45

// How far the sail is let out: 0 is hauled tight, and 1 is eased all the way.
pub type Sheet = F64 where 0.0 <= it <= 1.0

pub fn sheet(share: F64) -> Sheet { Sheet.of(share.clamp(0.0, 1.0)) else 0.0 }

// The side of the mast on which the yard and its sail hang.
pub type Side = port | starboard

pub fn Side.other(self) -> Side {
  if self == :port { :starboard } else { :port }
}

pub fn Side.sign(self) -> F64 {
  if self == :port { -1.0 } else { 1.0 }
}

// The share of its best speed that a dhow makes, at each angle off the wind.
const polar = [
  (no_go, 0.0),
  (42.0, 0.56),
  (50.0, 0.78),
  (68.0, 0.9),
  (90.0, 0.96),
  (120.0, 1.0),
  (150.0, 0.92),
  (180.0, 0.8),
]

// The speed that a well-sailed boat settles at, with the usual load.
pub fn usual_top_knots(off_wind: F64, wind_knots: F64) -> F64 {
  polar_share(off_wind) * 13.0 * wind_knots / (wind_knots + 9.0)
}

fn polar_share(off_wind: F64) -> F64 {
  if off_wind <= no_go { return 0.0 }

  above = polar.find_where(point => point.0 >= off_wind) else (polar.size - 1)
  (low, high) = (polar[above - 1], polar[above])
  blend(low.1, high.1, (off_wind - low.0) / (high.0 - low.0))
}

pub fn best_sheet(off_wind: F64) -> Sheet { sheet((off_wind - 45.0) / 130.0) }

// A sheet that's this near to its best loses nothing.
pub const sheet_tolerance = 0.09

pub fn trim_pull(held: Sheet, off_wind: F64) -> F64 {
  blend(1.0, 0.3, ramp((held - best_sheet(off_wind)).abs(), sheet_tolerance, 0.6))
}

// `wind_angle` is positive when the wind is over the starboard side. The sail belongs on the other
// one, though with the wind almost astern either will do.
pub fn side_pull(side: Side, wind_angle: F64) -> F64 {
  if wind_angle * side.sign() <= 0.0 { return 1.0 }

  blend(backed_pull, 1.0, ramp(wind_angle.abs(), 135.0, 165.0))
}
