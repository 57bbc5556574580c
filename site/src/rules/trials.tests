// Helps a test to sail one boat by itself, in a steady wind from the town.
import ./boat { Boat, Helm }
import ./geometry { Bearing, turn }
import ./sail
import ./wind { Wind }

// Across these winds, a boat with the usual load settles at 2.27 knots and at 6.24.
pub const light_air = Wind { from: 0.0, knots: 2.0 }
pub const breeze = Wind { from: 0.0, knots: 9.0 }

// This tide covers even the islands, which leaves room to try anything.
pub const flood = 50.0

// The helm for a course, with the sail at its best in any wind from the town.
pub fn trimmed(course: Bearing, rows: Bool = false) -> Helm {
  Helm { course, sheet: sail.best_sheet(turn(course, 0.0).abs()), rows }
}

// The boat after one helm has been held for this many ticks.
pub fn held(dhow: Boat, helm: Helm, ticks: Int, wind: Wind, tide: F64 = flood) -> Boat {
  var later = dhow
  for _ in 0..ticks { later = later.after_tick(helm, wind, tide) }
  later
}
