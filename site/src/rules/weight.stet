// What the baskets in a boat's hold do to its sailing.

// A boat that's still being loaded may have none yet.
pub type Baskets = Int where 0 <= it <= 6

// Every boat has this many on a single evening.
pub const usual: Baskets = 4

// A boat's speed under sail, as a share of what it would be with the usual load.
pub fn pace(baskets: Baskets) -> F64 { 1.0 - 0.04 * F64(baskets - usual) }

// A boat touches the bottom in less water than this, in meters.
pub fn draft(baskets: Baskets) -> F64 { 0.7 + 0.05 * F64(baskets - usual) }

expect pace(usual) == 1.0 and draft(usual) == 0.7

test "each basket takes 4% of the speed, and needs 5 cm of water" {
  (baskets, share, meters) = each((2, 1.08, 0.6), (3, 1.04, 0.65), (5, 0.96, 0.75), (6, 0.92, 0.8))
  expect pace(baskets).is_near(share, 1e-12) and draft(baskets).is_near(meters, 1e-12)
}
