// The outlines of the ground, which the bay and the closing chart both draw.
import browser
import math { tau }
import ../rules/bay { Shoal }
import ../rules/geometry { Vector, at }
import ./camera { Camera }
import ./paint { Pen }

pub const horizon = 212.0

const points_per_foot = 60

const feet: List<List<Vector>> = bay.shoals.map(
  shoal => List.filled_by(points_per_foot, i => shoal.foot(tau * F64(i) / F64(points_per_foot)))
)

// Starts a path round all the ground that's above a level.
pub fn trace_ground(pen: Pen, camera: Camera, level: F64) {
  trace_shoals(pen, level, _ => true)
  (left, right) = (camera.corner.x - 30.0, camera.corner.x + camera.span.x + 30.0)

  // This goes clockwise, as the shoals do, so that no hole is left where they overlap.
  pen.move_to(left, horizon)
  pen.line_to(right, horizon)
  var x = (right / 15.0).floor() * 15.0
  while x > left {
    pen.line_to(x, bay.beach_y(x, level))
    x -= 15.0
  }

  pen.close_path()
}

pub fn trace_shoals(pen: Pen, level: F64, is_wanted: fn(Shoal) -> Bool) {
  pen.begin_path()
  for i, shoal in bay.shoals {
    share = shoal.share_above(level)
    if share <= 0.0 or not is_wanted(shoal) { continue }

    paint.follow(pen, feet[i].map(point => shoal.center + point * share))
    pen.close_path()
  }
}
