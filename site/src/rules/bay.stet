// The shape of the bay, and how much of it the tide covers. Heights and tides are in meters above
// the floor of the deep channels.
import ./geometry { Vector, at, blend, ramp }

pub const width = 1500.0
pub const height = 1000.0

// A boat has landed once it's this near to the end of the market's jetty.
pub const landing = at(750.0, 322.0)
pub const landing_radius = 52.0

pub const low_water = 0.9

pub type Ground = sand | coral | island

// A shoal is a cone with an uneven, oval foot. So at any tide, its edge is a smaller copy of that
// foot, and the picture can show exactly where a boat will touch.
pub data Shoal {
  name: Text = "",
  ground: Ground,
  center: Vector,
  radii: Vector,
  tilt: F64,
  crest: F64,
}

fn shoal(
  ground: Ground,
  center: Vector,
  radii: Vector,
  tilt: F64,
  crest: F64,
  name: Str = "",
) -> Shoal {
  Shoal { name, ground, center, radii, tilt: tilt.to_radians(), crest }
}

pub const shoals: List<Shoal> = [
  shoal(:island, at(255.0, 575.0), at(112.0, 72.0), 25.0, 8.0, name: "Changuu"),
  shoal(:island, at(1235.0, 590.0), at(108.0, 70.0), -30.0, 8.0, name: "Bawe"),
  shoal(:island, at(760.0, 835.0), at(115.0, 58.0), -5.0, 7.0, name: "Nakupenda"),
  shoal(:sand, at(365.0, 660.0), at(125.0, 58.0), 40.0, 2.5),
  shoal(:coral, at(478.0, 752.0), at(100.0, 56.0), 30.0, 4.2, name: "Fungu Reef"),
  shoal(:sand, at(1015.0, 775.0), at(112.0, 56.0), -30.0, 2.4),
  shoal(:coral, at(1128.0, 700.0), at(84.0, 52.0), -40.0, 5.0, name: "Murogo Reef"),
  shoal(:coral, at(520.0, 520.0), at(100.0, 50.0), 40.0, 4.4, name: "Pange Reef"),
  shoal(:sand, at(965.0, 510.0), at(100.0, 52.0), -35.0, 2.9, name: "Nyange Bank"),
  shoal(:coral, at(765.0, 622.0), at(84.0, 46.0), 8.0, 2.9, name: "Kisiki"),
  shoal(:sand, at(640.0, 600.0), at(92.0, 44.0), 18.0, 2.0),
  shoal(:coral, at(60.0, 715.0), at(70.0, 40.0), -15.0, 3.4),
  shoal(:coral, at(1445.0, 725.0), at(66.0, 40.0), 20.0, 3.3),
  shoal(:coral, at(505.0, 960.0), at(72.0, 36.0), -10.0, 3.1),
  shoal(:coral, at(1010.0, 965.0), at(66.0, 34.0), 12.0, 3.2),
]

// How far the foot bulges from a true oval, at an angle in radians.
fn Shoal.bulge(self, angle: F64) -> F64 {
  1.0
    + 0.11 * (3.0 * angle + @center.x).sin()
    + 0.06 * (5.0 * angle + @center.y).sin()
    + 0.025 * (9.0 * angle + @crest).sin()
}

const widest_bulge = 1.2

// A point on the shoal's foot, measured from its center.
pub fn Shoal.foot(self, angle: F64) -> Vector {
  rotated(at(@radii.x * angle.cos(), @radii.y * angle.sin()), @tilt) * @bulge(angle)
}

// The size of the part that's above a level, as a share of the foot's.
pub fn Shoal.share_above(self, level: F64) -> F64 { max(0.0, 1.0 - level / @crest) }

fn Shoal.height_at(self, place: Vector) -> F64 {
  reach = max(@radii.x, @radii.y) * widest_bulge
  if (place.x - @center.x).abs() > reach or (place.y - @center.y).abs() > reach { return 0.0 }

  offset = rotated(place - @center, -@tilt)
  round = at(offset.x / @radii.x, offset.y / @radii.y)
  @crest * (1.0 - round.length() / @bulge(round.y.atan2(round.x)))
}

fn rotated(vector: Vector, radians: F64) -> Vector {
  (sine, cosine) = (radians.sin(), radians.cos())
  at(vector.x * cosine - vector.y * sine, vector.x * sine + vector.y * cosine)
}

const sea_wall_height = 4.0
const beach_per_meter = 14.0

// Where the land ends. The waterfront is straight by the market, and curves out at either side.
pub fn shore_y(x: F64) -> F64 {
  arm = ramp((x - landing.x).abs(), 260.0, 860.0)
  256.0 + arm * (135.0 + 9.0 * (x / 47.0).sin())
}

// Where the beach has fallen to a level.
pub fn beach_y(x: F64, level: F64) -> F64 {
  shore_y(x) + (sea_wall_height - level) * beach_per_meter
}

pub fn bed_height(place: Vector) -> F64 {
  var highest = max(0.0, sea_wall_height - (place.y - shore_y(place.x)) / beach_per_meter)
  for each_shoal in shoals { highest = max(highest, each_shoal.height_at(place)) }
  highest
}

// The ebb has already begun when the boats set off.
pub fn tide(high_water: F64, minute: F64) -> F64 {
  blend(high_water, low_water, ramp(minute, -22.0, 115.0))
}

const margin = 16.0

// No boat may leave the picture, and one that tries is stopped.
pub fn is_inside(place: Vector) -> Bool {
  margin <= place.x <= width - margin and margin <= place.y <= height - margin
}
