// A dhow, modeled in three dimensions. Like the town, it stands up from a sea that's seen from
// above, so a point's height moves it straight up the picture.
import browser
import math { pi }
import page { Rect }
import ../rules/boat { Boat }
import ../rules/crew { Crew, player }
import ../rules/geometry { Vector, at, blend, toward }
import ../rules/logbook { Fix }
import ../rules/sail
import ../rules/wind { Wind }
import ./light { Color, Light, color }
import ./paint { Pen }

// The starboard half of the hull, from the bow aft, as distances forward and to the side.
const half_hull = [(26.0, 0.0), (15.0, 4.6), (4.0, 7.2), (-8.0, 7.4), (-19.0, 4.8)]
const hull: List<(F64, F64)> = half_hull + half_hull.reversed().map(point => (point.0, -point.1))

fn on_deck(dhow: Boat, forward: F64, starboard: F64, height: F64) -> Vector {
  dhow.place
    + toward(dhow.heading) * forward
    + toward(dhow.heading + 90.0) * starboard
    - at(0.0, height)
}

// A box that holds a boat on any heading, with its pennant and the player's wedge.
pub fn bounds(place: Vector) -> Rect {
  Rect { x: place.x - 66.0, y: place.y - 112.0, width: 132.0, height: 178.0 }
}

pub fn draw(pen: Pen, light: Light, dhow: Boat, wind: Wind, sailors: Crew, has_oars_out: Bool) {
  draw_hull(pen, light, dhow, sailors.color)
  if has_oars_out { draw_oars(pen, light, dhow) }
  paint.glow(pen, on_deck(dhow, -17.0, 0.0, 7.0), 30.0, 0xffc060, 0.6 * light.dusk)
  paint.line(
    pen,
    [on_deck(dhow, 3.0, 0.0, 4.0), on_deck(dhow, 7.0, 0.0, 32.0)],
    light.falling_on(0x4a2f1c),
    2.0,
  )
  draw_sail(pen, light, dhow, wind, sailors)
}

fn draw_hull(pen: Pen, light: Light, dhow: Boat, colors: Str) {
  draw_strake(pen, dhow, -2.0, 1.06, "rgb(6 16 44 / 0.3)")
  draw_strake(pen, dhow, 0.0, 0.92, light.falling_on(0x3f2818))
  draw_strake(pen, dhow, 2.0, 0.98, light.falling_on(0x6b4226))
  draw_strake(pen, dhow, 4.5, 1.0, colors)
  draw_strake(pen, dhow, 4.5, 0.8, light.falling_on(0xa8733f))
  for forward in [-12.0, -3.0] {
    paint.disc(pen, on_deck(dhow, forward, 0.0, 7.0), 2.5, light.falling_on(0xffffff))
    paint.disc(pen, on_deck(dhow, forward, 0.0, 10.5), 1.7, light.falling_on(0x4a2c1c))
  }
}

fn draw_strake(pen: Pen, dhow: Boat, height: F64, size: F64, style: Str) {
  paint.polygon(
    pen,
    hull.map(point => on_deck(dhow, point.0 * size, point.1 * size, height)),
    style,
  )
}

// Each of the four oars, from the gunwale to the tip of its blade. They reach past the boat's name,
// which would otherwise hide the two that the sail doesn't.
fn oar_lines(dhow: Boat, seconds: F64) -> List<(Vector, Vector)> {
  sweep = 10.0 * (seconds * 6.0).sin()
  [(-13.0, -1.0), (-13.0, 1.0), (-2.0, -1.0), (-2.0, 1.0)].map(
    ((forward, side)) => (
      on_deck(dhow, forward, 6.0 * side, 5.0),
      on_deck(dhow, forward - 3.0 + sweep, 44.0 * side, 0.0),
    )
  )
}

// The blades are wet and bright, so that they still show after dark.
const blade_color = "#f4dcae"

fn draw_oars(pen: Pen, light: Light, dhow: Boat) {
  for (gunwale, tip) in oar_lines(dhow, light.seconds) {
    paint.disc(pen, tip, 4.5, "rgb(232 246 255 / 0.3)")
    paint.line(pen, [gunwale, tip], light.falling_on(0xe0b070), 1.8)
    paint.line(pen, [tip + (gunwale - tip) * 0.22, tip], blade_color, 4.0)
  }
}

// The sail's angle from dead aft, in degrees to starboard, and how far its yard is from upright.
fn sail_set(dhow: Boat, wind: Wind, seconds: F64) -> (F64, F64) {
  eased = blend(12.0, 80.0, dhow.sheet)

  // To change sides, the yard is stood on end and carried round in front of the mast.
  if dhow.rig is :swinging(done) {
    share = F64(done) / F64(boat.swing_ticks)
    return (dhow.side.sign() * blend(eased, 360.0 - eased, share), 1.0 - 0.75 * (pi * share).sin())
  }

  off_wind = dhow.off_wind(wind)
  is_flapping = off_wind <= sail.no_go or dhow.sheet > sail.best_sheet(off_wind) + 0.25
  flap = if is_flapping { 8.0 * (seconds * 24.0).sin() } else { 0.0 }
  (dhow.side.sign() * min(eased, off_wind) + flap, 1.0)
}

// The sail empties as the yard goes round, and fills again on its other face.
fn belly(dhow: Boat) -> F64 {
  if dhow.rig is :swinging(done) { (pi * F64(done) / F64(boat.swing_ticks)).cos() } else { 1.0 }
}

// A sail's corners, the points that its edges curve toward, and how well it's filled, from 0 to 1.
data SailShape {
  tack: Vector,
  peak: Vector,
  clew: Vector,
  yard: Vector,
  leech: Vector,
  foot: Vector,
  fullness: F64,
}

fn sail_shape(dhow: Boat, wind: Wind, seconds: F64) -> SailShape {
  (angle, slant) = sail_set(dhow, wind, seconds)
  aft = toward(dhow.heading + 180.0 - angle) * slant
  leeward = toward(dhow.heading + 180.0 - angle - 90.0 * dhow.side.sign()) * belly(dhow)
  fullness = if dhow.off_wind(wind) <= sail.no_go {
    0.2
  } else {
    sail.side_pull(dhow.side, dhow.wind_angle(wind)).powi(2)
  }

  tack = on_deck(dhow, 7.0, 0.0, 8.0) - aft * 21.0
  peak = on_deck(dhow, 7.0, 0.0, 54.0) + aft * 21.0 + leeward * (9.0 * fullness)
  clew = on_deck(dhow, -4.0, 0.0, 9.0) + aft * 18.0
  yard = (tack + peak) / 2.0 - aft * 5.0 - at(0.0, 4.0)
  leech = (peak + clew) / 2.0 + leeward * (13.0 + 9.0 * fullness)
  foot = (clew + tack) / 2.0 + leeward * (7.0 + 7.0 * fullness)
  SailShape { tack, peak, clew, yard, leech, foot, fullness }
}

fn draw_sail(pen: Pen, light: Light, dhow: Boat, wind: Wind, sailors: Crew) {
  SailShape { tack, peak, clew, yard, leech, foot, fullness } =
    sail_shape(dhow, wind, light.seconds)
  cloth = cloth_color(light, sailors).mixed(color(0x6e5a66), 0.45 * (1.0 - fullness))
  shading = pen.create_linear_gradient(yard.x, yard.y, clew.x, clew.y)
  shading.add_color_stop(0, cloth.css())
  shading.add_color_stop(1, cloth.mixed(color(0x9a6450), 0.35).css())
  pen.begin_path()
  pen.move_to(tack.x, tack.y)
  pen.quadratic_curve_to(yard.x, yard.y, peak.x, peak.y)
  paint.stroke(pen, light.falling_on(0x4a2f1c), 3.4)
  pen.quadratic_curve_to(leech.x, leech.y, clew.x, clew.y)
  pen.quadratic_curve_to(foot.x, foot.y, tack.x, tack.y)
  pen.fill_style = shading
  pen.fill()
  draw_pennant(pen, peak, wind, light.seconds, sailors.color)
}

// Sails catch the last light and then the moon, so they never get as dark as the hulls.
fn cloth_color(light: Light, sailors: Crew) -> Color {
  if sailors == player { return light.between(0xffd95e, 0xffc94d, 0xf0be58) }

  light.between(0xfff6e6, 0xffe0d0, 0xc9c8e6)
}

fn draw_pennant(pen: Pen, peak: Vector, wind: Wind, seconds: F64, colors: Str) {
  across = toward(wind.from + 90.0) * 3.2
  tip = peak + toward(wind.downwind() + 7.0 * (seconds * 9.0).sin()) * (9.0 + 1.2 * wind.knots)
  paint.polygon(pen, [peak + across, tip, peak - across], colors)
}

const wake_ticks = 780.0

// The wake spreads and fades along the last few minutes of the track.
pub fn draw_wake(pen: Pen, track: [Fix], tick: Int) {
  pen.line_cap = :butt
  for i in reverse 1..track.size {
    age = F64(tick - track[i].tick) / wake_ticks
    if age >= 1.0 { break }

    paint.line(
      pen,
      [track[i - 1].place, track[i].place],
      color(0xe8f6ff).css(alpha: 0.4 * (1.0 - age).powi(2)),
      5.0 + 17.0 * age,
    )
  }

  pen.line_cap = :round
}
