// The closing chart: each boat's route up to a moment, with the true wind and the tide as they were
// then. This is the only place where the wind between the plumes is ever shown.
import browser
import ../rules/bay
import ../rules/clock
import ../rules/crew { player }
import ../rules/evening { Evening }
import ../rules/geometry { Vector, at, toward }
import ../rules/boat
import ../rules/race { Entrant, Race }
import ./camera { Camera }
import ./contours { horizon, trace_ground }
import ./marks
import ./paint { Pen }

pub const sheet = Camera {
  corner: at(0.0, horizon),
  span: at(bay.width, bay.height - horizon),
  pixels_per_unit: 1.0,
}

const paper = "#f6eedb"
const ink = "#4a3d33"

pub fn draw(pen: Pen, race: Race, tick: Int) {
  tide = bay.tide(race.evening.high_water, clock.minutes(tick))
  draw_ground(pen, tide, race.entrant(player).boat.draft())
  draw_wind(pen, race.evening, clock.minutes(tick))
  draw_names(pen)
  draw_key(pen)
  for grill in race.evening.grills {
    if grill.lit_at <= tick { paint.disc(pen, grill.place, 6.0, "#e8632a") }
    paint.ring(pen, grill.place, 6.0, ink, 1.5)
  }

  for entrant in reverse race.entrants { draw_route(pen, entrant, tick) }
}

fn draw_ground(pen: Pen, tide: F64, draft: F64) {
  paint.block(pen, at(bay.width / 2.0, bay.height), bay.width, bay.height, paper)
  trace_ground(pen, sheet, 0.0)
  paint.fill(pen, "#dde8dc")
  trace_ground(pen, sheet, tide - draft)
  paint.stroke(pen, "#5f8a92", 3.0)
  paint.fill(pen, "#b2d4d2")
  trace_ground(pen, sheet, tide)
  paint.stroke(pen, ink, 2.5)
  paint.fill(pen, "#e6d3a0")
  trace_ground(pen, sheet, 4.3)
  paint.fill(pen, "#d3bd84")
  paint.ring(pen, bay.landing, bay.landing_radius, ink, 1.5, dashes: [5.0, 7.0])
}

fn draw_wind(pen: Pen, evening: Evening, minute: F64) {
  for x in 50..1500 by 100 {
    for y in 360..1000 by 84 {
      place = at(F64(x), F64(y))
      if bay.bed_height(place) > 0.5 { continue }

      marks.draw_arrow(
        pen,
        place,
        evening.weather.wind_at(place, minute).flow() * 4.2,
        "rgb(70 105 140 / 0.45)",
        2.0,
      )
    }
  }
}

fn letter(pen: Pen, text: Str, center: Vector) {
  paint.label(
    pen,
    text,
    center,
    ink,
    font: "italic 22px Georgia, serif",
    outline: "rgb(246 238 219 / 0.6)",
  )
}

fn draw_names(pen: Pen) {
  letter(pen, "S T O N E   T O W N", at(bay.landing.x, 234.0))
  for shoal in bay.shoals {
    letter(
      pen,
      shoal.name,
      shoal.center - at(0.0, if shoal.ground == :island { 20.0 } else { 0.0 }),
    )
  }
}

// The town faces west, so north is to the left.
fn draw_key(pen: Pen) {
  rose = at(105.0, 280.0)
  for degrees in 0..360 by 90 {
    tip = rose + toward(F64(degrees)) * 44.0
    paint.polygon(pen, [rose, tip, rose + toward(F64(degrees + 45)) * 12.0], ink)
    paint.polygon(pen, [rose, tip, rose + toward(F64(degrees - 45)) * 12.0], paper)
  }

  letter(pen, "N", rose - at(60.0, 0.0))

  (scale, half) = (at(260.0, 266.0), boat.units_per_mile / 2.0)
  paint.line(
    pen,
    [at(-half, -7.0), at(-half, 0.0), at(half, 0.0), at(half, -7.0)].map(end => scale + end),
    ink,
    2.5,
  )
  letter(pen, "one sea mile", scale - at(0.0, 24.0))
}

fn draw_route(pen: Pen, entrant: Entrant, tick: Int) {
  sailed = entrant.log.track.filter(fix => fix.tick <= tick).map(fix => fix.place)
  paint.line(pen, sailed, entrant.crew.ink, if entrant.crew == player { 7.0 } else { 3.5 })
  for wear in entrant.log.wears.filter(fix => fix.tick <= tick) {
    paint.disc(pen, wear.place, 7.0, paper)
    paint.ring(pen, wear.place, 7.0, entrant.crew.ink, 3.5)
  }

  if sailed.last() is some(place) {
    paint.disc(pen, place, 11.0, entrant.crew.color)
    paint.ring(pen, place, 11.0, ink, 2.5)
  }

  for grounding in entrant.log.groundings.filter(fix => fix.tick <= tick) {
    for arm in [at(8.0, 8.0), at(8.0, -8.0)] {
      paint.line(pen, [grounding.place - arm, grounding.place + arm], ink, 3.5)
    }
  }
}
