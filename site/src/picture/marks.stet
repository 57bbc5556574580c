// The marks on the water that help the player to steer.
import browser
import ../rules/bay
import ../rules/crew { player }
import ../rules/geometry { Vector, at, toward }
import ../rules/race { Entrant }
import ../rules/sail
import ../rules/tiller { Rehearsal }
import ../rules/wind { Wind }
import ./paint { Pen }

pub fn draw_landing(pen: Pen, seconds: F64) {
  paint.disc(pen, bay.landing, bay.landing_radius, "rgb(255 214 130 / 0.16)")
  pen.line_dash_offset = seconds * 8.0
  paint.ring(pen, bay.landing, bay.landing_radius, "#ffe2a0", 2.5, dashes: [7.0, 9.33])
  pen.line_dash_offset = 0
}

// A red wedge covers the headings that are too near the wind, and a dotted line shows the course.
pub fn draw_helm(pen: Pen, entrant: Entrant, wind: Wind) {
  (center, reach) = (entrant.boat.place, 64.0)
  paint.ring(pen, center, reach, "rgb(255 226 160 / 0.4)", 1.5)

  pen.begin_path()
  pen.arc(
    center.x,
    center.y,
    reach,
    (wind.from - 90.0 - sail.no_go).to_radians(),
    (wind.from - 90.0 + sail.no_go).to_radians(),
  )
  paint.stroke(pen, "#ff6b5e", 3.5)
  pen.line_to(center.x, center.y)
  paint.fill(pen, "rgb(255 80 70 / 0.28)")

  ahead = toward(entrant.helm.course)
  paint.line(pen, [center + ahead * 34.0, center + ahead * 120.0], player.color, 3.5, dashes: [
    0.1, 10.0,
  ])
  draw_arrow(pen, center + ahead * 126.0, ahead * 12.0, player.color, 3.0)
}

// An arrow whose middle is at `center`.
pub fn draw_arrow(
  pen: Pen,
  center: Vector,
  along: Vector,
  style: Str,
  width: F64,
  barb: F64 = 9.0,
) {
  tip = center + along / 2.0
  pen.begin_path()
  paint.follow(pen, [tip - along, tip])
  paint.follow(pen, [
    tip + toward(along.bearing() + 150.0) * barb,
    tip,
    tip + toward(along.bearing() - 150.0) * barb,
  ])
  paint.stroke(pen, style, width)
}

// The loop that wearing round would take, which turns red if there isn't room for it.
pub fn draw_rehearsal(pen: Pen, rehearsal: Rehearsal) {
  style = if rehearsal.lacks_room { "#ff5a4d" } else { "rgb(255 255 255 / 0.5)" }
  paint.line(pen, rehearsal.path, style, 2.0, dashes: [3.0, 6.0])
  if rehearsal.path.last() is some(end) { paint.disc(pen, end, 3.0, style) }
}

pub fn draw_name(pen: Pen, entrant: Entrant) {
  name = if entrant.crew == player { "You" } else { entrant.crew.title }
  paint.label(pen, name, entrant.boat.place + at(0.0, 27.0), entrant.crew.color)
}
