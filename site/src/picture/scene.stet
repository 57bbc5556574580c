// The bay as it looks at one moment of a race, drawn from back to front.
import browser
import ../rules/crew { Crew, player }
import ../rules/geometry { Vector, at }
import ../rules/race { Race }
import ./camera { Camera }
import ./dhow
import ./marks
import ./light { Light }
import ./paint { Pen }
import ./sea
import ./sky
import ./smoke
import ./town

pub fn size_of(canvas: HTMLCanvasElement) -> Vector {
  at(F64(max(1, canvas.client_width)), F64(max(1, canvas.client_height)))
}

// Gives a pen that draws in the bay's own units, with `sharpness` dots to each pixel of the page.
pub fn pen_for(canvas: HTMLCanvasElement, camera: Camera, sharpness: F64) -> Pen? {
  scale = camera.pixels_per_unit * sharpness
  dots = camera.span * scale
  (width, height) = (dots.x.round().to_int_clamped(1, 8000), dots.y.round().to_int_clamped(1, 8000))
  if canvas.width != width { canvas.width = width }
  if canvas.height != height { canvas.height = height }

  pen = try canvas.get_context("2d")
  pen.set_transform(scale, 0, 0, scale, -camera.corner.x * scale, -camera.corner.y * scale)
  pen.line_cap = :round
  pen.line_join = :round
  pen
}

pub fn draw(pen: Pen, camera: Camera, race: Race, seconds: F64) {
  light = Light(race.minute(), seconds)
  sea.draw(pen, camera, light, race.tide())
  sky.draw(pen, camera, light)
  marks.draw_landing(pen, seconds)
  town.draw(pen, light)
  for plume in race.signs(race.entrant(player).boat).plumes { smoke.draw_plume(pen, light, plume) }
  for grill in race.evening.grills { smoke.draw_grill(pen, light, grill, race.tick) }
  draw_fleet(pen, light, race)
  draw_names(pen, race)
}

fn draw_fleet(pen: Pen, light: Light, race: Race) {
  for entrant in race.entrants { dhow.draw_wake(pen, entrant.log.track, race.tick) }

  own = race.entrant(player)
  if not race.market.has_landed(player) {
    marks.draw_helm(pen, own, race.signs(own.boat).pennant.wind)
  }

  var farthest_first: List<Crew> = copy Crew.all
  farthest_first.sort_with((a, b) => race.entrant(a).boat.place.y < race.entrant(b).boat.place.y)
  for each_crew in farthest_first {
    boat = race.entrant(each_crew).boat
    dhow.draw(pen, light, boat, race.signs(boat).pennant.wind, each_crew)
  }
}

// Where two names would overlap, the later one is left out.
fn draw_names(pen: Pen, race: Race) {
  for i, entrant in race.entrants {
    is_crowded =
      race.entrants[..i].any(other => other.boat.place.distance_to(entrant.boat.place) < 48.0)
    if not is_crowded and not race.market.has_landed(entrant.crew) { marks.draw_name(pen, entrant) }
  }
}
