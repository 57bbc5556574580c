// All that moves in front of the backdrop, drawn from back to front.
import browser
import ../rules/crew { Crew, player }
import ../rules/geometry { Vector }
import ../rules/race { Race }
import ../rules/wind { Wind }
import ./dhow
import ./markers { Screen }
import ./marks
import ./light { Light }
import ./paint { Pen }
import ./sea
import ./smoke

// Gives the seconds by which ripples, flames and flags move, unless the person wants them still.
pub fn next_frame() -> F64 {
  now = await Window.next_frame()
  if Window.matches_media("(prefers-reduced-motion: reduce)") { 0.0 } else { now / 1000.0 }
}

pub fn draw(pen: Pen, race: Race, seconds: F64, has_marks: Bool = true) {
  // The smoke that's painted is the smoke that the rivals steer by.
  spec plumes = race.signs(race.entrant(player).boat).plumes
  claim smoke.draw_plume.calls.size == plumes.size
  claim before smoke.draw_plume(_, _, plume) {
    smoke.draw_plume.calls.size < plumes.size
      and identical(plume, plumes[smoke.draw_plume.calls.size])
  }

  // Each boat is painted in the wind at its own place, and so is the player's wedge.
  claim dhow.draw.calls.size == Crew.all.size
  claim before dhow.draw(_, _, boat, wind, sailors) {
    identical(boat, race.entrant(sailors).boat) and is_true_wind(wind, race, boat.place)
  }

  // Its oars are out just while it's at sea with a spell under way.
  claim before dhow.draw(_, _, boat, _, sailors, has_oars_out) {
    has_oars_out == (boat.oars.are_out() and not race.market.has_landed(sailors))
  }

  claim before marks.draw_helm(_, entrant, wind) {
    identical(entrant, race.entrant(player)) and is_true_wind(wind, race, entrant.boat.place)
  }

  // The player's wedge and boat go over every other boat and every name, so none can hide them.
  claim before dhow.draw(_, _, _, _, sailors) { sailors == player or is_player_unpainted() }
  claim before paint.label { is_player_unpainted() }
  claim dhow.draw(sailors: player) called
  claim if has_marks and not race.market.has_landed(player) { marks.draw_helm called }

  light = Light(race.minute(), seconds)
  own = race.entrant(player)
  seen = race.signs(own.boat)
  has_helm = has_marks and not race.market.has_landed(player)

  sea.draw_ripples(pen, light)
  for entrant in race.entrants { dhow.draw_wake(pen, entrant.log.track, race.tick) }
  if has_helm { marks.draw_landing(pen, seconds) }

  for plume in seen.plumes { smoke.draw_plume(pen, light, plume) }
  for grill in race.evening.grills { smoke.draw_grill(pen, light, grill, race.tick) }
  draw_rivals(pen, light, race)
  if has_marks {
    for grill in race.lit_grills() { smoke.announce(pen, grill, race.tick) }
    draw_names(pen, race)
  }

  if has_helm { marks.draw_helm(pen, own, seen.pennant.wind) }
  dhow.draw(pen, light, own.boat, seen.pennant.wind, player, race.is_rowing(player))
}

// The markers go over everything else, and leave the pen in their own units.
pub fn draw_markers(pen: Pen, race: Race, screen: Screen, dots_per_pixel: F64) {
  // Only a lit grill has a marker, which goes with the wind there.
  claim before markers.draw(_, marker) {
    is_true_wind(marker.plume.wind, race, marker.plume.place) and any grill in race.evening.grills {
      grill.lit_at <= race.tick and identical(grill.place, marker.plume.place)
    }
  }

  for marker in markers.arrange(race.signs(race.entrant(player).boat), screen) {
    markers.draw(pen, marker, dots_per_pixel)
  }
}

spec fn is_true_wind(wind: Wind, race: Race, place: Vector) -> Bool {
  identical(wind, race.evening.weather.wind_at(place, F64(race.tick) / 60.0))
}

spec fn is_player_unpainted() -> Bool {
  marks.draw_helm never called and dhow.draw(sailors: player) never called
}

fn draw_rivals(pen: Pen, light: Light, race: Race) {
  var farthest_first = Crew.all.filter(each_crew => each_crew != player)
  farthest_first.sort_with((a, b) => race.entrant(a).boat.place.y < race.entrant(b).boat.place.y)
  for each_crew in farthest_first {
    boat = race.entrant(each_crew).boat
    dhow.draw(pen, light, boat, race.signs(boat).pennant.wind, each_crew, race.is_rowing(each_crew))
  }
}

// Where two names would overlap, the later one is left out.
fn draw_names(pen: Pen, race: Race) {
  for i, entrant in race.entrants {
    is_crowded =
      race.entrants[..i].any(other => other.boat.place.distance_to(entrant.boat.place) < 48.0)
    if not is_crowded and not race.market.has_landed(entrant.crew) { marks.draw_name(pen, entrant) }
  }
}
