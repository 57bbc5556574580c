import test_tabs { wait }
import ../rules/bay
import ../rules/geometry { turn }
import ./lookout { Lookout, frame }

with test_tabs

// During a pause the scenery stands still and the smoke drifts on. So smoke can be found by its
// movement, whatever is behind it.
fn stirring(lookout: Lookout, places: [Vector]) -> List<Vector> {
  before = places.map(place => (place, lookout.color_at(place)))
  wait(frame)
  before.filter(((place, was)) => lookout.color_at(place) != was).map(((place, _)) => place)
}

// Ripples stir too, but they're thin. So do the pennants and the ring at the jetty.
fn smoky(lookout: Lookout, places: [Vector]) -> List<Vector> {
  below = at(0.0, 5.0)
  open = places.filter(
    place => bay.is_inside(place)
      and (place.distance_to(bay.landing) - bay.landing_radius).abs() > 4.0
      and lookout.truth.entrants.all(
        entrant => entrant.boat.place.distance_to(place + at(0.0, 54.0)) > 55.0
      )
  )
  stirring(lookout, stirring(lookout, open).map(place => place + below)).map(place => place - below)
}

// This circle is beyond the firelight, and within the shortest plume.
fn round_about(grill: Grill) -> List<Vector> {
  List.filled_by(72, i => grill.place + toward(5.0 * F64(i)) * 62.0)
}

// A plume is 30 units long, and 12 more for each knot.
fn plume_end(lookout: Lookout, grill: Grill, further: F64) -> Vector {
  wind = lookout.wind_at(grill.place)
  grill.place + toward(wind.from) * -(30.0 + 12.0 * wind.knots + further)
}

fn expect_true_smoke(lookout: Lookout) {
  grills = lookout.truth.evening.grills
  found = smoky(lookout, grills.flat_map(round_about))
  for grill in grills {
    downwind = lookout.wind_at(grill.place).downwind()
    errors = found
      .filter(place => place.distance_to(grill.place) < 63.0)
      .map(place => turn(downwind, grill.place.bearing_to(place)))
    expect (grill.cook, errors.is_empty()) == (grill.cook, grill.lit_at > lookout.truth.tick)
    expect errors.all(error => error.abs() < 25.0)
    expect errors.sum().abs() <= 6.0 * F64(errors.size)
  }

  // Its last puffs fade out, so its length can be read to about a knot.
  lit = grills.filter(grill => grill.lit_at <= lookout.truth.tick)
  tails = lit.map(grill => plume_end(lookout, grill, -12.0))
  expect smoky(lookout, tails).size == tails.size
  expect smoky(lookout, lit.map(grill => plume_end(lookout, grill, 16.0))) == []
}

test "only a lit grill smokes, and its plume has the direction and strength of the wind there" {
  set_time_limit(240s)
  var lookout = Lookout(1, is_still: false)
  for minute in [1, 30, 55] {
    lookout.pause_at(minute)
    expect_true_smoke(lookout)
  }
}
