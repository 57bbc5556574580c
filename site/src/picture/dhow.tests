import test_tabs
import ../helpers { reading }
import ../rules/bay
import ../rules/boat { Helm }
import ../rules/geometry { bearing, turn }
import ../rules/race { Entrant }
import ./lookout { Lookout }

fn shape_of(lookout: Lookout, entrant: Entrant) -> SailShape {
  sail_shape(entrant.boat, lookout.wind_at(entrant.boat.place), 0.0)
}

// A pennant is 9 units long, and 1.2 more for each knot. The last three tenths are thinner than a
// pixel, and a pennant that's more than a few degrees out leaves this line sooner.
fn expect_true_pennants(lookout: Lookout) {
  for entrant in lookout.truth.entrants {
    wind = lookout.wind_at(entrant.boat.place)
    (peak, downwind) = (shape_of(lookout, entrant).peak, toward(wind.from) * -1.0)
    var length = 3.0
    while lookout.has_color(peak + downwind * length, entrant.crew.color) { length += 1.0 }
    expect length.is_near(0.7 * (9.0 + 1.2 * wind.knots) + 1.0, 2.0)
  }
}

fn has_bright_sail(lookout: Lookout, entrant: Entrant) -> Bool {
  shape = shape_of(lookout, entrant)
  lookout.color_at((shape.tack + shape.peak + shape.clew) / 3.0).r > 220
}

fn expect_true_instruments(lookout: Lookout) {
  own = lookout.truth.entrant(player).boat
  wind = lookout.wind_at(own.place)
  expect reading(lookout.tab, "breeze") == wind.knots.round()
  expect reading(lookout.tab, "off-wind") == turn(own.heading, wind.from).abs().round()
  expect reading(lookout.tab, "speed") == own.knots.round_to(1)

  // The wedge's red rim runs 35 degrees each way from the eye of the wind.
  rim = [-40.0, -30.0, 0.0, 30.0, 40.0].map(off => own.place + toward(wind.from + off) * 64.0)
  expect rim.map(place => lookout.color_at(place).r > 240) == [false, true, true, true, false]
}

test "each boat's pennant and sail, and the player's instruments, show the wind where that boat is"
    with test_tabs {
  set_time_limit(240s)
  var lookout = Lookout(1)
  lookout.pause_at(1)
  expect_true_pennants(lookout)

  // The wind has turned at the jetty, and would back every sail, but it hasn't reached the boats.
  lookout.pause_at(40)
  for entrant in lookout.truth.entrants {
    expect turn(lookout.wind_at(bay.landing).from, lookout.wind_at(entrant.boat.place).from).abs()
      > 120.0
    expect has_bright_sail(lookout, entrant)
  }

  expect_true_pennants(lookout)
  expect_true_instruments(lookout)

  // Now it has headed the player's boat, whose sail hangs empty.
  lookout.pause_at(65)
  expect not has_bright_sail(lookout, lookout.truth.entrant(player))
  expect_true_pennants(lookout)
  expect_true_instruments(lookout)
}

// A sail may hide the blades on its own side.
fn blades_seen(lookout: Lookout, sailors: Crew) -> Int {
  oar_lines(lookout.truth.entrant(sailors).boat, 0.0)
    .count(((gunwale, tip)) => lookout.has_color(tip + (gunwale - tip) * 0.1, blade_color))
}

test "the player's oars come out with the order, and go in five minutes later" with test_tabs {
  set_time_limit(120s)
  var lookout = Lookout(1)
  eased = Helm { ..lookout.truth.entrant(player).helm, sheet: 1.0 }
  lookout.tab.type("Sheet", "100")
  lookout.truth.advance(eased)
  lookout.sail_until(10)
  expect blades_seen(lookout, player) == 0

  lookout.tab.press("r")
  for rows in [true, false] { lookout.truth.advance(Helm { ..eased, rows }) }
  for minute in [11, 14] {
    lookout.pause_at(minute)
    expect blades_seen(lookout, player) >= 2
  }

  lookout.pause_at(15)
  expect blades_seen(lookout, player) == 0
}

test "a rival's oars show while its crew rows" with test_tabs {
  set_time_limit(400s)
  var lookout = Lookout(2)
  lookout.sail_until(47)
  expect not lookout.truth.is_rowing(:subira) and blades_seen(lookout, :subira) == 0
  lookout.sail_until(49)
  expect lookout.truth.is_rowing(:subira) and blades_seen(lookout, :subira) >= 2
}

// A rival's sail is pale, and so is its name. Neither passes for any of these colors.
fn expect_own_boat_whole(lookout: Lookout) {
  own = lookout.truth.entrant(player)
  (wind, shape) = (lookout.wind_at(own.boat.place), shape_of(lookout, own))
  eye = List.filled_by(13, i => toward(wind.from - 30.0 + 5.0 * F64(i)))
  rim = eye.map(way => lookout.color_at(own.boat.place + way * 64.0))
  expect rim.filter(found => found.r < 200 or found.g > 150) == []

  wedge = eye.map(way => lookout.color_at(own.boat.place + way * 48.0))
  expect wedge.filter(found => found.g > 207) == []

  middle = (shape.tack + shape.peak + shape.clew) / 3.0
  cloth = [shape.tack, shape.peak, shape.clew].map(corner => (corner + middle) / 2.0)
  deck = [-16.0, -12.0].map(forward => on_deck(own.boat, forward, -1.5, 2.0))
  pennant = [3.0, 6.0, 9.0].map(length => shape.peak - toward(wind.from) * length)
  warm = (cloth + deck + pennant).map(place => lookout.color_at(place))
  expect warm.filter(found => found.b > 120 or found.r <= found.b) == []
}

test "among the rivals at Murogo Reef, the player's boat, pennant and wedge show whole"
    with test_tabs {
  set_time_limit(120s)
  var lookout = Lookout(1, window: (1366, 768))
  lookout.pause_at(14)
  own = lookout.truth.entrant(player).boat
  expect lookout.truth.entrants.all(entrant => entrant.boat.place.distance_to(own.place) < 70.0)
  expect_own_boat_whole(lookout)
}

// The boat points up the picture, so a wind from the left puts its sail to the right.
test "the sail is drawn on the side where it hangs, and further out as it's eased" {
  (from, rightward) = each((240.0, 1.0), (120.0, -1.0))
  wind = Wind { from: bearing(from), knots: 9.0 }
  var dhow = Boat(at(700.0, 900.0), 0.0, wind), reaches = List<F64>()
  for share in [0.0, 0.5, 1.0] {
    for _ in 0..120 {
      dhow = dhow.after_tick(Helm { course: 0.0, sheet: sail.sheet(share) }, wind, 50.0)
    }

    reaches.push((sail_shape(dhow, wind, 0.0).clew.x - dhow.place.x) * rightward)
  }

  expect 0.0 < reaches[0] < reaches[1] < reaches[2]
}

type Degrees = Int where 0 <= it < 360

test "a boat's bounds hold its sail, its pennant and its wedge, all through a wear" (
  heading: Degrees,
  from: Degrees,
) {
  wind = Wind { from: bearing(F64(from)), knots: 15.0 }
  var dhow = Boat(at(700.0, 600.0), bearing(F64(heading)), wind)
  for tick in 0..400 {
    dhow = dhow.after_tick(Helm { course: dhow.heading, sheet: 1.0, wears: tick == 0 }, wind, 50.0)
    (shape, box) = (sail_shape(dhow, wind, 0.0), bounds(dhow.place))
    tip = shape.peak - toward(wind.from) * (9.0 + 1.2 * 15.0)
    for point in [
      shape.tack,
      shape.clew,
      shape.leech,
      tip,
      dhow.place + toward(wind.from) * 65.75,
    ] {
      expect box.x < point.x < box.x + box.width and box.y < point.y < box.y + box.height
    }
  }
}
