import ./geometry { at }
import ./signs { Sign }
import ./weight { Baskets }

fn outlook_at(
  place: Vector,
  heading: Bearing,
  wind: Wind,
  minute: F64 = 0.0,
  plumes: List<Sign> = [],
  baskets: Baskets = 4,
) -> Outlook {
  Outlook {
    boat: Boat(place, heading, wind, baskets: baskets),
    signs: Signs { plumes, pennant: Sign { place, wind } },
    minute,
    high_water: 3.5,
  }
}

test "a route crosses the bank beside Changuu at high water, and goes round it at low" {
  wind = Wind { from: 160.0, knots: 10.0 }
  early = plan(outlook_at(at(300.0, 760.0), 45.0, wind))
  late = plan(outlook_at(at(300.0, 760.0), 45.0, wind, minute: 150.0))
  expect early.any(point => bay.bed_height(point.place) > 1.0)
  expect late.size > early.size
  expect late.all(point => bay.bed_height(point.place) + 0.7 <= bay.low_water)
}

test "with the market straight upwind, a route zigzags" {
  route = plan(outlook_at(at(750.0, 530.0), 55.0, Wind { from: 0.0, knots: 9.0 }))
  expect route.all(point => turn(point.heading, 0.0).abs() > 45.0)
  expect route.any(point => point.heading < 90.0) and route.any(point => point.heading > 270.0)
}

test "with a long way to go and the sail on the wrong side, a route wears round" {
  route = plan(outlook_at(at(200.0, 450.0), 200.0, Wind { from: 0.0, knots: 9.0 }))
  expect route[0].side == :starboard and route.all(point => point.side == :starboard)
}

test "a route leans toward the side where the smoke shows more wind" {
  (windy, calm) = each((560.0, 940.0), (940.0, 560.0))
  outlook = outlook_at(at(750.0, 750.0), 180.0, Wind { from: 0.0, knots: 7.0 }, plumes: [
    Sign { place: at(windy, 500.0), wind: Wind { from: 0.0, knots: 13.0 } },
    Sign { place: at(calm, 500.0), wind: Wind { from: 0.0, knots: 2.0 } },
  ])

  // This tide covers every shoal, so that only the wind decides.
  route = plan(Outlook { ..outlook, high_water: 500.0 })
  middle = route[route.size / 2].place.x
  expect (middle - windy).abs() < (middle - calm).abs()
}

test "a skipper times a leg by the speed that its own load allows" {
  (baskets, share) = each((2, 1.08), (6, 0.92))
  wind = Wind { from: 90.0, knots: 9.0 }
  route = plan(outlook_at(at(750.0, 480.0), 0.0, wind, baskets: baskets))

  // With four baskets, a boat makes 6.24 knots across this wind.
  expect route[0].heading == 0.0 and route[0].minute.is_near(36.0 / (6.24 * share * 2.35), 1e-9)
}

test "a skipper counts water as shallow only if it's too shallow for its own load" {
  baskets = each(2..=6)
  place = at(365.0, 660.0)
  own = Boat(place, 0.0, Wind { from: 90.0, knots: 9.0 }, baskets: baskets)
  tide = soundings.height_near(place) + 0.72
  expect (delay_in_shallows(own, place, place, tide) > 0.0) == (baskets >= 5)
}
