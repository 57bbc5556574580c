import ./boat { Helm }
import ./geometry { at }
import ./wind { Wind }

// The boat sails to the right, across the wind, and begins a wear at each of the given ticks.
fn logged(start: Vector, ticks: Int, wears_at: List<Int> = []) -> Logbook {
  wind = Wind { from: 0.0, knots: 9.0 }
  var dhow = Boat(start, 90.0, wind), log = Logbook(start)
  for tick in 1..=ticks {
    next = dhow.after_tick(Helm { course: 90.0, sheet: 0.35, wears: wears_at.has(tick) }, wind, 3.0)
    log.record(tick, dhow, next)
    dhow = next
  }

  log
}

test "the track has regular fixes, and ends where the boat is" {
  log = logged(at(100.0, 900.0), 40)
  expect log.track.map(fix => fix.tick) == [0, 15, 30, 40]
  expect (log.miles * boat.units_per_mile).is_near(log.track[3].place.x - 100.0, 1e-6)
}

test "a wear is counted once, even if it's ordered again meanwhile" {
  expect logged(at(100.0, 850.0), 1200, wears_at: [1, 30, 150, 700]).wears.size == 2
}

test "a long stay aground is one grounding" {
  log = logged(at(60.0, 575.0), 1800)
  expect log.groundings.size == 1
  expect log.ticks_aground == 1801 - log.groundings[0].tick
}
