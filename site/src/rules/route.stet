// How a rival looks for the quickest way home. This file knows nothing of the true weather.
import ./bay
import ./boat { Boat }
import ./clock
import ./geometry { Bearing, Vector, bearing, toward, turn }
import ./sail { Side }
import ./signs { Signs }
import ./soundings
import ./wind { Wind }

// All that a skipper is told: the boat's state, the signs of the wind, the time and the tide.
pub data Outlook { boat: Boat, signs: Signs, minute: F64, high_water: F64 }

// A point on a route, with the way that the boat got there.
pub data Waypoint { place: Vector, heading: Bearing, side: Side, minute: F64 }

data Candidate { waypoint: Waypoint, previous: Int?, soonest_home: F64 }

const leg_length = 36.0
const cell_size = 22.0
const fastest_units_per_minute = 15.0
const angles_off_wind = [49.0, 63.0, 80.0, 100.0, 120.0, 142.0, 168.0]

// The quickest route that can be found if the wind stays as the signs suggest. It's an A* search
// that tries each patch of water once with the sail on each side. The boat's own place is left out.
pub fn plan(outlook: Outlook) -> List<Waypoint> {
  own = outlook.boat
  start = Waypoint {
    place: own.place,
    heading: own.heading,
    side: own.side,
    minute: outlook.minute,
  }

  var queue = Heap.of([candidate(start, none)], is_sooner)
  var tried = List<Candidate>()
  var soonest = Map<Int, F64>(), done = Set<Int>()
  while queue.pop(is_sooner) is some(best) {
    from = best.waypoint
    if done.has(patch(from)) { continue }
    if from.place.distance_to(bay.landing) < bay.landing_radius - 6.0 { return traced(best, tried) }

    done.add(patch(from))
    for waypoint in onward(from, outlook) {
      next = candidate(waypoint, tried.size)
      if soonest.get(patch(waypoint)) is some(known) and known <= next.soonest_home { continue }
      soonest[patch(waypoint)] = next.soonest_home
      queue.push(next, is_sooner)
    }

    tried.push(best)
  }

  []
}

fn candidate(waypoint: Waypoint, previous: Int?) -> Candidate {
  to_go = waypoint.place.distance_to(bay.landing) / fastest_units_per_minute
  Candidate { waypoint, previous, soonest_home: waypoint.minute + to_go }
}

fn is_sooner(a: Candidate, b: Candidate) -> Bool { a.soonest_home < b.soonest_home }

fn patch(waypoint: Waypoint) -> Int {
  column = (waypoint.place.x / cell_size).to_int_clamped(0, 99)
  row = (waypoint.place.y / cell_size).to_int_clamped(0, 99)
  (row * 100 + column) * 2 + Int(waypoint.side)
}

fn traced(last: Candidate, tried: [Candidate]) -> List<Waypoint> {
  var route = List<Waypoint>(), step = last
  while step.previous is some(index) {
    route.push(step.waypoint)
    step = tried[index]
  }

  route.reversed()
}

// Where one more leg, or wearing round, could take the boat.
fn onward(from: Waypoint, outlook: Outlook) -> List<Waypoint> {
  (own, wind) = (outlook.boat, outlook.signs.guess(from.place))
  var found: List<Waypoint> = [after_wearing(own, from, wind)]
  for angle in angles_off_wind {
    found.push(after_leg(own, from, bearing(wind.from + angle), wind))
    found.push(after_leg(own, from, bearing(wind.from - angle), wind))
  }

  homeward = from.place.bearing_to(bay.landing)
  if turn(homeward, wind.from).abs() > 43.0 { found.push(after_leg(own, from, homeward, wind)) }

  // Boats tend to run behind their plans, so this allows for a little more of the ebb.
  tide = bay.tide(outlook.high_water, geometry.blend(outlook.minute, from.minute, 1.15) + 3.0)
  found.retain(to => bay.is_inside(to.place))
  for edit to in found {
    to.minute += delay_in_shallows(own, from.place, to.place, tide)
  }

  found
}

fn after_leg(own: Boat, from: Waypoint, heading: Bearing, wind: Wind) -> Waypoint {
  angle = turn(heading, wind.from)
  knots = max(0.1, own.laden_top_knots(angle.abs(), wind.knots) * sail.side_pull(from.side, angle))
  sailing = leg_length / (knots * boat.units_per_knot_minute)
  turning = turning_delay(turn(from.heading, wind.from), angle)
  Waypoint {
    place: from.place + toward(heading) * leg_length,
    heading,
    side: from.side,
    minute: from.minute + sailing + turning,
  }
}

// Any turn costs a little time, and one through the eye of the wind nearly stops the boat.
fn turning_delay(old_angle: F64, new_angle: F64) -> F64 {
  swept = (new_angle - old_angle).abs()
  crosses_wind = old_angle * new_angle < 0.0 and swept < 180.0
  min(swept, 360.0 - swept) / 80.0 + (if crosses_wind { 2.0 } else { 0.0 })
}

fn after_wearing(own: Boat, from: Waypoint, wind: Wind) -> Waypoint {
  bearing_away = turn(from.heading, wind.downwind())
  arc = toward(from.heading + bearing_away / 2.0) * (bearing_away.abs() / 6.5)
  run = own.laden_top_knots(180.0, wind.knots) * boat.units_per_knot_minute
    * clock.minutes(boat.swing_ticks)
  Waypoint {
    place: from.place + arc + toward(wind.downwind()) * run,
    heading: wind.downwind(),
    side: from.side.other(),
    minute: from.minute + bearing_away.abs() / 60.0 + clock.minutes(boat.swing_ticks) + 1.0,
  }
}

// Shallows are costly rather than forbidden, so that a boat that's aground can find its way off.
fn delay_in_shallows(own: Boat, from: Vector, to: Vector, tide: F64) -> F64 {
  var delay = 0.0
  for place in [(from + to) / 2.0, to] {
    lacking = soundings.height_near(place) + own.draft() - tide
    if lacking > 0.0 { delay += 6.0 + 60.0 * lacking }
  }

  delay
}
