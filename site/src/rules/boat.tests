import ./geometry { at }
import ./trials { breeze, flood, held, trimmed }

fn at_full_speed(course: Bearing) -> Boat {
  held(Boat(at(600.0, 600.0), course, breeze), trimmed(course), 900, breeze)
}

test "across a wind of nine knots, a boat settles at 6.24 knots, and covers that much ground" {
  boat = at_full_speed(90.0)
  expect boat.knots.is_near(6.24, 0.01)
  miles = held(boat, trimmed(90.0), 600, breeze).place.distance_to(boat.place) / units_per_mile
  expect miles.is_near(1.04, 0.01)
}

test "pointing straight upwind, a boat stops, however it's trimmed" {
  boat = held(
    at_full_speed(90.0),
    Helm { course: 0.0, sheet: sail.sheet(each(0.0, 0.5, 1.0)) },
    480,
    breeze,
  )
  expect boat.off_wind(breeze) < 1e-6 and boat.knots == 0.0
}

test "a boat that has stopped head to wind can bear away and sail again" {
  stopped = held(at_full_speed(90.0), trimmed(0.0), 600, breeze)
  expect held(stopped, trimmed(90.0), 480, breeze).knots > 5.5
}

test "a sail that's too tight or too loose is slower" {
  boat = held(
    at_full_speed(110.0),
    Helm { course: 110.0, sheet: sail.sheet(each(0.1, 0.9)) },
    900,
    breeze,
  )
  expect boat.knots < 0.6 * at_full_speed(110.0).knots
}

test "turning through the wind leaves the sail against the mast, at about half speed" {
  boat = held(at_full_speed(60.0), trimmed(300.0), 1200, breeze)
  expect boat.side == :starboard
  expect (boat.knots / at_full_speed(60.0).knots).is_near(0.45, 0.01)
}

test "wearing round takes time, and room downwind" {
  before = at_full_speed(55.0)
  var boat = before.after_tick(Helm { ..trimmed(305.0), wears: true }, breeze, flood)
  var ticks = 0
  while boat.side == :starboard {
    boat = boat.after_tick(trimmed(305.0), breeze, flood)
    ticks += 1
    if boat.rig is :swinging(_) { expect boat.off_wind(breeze) >= 165.0 }
  }

  expect 275 < ticks < 305
  expect boat.place.y - before.place.y > 30.0
  expect held(boat, trimmed(305.0), 900, breeze).knots.is_near(before.knots, 0.01)
}

test "a boat drags in the shallows, stops at dry ground, and can sail off again" {
  toward_changuu = Boat(at(60.0, 575.0), 90.0, breeze)
  stuck = held(toward_changuu, trimmed(90.0), 1800, breeze, tide: 3.0)
  expect stuck.is_aground and stuck.knots < 0.2
  expect bay.bed_height(stuck.place).is_near(3.0, 0.01)
  expect not held(stuck, trimmed(250.0), 1200, breeze, tide: 3.0).is_aground
}

test "a boat can't sail out of the picture" {
  expect 983.99 < held(at_full_speed(180.0), trimmed(180.0), 3600, breeze).place.y <= 984.0
}

test "a boat covers the ground that its speed says, afloat or dragging" {
  var boat = Boat(at(60.0, 575.0), 90.0, breeze), ticks_dragging = 0
  for _ in 0..1800 {
    next = boat.after_tick(trimmed(90.0), breeze, 3.0)

    // A mile is 141 units, and an hour is 3,600 ticks.
    expect (boat.place.distance_to(next.place) / 141.0 * 3600.0).is_near(next.knots, 1e-9)
    if boat.is_aground { expect next.knots <= 1.2 }
    if boat.is_aground and next.knots == 1.2 { ticks_dragging += 1 }
    boat = next
  }

  expect ticks_dragging > 60
}

type Degrees = Int where 0 <= it < 360

test "no helm gets a boat through a wear without running downwind" (from: Degrees, asked: Degrees) {
  helm = Helm { ..trimmed(bearing(F64(asked))), wears: true }
  var boat = Boat(at(750.0, 600.0), bearing(F64(from)), breeze), ticks_running = 0
  side = boat.side
  for _ in 0..600 {
    next = boat.after_tick(helm, breeze, flood)
    if next.side != side { break }
    if next.off_wind(breeze) >= 165.0 and next.place.y > boat.place.y { ticks_running += 1 }
    boat = next
  }

  expect boat.after_tick(helm, breeze, flood).side != side
  expect ticks_running >= 180
}

test "a boat that's pressed against the edge of the bay shows no speed, and makes no way upwind" {
  // The wind blows straight down the left edge.
  course = each(bearing(270.0), bearing(310.0))
  boat = held(Boat(at(16.0, 980.0), course, breeze), trimmed(course), 900, breeze)
  expect boat.knots == 0.0 and boat.place == at(16.0, 980.0)
}

test "a boat that the edge has stopped can sail off again, even from a corner in a head wind" {
  (corner, inward) = each((at(16.0, 984.0), 45.0), (at(1484.0, 984.0), 315.0))
  wind = Wind { from: bearing(inward), knots: 9.0 }
  helm = Helm { course: bearing(inward + each(-43.0, 43.0)), sheet: 0.0 }
  var boat = Boat(corner, wind.downwind(), wind)
  for _ in 0..1200 { boat = boat.after_tick(helm, wind, flood) }
  expect boat.place.distance_to(corner) > 40.0
}

test "a boat that the edge has stopped is aground only if the water there is too shallow" {
  (tide, is_aground) = each((3.0, false), (1.8, true))
  boat = held(Boat(at(16.0, 727.0), 270.0, breeze), trimmed(270.0), 2, breeze, tide: tide)
  expect boat.knots == 0.0 and boat.is_aground == is_aground
}

test "where four baskets settle at 7.5 knots, six settle at 6.9, and two at 8.1" {
  (baskets, knots) = each((2, 8.1), (4, 7.5), (6, 6.9))
  wind = Wind { from: 0.0, knots: 7.5 * 9.0 / 5.5 }
  var boat = Boat(at(300.0, 400.0), 120.0, wind, baskets: baskets)
  for _ in 0..1200 { boat = boat.after_tick(trimmed(120.0), wind, flood) }
  expect boat.knots.is_near(knots, 0.001)
}

test "water that's 0.72 m deep drags a boat with five or six baskets, and no other" {
  baskets = each(2..=6)
  boat = Boat(at(700.0, 420.0), 90.0, breeze, baskets: baskets)
  later = held(boat, trimmed(90.0), 300, breeze, tide: 0.72)
  expect bay.bed_height(later.place) == 0.0
  expect if baskets >= 5 {
    later.is_aground and later.knots == 1.2
  } else {
    not later.is_aground and later.knots > 5.0
  }
}

// These places were recorded before there were oars. The way there has light air, a turn through
// the wind, a wear and a grounding.
test "a boat that isn't rowed ends a long passage just where it always has" {
  (baskets, end) = each(
    (2, "186.501930199 567.811791092 1132"),
    (4, "186.836824815 568.457362176 1078"),
    (6, "187.150444950 569.065356604 1014"),
  )
  expect passage(baskets) == end
}

fn passage(baskets: Baskets) -> Text {
  light = Wind { from: 0.0, knots: 4.0 }
  var boat = Boat(at(60.0, 575.0), 90.0, light, baskets: baskets), touches = 0
  for course in [bearing(60.0), 10.0, 300.0, 120.0, 90.0, 90.0, 200.0, 100.0] {
    for tick in 0..400 {
      helm = Helm { course, sheet: 0.4, wears: course == 200.0 and tick == 0 }
      boat = boat.after_tick(helm, light, 2.0)
      if boat.is_aground { touches += 1 }
    }
  }

  "{boat.place.x.to_fixed(9)} {boat.place.y.to_fixed(9)} {touches}"
}
