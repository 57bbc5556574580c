import ./boat { Boat, Helm }
import ./geometry { at, bearing }
import ./trials { breeze, flood, held, light_air, trimmed }
import ./weight { Baskets }
import ./wind { Wind }

fn reaching(wind: Wind = light_air, baskets: Baskets = 4) -> Boat {
  held(Boat(at(300.0, 600.0), 90.0, wind, baskets: baskets), trimmed(90.0), 900, wind)
}

fn ordered_to_row(dhow: Boat) -> Boat { held(dhow, trimmed(90.0, rows: true), 1, light_air) }

test "one order rows any load up to 4 knots for five minutes, and then the boat slows as usual" {
  before = reaching(baskets: each(2..=6))
  nearly = held(ordered_to_row(before), trimmed(90.0), 298, light_air)
  done = held(nearly, trimmed(90.0), 1, light_air)
  expect nearly.oars.are_out() and not done.oars.are_out() and done.oars.spells_left() == 1

  // In a minute, a boat gathers way at a rate of 0.7, and loses it at 0.35.
  expect done.knots.is_near(4.0 - (4.0 - before.knots) * (-0.7 * 5.0).exp(), 0.002)
  slowed = before.knots + (done.knots - before.knots) * (-0.35 * 5.0).exp()
  expect held(done, trimmed(90.0), 300, light_air).knots.is_near(slowed, 0.01)
}

test "if the breeze fills in during a spell, the boat goes just as it would under sail alone" {
  rowing = ordered_to_row(reaching())
  expect held(rowing, trimmed(90.0), 299, breeze).knots
    .is_near(6.24 - (6.24 - rowing.knots) * (-0.7 * 299.0 / 60.0).exp(), 0.005)
}

test "a crew that's told to row on every tick rows for just ten minutes" {
  var dhow = reaching(), gains = 0
  for _ in 0..1800 {
    next = dhow.after_tick(trimmed(90.0, rows: true), light_air, flood)
    if next.knots > max(dhow.knots, 2.27) { gains += 1 }
    dhow = next
  }

  expect gains == 600 and dhow.refusal_to_row(light_air, flood) == :none_left
}

test "rowed into the red wedge, a boat keeps its way but gains none" {
  course = each(bearing(0.0), bearing(34.0))
  var dhow = ordered_to_row(reaching())
  while dhow.off_wind(light_air) > 35.0 { dhow = held(dhow, trimmed(course), 1, light_air) }
  later = held(dhow, trimmed(course), 300 - dhow.oars.ticks_rowed, light_air)
  expect 2.5 < dhow.knots < 3.5 and later.knots == dhow.knots
  expect held(later, trimmed(course), 150, light_air).knots == 0.0
}

test "from more than 4 knots, a rowed boat in the red wedge slows to just that" {
  fast = held(ordered_to_row(reaching()), trimmed(90.0), 100, breeze)
  expect fast.knots > 4.9 and held(fast, trimmed(0.0), 199, breeze).knots == 4.0
}

test "a rowed boat still drags in the shallows" {
  dhow = held(ordered_to_row(reaching()), trimmed(90.0), 200, light_air, tide: 0.5)
  expect dhow.oars.are_out() and dhow.is_aground and dhow.knots == 1.2
}

test "oars can help a boat that's aground, if the sail can't give it even dragging speed" {
  calm = Wind { from: 0.0, knots: 0.5 }
  start = Boat(at(700.0, 420.0), 90.0, calm)
  stuck = held(start, trimmed(90.0), 900, calm, tide: 0.5)
  expect stuck.is_aground and stuck.knots < 0.7
  expect held(stuck, trimmed(90.0, rows: true), 60, calm, tide: 0.5).knots == 1.2
}

// A boat that has this reason not to row, with its wind and tide.
fn plight(why: Refusal) -> (Boat, Wind, F64) {
  match why {
    :under_way => (ordered_to_row(reaching()), light_air, flood)
    :none_left => (held(reaching(), trimmed(90.0, rows: true), 1200, light_air), light_air, flood)
    :already_faster => (reaching(wind: breeze), each(breeze, light_air), flood)
    :aground => (held(reaching(), trimmed(90.0), 5, light_air, tide: 0.5), light_air, 0.5)
    :in_irons =>
      (held(reaching(), trimmed(each(bearing(0.0), 34.0)), 150, light_air), light_air, flood)
    :swinging =>
      (held(reaching(), Helm { ..trimmed(90.0), wears: true }, 200, light_air), light_air, flood)
    :sail_is_faster => (Boat(at(300.0, 600.0), 90.0, breeze), breeze, flood)
    :blocked => (
      held(Boat(at(1480.0, 900.0), 90.0, light_air), trimmed(90.0), 300, light_air),
      light_air,
      flood,
    )
  }
}

test "an order that's refused has its own reason, and changes nothing" {
  why = Refusal.all[each(0..Refusal.all.size)]
  (dhow, wind, tide) = plight(why)
  expect dhow.refusal_to_row(wind, tide) == why
  expect dhow.after_tick(trimmed(90.0, rows: true), wind, tide)
    == dhow.after_tick(trimmed(90.0), wind, tide)
}
