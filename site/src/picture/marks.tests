import test_tabs
import ../rules/geometry { turn }
import ../rules/race { Race }
import ../rules/tiller { Tiller }
import ./lookout { Lookout, hex }

with test_tabs

// What becomes of the player's boat if it really does wear round, in the true wind and tide.
data Wear { end: Vector, runs_aground: Bool }

fn real_wear(start: Race) -> Wear {
  var race = start, hands = Tiller(start.entrant(player).helm), runs_aground = false
  own = start.entrant(player).boat
  hands.order_wear(own, start.evening.weather.wind_at(own.place, start.minute()))
  loop {
    race.advance(hands.next_helm(race.entrant(player).boat))
    now = race.entrant(player).boat
    if now.is_aground { runs_aground = true }
    if now.side != own.side and turn(now.heading, hands.helm.course).abs() < 1.0 {
      return Wear { end: now.place, runs_aground }
    }
  }
}

fn expect_true_loop(lookout: Lookout, is_too_shallow: Bool) {
  wear = real_wear(lookout.truth)
  expect not lookout.truth.entrant(player).boat.is_aground and wear.runs_aground == is_too_shallow

  // The loop ends in a dot of about 25 pixels.
  square = List.filled_by(17 * 17, i => wear.end + at(F64(i % 17 - 8), F64(i / 17 - 8)))
  colors = square.map(place => lookout.color_at(place))
  red = colors.count(color => hex(color) == "#ff5a4d")
  pale = colors.count(color => color.r > 125 and color.b > color.r)
  expect if is_too_shallow { red >= 15 } else { red == 0 and 15 <= pale < 80 }
}

test "the loop ends where a wear would, and is red only if the boat would touch" {
  set_time_limit(120s)
  var lookout = Lookout(1)

  // The boat is still afloat at both of these minutes, and closing on Murogo Reef.
  for (minute, is_too_shallow) in [(14, false), (16, true)] {
    lookout.sail_until(minute)
    expect_true_loop(lookout, is_too_shallow)
  }
}

test "the loop is red where there's just enough water now, but the ebb will have taken it" {
  set_time_limit(120s)
  var lookout = Lookout(6)
  lookout.sail_until(21)
  expect_true_loop(lookout, true)
}
