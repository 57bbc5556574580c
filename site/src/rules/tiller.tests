import ./geometry { at }

const breeze = Wind { from: 10.0, knots: 9.0 }
const reaching = Boat(at(700.0, 500.0), 70.0, breeze)

fn steady() -> Tiller { Tiller(Helm { course: 70.0, sheet: 0.5 }) }

test "a wear mirrors the course across the wind, once, however often it's ordered" {
  var tiller = steady()
  for _ in 0..each(1, 2) { tiller.order_wear(reaching, breeze) }
  expect tiller.next_helm(reaching) == Helm { course: 310.0, sheet: 0.5, wears: true }
  expect not tiller.next_helm(reaching).wears
}

test "a wear keeps a course that needs the sail on its other side" {
  var tiller = steady()
  tiller.steer_for(reaching, at(0.0, 500.0))
  tiller.order_wear(reaching, breeze)
  expect tiller.helm.course == 270.0
}

test "opposite controls cancel, and the one that's still held then takes over" {
  var tiller = steady()
  for key in [Key.left, :right, :up, :down] { tiller.hold(key) }
  expect tiller.next_helm(reaching) == steady().helm
  tiller.release(:right)
  tiller.release(:down)
  expect tiller.next_helm(reaching) == Helm { course: 68.5, sheet: 0.49 }
}

test "letting go of everything lifts the keys and the fingers, and keeps the orders" {
  var tiller = steady()
  tiller.hold(:left)
  tiller.fingers.put_down(1, at(20.0, 250.0))
  tiller.order_rowing()
  tiller.release_all()
  expect tiller.fingers.steering() is none
  expect tiller.next_helm(reaching) == Helm { ..steady().helm, rows: true }
}

type Stroke = press(Key) | lift(Key) | pause

fn either(down: [Key], one: Key, other: Key) -> F64 {
  if down.has(one) or down.has(other) { 1.0 } else { 0.0 }
}

test "after any presses, a control acts at its one rate just while either of its keys is down" (
  strokes: List<Stroke>,
) {
  var tiller = steady(), down = List<Key>()
  for stroke in strokes {
    match stroke {
      :press(key) => {
        tiller.hold(key)
        down.push(key)
      }
      :lift(key) => {
        tiller.release(key)
        down.retain(other => other != key)
      }
      :pause => {
        tiller.release_all()
        down.clear()
      }
    }

    tiller.helm = steady().helm
    helm = tiller.next_helm(reaching)
    expect helm.course == 70.0 + 1.5 * (either(down, :right, :d) - either(down, :left, :a))
    expect helm.sheet.is_near(0.5 + 0.01 * (either(down, :down, :s) - either(down, :up, :w)), 1e-9)
  }
}

test "a rehearsed wear runs downwind, and warns of a reef that's in the way" {
  clear = steady().rehearse_wear(reaching, breeze, 1.5, 0.0)
  expect not clear.lacks_room and clear.path.any(place => place.y > 520.0)
  expect steady().rehearse_wear(Boat(at(765.0, 575.0), 70.0, breeze), breeze, 1.5, 0.0).lacks_room
}

test "a rehearsed wear warns of the edge of the bay, if it would get that far" {
  (y, lacks_room) = each((900.0, false), (970.0, true))
  dhow = Boat(at(700.0, y), 70.0, breeze)
  expect steady().rehearse_wear(dhow, breeze, 50.0, 0.0).lacks_room == lacks_room
}

test "a rehearsed wear lacks room only if the water is too shallow for this load" {
  baskets = each(2..=6)
  dhow = Boat(at(700.0, 420.0), 70.0, breeze, baskets: baskets)

  // This ebb has hardly begun, so the deep water stays at about 0.72 m.
  expect steady().rehearse_wear(dhow, breeze, 0.72, -40.0).lacks_room == (baskets >= 5)
}

type Degrees = Int where 0 <= it < 360

// The reefs after these are near the edge of the bay.
type InnerShoal = Int where 0 <= it <= 10

test "if the wind holds, a rehearsal warns of just the wears that touch, at any state of the ebb" (
  shoal: InnerShoal,
  side: Degrees,
  heading: Degrees,
  from: Degrees,
) {
  (bank, minute) = (bay.shoals[shoal], each(0.0, 25.0, 50.0, 75.0, 120.0))
  place = bank.center + bank.foot(F64(side).to_radians()) * each(0.5, 0.7, 0.9)
  wind = Wind { from: bearing(F64(from)), knots: 9.0 }
  var dhow = Boat(place, bearing(F64(heading)), wind)
  var tiller = Tiller(Helm { course: dhow.heading, sheet: 0.5 }), has_touched = false
  rehearsal = tiller.rehearse_wear(dhow, wind, 3.5, minute)

  tiller.order_wear(dhow, wind)
  for tick in 0..rehearsal.path.size - 1 {
    dhow = dhow.after_tick(tiller.next_helm(dhow), wind, bay.tide(3.5, minute + F64(tick) / 60.0))
    if dhow.is_aground { has_touched = true }
  }

  expect dhow.rig == :set and rehearsal.lacks_room == has_touched
  expect dhow.place.distance_to(rehearsal.path[rehearsal.path.size - 1]) < 1e-6
}

test "a steering key that's still down when a wear is ordered doesn't leave the sail backed" {
  var tiller = steady(), dhow = reaching
  tiller.hold(:right)
  tiller.order_wear(dhow, breeze)
  for tick in 0..600 {
    if tick == 1 { tiller.release(:right) }
    dhow = dhow.after_tick(tiller.next_helm(dhow), breeze, 50.0)
  }

  expect dhow.side == :port and sail.side_pull(dhow.side, dhow.wind_angle(breeze)) == 1.0
}

// Even a wear from a dead run lasts longer than this.
type TickOfWear = Int where 0 <= it < 180

test "at any moment of a wear, a touch on a key only nudges the course that follows it" (
  heading: Degrees,
  key: Key,
  touched_at: TickOfWear,
) {
  var dhow = Boat(at(700.0, 500.0), bearing(F64(heading)), breeze)
  var tiller = Tiller(Helm { course: dhow.heading, sheet: 0.5 })
  tiller.order_wear(dhow, breeze)
  promised = tiller.helm.course
  for _ in 0..touched_at { dhow = dhow.after_tick(tiller.next_helm(dhow), breeze, 50.0) }

  tiller.hold(key)
  nudge = match key.control {
    :to_port => -1.5
    :to_starboard => 1.5
    else => 0.0
  }

  expect turn(promised, tiller.next_helm(dhow).course).is_near(nudge, 1e-9)
}

test "an order to row is given once, and a rehearsed wear allows for the rest of the spell" {
  calm = Wind { from: 10.0, knots: 1.0 }
  var tiller = steady(), dhow = Boat(at(700.0, 500.0), 70.0, calm)
  unrowed = tiller.rehearse_wear(dhow, calm, 50.0, 0.0).path
  tiller.order_rowing()
  dhow = dhow.after_tick(tiller.next_helm(dhow), calm, 50.0)
  expect dhow.oars.are_out() and not tiller.helm.rows

  path = tiller.rehearse_wear(dhow, calm, 50.0, 0.0).path
  tiller.order_wear(dhow, calm)
  for _ in 1..path.size { dhow = dhow.after_tick(tiller.next_helm(dhow), calm, 50.0) }
  expect dhow.place == path.last() and dhow.place.distance_to(unrowed[unrowed.size - 1]) > 15.0
}
