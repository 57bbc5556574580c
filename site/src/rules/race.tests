import random
import ./geometry { at }

// The player's boat heads for the corner and stays there.
fn left_to_rivals(number: Int) -> Race { sailed_by_rivals(Evening(number)) }

fn sailed_by_rivals(tonight: Evening) -> Race {
  var race = Race(tonight)
  while race.market.arrivals.size < 3 and not race.is_over() {
    race.advance(Helm { course: 180.0, sheet: 1.0 })
  }

  race
}

test "every rival gets home well before the market closes, with hardly a scrape" {
  set_time_limit(120s)
  race = left_to_rivals(each(1..=40))
  expect race.market.arrivals.size == 3 and race.minute() < 170.0
  expect race.entrants[1..].all(rival => rival.log.ticks_aground < 5 * 60)
}

test "so does a rival with the lightest load or the heaviest" {
  set_time_limit(120s)
  var tonight = Evening(each(1..=20))
  baskets = each(2, 5)
  for edit entry in tonight.entries { entry.hold = List.filled(baskets, Fish.snapper) }
  race = sailed_by_rivals(tonight)
  expect race.market.arrivals.size == 3 and race.minute() < 170.0
  expect race.entrants[1..].all(rival => rival.log.ticks_aground < 5 * 60)
}

// The race as the skippers would sail it if no crew heard an order to row.
fn without_oars(number: Int) -> Race {
  var race = Race(Evening(number))
  while race.market.arrivals.size < 3 and not race.is_over() {
    race.entrants = race.entrants.map(entrant => {
      if race.market.has_landed(entrant.crew) { return entrant }

      helm = Helm { ..race.helm_for(entrant, Helm { course: 180.0, sheet: 1.0 }), rows: false }
      dhow = entrant.boat.after_tick(helm, race.wind_at(entrant.boat.place), race.tide())
      Entrant { ..entrant, boat: dhow, helm }
    })

    race.tick += 1
    land_arrivals(edit race.market, race.entrants, race.tick)
  }

  race
}

// People compare their times and keep their bests, so these have to stay as they've always been.
test "rivals that don't row land at the same ticks as ever, and sell for the same" {
  (number, landings) = each(
    (1, "bahati 4953 106000, nyota 5074 74000, subira 5264 43000"),
    (2, "nyota 4842 94000, bahati 5499 76000, subira 5755 51000"),
    (7, "nyota 4466 100000, bahati 4662 77000, subira 4664 50000"),
    (9, "nyota 6739 101000, subira 7039 73000, bahati 7083 44000"),
    (12, "nyota 5599 104000, bahati 5683 75000, subira 8242 45000"),
  )
  stalls = without_oars(number).market
  expect stalls.arrivals.map(it => "{it.crew.name} {it.tick} {stalls.takings(it.crew)}").join(", ")
    == landings
}

test "on evenings 1 to 40, each rival rows on some, and none starts a third spell" {
  set_time_limit(240s)
  var rowers = Set<Crew>()
  for number in 1..=40 {
    var race = Race(Evening(number)), spells = [0; 4], ticks = [0; 4]
    race.give_up()
    while not race.is_over() {
      were_rowing = Crew.all.map(sailors => race.is_rowing(sailors))
      race.advance(Helm { course: 180.0, sheet: 1.0 })
      for i, sailors in Crew.all {
        if race.is_rowing(sailors) and not were_rowing[i] { spells[i] += 1 }
        if race.is_rowing(sailors) or were_rowing[i] { ticks[i] += 1 }
      }
    }

    expect spells.all(count => count <= 2) and ticks.all(count => count <= 2 * 5 * 60)
    for i, sailors in Crew.all {
      if spells[i] > 0 { rowers.add(sailors) }
    }
  }

  expect Crew.all.filter(sailors => rowers.has(sailors)) == [:nyota, :bahati, :subira]
}

test "over twenty evenings, rowing saves a rival more than half a minute on average" {
  set_time_limit(240s)
  var ticks_saved = 0
  for number in 1..=20 {
    ticks_saved += without_oars(number).market.arrivals.sum(arrival => arrival.tick)
      - left_to_rivals(number).market.arrivals.sum(arrival => arrival.tick)
  }

  expect ticks_saved > 20 * 3 * 30
}

test "a boat lands at the tick when it reaches the jetty, and then stays there" {
  race = left_to_rivals(3)
  for arrival in race.market.arrivals {
    rival = race.entrant(arrival.crew)
    expect rival.crew == arrival.crew and rival.hold == arrival.hold
    expect 51.5 < to_go(rival) <= 52.0
    expect rival.log.track.last() == logbook.Fix { tick: arrival.tick, place: rival.boat.place }
  }
}

test "of two boats that arrive together, the one that's further in sells first" {
  var race = Race(Evening(1))
  breeze = race.wind_at(bay.landing)
  race.entrants[0].boat = Boat(bay.landing + at(0.0, 30.0), 0.0, breeze)
  race.entrants[2].boat = Boat(bay.landing + at(0.0, 20.0), 0.0, breeze)
  race.advance(Helm { course: 0.0, sheet: 1.0 })
  expect race.market.arrivals.map(arrival => arrival.crew) == [:bahati, :upepo]
}

test "a crew that lands partway through a spell stops rowing" {
  var race = Race(Evening(1))
  start = bay.landing + at(0.0, 75.0)
  race.entrants[0].boat = Boat(start, 0.0, race.wind_at(start))

  // The sail has to be hauled too tight before the oars are any help.
  for tick in 0..=70 {
    race.advance(Helm { course: 0.0, sheet: 0.0, rows: tick == 70 })
  }

  expect race.is_rowing(player)
  for _ in 0..200 { race.advance(Helm { course: 0.0, sheet: 0.0 }) }
  expect race.market.has_landed(player) and not race.is_rowing(player)
}

type UnitsOut = Int where 1 <= it <= 60
type Ticks = Int where 0 <= it <= 300

test "however near the ring it gives up, a boat sells nothing, unless it had landed by then" (
  out: UnitsOut,
  gives_up_at: Ticks,
) {
  var race = Race(Evening(1))
  start = bay.landing + at(0.0, 52.0 + F64(out) / 4.0)
  race.entrants[0].boat = Boat(start, 0.0, race.wind_at(start))
  helm = Helm { course: 0.0, sheet: 0.7 }
  for _ in 0..gives_up_at { race.advance(helm) }

  before = copy race.market
  race.give_up()
  for _ in 0..300 { race.advance(helm) }
  expect to_go(race.entrant(player)) <= 52.0
  expect race.market == before
}

test "the race ends when the market closes, even with a boat still at sea" {
  var race = left_to_rivals(1)
  expect not race.is_over()
  for _ in 0..clock.closing_tick { race.advance(Helm { course: 180.0, sheet: 1.0 }) }
  expect race.is_over() and race.tick == clock.closing_tick
  expect race.market.takings(player) == 0
}

test "once the rivals are in, giving up ends the race" {
  var race = left_to_rivals(1)
  race.give_up()
  expect race.is_over()
}

test "each grill adds its plume at the tick when it's lit" {
  var race = Race(Evening(2))
  n = each(1..10)
  race.tick = race.evening.grills[n].lit_at - 1
  expect race.signs(race.entrant(player).boat).plumes.size == n
  race.tick += 1
  expect race.signs(race.entrant(player).boat).plumes[n].place == race.evening.grills[n].place
}

test "whatever the order of arrival, an earlier boat earns more" (number: Int, seed: Int) {
  tonight = Evening(number)
  var entries = copy tonight.entries, stalls = Market(tonight.orders), rng = random.new(seed)
  rng.shuffle(edit entries)
  for tick, entry in entries {
    stalls.land(Arrival { crew: entry.crew, tick, hold: entry.hold })
  }

  for i in 1..4 {
    expect stalls.takings(entries[i - 1].crew) > stalls.takings(entries[i].crew)
  }

  expect stalls.orders.all(order => order.filled_by is not none)
}

test "a boat that only holds its first course meets a reef on nearly every evening" {
  set_time_limit(120s)
  var clear_runs = 0
  for number in 1..=20 {
    var race = Race(Evening(number))
    helm = copy race.entrant(player).helm
    while race.minute() < 70.0 and not race.entrant(player).boat.is_aground { race.advance(helm) }
    if not race.entrant(player).boat.is_aground { clear_runs += 1 }
  }

  expect clear_runs <= 2
}

test "the takings are the orders that a boat filled, and 2,000 for each other basket" (
  number: Int,
  crews: List<Crew>,
) {
  tonight = Evening(number)
  var stalls = Market(tonight.orders)
  for tick, crew in crews {
    stalls.land(Arrival { crew, tick, hold: tonight.entries[Int(crew)].hold })
  }

  for crew in Crew.all {
    filled = stalls.orders.filter(order => order.filled_by == crew)
    baskets = if crews.has(crew) { 4 } else { 0 }
    expect stalls.takings(crew) == filled.sum(order => order.price) + 2000 * (baskets - filled.size)
  }
}

test "every evening makes a race, with four boats at sea and every order open" (number: Int) {
  race = Race(Evening(number))
  expect not race.is_over() and race.entrants.all(entrant => bay.is_inside(entrant.boat.place))
  expect race.market.orders.size == 12 and race.market.orders.all(order => order.filled_by is none)
}
