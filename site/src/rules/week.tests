import ./boat { Helm }
import ./market { Arrival, Market }

const pairs: List<Fish> = [:kingfish, :kingfish, :tuna, :tuna]

fn purses(week: Week) -> List<Size> { Crew.all.map(sailors => week.purse(sailors)) }

fn at_sea_with(hold: List<Fish>) -> Week {
  var week = Week("a", 1)
  week.cast_off(hold)
  week
}

test "every boat starts with 30,000, and pays for its baskets on casting off" {
  expect purses(Week("a", 1)) == [30_000, 30_000, 30_000, 30_000]
  expect purses(at_sea_with(pairs)) == [10_000, 5000, 10_000, 15_000]
}

test "a week from 999,998 goes on to 999,999, 1, 2 and 3" {
  expect List.filled_by(5, day => Week("a", 999_998).number_on(day)) == [999_998, 999_999, 1, 2, 3]
}

test "the first evening's sales follow the order of arrival" {
  (order, takings) = each<(List<Crew>, List<Int>)>(
    ([:upepo, :bahati, :nyota, :subira], [88_000, 60_000, 56_000, 18_000]),
    ([:bahati, :nyota, :subira], [0, 76_000, 106_000, 32_000]),
  )
  tonight = at_sea_with(pairs).paid_for()
  var stalls = Market(tonight.orders)
  for tick, sailors in order {
    stalls.land(Arrival { crew: sailors, tick, hold: tonight.entries[Int(sailors)].hold })
  }

  expect Crew.all.map(sailors => stalls.takings(sailors)) == takings
}

test "with four baskets, Bahati lands at the same tick as on the single evening" {
  var race = Week("a", 1).race_with(pairs)
  race.play_out()
  expect race.market.arrivals[0].crew == :bahati and race.market.arrivals[0].tick == 4953
}

test "leaving an evening at sea comes to the same as giving up, whenever that is" {
  var left = at_sea_with(pairs), watched = at_sea_with(pairs)
  left.abandon()

  var race = Week("a", 1).race_with(pairs)
  for _ in 0..each(0, 600, 5000) { race.advance(Helm { course: 300.0, sheet: 0.5 }) }
  race.give_up()
  while not race.is_over() { race.advance(Helm { course: 180.0, sheet: 1.0 }) }
  watched.settle(race)
  expect left == watched and left.purse(player) == 10_000

  left.abandon()
  expect left == watched
}

test "so it does in the middle of a rival's spell, or of the player's" {
  rower = each(Crew.nyota, player)
  var left = Week("a", 2)
  left.cast_off([:snapper, :snapper])
  var watched = copy left, race = Race(left.paid_for())
  left.abandon()

  while not race.is_rowing(rower) and not race.is_over() {
    race.advance(Helm { course: 300.0, sheet: 1.0, rows: true })
  }

  expect race.is_rowing(rower)
  race.play_out()
  watched.settle(race)
  expect left == watched
}

test "a boat that's still out at 21:00 loses its load and what it paid" {
  var week = at_sea_with(pairs), race = Week("a", 1).race_with(pairs)
  while not race.is_over() { race.advance(Helm { course: 180.0, sheet: 1.0 }) }
  week.settle(race)
  expect race.minute() == 210.0 and week.purse(player) == 10_000
}

test "a boat that gives up every evening runs out of money, and then loads for nothing" {
  var week = at_sea_with(pairs)
  week.abandon()
  while not week.is_over() {
    snapper: List<Fish> = [:snapper, :snapper]
    expect week.refusal(snapper + [week.kinds(player)[0]]) == :too_dear
    week.cast_off(snapper)
    week.abandon()
  }

  expect week.results.map(outings => outings[0].gain()) == [-20_000, -10_000, 0, 0, 0]
  expect week.purse(player) == 0
}

test "a week reads back as it was saved, but not with a debt or a sixth evening" {
  week = at_sea_with(pairs)
  saved = json.encode(week)
  expect json.try_decode<Week>(saved) == week
  expect json.try_decode<Week>(saved.replace("25000", "30001")) is none

  evening = json.encode(List.filled(4, Outing { hold: pairs, paid: 0 }))
  for (count, is_read) in [(5, true), (6, false)] {
    text = `{"id":"a","first":1,"results":[` + List.filled(count, evening).join(",") + "]}"
    expect (json.try_decode<Week>(text) is not none) == is_read
  }
}
