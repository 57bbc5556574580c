import test_tabs { BrowserTab, TestColor, css }
import ../helpers { at_the_quay, forfeit, load, under_way }
import ../rules/boat { Helm }
import ../rules/crew { Crew }
import ../rules/wind { Wind }
import ./lookout { hex }

with test_tabs

// The chart as the page shows it, beside the same evening as the rules have it at that time.
data Reader { tab: BrowserTab, pixels_per_unit: F64, truth: Race }

fn Reader.color_at(self, place: Vector) -> TestColor {
  @tab.color_at(css("#chart"), place.x * @pixels_per_unit, (place.y - 212.0) * @pixels_per_unit)
}

// The player has given up, and lies head to wind.
fn Reader.wind_to(edit self, minute: Int) {
  while @truth.tick < 60 * minute {
    @truth.advance(Helm { course: @wind_at(@truth.entrant(player).boat.place).from, sheet: 1.0 })
  }

  @tab.type("Time on the chart", "{@truth.tick}")
}

fn Reader.wind_at(self, place: Vector) -> Wind {
  @truth.evening.weather.wind_at(place, @truth.minute())
}

// Routes, names and the outlines of the ground are all drawn in other places.
fn Reader.is_blank_round(self, place: Vector) -> Bool {
  place.distance_to(bay.landing) > 100.0
    and bay.shoals.all(shoal => shoal.center.distance_to(place) > 100.0)
    and List
      .filled_by(8, i => place + toward(45.0 * F64(i)) * 40.0)
      .all(near => bay.bed_height(near) <= 0.0)
    and @truth.entrants.all(
      entrant => entrant.log.track.all(fix => fix.place.distance_to(place) > 50.0)
    )
}

// An arrow is 4.2 units long for each knot, and has barbs at its downwind end alone.
fn Reader.has_true_arrow(self, middle: Vector) -> Bool {
  wind = @wind_at(middle)
  (half, downwind) = (toward(wind.from) * (-2.1 * wind.knots), wind.from + 180.0)
  (head, tail) = (middle + half, middle - half)
  inked = [head, tail, head + toward(downwind + 150.0) * 8.0, head + toward(downwind - 150.0) * 8.0]
  blank = [
    head + toward(downwind) * 3.0,
    tail - toward(downwind) * 3.0,
    tail + toward(downwind + 30.0) * 8.0,
  ]
  inked.all(place => @color_at(place).r < 225)
    and blank.all(place => hex(@color_at(place)) == paper)
}

// Sand is dry, a keel needs 0.7 meters, and a place that's near either limit gives none.
fn shade_for(depth: F64) -> Text? {
  if -0.4 < depth < -0.1 { return "#e6d3a0" }
  if 0.2 < depth < 0.6 { return "#b2d4d2" }
  if 0.9 < depth < 1.2 { return "#dde8dc" }

  none
}

test "at any time on the chart, its arrows, its shallows and its boats are as they really were" {
  set_time_limit(240s)
  tab = under_way()
  forfeit(tab)
  pixels_per_unit = tab.bounding_box(css("#chart")).width / 1500.0
  var reader = Reader { tab, pixels_per_unit, truth: Race(Evening(1)) }
  grid = List.filled_by(15 * 8, i => at(F64(50 + 100 * (i % 15)), F64(360 + 84 * (i / 15))))
  for minute in [5, 45, 80] {
    reader.wind_to(minute)
    time = clock.time_of_day(reader.truth.tick)
    expect tab.has_text(css("#banks"), "The banks are drawn for the slider's time, {time}.")
    middles = grid.filter(place => reader.is_blank_round(place))
    expect middles.size >= 20
    expect middles.filter(middle => not reader.has_true_arrow(middle)) == []

    // This line runs down the beach, far from any grill or route.
    var shades = Set<Text>()
    for y in 260..400 {
      place = at(420.0, F64(y))
      shade = shade_for(reader.truth.tide() - bay.bed_height(place)) else continue
      if bay.bed_height(place) < 0.1 { break }
      expect hex(reader.color_at(place)) == shade
      shades.add(shade)
    }

    expect shades.size == 3
    for entrant in reader.truth.entrants {
      expect hex(reader.color_at(entrant.boat.place)) == entrant.crew.color
    }
  }
}

test "water that's 0.72 m deep is among the chart's shallows with six baskets, but not with two" {
  set_time_limit(240s)
  (baskets, shade) =
    each(("tuna tuna", "#dde8dc"), ("tuna tuna octopus octopus snapper snapper", "#b2d4d2"))
  tab = at_the_quay()
  load(tab, baskets)
  tab.click("Cast off")
  forfeit(tab)
  pixels_per_unit = tab.bounding_box(css("#chart")).width / 1500.0
  var reader = Reader { tab, pixels_per_unit, truth: Race(Evening(1)) }
  reader.wind_to(20)

  // This line runs down the gentle slope of the bank beside Changuu.
  slope = List.filled_by(400, i => at(365.0, 660.0) + toward(130.0) * (F64(i) / 8.0))
  place = slope.first_where(point => reader.truth.tide() - bay.bed_height(point) >= 0.72)
    else panic("the bank is too steep")
  expect (reader.truth.tide() - bay.bed_height(place)).is_near(0.72, 0.005)
  expect hex(reader.color_at(place)) == shade
}
