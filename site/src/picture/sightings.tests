// Reads the markers from the canvas, knowing nothing of how they're placed.
import test_tabs { BoundingBox, TestColor, css, wait }
import ../helpers { reading, the_bay }
import ../rules/crew { player }
import ../rules/geometry { Vector, at, toward, turn }
import ../rules/grills { Grill }
import ../rules/wind { Wind }
import ./lookout { Lookout, hex }

with test_tabs

data Sighting { box: BoundingBox, wind: Wind }

fn pixel(lookout: Lookout, place: Vector) -> TestColor {
  lookout.tab.color_at(the_bay(), place.x.floor() + 0.5, place.y.floor() + 0.5)
}

pub fn square(center: Vector, half: F64) -> BoundingBox {
  BoundingBox { x: center.x - half, y: center.y - half, width: 2.0 * half, height: 2.0 * half }
}

fn middle(box: BoundingBox) -> Vector { at(box.x + box.width / 2.0, box.y + box.height / 2.0) }

fn grid(corner: Vector, size: Vector, step: Int) -> List<Vector> {
  var places = List<Vector>()
  for y in 0..size.y.to_int_clamped(0, 9999) by step {
    for x in 0..size.x.to_int_clamped(0, 9999) by step { places.push(corner + at(F64(x), F64(y))) }
  }

  places
}

fn rim_from(lookout: Lookout, start: Vector, step: Vector, most: Int) -> Vector? {
  List
    .filled_by(most, i => start + step * F64(i))
    .first_where(
      place => place.x >= 0.0 and place.y >= 0.0 and hex(pixel(lookout, place)) == "#8d91bd"
    )
}

// A marker is a dark card of 34 by 44 pixels, with a rim. Its corners are round, so a start that's
// beside one finds no rim.
fn card_at(lookout: Lookout, inside: Vector) -> BoundingBox? {
  if hex(pixel(lookout, inside)) != "#12152e" { return none }

  left = try rim_from(lookout, inside, at(-1.0, 0.0), 33)
  _ = try rim_from(lookout, left + at(33.0, 0.0), at(0.0, 0.0), 1)
  top = try rim_from(lookout, left + at(17.0, 0.0), at(0.0, -1.0), 43)
  BoundingBox { x: left.x, y: top.y, width: 34.0, height: 44.0 }
}

fn heat(lookout: Lookout, place: Vector) -> F64 {
  found = pixel(lookout, place)
  F64(max(0, found.r - found.b))
}

// The arrow is 10 pixels long, and 1.1 more for each knot. Its tail is the flame.
fn wind_on(lookout: Lookout, card: BoundingBox) -> Wind {
  center = at(card.x + 17.0, card.y + 17.0)
  spark = grid(center - at(15.0, 15.0), at(31.0, 31.0), 3)
      .first_where(place => heat(lookout, place) > 200.0)
    else panic("the marker has no flame")
  var total = 0.0, sum = at(0.0, 0.0)
  for place in grid(spark - at(5.0, 5.0), at(11.0, 11.0), 1) {
    if not square(center, 16.0).overlaps(square(place + at(0.5, 0.5), 0.5)) { continue }

    weight = heat(lookout, place)
    total += weight
    sum += (place + at(0.5, 0.5)) * weight
  }

  tail = sum / total - center
  expect pixel(lookout, center - tail * 0.9).b > 200
  Wind { from: tail.bearing(), knots: (2.0 * tail.length() - 10.0) / 1.1 }
}

// They're listed from left to right.
fn sightings(lookout: Lookout) -> List<Sighting> {
  var found = List<Sighting>()
  for place in grid(at(8.0, 8.0), lookout.canvas - at(8.0, 8.0), 14) {
    if found.any(other => other.box.overlaps(square(place, 0.5))) { continue }

    box = card_at(lookout, place) else continue
    found.push(Sighting { box, wind: wind_on(lookout, box) })
  }

  found.sort_with((a, b) => a.box.x < b.box.x)
  found
}

pub fn marker_boxes(lookout: Lookout) -> List<BoundingBox> {
  sightings(lookout).map(sighting => sighting.box)
}

fn Sighting.shows(self, from: F64, knots: F64) -> Bool {
  turn(@wind.from, geometry.bearing(from)).abs() < 3.0 and @wind.knots.is_near(knots, 0.6)
}

test "on an upright phone, the two plumes that are out of view have markers, on their own sides" {
  set_time_limit(120s)
  var lookout = Lookout(1, window: (390, 800))
  lookout.sail_until(14)
  found = sightings(lookout)
  expect found.size == 2
  expect found[0].box.x < 5.0 and found[0].shows(291.0, 4.0)
  expect found[1].box.x > 350.0 and found[1].shows(204.0, 12.0)
}

test "on a sideways phone, so has the plume that's under the mate's words" {
  set_time_limit(120s)
  var lookout = Lookout(1, window: (800, 390))
  lookout.sail_until(14)
  found = sightings(lookout)
  expect found.size == 3
  expect found[0].shows(291.0, 4.0) and found[1].shows(239.0, 9.0) and found[2].shows(204.0, 12.0)
}

test "on a laptop, where every plume is in plain view, there are no markers" {
  set_time_limit(180s)
  var lookout = Lookout(1, window: (1366, 768))
  lookout.sail_until(14)
  expect sightings(lookout) == []
}

fn covers(lookout: Lookout) -> List<BoundingBox> {
  lookout.tab.bounding_boxes(css(".callout, button, input, .toast, [role=alert]"))
}

// A plume is 30 units long, and 12 more for each knot. The last 12 are too faint to matter.
fn spine(lookout: Lookout, grill: Grill) -> List<Vector> {
  wind = lookout.wind_at(grill.place)
  along = toward(wind.from) * -(18.0 + 12.0 * wind.knots)
  List.filled_by(41, i => lookout.pixel_of(grill.place + along * (F64(i) / 40.0)))
}

fn is_in_view(lookout: Lookout, grill: Grill, boxes: [BoundingBox], clearance: F64) -> Bool {
  spine(lookout, grill).all(
    place => clearance < place.x < lookout.canvas.x - clearance
      and clearance < place.y < lookout.canvas.y - clearance
      and not boxes.any(box => box.overlaps(square(place, clearance)))
  )
}

// A plume that's within 15 pixels of being hidden may have a marker or not.
fn expect_all_wind_readable(lookout: Lookout) {
  (found, boxes) = (sightings(lookout), covers(lookout))
  boat = lookout.pixel_of(lookout.truth.entrant(player).boat.place)
  for i, sighting in found {
    expect not boxes.any(box => box.overlaps(sighting.box))
    expect not found[..i].any(other => other.box.overlaps(sighting.box))
    expect not sighting.box.overlaps(square(boat, 64.0 * lookout.lens().pixels_per_unit))
  }

  var unclaimed = copy found
  for grill in lookout.truth.lit_grills() {
    wind = lookout.wind_at(grill.place)
    var own = unclaimed.filter(sighting => sighting.shows(wind.from, wind.knots))
    place = lookout.pixel_of(grill.place)
    own.sort_with((a, b) => middle(a.box).distance_to(place) < middle(b.box).distance_to(place))
    if own.first() is some(marker) and not is_in_view(lookout, grill, boxes, 15.0) {
      unclaimed.retain(other => other != marker)
    } else {
      marked = found.map(sighting => sighting.box)
      expect (grill.cook, is_in_view(lookout, grill, boxes + marked, 0.1)) == (grill.cook, true)
    }
  }

  expect unclaimed == []
}

test "on the smallest phone, all ten grills can be read, and no marker covers anything" {
  set_time_limit(400s)
  var lookout = Lookout(1, window: (320, 568))
  lookout.sail_until(60)
  expect lookout.truth.lit_grills().size == 10
  expect_all_wind_readable(lookout)
}

test "on a screen of any shape, each lit grill's wind shows once, in its plume or on a marker" {
  set_time_limit(600s)
  var lookout = Lookout(2, window: (390, 800))
  windows = [(740, 360), (1024, 640), (600, 600), (844, 390), (360, 740), (667, 375), (568, 320)]
  for i, window in windows {
    lookout.resize(window)
    lookout.sail_until(4 + 9 * i)
    expect_all_wind_readable(lookout)
  }
}

test "the news of a rival's landing hides no plume and no marker" {
  set_time_limit(600s)
  var lookout = Lookout(7, window: (390, 800))

  // The rivals land from 18:44 to 18:47. Only the last of these windows has the news over the bay.
  for (minute, window, toasts) in [(78, (390, 800), 3), (79, (800, 390), 3), (80, (900, 620), 2)] {
    lookout.resize(window)
    lookout.sail_until(minute)
    expect lookout.tab.texts(css(".toast")).size == toasts
    expect_all_wind_readable(lookout)
  }
}

test "nor does the notice of a failed save" {
  set_time_limit(240s)
  var lookout = Lookout(1, window: (800, 390))
  lookout.tab.set_storage_full(true)
  lookout.tab.click("Sound")
  lookout.sail_until(25)
  expect lookout.tab.is_visible("Dismiss")
  expect_all_wind_readable(lookout)
}

test "when the page is scrolled down to the orders, the markers keep to what still shows" {
  set_time_limit(180s)
  var lookout = Lookout(1, window: (390, 800))
  lookout.tab.scroll_by(css("html"), 0.0, 250.0)
  lookout.sail_until(14)
  expect lookout.tab.bounding_box(the_bay()).y == -250.0
  found = sightings(lookout)
  expect found.size == 3 and found.all(sighting => sighting.box.y >= 250.0)
}

test "a press on a marker steers for the water beneath it" {
  set_time_limit(180s)
  var lookout = Lookout(1, window: (390, 800))
  lookout.sail_until(13)
  marker = middle(sightings(lookout)[1].box)
  own = lookout.truth.entrant(player).boat
  course = lookout.pixel_of(own.place).bearing_to(marker)
  expect turn(own.heading, course) > 45.0
  lookout.tab.point_at(the_bay(), marker.x, marker.y)
  lookout.tab.pointer_down()
  lookout.tab.pointer_up()
  wait(1500ms)
  off_wind = turn(course, lookout.wind_at(own.place).from).abs()
  expect reading(lookout.tab, "off-wind").is_near(off_wind, 3.0)
}
