import ../rules/evening { Evening }
import ../rules/geometry { turn }
import ../rules/wind { Wind }
import ./camera

// A window's picture, with the mate at the most wordy, and some landings in the news. On a phone
// this is harder than the real page, on purpose: it lays the news over the bay, where the page puts
// it in a strip under the helm. sightings.tests reads the markers in the real layout.
fn crowded_screen_in(
  window: (F64, F64),
  boat: Vector,
  is_whole_bay: Bool,
  landings: Int,
) -> Screen {
  (width, height) = window
  toasts = if height <= 600.0 { min(landings, 2) } else { landings }
  is_upright = width <= height
  size = if is_upright { at(width, height - 256.0) } else { at(width - 312.0, height) }
  words = Rect { x: 9.6, y: 12.8, width: size.x - 64.0, height: 78.0 }
  button = Rect { x: size.x - 41.6, y: 12.8, width: 32.0, height: 32.0 }
  news = if is_upright {
    Rect {
      x: max(16.0, width - 352.0),
      y: 64.0,
      width: min(336.0, width - 32.0),
      height: 64.0 * F64(toasts),
    }
  } else {
    Rect {
      x: 16.0,
      y: height - 16.0 - 50.0 * F64(toasts),
      width: 336.0,
      height: 50.0 * F64(toasts),
    }
  }

  lens = if is_whole_bay { camera.whole_bay(size) } else { camera.following(size, boat) }
  Screen { size, lens, covers: [words, button, news] }
}

fn all_ten_lit(number: Int, minute: Int, boat: Vector) -> Signs {
  tonight = Evening(number)
  plumes = tonight.grills.map(grill => Sign {
    place: grill.place,
    wind: tonight.weather.wind_at(grill.place, F64(minute)),
  })

  Signs { plumes, pennant: Sign { place: boat, wind: tonight.weather.wind_at(boat, F64(minute)) } }
}

const windows: List<(F64, F64)> = [
  (320.0, 568.0), (568.0, 320.0), (390.0, 800.0), (800.0, 390.0), (1366.0, 768.0),
]

type Minute = Int where 0 <= it <= 210
type Across = Int where 16 <= it <= 1484
type Down = Int where 270 <= it <= 984
type Landings = Int where 0 <= it <= 3

test "wherever the boat is, there's room for a marker for each plume that isn't in plain view" (
  number: Int,
  minute: Minute,
  x: Across,
  y: Down,
  is_whole_bay: Bool,
  landings: Landings,
) {
  set_time_limit(120s)
  boat = at(F64(x), F64(y))
  seen = all_ten_lit(number, minute, boat)
  for window in windows {
    screen = crowded_screen_in(window, boat, is_whole_bay, landings)
    placed = arrange(seen, screen)
    expect placed.map(marker => marker.plume)
      == seen.plumes.filter(plume => not screen.shows(plume))
    expect placed.all(marker => marker.box.width > 23.0)
  }
}

test "on a phone of the usual size, a marker is toward its grill, by the edge or the mate's words" (
  number: Int,
  minute: Minute,
  x: Across,
  y: Down,
) {
  set_time_limit(120s)
  boat = at(F64(x), F64(y))
  screen = crowded_screen_in(each((390.0, 800.0), (800.0, 390.0)), boat, false, 0)
  center = screen.size / 2.0
  for marker in arrange(all_ten_lit(number, minute, boat), screen) {
    place = room.middle(marker.box)
    grill = (marker.plume.place - screen.lens.corner) * screen.lens.pixels_per_unit

    // A grill that's near the middle of the picture has little bearing to go by.
    off = turn(center.bearing_to(grill), center.bearing_to(place)).abs()
    expect off < (if center.distance_to(grill) < 100.0 { 90.0 } else { 45.0 })

    // The mate's words end 91 pixels down, and there may be two rows of markers.
    to_edge = min(min(place.x, screen.size.x - place.x), screen.size.y - place.y)
    expect min(to_edge, place.y - 91.0) < 2.0 * 46.0
  }
}

test "a plume is in plain view until its grill or its tail is covered, or leaves the picture" {
  screen = Screen {
    size: at(1500.0, 1000.0),
    lens: camera.whole_bay(at(1500.0, 1000.0)),
    covers: [Rect { x: 600.0, y: 0.0, width: 100.0, height: 500.0 }],
  }

  // This plume is 150 units long, and blows to the right.
  wind = Wind { from: 270.0, knots: 10.0 }
  shown = [-5.0, 10.0, 445.0, 465.0, 575.0, 695.0, 710.0, 1345.0, 1365.0].filter(
    x => screen.shows(Sign { place: at(x, 300.0), wind })
  )
  expect shown == [10.0, 445.0, 710.0, 1345.0]
}
