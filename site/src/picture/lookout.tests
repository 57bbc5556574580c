// Helps a test to hold the picture against the truth. It sails an evening in the page, and the same
// evening by the rules alone, with nobody touching the helm in either.
import test_tabs { BrowserTab, TestColor, open_blank_tab, wait }
import ../helpers { at_the_quay, load, text_of, the_bay }
import ../rules/clock
import ../rules/crew { player }
import ../rules/evening { Evening }
import ../rules/geometry { Vector, at }
import ../rules/market { Fish }
import ../rules/race { Race }
import ../rules/week { Week }
import ../rules/wind { Wind }
import ./camera { Camera }

// `canvas` is the picture's size in pixels.
pub data Lookout { tab: BrowserTab, truth: Race, canvas: Vector }

pub const frame = 250ms

// In the usual window, a pixel of the canvas is exactly one unit of the bay.
pub fn Lookout.new(
  evening: Int,
  is_still: Bool = true,
  window: (Int, Int) = (1812, 1000),
) -> Lookout {
  tab = open_blank_tab()
  tab.resize(window.0, window.1)
  tab.set_reduced_motion(is_still)
  tab.visit("/")
  tab.set_frame_rate(4)
  tab.type("Evening", "{evening}")
  tab.click("Put to sea")
  tab.click("Cast off")
  box = tab.bounding_box(the_bay())
  Lookout { tab, truth: Race(Evening(evening)), canvas: at(box.width, box.height) }
}

// The first loading of a week, with these baskets aboard.
pub fn Lookout.loaded(evening: Int, hold: List<Fish>) -> Lookout {
  tab = at_the_quay(first: evening)
  wait(frame)
  load(tab, hold.map(fish => fish.name).join(" "))
  tab.set_reduced_motion(true)
  tab.click("Cast off")
  Lookout { tab, truth: Week("", evening).race_with(hold), canvas: at(1500.0, 1000.0) }
}

pub fn Lookout.resize(edit self, window: (Int, Int)) {
  @tab.resize(window.0, window.1)
  box = @tab.bounding_box(the_bay())
  @canvas = at(box.width, box.height)
}

// A frame is a quarter of a minute, so this stops on the minute's first tick.
pub fn Lookout.sail_until(edit self, minute: Int) {
  if @tab.is_visible("Sail on") { @tab.click("Sail on") }

  helm = copy @truth.entrant(player).helm
  while @truth.tick < minute * clock.ticks_per_minute { @truth.advance(helm) }
  while text_of(@tab, "[role=timer]") < clock.time_of_day(@truth.tick) { wait(frame) }
}

pub fn Lookout.pause_at(edit self, minute: Int) {
  @sail_until(minute)
  @tab.press("p")
  wait(frame)
}

pub fn Lookout.lens(self) -> Camera { camera.following(@canvas, @truth.entrant(player).boat.place) }

pub fn Lookout.pixel_of(self, place: Vector) -> Vector {
  (place - @lens().corner) * @lens().pixels_per_unit
}

pub fn Lookout.color_at(self, place: Vector) -> TestColor {
  pixel = @pixel_of(place)
  @tab.color_at(the_bay(), pixel.x, pixel.y)
}

pub fn Lookout.has_color(self, place: Vector, wanted: Str) -> Bool {
  hex(@color_at(place)) == wanted
}

pub fn hex(color: TestColor) -> Text { "#{color.r.hex(2)}{color.g.hex(2)}{color.b.hex(2)}" }

pub fn Lookout.wind_at(self, place: Vector) -> Wind {
  @truth.evening.weather.wind_at(place, @truth.minute())
}

// Whether a boat, its name or the marks round it could be drawn over a place.
pub fn Lookout.is_near_a_boat(self, place: Vector) -> Bool {
  @truth.entrants.any(
    entrant => entrant.boat.place.distance_to(place)
      < (if entrant.crew == player { 140.0 } else { 100.0 })
  )
}

// The distance from a place to the nearest point of a straight line between two others.
pub fn distance_to_line(place: Vector, from: Vector, to: Vector) -> F64 {
  (along, offset) = (to - from, place - from)
  share = (offset.x * along.x + offset.y * along.y) / along.length().powi(2)
  place.distance_to(from + along * share.clamp(0.0, 1.0))
}
