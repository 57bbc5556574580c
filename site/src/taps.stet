// A browser makes no click of a tap while another finger is on the screen. This makes those clicks,
// for every button on the page, and leaves a lone finger to the browser.
import browser
import page { Rect }
import ./rules/geometry { Vector, at }

// A finger that came down on a button. `box` is where the button was then, and `has_company` is
// whether any other finger has been down with it.
data Tap { button: HTMLButtonElement, box: Rect, start: Vector, has_company: Bool = false }

// A browser gives a button a touch that lands just beside it, and no finger keeps quite still.
const wobble = 10.0
const double_tap_spread = 24.0

// The fingers that haven't yet left their buttons.
var taps = Map<Int, Tap>()

// The last tap, while it could still be the first half of a double one.
var recent: Tap? = none

pub fn listen() {
  document.on_touchstart(event => begin(event))
  document.on_touchmove(event => follow(event))
  document.on_touchend(event => end(event))
}

fn Tap.reaches(self, place: Vector) -> Bool {
  is_inside = @box.x <= place.x <= @box.x + @box.width and @box.y <= place.y <= @box.y + @box.height
  is_inside or place.distance_to(@start) <= wobble
}

fn place_of(touch: Touch) -> Vector { at(touch.client_x, touch.client_y) }

// Fingers that change together are all listed in the event that each one's element gets.
fn own_touches(event: TouchEvent) -> List<Touch> {
  event.changed_touches.filter(touch => touch.target == event.target)
}

fn begin(event: TouchEvent) {
  for touch in own_touches(event) {
    // A touch that was canceled may have had this number.
    @taps.swap_remove(touch.identifier)
    button = touch.target.as<browser.Element>()?.closest("button") else continue
    box = button.get_bounding_client_rect()
    @taps[touch.identifier] = Tap {
      button,
      box: Rect { x: box.x, y: box.y, width: box.width, height: box.height },
      start: place_of(touch),
    }
  }

  if event.touches.size > 1 {
    for _, edit tap in @taps { tap.has_company = true }
  }
}

fn follow(event: TouchEvent) {
  for touch in own_touches(event) {
    if @taps.get(touch.identifier) is some(tap) and not tap.reaches(place_of(touch)) {
      @taps.swap_remove(touch.identifier)
    }
  }
}

fn end(event: TouchEvent) {
  follow(event)
  for touch in own_touches(event) {
    tap = @taps.swap_remove(touch.identifier) else continue
    is_stray = is_stray_second_half(tap)

    // Otherwise a browser that does make a click would press as well.
    if (tap.has_company or is_stray) and event.cancelable { event.prevent_default() }
    if is_stray { continue }

    remember(tap)
    if tap.has_company { press(tap.button) }
  }
}

// The first half of a double tap may put another button under the finger. Stet drops the second
// half if it's close by, but only if both are the browser's clicks. More is at stake in a
// dialog, such as Give up, so there it's dropped anywhere on the first half's button.
fn is_stray_second_half(tap: Tap) -> Bool {
  first = @recent else return false
  if first.button == tap.button or not first.reaches(tap.start) { return false }
  if tap.button.closest("dialog") is not none { return true }

  (first.has_company or tap.has_company) and first.start.distance_to(tap.start) <= double_tap_spread
}

action remember(tap: Tap) {
  restart if running

  @recent = tap
  await sleep(500ms)
  @recent = none
}

action press(button: HTMLButtonElement) {
  queue if running

  await button.click()
}
