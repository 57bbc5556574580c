// Tapping buttons while other fingers are down.
import test_tabs { BrowserTab, css, wait }
import ./helpers {
  ease_until_17_40, is_rowing, mate, on_a_phone, reading, spells, text_of, the_bay,
  under_way_on_a_phone,
}

with test_tabs

fn touch(tab: BrowserTab, button: Str, finger: Int = 2) {
  box = tab.bounding_box(button)
  tab.finger_down(button, box.width / 2.0, box.height / 2.0, finger: finger)
}

fn tap(tab: BrowserTab, button: Str, finger: Int = 2) {
  touch(tab, button, finger: finger)
  tab.finger_up(finger: finger)
}

// Puts a finger on whatever is at a point of the window.
fn touch_at(tab: BrowserTab, x: F64, y: F64, finger: Int = 1) {
  top = css(if tab.is_visible("Paused") { "dialog" } else { "html" })
  box = tab.bounding_box(top)
  tab.finger_down(top, x - box.x, y - box.y, finger: finger)
}

fn crawling_with_a_finger_on_the_water() -> BrowserTab {
  tab = under_way_on_a_phone()
  ease_until_17_40(tab)
  tab.finger_down(the_bay(), 195.0, 120.0)
  tab
}

type Perch = nowhere | water | slider

test "a tap on Row starts one spell, with a finger on the water, on the slider or nowhere" {
  set_time_limit(120s)
  tab = under_way_on_a_phone()
  ease_until_17_40(tab)
  perch: Perch = each(:nowhere, :water, :slider)
  match perch {
    :nowhere => {}
    :water => tab.finger_down(the_bay(), 195.0, 120.0)
    :slider => tab.finger_down("Sheet", tab.bounding_box("Sheet").width - 5.0, 16.0)
  }

  tap(tab, "Row")
  wait(500ms)
  expect is_rowing(tab) and spells(tab) == "1 spell left"
  expect mate(tab) != "We're rowing already."
}

test "with a finger on the water, the other buttons act once, but not if a finger slides off" {
  set_time_limit(120s)
  tab = crawling_with_a_finger_on_the_water()
  touch(tab, "Row")
  tab.finger_move("Row", -100.0, -150.0, finger: 2)
  tab.finger_up(finger: 2)
  wait(500ms)
  expect spells(tab) == "2 spells left"

  tap(tab, "Wear round")
  wait(250ms)
  expect mate(tab) == "Bearing away, to bring the wind astern…"
  for button in ["Sound", "Show the whole bay"] { tap(tab, button) }
  wait(500ms)
  expect tab.attribute("Sound", "aria-pressed") == "false"
  expect tab.attribute("Show the whole bay", "aria-pressed") == "true"
}

test "with a finger on the water, Pause and Sail on work, and it steers again only once lifted" {
  set_time_limit(120s)
  tab = crawling_with_a_finger_on_the_water()
  tap(tab, "Pause")
  wait(2s)
  expect tab.is_visible("Paused") and text_of(tab, "[role=timer]") == "17:40"

  tap(tab, "Sail on")
  wait(2s)
  expect not tab.is_visible("Paused") and text_of(tab, "[role=timer]") > "17:40"
  held = reading(tab, "off-wind")
  tab.finger_move(the_bay(), 20.0, 330.0)
  wait(2s)
  expect reading(tab, "off-wind").is_near(held, 4.0)

  tab.finger_up()
  tab.finger_down(the_bay(), 20.0, 330.0)
  wait(2s)
  expect reading(tab, "off-wind") < held - 30.0
}

// Each button at sea and in a pause, with something that's on the page only once it has acted.
const tour: List<(Text, Text)> = [
  ("Cast off", css(".oars:enabled")),
  ("Sound", css("[aria-label=Sound][aria-pressed=false]")),
  ("Show the whole bay", css(".zoom[aria-pressed=true]")),
  ("Row", css(".callout", showing: "oars")),
  ("Wear round", css(".wear:disabled")),
  ("Pause", css("dialog")),
  ("Sail on", css(".oars:enabled")),
  ("Pause", css("dialog")),
  ("Start over", css(".callout button")),
  ("Cast off", css(".oars:enabled")),
  ("Pause", css("dialog")),
  ("Give up", css(".voyage:not(:has(dialog)) .oars:disabled")),
]

type Meanwhile = rests | slides | leaves | joins | brushes

// Taps a button while another finger does something at a point of the window.
fn tap_in_company(tab: BrowserTab, button: Str, meanwhile: Meanwhile, x: F64, y: F64) {
  if meanwhile is :rests | :slides | :leaves { touch_at(tab, x, y) }
  touch(tab, button)
  if meanwhile is :joins | :brushes { touch_at(tab, x, y) }
  if meanwhile == :slides { tab.finger_move(button, 0.0, 0.0) }
  if meanwhile is :leaves | :brushes { tab.finger_up() }
  tab.finger_up(finger: 2)
  if meanwhile is :rests | :slides | :joins { tab.finger_up() }
}

test "every button at sea or in a pause acts once, wherever another finger is and whatever it does" {
  set_time_limit(600s)

  // These are on the water, the slider and the orders, or on whatever a pause lays over them.
  (x, y) = each((195.0, 120.0), (350.0, 668.0), (200.0, 790.0))
  meanwhile: Meanwhile = each(:rests, :slides, :leaves, :joins, :brushes)
  tab = on_a_phone()
  tab.tap("Put to sea")
  for (button, sign) in tour {
    expect tab.count(sign) == 0
    tap_in_company(tab, button, meanwhile, x, y)
    wait(250ms)
    expect tab.count(sign) == 1
  }
}

test "a finger that leaves a button presses nothing, even if it comes back, but one may roll on it" {
  set_time_limit(120s)
  tab = under_way_on_a_phone()
  ease_until_17_40(tab)
  if each(false, true) { tab.finger_down(the_bay(), 195.0, 120.0) }

  // Row is about 90 pixels by 44, and Wear round is just to its left.
  for path in [[(45.0, 22.0), (-20.0, 22.0)], [(45.0, -30.0), (45.0, 22.0)]] {
    touch(tab, "Row")
    for (x, y) in path { tab.finger_move("Row", x, y, finger: 2) }
    tab.finger_up(finger: 2)
  }

  touch(tab, "Row")
  tab.cancel_touch()
  wait(250ms)
  expect spells(tab) == "2 spells left" and tab.is_enabled("Wear round")

  tab.finger_down(the_bay(), 195.0, 120.0)
  touch(tab, "Row")
  tab.finger_move("Row", 70.0, 30.0, finger: 2)
  tab.finger_up(finger: 2)
  wait(250ms)
  expect spells(tab) == "1 spell left"
}

test "fingers on two buttons at once each press their own, whichever lifts first" {
  set_time_limit(120s)
  tab = under_way_on_a_phone()
  touch(tab, "Sound", finger: 1)
  touch(tab, "Show the whole bay", finger: 2)
  for finger in each([1, 2], [2, 1]) { tab.finger_up(finger: finger) }
  expect tab.attribute("Sound", "aria-pressed") == "false"
  expect tab.attribute("Show the whole bay", "aria-pressed") == "true"
}

test "the finger that was steering can lift during a pause without ending it" {
  tab = under_way_on_a_phone()
  tab.finger_down(the_bay(), 10.0, 250.0)
  tap(tab, "Pause")
  tab.finger_up()
  wait(1s)
  expect tab.is_visible("Paused")
}

test "a double tap on Pause doesn't give up, even in a window where Give up appears under it" {
  set_time_limit(120s)
  tab = under_way_on_a_phone(width: 360, height: 1080)
  pause = tab.bounding_box("Pause")
  for (has_company, across) in [(each(false, true), 38.0), (each(false, true), 6.0)] {
    if has_company { touch_at(tab, 180.0, 500.0) }
    touch_at(tab, pause.x + across, pause.y + 30.0, finger: 2)
    tab.finger_up(finger: 2)
    if has_company { tab.finger_up() }
    wait(200ms)
  }

  expect tab.is_visible("Paused") and tab.bounding_box("Give up").overlaps(pause)

  // After a moment, a tap on the same spot is meant.
  wait(500ms)
  touch_at(tab, pause.x + 6.0, pause.y + 30.0, finger: 2)
  tab.finger_up(finger: 2)
  expect mate(tab) == "The other boats are coming in…"
}

test "with a finger down, a double tap on Sail on doesn't press the button that's beneath it" {
  tab = under_way_on_a_phone()
  wear = tab.bounding_box("Wear round")
  tab.finger_down(the_bay(), 195.0, 120.0)
  tap(tab, "Pause")
  wait(500ms)
  expect tab.bounding_box("Sail on").overlaps(wear)
  for _ in 0..2 {
    touch_at(tab, 80.0, wear.y + 5.0, finger: 2)
    tab.finger_up(finger: 2)
    wait(200ms)
  }

  wait(500ms)
  expect not tab.is_visible("Paused") and tab.is_enabled("Wear round")
}

test "a finger that scrolls the page by a button doesn't press it" {
  tab = under_way_on_a_phone()
  before = tab.bounding_box("Sound")
  touch(tab, "Sound")
  tab.finger_move("Sound", 22.0, -100.0, finger: 2)
  expect tab.bounding_box("Sound").y < before.y
  if each(false, true) { tab.finger_down(the_bay(), 195.0, 300.0) }
  tab.finger_up(finger: 2)
  expect tab.attribute("Sound", "aria-pressed") == "true"
}
