// Steering by pointing at the water, and the button that shows the whole bay.
import random
import test_tabs { BrowserTab, css, wait }
import ../helpers {
  another_tab, at_the_start, on_a_phone, reading, sail_until, text_of, the_bay, under_way,
  under_way_on_a_phone,
}

with test_tabs

test "a finger goes on steering after another has brushed the water" {
  set_time_limit(120s)
  tab = under_way_on_a_phone()
  tab.finger_down(the_bay(), 20.0, 250.0)
  wait(2s)
  if each(false, true) {
    tab.finger_down(the_bay(), 60.0, 250.0, finger: 2)
    tab.finger_up(finger: 2)
  }

  tab.finger_move(the_bay(), 370.0, 100.0)
  wait(3s)
  expect reading(tab, "off-wind").is_near(160.0, 5.0)
}

test "when the first of two fingers lifts, the second goes on steering" {
  set_time_limit(120s)
  tab = under_way_on_a_phone()
  tab.finger_down(the_bay(), 20.0, 250.0)
  wait(2s)
  tab.finger_down(the_bay(), 60.0, 250.0, finger: 2)
  tab.finger_up(finger: 1)
  tab.finger_move(the_bay(), 370.0, 100.0, finger: 2)
  wait(3s)
  expect reading(tab, "off-wind").is_near(160.0, 5.0)
}

// A pixel of the water, and about how far off the wind it lies in a race's first minutes.
table Spot | x: F64 | y: F64 | off_wind: F64 {
  left     | 20.0   | 250.0  | 104.0
  ahead    | 195.0  | 120.0  | 133.0
  right    | 370.0  | 100.0  | 162.0
}

data Finger { number: Int, spot: Spot, is_let_go: Bool = false }

test "however three fingers come, go and move, the boat is steered for the latest since a pause" {
  set_time_limit(400s)
  var dice = random.new(each(0..6)), down = List<Finger>(), course = 101.0
  tab = under_way_on_a_phone()
  for _ in 0..9 {
    (number, spot) = (1 + dice.below(3), Spot.all[dice.below(3)])
    match (down.find_where(finger => finger.number == number), dice.below(8)) {
      (_, 0) => {
        for _ in 0..2 { tab.press("p") }
        for edit finger in down { finger.is_let_go = true }
      }
      (none, _) => {
        tab.finger_down(the_bay(), spot.x, spot.y, finger: number)
        down.push(Finger { number, spot })
      }
      (some(position), 1..=3) => {
        tab.finger_move(the_bay(), spot.x, spot.y, finger: number)
        down[position].spot = spot
      }
      (some(position), _) => {
        tab.finger_up(finger: number)
        down.remove(position)
      }
    }

    if down.last_where(finger => not finger.is_let_go) is some(latest) {
      course = latest.spot.off_wind
    }

    wait(1250ms)
    expect reading(tab, "off-wind").is_near(course, 10.0)
  }
}

test "a finger that's on the water at casting off steers from then on" {
  tab = on_a_phone()
  tab.tap("Put to sea")
  tab.finger_down(the_bay(), Spot.right.x, Spot.right.y)
  wait(1s)
  expect reading(tab, "off-wind") == 101.0
  tab.finger_down("Cast off", 20.0, 20.0, finger: 2)
  tab.finger_up(finger: 2)
  wait(2s)
  expect reading(tab, "off-wind").is_near(Spot.right.off_wind, 10.0)
}

test "when the latest finger lifts, the one before it steers, though it hasn't moved" {
  set_time_limit(120s)
  tab = under_way_on_a_phone()
  for i, spot in Spot.all { tab.finger_down(the_bay(), spot.x, spot.y, finger: i + 1) }
  for i, spot in reverse Spot.all {
    wait(1250ms)
    expect reading(tab, "off-wind").is_near(spot.off_wind, 10.0)
    tab.finger_up(finger: i + 1)
  }
}

test "a steering key overrides a finger, which has the helm again once the key is let go" {
  tab = under_way_on_a_phone()
  tab.finger_down(the_bay(), Spot.right.x, Spot.right.y)
  wait(2s)
  expect reading(tab, "off-wind").is_near(157.0, 2.0)
  tab.key_down("left")
  wait(1s)
  expect reading(tab, "off-wind").is_near(99.0, 2.0)
  tab.key_up("left")
  wait(2s)
  expect reading(tab, "off-wind").is_near(160.0, 2.0)
}

test "a lone tap loads one basket, and a finger on the loading's picture never steers" {
  set_time_limit(120s)
  tab = on_a_phone()
  tab.tap("Sail a week")
  for reckoning in ["1|5,000", "2|10,000"] {
    tab.tap("More tuna")
    expect text_of(tab, "#baskets, #cost") == reckoning
  }

  if each(false, true) { tab.finger_down(the_bay(), Spot.right.x, Spot.right.y) }
  tab.finger_down("Cast off", 20.0, 20.0, finger: 2)
  tab.finger_up(finger: 2)
  expect tab.is_visible("Wear round")
  sail_until(tab, "17:33")
  expect reading(tab, "off-wind").is_near(102.0, 1.0)
}

fn on_a_laptop() -> BrowserTab {
  tab = another_tab(width: 1366, height: 768)
  for button in ["Put to sea", "Cast off"] { tab.click(button) }
  tab
}

test "a drag that's let go off the bay stops steering, and the mouse then only passes over it" {
  set_time_limit(240s)
  tab = on_a_laptop()
  tab.point_at(the_bay(), 700.0, 500.0)
  tab.pointer_down()
  wait(1s)
  tab.point_at(css(".board"), 50.0, 50.0)
  tab.pointer_up()
  wait(3s)
  expect reading(tab, "off-wind").is_near(174.0, 2.0)
  tab.point_at(the_bay(), 100.0, 700.0)
  wait(3s)
  expect reading(tab, "off-wind").is_near(176.0, 2.0)
}

const whole_bay = "Show the whole bay"

test "a phone offers the whole bay only after casting off, and keeps that choice on starting over" {
  tab = on_a_phone()
  tab.tap("Put to sea")
  wait(500ms)
  expect not tab.is_visible(whole_bay)
  for button in ["Cast off", whole_bay, "Pause", "Start over"] { tab.tap(button) }
  wait(500ms)
  expect not tab.is_visible(whole_bay)
  tab.tap("Cast off")
  expect tab.attribute(whole_bay, "aria-pressed") == "true"
}

test "a laptop has room for the whole bay, so it isn't offered" {
  tab = on_a_laptop()
  wait(500ms)
  expect not tab.is_visible(whole_bay)
}

test "a press on the water before the start doesn't send the boat off the course that's shown" {
  tab = at_the_start()
  tab.point_at(the_bay(), 1450.0, 700.0)
  tab.pointer_down()
  tab.pointer_up()
  tab.click("Cast off")
  wait(3s)
  expect reading(tab, "off-wind").is_near(101.0, 5.0)
}

test "steered at the wind by the pointer, the boat stops and the mate says why" {
  tab = under_way()
  tab.point_at(the_bay(), 1305.0, 985.0)
  tab.pointer_down()
  tab.pointer_up()

  // A pointer that's only passing over the water doesn't steer.
  tab.point_at(the_bay(), 700.0, 400.0)
  wait(7s)
  expect reading(tab, "off-wind") < 10.0 and text_of(tab, "#speed") == "0.0 kn"
  expect tab.is_visible("Too near the wind! Steer out of the red wedge.")
}

test "on a phone, the helm is in reach, and a finger steers until its touch is canceled" {
  tab = under_way_on_a_phone()
  wear = tab.bounding_box("Wear round")
  expect wear.y + wear.height < 800.0 and not tab.overflows_horizontally(css("html"))

  // The touch is a boat's length to the left. If it stuck, the boat would circle there.
  tab.tap("Show the whole bay")
  tab.finger_down(the_bay(), 340.0, 523.0)
  tab.cancel_touch()
  wait(7s)
  expect reading(tab, "off-wind").is_near(58.0, 6.0) and reading(tab, "speed") > 3.0
}
