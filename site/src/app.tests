import test_tabs { css, wait }
import ./helpers {
  at_the_start, mate, on_a_phone, reading, sail_until, text_of, the_bay, under_way,
  under_way_on_a_phone,
}

with test_tabs

test "the clock waits for the player to cast off, and then runs at a minute a second" {
  tab = at_the_start()
  wait(3s)
  expect text_of(tab, "[role=timer]") == "17:30"
  tab.press("space")
  wait(3600ms)
  expect text_of(tab, "[role=timer]") == "17:33"
  expect tab.is_visible("She's drawing well. Watch the smoke.")
}

test "a press on the water before the start doesn't send the boat off the course that's shown" {
  tab = at_the_start()
  tab.point_at(the_bay(), 1450.0, 700.0)
  tab.pointer_down()
  tab.pointer_up()
  tab.click("Cast off")
  wait(3s)
  expect reading(tab, "off-wind").is_near(101.0, 5.0)
}

type Gesture = click | drag | tap | key(Text)

test "whatever is pressed before the start, the boat sets off as the picture and the slider show" {
  set_time_limit(120s)
  tab = at_the_start()
  gesture: Gesture = each(:click, :drag, :tap, :key("left"), :key("up"))
  match gesture {
    :click => tab.click(the_bay())
    :drag => tab.drag(the_bay(), css(".board"))
    :tap => tab.tap(the_bay())
    :key(name) => tab.key_down(name)
  }

  (off_wind, sheet) = (reading(tab, "off-wind"), tab.value("Sheet"))
  tab.click("Cast off")
  wait(2s)
  expect reading(tab, "off-wind").is_near(off_wind, 2.0) and tab.value("Sheet") == sheet
}

test "the boat turns while a key is held, and then keeps her heading" {
  tab = under_way()
  wait(1s)
  before = reading(tab, "off-wind")
  tab.key_down("right")
  wait(500ms)
  tab.key_up("right")
  wait(2s)

  // The wind is on the left, and she turns at about 60 degrees a second.
  expect 26.0 <= reading(tab, "off-wind") - before <= 34.0
}

test "with both keys for a turn down, the boat turns no faster, and until the second is let go" {
  set_time_limit(120s)
  (first, second, degrees) =
    each(("d", "right", 30.0), ("right", "d", 30.0), ("a", "left", -30.0), ("left", "a", -30.0))
  tab = under_way()
  wait(1s)
  before = reading(tab, "off-wind")
  for name in [first, second] { tab.key_down(name) }
  for name in [first, second] {
    wait(250ms)
    tab.key_up(name)
  }

  wait(2s)
  expect (reading(tab, "off-wind") - before).is_near(degrees, 4.0)
}

test "with both keys for the sheet down, it moves no faster, and until the second is let go" {
  set_time_limit(120s)
  (first, second, sheet) =
    each(("up", "w", "13"), ("w", "up", "13"), ("down", "s", "73"), ("s", "down", "73"))
  tab = under_way()
  wait(1s)
  expect tab.value("Sheet") == "43"
  for name in [first, second] { tab.key_down(name) }
  for name in [first, second] {
    wait(250ms)
    tab.key_up(name)
  }

  // The sheet runs 60 in a second.
  wait(1s)
  expect tab.value("Sheet") == sheet
}

test "steered at the wind by the pointer, the boat stops and the mate says why" {
  tab = under_way()
  tab.point_at(the_bay(), 1305.0, 985.0)
  tab.pointer_down()
  tab.pointer_up()

  // A pointer that's only passing over the water doesn't steer.
  tab.point_at(the_bay(), 700.0, 400.0)
  wait(7s)
  expect reading(tab, "off-wind") < 10.0 and text_of(tab, "#speed") == "0.0 kn"
  expect tab.is_visible("Too near the wind! Steer out of the red wedge.")
}

test "the keys and the slider both trim the sail, and bad trim costs speed" {
  tab = under_way()
  wait(4s)
  trimmed = reading(tab, "speed")
  tab.key_down("up")
  wait(4s)
  tab.key_up("up")
  expect tab.value("Sheet") == "0" and reading(tab, "speed") < trimmed - 1.5
  expect tab.is_visible("The sail is too tight. Ease it out ↓")
  tab.type("Sheet", "100")
  wait(2s)
  expect tab.is_visible("The sail is spilling wind. Haul it in ↑")
}

test "wearing round takes time, and pressing again meanwhile doesn't undo it" {
  tab = under_way()
  tab.press("space")
  wait(3s)
  tab.press("space")
  expect tab.is_visible("Sail to starboard") and tab.is_disabled("Wear round")
  wait(2s)
  expect tab.is_visible("Sail to port") and tab.is_enabled("Wear round")
  wait(6s)
  expect tab.is_visible("Sail to port")
}

test "Shift with Space wears round, and the mate tells each step" {
  tab = under_way()
  tab.press("shift+space")
  sail_until(tab, "17:31")
  expect mate(tab) == "Bearing away, to bring the wind astern…"
  sail_until(tab, "17:33")
  expect mate(tab) == "Walking the yard round the mast…"
  sail_until(tab, "17:35")
  expect tab.is_visible("Sail to port")
}

test "Ctrl with Space is left to the browser" {
  tab = under_way()
  tab.press("ctrl+space")
  sail_until(tab, "17:36")
  expect tab.is_visible("Sail to starboard")
}

test "a pause stops the clock, and lets go of the keys" {
  tab = under_way()
  wait(1500ms)
  before = reading(tab, "off-wind")
  tab.key_down("right")
  tab.key_down("d")
  tab.press("p")
  wait(5s)
  tab.click("Sail on")
  expect text_of(tab, "[role=timer]") == "17:31"
  wait(1500ms)
  expect reading(tab, "off-wind").is_near(before, 2.0)
}

test "P ends a pause, but the browser's own shortcuts with P don't" {
  tab = under_way()
  tab.press("p")
  tab.press(each("ctrl+p", "meta+p", "alt+p"))
  expect tab.is_visible("Sail on")
  tab.press("p")
  expect not tab.is_visible("Sail on")
}

test "Space that's still held from a wear doesn't end a pause, though a fresh press does" {
  tab = under_way()
  tab.key_down("space")
  tab.click("Pause")
  tab.key_repeat("space")
  tab.key_up("space")
  expect tab.is_visible("Sail on")
  tab.press("space")
  expect not tab.is_visible("Sail on")
}

test "leaving the tab pauses the race, which can then be started over" {
  tab = under_way()
  wait(2s)
  tab.hide()
  tab.show()
  tab.click("Start over")
  expect text_of(tab, "[role=timer]") == "17:30" and tab.is_focused("Cast off")
}

test "the tide falls and uncovers a bank, while the grills are lit and their smoke turns seaward" {
  set_time_limit(120s)
  tab = under_way()
  wait(500ms)
  expect text_of(tab, "#grills") == "1 of 10 grills lit" and text_of(tab, "#tide") == "3.5 m"
  covered = tab.color_at(the_bay(), 365.0, 660.0)
  expect covered.b > covered.r + 50

  wait(60s)
  expect text_of(tab, "#grills") == "10 of 10 grills lit" and text_of(tab, "#tide") == "1.9 m"
  dry = tab.color_at(the_bay(), 365.0, 660.0)
  expect dry.r > dry.b + 20

  // Juma's grill is at 320 across, and the land breeze is blowing straight down the picture.
  expect tab.color_at(the_bay(), 322.0, 350.0).r > tab.color_at(the_bay(), 360.0, 350.0).r + 50
}

test "sound that's turned off stays off" {
  tab = at_the_start()
  expect tab.attribute("Sound", "aria-pressed") == "true"
  tab.click("Sound")
  tab.reload()
  tab.click("Put to sea")
  expect tab.attribute("Sound", "aria-pressed") == "false"
}

test "the keys still work the boat after a button has been clicked" {
  tab = under_way()
  tab.click("Sound")
  tab.press("space")
  wait(6s)
  expect tab.is_visible("Sail to port") and tab.attribute("Sound", "aria-pressed") == "false"

  // This button is disabled while it still has the focus.
  tab.click("Wear round")
  wait(1s)
  tab.press("p")
  expect tab.is_visible("Sail on")
  tab.press("p")
  expect not tab.is_visible("Sail on")
}

test "on a phone, the helm is in reach, and a finger steers until its touch is canceled" {
  tab = under_way_on_a_phone()
  wear = tab.bounding_box("Wear round")
  expect wear.y + wear.height < 800.0 and not tab.overflows_horizontally(css("html"))

  // The touch is a boat's length to the left. If it stuck, the boat would circle there.
  tab.tap("Show the whole bay")
  tab.finger_down(the_bay(), 340.0, 523.0)
  tab.cancel_touch()
  wait(7s)
  expect reading(tab, "off-wind").is_near(58.0, 6.0) and reading(tab, "speed") > 3.0
}

test "on a phone that's held sideways, the mate's words don't hide the button for the whole bay" {
  tab = under_way()
  tab.resize(667, 375)
  wait(500ms)
  expect not tab.bounding_box("Show the whole bay").overlaps(tab.bounding_box(css(".callout")))
}

test "on a small screen of any shape, every control is in view and clear of the mate's words" {
  set_time_limit(120s)
  tab = under_way()
  tab.press("space")
  for (width, height) in [(320, 568), (390, 800), (600, 600), (568, 320), (740, 360), (844, 390)] {
    tab.resize(width, height)
    wait(250ms)
    callout = tab.bounding_box(css(".callout"))
    for control in ["Show the whole bay", "Sound", "Pause", "Sheet", "Wear round", "Row"] {
      box = tab.bounding_box(control)
      expect box.x + box.width <= F64(width) and box.y + box.height <= F64(height)
      expect not box.overlaps(callout)
    }
  }
}

test "on a phone of any shape, the news of three landings is in sight, off the bay and all controls" {
  set_time_limit(300s)
  tab = on_a_phone(width: 320, height: 568)
  tab.type("Evening", "7")
  tab.tap("Put to sea")
  tab.tap("Cast off")
  wait(78s)
  for (width, height) in [(320, 568), (390, 800), (600, 600), (568, 320), (740, 360), (932, 430)] {
    tab.resize(width, height)
    news = tab.bounding_boxes(css(".toast"))
    kept_clear = tab.bounding_boxes(css(".bay, .instruments, aside button, aside input"))
    expect news.size == 3
    for line in news {
      expect line.x >= 0.0 and line.x + line.width <= F64(width)
      expect line.y >= 0.0 and line.y + line.height <= F64(height)
      expect kept_clear.filter(box => box.overlaps(line)) == []
    }

    tab.press("p")
    for box in tab.bounding_boxes(css("dialog button")) {
      expect not news.any(line => line.overlaps(box))
    }

    tab.press("p")
  }
}

test "the longest evening number still leaves room for that news under the helm" {
  tab = on_a_phone(width: 320, height: 568)
  tab.type("Evening", "999999")
  tab.tap("Put to sea")
  wear = tab.bounding_box("Wear round")

  // Each of the three lines is 16 pixels high.
  expect wear.y + wear.height <= 568.0 - 48.0 and not tab.overflows_horizontally(css("aside"))
}

test "on the smallest upright phone, the lessons leave the pause's last button in view" {
  tab = under_way()
  tab.resize(320, 568)
  tab.press("p")
  wait(500ms)
  (button, sheet) = (tab.bounding_box("Give up"), tab.bounding_box(css("dialog")))
  expect button.y + button.height < sheet.y + sheet.height
}

test "nothing that's clicked or typed at random breaks the page" {
  set_time_limit(180s)
  under_way().run_random_steps(40)
}

test "the green band and the red wedge are where the wind puts them" {
  tab = at_the_start()
  wait(500ms)

  // At 101 degrees off the wind, the best sheet is (101 - 45) / 130 of the way out.
  (band, track) = (tab.bounding_box(css(".trim-band")), tab.bounding_box(css(".trim-track")))
  expect text_of(tab, "#off-wind") == "101°"
  expect ((band.x + band.width / 2.0 - track.x) / track.width).is_near(0.43, 0.01)

  // The boat is at (1348, 920), and the sea breeze comes from below it.
  expect tab.color_at(the_bay(), 1344.0, 972.0).r > tab.color_at(the_bay(), 1385.0, 962.0).r + 40
}
