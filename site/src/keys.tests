// Sailing and pausing by the keyboard. rowing.tests has R, and test/layouts.py has other layouts.
import test_tabs { wait }
import ./helpers { mate, reading, sail_until, text_of, under_way }

with test_tabs

test "the boat turns while a key is held, and then keeps her heading" {
  tab = under_way()
  wait(1s)
  before = reading(tab, "off-wind")
  tab.key_down("right")
  wait(500ms)
  tab.key_up("right")
  wait(2s)

  // The wind is on the left, and she turns at about 60 degrees a second.
  expect 26.0 <= reading(tab, "off-wind") - before <= 34.0
}

test "with both keys for a turn down, the boat turns no faster, and until the second is let go" {
  set_time_limit(120s)
  (first, second, degrees) =
    each(("d", "right", 30.0), ("right", "d", 30.0), ("a", "left", -30.0), ("left", "a", -30.0))
  tab = under_way()
  wait(1s)
  before = reading(tab, "off-wind")
  for name in [first, second] { tab.key_down(name) }
  for name in [first, second] {
    wait(250ms)
    tab.key_up(name)
  }

  wait(2s)
  expect (reading(tab, "off-wind") - before).is_near(degrees, 4.0)
}

test "with both keys for the sheet down, it moves no faster, and until the second is let go" {
  set_time_limit(120s)
  (first, second, sheet) =
    each(("up", "w", "13"), ("w", "up", "13"), ("down", "s", "73"), ("s", "down", "73"))
  tab = under_way()
  wait(1s)
  expect tab.value("Sheet") == "43"
  for name in [first, second] { tab.key_down(name) }
  for name in [first, second] {
    wait(250ms)
    tab.key_up(name)
  }

  // The sheet runs 60 in a second.
  wait(1s)
  expect tab.value("Sheet") == sheet
}

test "the keys and the slider both trim the sail, and bad trim costs speed" {
  tab = under_way()
  wait(4s)
  trimmed = reading(tab, "speed")
  tab.key_down("up")
  wait(4s)
  tab.key_up("up")
  expect tab.value("Sheet") == "0" and reading(tab, "speed") < trimmed - 1.5
  expect tab.is_visible("The sail is too tight. Ease it out ↓")
  tab.type("Sheet", "100")
  wait(2s)
  expect tab.is_visible("The sail is spilling wind. Haul it in ↑")
}

test "wearing round takes time, and pressing again meanwhile doesn't undo it" {
  tab = under_way()
  tab.press("space")
  wait(3s)
  tab.press("space")
  expect tab.is_visible("Sail to starboard") and tab.is_disabled("Wear round")
  wait(2s)
  expect tab.is_visible("Sail to port") and tab.is_enabled("Wear round")
  wait(6s)
  expect tab.is_visible("Sail to port")
}

test "Shift with Space wears round, and the mate tells each step" {
  tab = under_way()
  tab.press("shift+space")
  sail_until(tab, "17:31")
  expect mate(tab) == "Bearing away, to bring the wind astern…"
  sail_until(tab, "17:33")
  expect mate(tab) == "Walking the yard round the mast…"
  sail_until(tab, "17:35")
  expect tab.is_visible("Sail to port")
}

test "Ctrl with Space is left to the browser" {
  tab = under_way()
  tab.press("ctrl+space")
  sail_until(tab, "17:36")
  expect tab.is_visible("Sail to starboard")
}

test "a pause stops the clock, and lets go of the keys" {
  tab = under_way()
  wait(1500ms)
  before = reading(tab, "off-wind")
  tab.key_down("right")
  tab.key_down("d")
  tab.press("p")
  wait(5s)
  tab.click("Sail on")
  expect text_of(tab, "[role=timer]") == "17:31"
  wait(1500ms)
  expect reading(tab, "off-wind").is_near(before, 2.0)
}

test "P ends a pause, but the browser's own shortcuts with P don't" {
  tab = under_way()
  tab.press("p")
  tab.press(each("ctrl+p", "meta+p", "alt+p"))
  expect tab.is_visible("Sail on")
  tab.press("p")
  expect not tab.is_visible("Sail on")
}

test "Space that's still held from a wear doesn't end a pause, though a fresh press does" {
  tab = under_way()
  tab.key_down("space")
  tab.click("Pause")
  tab.key_repeat("space")
  tab.key_up("space")
  expect tab.is_visible("Sail on")
  tab.press("space")
  expect not tab.is_visible("Sail on")
}

test "the keys still work the boat after a button has been clicked" {
  tab = under_way()
  tab.click("Sound")
  tab.press("space")
  wait(6s)
  expect tab.is_visible("Sail to port") and tab.attribute("Sound", "aria-pressed") == "false"

  // This button is disabled while it still has the focus.
  tab.click("Wear round")
  wait(1s)
  tab.press("p")
  expect tab.is_visible("Sail on")
  tab.press("p")
  expect not tab.is_visible("Sail on")
}
