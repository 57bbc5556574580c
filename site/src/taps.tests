// Tapping buttons while other fingers are down.
import test_tabs { BrowserTab, wait }
import ./helpers {
  ease_until_17_40, is_rowing, mate, reading, spells, text_of, the_bay, under_way_on_a_phone,
}

with test_tabs

fn touch(tab: BrowserTab, button: Str, finger: Int = 2) {
  box = tab.bounding_box(button)
  tab.finger_down(button, box.width / 2.0, box.height / 2.0, finger: finger)
}

fn tap(tab: BrowserTab, button: Str, finger: Int = 2) {
  touch(tab, button, finger: finger)
  tab.finger_up(finger: finger)
}

fn crawling_with_a_finger_on_the_water() -> BrowserTab {
  tab = under_way_on_a_phone()
  ease_until_17_40(tab)
  tab.finger_down(the_bay(), 195.0, 120.0)
  tab
}

type Perch = nowhere | water | slider

test "a tap on Row starts one spell, with a finger on the water, on the slider or nowhere" {
  set_time_limit(120s)
  tab = under_way_on_a_phone()
  ease_until_17_40(tab)
  perch: Perch = each(:nowhere, :water, :slider)
  match perch {
    :nowhere => {}
    :water => tab.finger_down(the_bay(), 195.0, 120.0)
    :slider => tab.finger_down("Sheet", tab.bounding_box("Sheet").width - 5.0, 16.0)
  }

  tap(tab, "Row")
  wait(500ms)
  expect is_rowing(tab) and spells(tab) == "1 spell left"
  expect mate(tab) != "We're rowing already."
}

test "with a finger on the water, the other buttons act once, but not if a finger slides off" {
  set_time_limit(120s)
  tab = crawling_with_a_finger_on_the_water()
  touch(tab, "Row")
  tab.finger_move("Row", -100.0, -150.0, finger: 2)
  tab.finger_up(finger: 2)
  wait(500ms)
  expect spells(tab) == "2 spells left"

  tap(tab, "Wear round")
  wait(250ms)
  expect mate(tab) == "Bearing away, to bring the wind astern…"
  for button in ["Sound", "Show the whole bay"] { tap(tab, button) }
  wait(500ms)
  expect tab.attribute("Sound", "aria-pressed") == "false"
  expect tab.attribute("Show the whole bay", "aria-pressed") == "true"
}

test "with a finger on the water, Pause and Sail on work, and it steers again only once lifted" {
  set_time_limit(120s)
  tab = crawling_with_a_finger_on_the_water()
  tap(tab, "Pause")
  wait(2s)
  expect tab.is_visible("Paused") and text_of(tab, "[role=timer]") == "17:40"

  tap(tab, "Sail on")
  wait(2s)
  expect not tab.is_visible("Paused") and text_of(tab, "[role=timer]") > "17:40"
  held = reading(tab, "off-wind")
  tab.finger_move(the_bay(), 20.0, 330.0)
  wait(2s)
  expect reading(tab, "off-wind").is_near(held, 4.0)

  tab.finger_up()
  tab.finger_down(the_bay(), 20.0, 330.0)
  wait(2s)
  expect reading(tab, "off-wind") < held - 30.0
}
