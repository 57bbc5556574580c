// A single evening as a whole: its start, its clock, and what lasts through it.
import test_tabs { css, wait }
import ./helpers { at_the_start, reading, text_of, the_bay, under_way }

with test_tabs

test "the clock waits for the player to cast off, and then runs at a minute a second" {
  tab = at_the_start()
  wait(3s)
  expect text_of(tab, "[role=timer]") == "17:30"
  tab.press("space")
  wait(3600ms)
  expect text_of(tab, "[role=timer]") == "17:33"
  expect tab.is_visible("She's drawing well. Watch the smoke.")
}

type Gesture = click | drag | tap | key(Text)

test "whatever is pressed before the start, the boat sets off as the picture and the slider show" {
  set_time_limit(120s)
  tab = at_the_start()
  gesture: Gesture = each(:click, :drag, :tap, :key("left"), :key("up"))
  match gesture {
    :click => tab.click(the_bay())
    :drag => tab.drag(the_bay(), css(".board"))
    :tap => tab.tap(the_bay())
    :key(name) => tab.key_down(name)
  }

  (off_wind, sheet) = (reading(tab, "off-wind"), tab.value("Sheet"))
  tab.click("Cast off")
  wait(2s)
  expect reading(tab, "off-wind").is_near(off_wind, 2.0) and tab.value("Sheet") == sheet
}

test "leaving the tab pauses the race, which can then be started over" {
  tab = under_way()
  wait(2s)
  tab.hide()
  tab.show()
  tab.click("Start over")
  expect text_of(tab, "[role=timer]") == "17:30" and tab.is_focused("Cast off")
}

test "sound that's turned off stays off" {
  tab = at_the_start()
  expect tab.attribute("Sound", "aria-pressed") == "true"
  tab.click("Sound")
  tab.reload()
  tab.click("Put to sea")
  expect tab.attribute("Sound", "aria-pressed") == "false"
}

test "nothing that's clicked or typed at random breaks the page" {
  set_time_limit(180s)
  under_way().run_random_steps(40)
}
