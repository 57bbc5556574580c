// Steering with several fingers.
import test_tabs { wait }
import ../helpers { reading, the_bay, under_way_on_a_phone }

with test_tabs

test "a finger goes on steering after another has brushed the water" {
  set_time_limit(120s)
  tab = under_way_on_a_phone()
  tab.finger_down(the_bay(), 20.0, 250.0)
  wait(2s)
  if each(false, true) {
    tab.finger_down(the_bay(), 60.0, 250.0, finger: 2)
    tab.finger_up(finger: 2)
  }

  tab.finger_move(the_bay(), 370.0, 100.0)
  wait(3s)
  expect reading(tab, "off-wind").is_near(160.0, 5.0)
}

test "when the first of two fingers lifts, the second goes on steering" {
  set_time_limit(120s)
  tab = under_way_on_a_phone()
  tab.finger_down(the_bay(), 20.0, 250.0)
  wait(2s)
  tab.finger_down(the_bay(), 60.0, 250.0, finger: 2)
  tab.finger_up(finger: 1)
  tab.finger_move(the_bay(), 370.0, 100.0, finger: 2)
  wait(3s)
  expect reading(tab, "off-wind").is_near(160.0, 5.0)
}
