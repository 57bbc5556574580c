// Spot checks of the whole picture on evening 1, at places that were worked out by hand.
import test_tabs { css, wait }
import ../helpers { at_the_start, text_of, the_bay, under_way }

with test_tabs

test "the tide falls and uncovers a bank, while the grills are lit and their smoke turns seaward" {
  set_time_limit(120s)
  tab = under_way()
  wait(500ms)
  expect text_of(tab, "#grills") == "1 of 10 grills lit" and text_of(tab, "#tide") == "3.5 m"
  covered = tab.color_at(the_bay(), 365.0, 660.0)
  expect covered.b > covered.r + 50

  wait(60s)
  expect text_of(tab, "#grills") == "10 of 10 grills lit" and text_of(tab, "#tide") == "1.9 m"
  dry = tab.color_at(the_bay(), 365.0, 660.0)
  expect dry.r > dry.b + 20

  // Juma's grill is at 320 across, and the land breeze is blowing straight down the picture.
  expect tab.color_at(the_bay(), 322.0, 350.0).r > tab.color_at(the_bay(), 360.0, 350.0).r + 50
}

test "the green band and the red wedge are where the wind puts them" {
  tab = at_the_start()
  wait(500ms)

  // At 101 degrees off the wind, the best sheet is (101 - 45) / 130 of the way out.
  (band, track) = (tab.bounding_box(css(".trim-band")), tab.bounding_box(css(".trim-track")))
  expect text_of(tab, "#off-wind") == "101°"
  expect ((band.x + band.width / 2.0 - track.x) / track.width).is_near(0.43, 0.01)

  // The boat is at (1348, 920), and the sea breeze comes from below it.
  expect tab.color_at(the_bay(), 1344.0, 972.0).r > tab.color_at(the_bay(), 1385.0, 962.0).r + 40
}
