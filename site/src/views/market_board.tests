import test_tabs { becomes_true, css }
import ../helpers { text_of, under_way }

with test_tabs

test "the first rival home takes the best order for each fish that it carries" {
  set_time_limit(180s)
  tab = under_way()
  expect tab.count(css(".order")) == 12 and tab.count(css(".order s")) == 0
  expect text_of(tab, ".lacking b") == "Lobster"
  expect text_of(tab, ".fish-lobster .tally") == "1|1|1"
  expect becomes_true(120s, () => tab.count(css(".order s")) > 0)

  // Bahati has everything but octopus.
  expect text_of(tab, ".order s") == "32,000|29,000|25,000|20,000"
  expect text_of(tab, ".fish-tuna small") == "Bahati|Bi Fatma"
  expect text_of(tab, ".fish-octopus small") == "Mzee Ali|Salma"
  expect tab.is_visible("Bahati is in, and sells for 106,000 shillings.")
}
