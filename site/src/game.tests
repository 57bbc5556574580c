// A week, played through the page.
import test_tabs { BrowserTab, becomes_true, css, wait }
import ./helpers { at_the_quay, column_of, load, sail_for, sail_nearly_home, text_of }

with test_tabs

const pairs = "kingfish kingfish tuna tuna"

fn purses(tab: BrowserTab) -> Text { text_of(tab, ".purses b") }

fn cast_off_with(tab: BrowserTab, baskets: Str) {
  load(tab, baskets)
  tab.click("Cast off")
}

// This stops at once, with the rivals still at sea.
fn land_first(tab: BrowserTab) {
  sail_nearly_home(tab)
  sail_for(tab, 750.0, 340.0, 1)
  expect becomes_true(1s, () => tab.is_visible("The other boats are coming in…"))
  expect text_of(tab, ".order s") == "29,000|18,000|25,000|16,000"
}

fn forfeit(tab: BrowserTab) {
  tab.click("Pause")
  tab.click("Give up")
  expect becomes_true(30s, () => tab.is_visible("Still at sea"))
}

test "two kingfish and two tuna fill four orders, and every boat's cost and purse are shown" {
  set_time_limit(400s)
  tab = at_the_quay()
  cast_off_with(tab, pairs)
  land_first(tab)
  expect becomes_true(10s, () => tab.is_visible("First to the grills!"))
  expect text_of(tab, ".receipt b") == "29,000|18,000|25,000|16,000|88,000"
  expect text_of(tab, "#purse") == "Your load cost 20,000, and your purse now has 98,000."
  expect column_of(tab, 1) == "Upepo (you)|Bahati|Nyota|Subira"
  expect column_of(tab, 2).starts_with("18:45|18:52|")
  expect column_of(tab, 6) == "88,000|56,000|60,000|18,000"
  expect column_of(tab, 7) == "20,000|20,000|25,000|15,000"
  expect column_of(tab, 8) == "98,000|66,000|65,000|33,000"
  expect not tab.is_visible("Sail it again") and tab.stored(:local, "records") is none

  tab.click("Next evening")
  expect text_of(tab, "h1") == "Evening 2" and purses(tab) == "98,000|65,000|66,000|33,000"
  expect tab.texts(css(".purses i"))[1..] == [
    "2 kingfish, 1 tuna, 1 octopus",
    "2 lobster, 1 tuna, 1 octopus, 1 snapper",
    "1 lobster, 1 kingfish, 1 octopus",
  ]
}

test "giving up loses the load and its cost, and there's no starting over" {
  set_time_limit(180s)
  tab = at_the_quay()
  cast_off_with(tab, pairs)
  tab.press("p")
  expect tab.texts(css("dialog button")) == ["Sail on", "Give up"]
  tab.click("Sail on")
  forfeit(tab)
  expect column_of(tab, 1) == "Bahati|Nyota|Subira|Upepo (you)"
  expect column_of(tab, 8) == "116,000|81,000|47,000|10,000"

  // A single evening leaves the week as it is.
  tab.click("Menu")
  tab.click("Put to sea")
  tab.click("Cast off")
  tab.press("p")
  expect tab.is_visible("Start over")
  tab.reload()
  tab.click("Continue the week")
  expect purses(tab) == "10,000|81,000|116,000|47,000"
}

test "a boat that has run out of money still sails all five evenings, and there's no sixth" {
  set_time_limit(400s)
  tab = at_the_quay()
  cast_off_with(tab, pairs)
  forfeit(tab)
  for (day, cost) in [(2, "10,000"), (3, "0"), (4, "0"), (5, "0")] {
    tab.click("Next evening")
    expect text_of(tab, "#day") == "Day {day} of 5, with {cost}"
    kind = tab.texts(css("li:not(.lacking) .name b"))[0].lower_ascii()
    load(tab, "snapper snapper {kind}")
    expect text_of(tab, ".refusal").contains("only")
      and text_of(tab, "#baskets, #cost") == "2|{cost}"
    tab.click("Cast off")
    forfeit(tab)
    expect text_of(tab, "#purse") == "Your load cost {cost}, and your purse now has 0."
  }

  expect not tab.is_visible("Next evening")
  tab.click("See the week's table")
  rows = tab.texts(css("tbody tr"))
  expect rows[3] == "Upepo (you) 4 −20,000 −10,000 0 0 0 0"
  tab.reload()
  expect not tab.is_visible("Continue the week")
  tab.click("See the week's table")
  expect tab.texts(css("tbody tr")) == rows
}
