// A week, played through the page.
import test_tabs { BrowserTab, becomes_true, css, wait }
import ./helpers {
  another_tab, at_the_quay, column_of, forfeit, load, sail_for, sail_nearly_home, text_of,
  week_text,
}

with test_tabs

const pairs = "kingfish kingfish tuna tuna"

fn purses(tab: BrowserTab) -> Text { text_of(tab, ".purses b") }

fn cast_off_with(tab: BrowserTab, baskets: Str) {
  load(tab, baskets)
  tab.click("Cast off")
}

// This stops at once, with the rivals still at sea.
fn land_first(tab: BrowserTab) {
  sail_nearly_home(tab)
  sail_for(tab, 750.0, 340.0, 1)
  expect becomes_true(1s, () => tab.is_visible("The other boats are coming in…"))
  expect text_of(tab, ".order s") == "29,000|18,000|25,000|16,000"
  expect text_of(tab, "#spells") == "2 spells left"
}

test "two kingfish and two tuna fill four orders, and every boat's cost and purse are shown" {
  set_time_limit(400s)
  tab = at_the_quay()
  cast_off_with(tab, pairs)
  land_first(tab)
  expect becomes_true(10s, () => tab.is_visible("First to the grills!"))
  expect text_of(tab, ".receipt b") == "29,000|18,000|25,000|16,000|88,000"
  expect text_of(tab, "#purse") == "Your load cost 20,000, and your purse now has 98,000."
  expect column_of(tab, 1) == "Upepo (you)|Bahati|Nyota|Subira"
  expect column_of(tab, 2).starts_with("18:45|18:52|")
  expect column_of(tab, 6) == "88,000|56,000|60,000|18,000"
  expect column_of(tab, 7) == "20,000|20,000|25,000|15,000"
  expect column_of(tab, 8) == "98,000|66,000|65,000|33,000"
  expect not tab.is_visible("Sail it again") and tab.stored(:local, "records") is none

  tab.click("Next evening")
  expect text_of(tab, "h1") == "Evening 2" and purses(tab) == "98,000|65,000|66,000|33,000"
  expect tab.texts(css(".loads i")) == [
    "2 kingfish, 1 tuna, 1 octopus",
    "2 lobster, 1 tuna, 1 octopus, 1 snapper",
    "1 lobster, 1 kingfish, 1 octopus",
  ]
}

test "giving up loses the load and its cost, and there's no starting over" {
  set_time_limit(180s)
  tab = at_the_quay()
  cast_off_with(tab, pairs)
  tab.press("p")
  expect tab.texts(css("dialog button")) == ["Sail on", "Give up"]
  tab.click("Sail on")
  forfeit(tab)
  expect column_of(tab, 1) == "Bahati|Nyota|Subira|Upepo (you)"
  expect column_of(tab, 8) == "116,000|81,000|47,000|10,000"

  // A single evening leaves the week as it is.
  tab.click("Menu")
  tab.click("Put to sea")
  tab.click("Cast off")
  tab.press("p")
  expect tab.is_visible("Start over")
  tab.reload()
  tab.click("Continue the week")
  expect purses(tab) == "10,000|81,000|116,000|47,000"
}

test "a boat that's still out at 21:00 loses its load and what it paid" {
  set_time_limit(400s)
  tab = at_the_quay()
  cast_off_with(tab, pairs)
  tab.resize(800, 640)
  wait(211s)
  expect text_of(tab, "h1") == "Still at sea" and text_of(tab, "#chart-time") == "21:00"
  expect text_of(tab, "#purse") == "Your load cost 20,000, and your purse now has 10,000."
  expect continued(tab) == after_giving_up
}

test "a boat that has run out of money still sails all five evenings, and there's no sixth" {
  set_time_limit(400s)
  tab = at_the_quay()
  cast_off_with(tab, pairs)
  forfeit(tab)
  for (day, cost) in [(2, "10,000"), (3, "0"), (4, "0"), (5, "0")] {
    tab.click("Next evening")
    expect text_of(tab, "#day") == "Day {day} of 5" and purses(tab).starts_with("{cost}|")
    kind = tab.texts(css("li:not(.lacking) .name b"))[0].lower_ascii()
    load(tab, "snapper snapper {kind}")
    expect text_of(tab, ".refusal").contains("only")
      and text_of(tab, "#baskets, #cost") == "2|{cost}"
    tab.click("Cast off")
    forfeit(tab)
    expect text_of(tab, "#purse") == "Your load cost {cost}, and your purse now has 0."
  }

  expect not tab.is_visible("Next evening")
  tab.click("See the week's table")
  rows = tab.texts(css("tbody tr"))
  expect rows[3] == "Upepo (you) 4 −20,000 −10,000 0 0 0 0"
  tab.reload()
  expect not tab.is_visible("Continue the week")
  tab.click("See the week's table")
  expect tab.texts(css("tbody tr")) == rows
}

fn continued(tab: BrowserTab) -> Text {
  tab.reload()
  tab.click("Continue the week")
  "{text_of(tab, "h1")}: {purses(tab)}"
}

const after_giving_up = "Evening 2: 10,000|81,000|116,000|47,000"
const overtaken = "The week has moved on in another tab, and what was saved there stands."

test "a reload at sea is giving up, and another changes nothing" {
  set_time_limit(120s)
  tab = at_the_quay()
  cast_off_with(tab, pairs)
  wait(10500ms)
  expect text_of(tab, "[role=timer]") == "17:40"
  tab.reload()
  expect text_of(tab, "#kept") == "Evening 2 is next, day 2 of 5. Your purse has 10,000 shillings."
  expect tab.count(css("#at-sea")) == 0
  for _ in 0..2 { expect continued(tab) == after_giving_up }
}

test "so is a crash, which gives the page no chance to save" {
  set_time_limit(120s)
  tab = at_the_quay()
  cast_off_with(tab, pairs)
  at_sea = tab.stored(:unsent, "week")
  tab.reload()
  tab.store(:unsent, "week", at_sea)
  expect text_of(tab, "#at-sea").starts_with("Evening 1 was left at sea")
  for _ in 0..2 { expect continued(tab) == after_giving_up }
}

test "a landing stands through a reload, and a second tab can't sail that evening again" {
  set_time_limit(400s)
  other = at_the_quay()
  load(other, "octopus octopus")
  tab = another_tab()
  tab.click("Continue the week")
  cast_off_with(tab, pairs)
  expect other.is_visible(overtaken) and not other.is_visible("Cast off")

  other.hide()
  land_first(tab)
  expect continued(tab) == "Evening 2: 98,000|65,000|66,000|33,000"
  other.show()
  other.click("Continue the week")
  expect text_of(other, "h1") == "Evening 2" and purses(other) == purses(tab)
}

test "if a second tab goes on while the first is at sea, its result stands" {
  set_time_limit(120s)
  tab = at_the_quay()
  cast_off_with(tab, pairs)
  if each(false, true) { tab.press("p") }
  other = another_tab()
  expect other.has_text(css("#at-sea"), "another tab") and tab.is_visible("Wear round")
  other.click("Continue the week")
  expect tab.is_visible(overtaken) and continued(tab) == after_giving_up
}

test "if that was the fifth evening, the second tab goes on to the week's table" {
  set_time_limit(120s)
  tab = another_tab()
  tab.store(:unsent, "week", week_text(1, List.filled(4, [10, 10, 10, 10])))
  tab.click("Continue the week")
  cast_off_with(tab, "snapper snapper")
  other = another_tab()
  expect text_of(other, "#kept") == "Your purse has 20,000 shillings."
  expect text_of(other, "#at-sea").starts_with("Evening 5 was left at sea")
  other.click("See the week's table")
  expect column_of(other, 1) == "Bahati|Nyota|Subira|Upepo (you)"
  expect column_of(other, 8) == "114,000|55,000|48,000|20,000"
  expect tab.is_visible(overtaken)
}

// In this week, another tab has landed first on evening 1.
fn landed_elsewhere() -> Text { week_text(1, [[78, 10, 10, 10]]) }

type Step = casting_off | giving_up | leaving

test "a tab that has missed another's save can't pay or count over it" {
  set_time_limit(120s)
  step: Step = each(:casting_off, :giving_up, :leaving)
  tab = at_the_quay()
  load(tab, pairs)
  if step != :casting_off { tab.click("Cast off") }
  tab.store(:unsent, "week", landed_elsewhere(), is_heard: false)
  match step {
    :casting_off => tab.click("Cast off")
    :giving_up => for button in ["Pause", "Give up"] { tab.click(button) }
    :leaving => tab.reload()
  }

  expect tab.is_visible(overtaken) == (step != :leaving)
  expect text_of(tab, "#kept").ends_with("98,000 shillings.")
  expect continued(tab) == "Evening 2: 98,000|30,000|30,000|30,000"
}

test "going on from a closing screen doesn't give up an evening that another tab is sailing" {
  set_time_limit(120s)
  tab = at_the_quay()
  cast_off_with(tab, pairs)
  forfeit(tab)
  other = another_tab()
  other.click("Continue the week")
  cast_off_with(other, "snapper snapper")
  tab.click("Next evening")
  expect tab.is_visible(overtaken) and other.is_visible("Wear round")
}

test "if saving fails, the page says so and the week goes on, and a later save catches up" {
  set_time_limit(180s)
  tab = another_tab()
  tab.set_storage_full(true)
  tab.click("Sail a week")
  expect tab.has_text(css("#unsaved"), "The week couldn't be saved.")
  cast_off_with(tab, pairs)
  expect tab.is_visible("The week couldn't be saved. You can play on.")
  forfeit(tab)
  expect tab.is_visible(css("#unsaved")) and column_of(tab, 8) == "116,000|81,000|47,000|10,000"
  tab.click("Menu")
  tab.click("Continue the week")
  expect "{text_of(tab, "h1")}: {purses(tab)}" == after_giving_up

  tab.set_storage_full(false)
  cast_off_with(tab, "snapper snapper")
  forfeit(tab)
  expect tab.count(css("#unsaved")) == 0 and continued(tab).starts_with("Evening 3: 0|")
}

test "a tab that couldn't save doesn't later overwrite a result that another tab did" {
  set_time_limit(180s)
  tab = at_the_quay()
  tab.set_storage_full(true)
  cast_off_with(tab, pairs)
  tab.set_storage_full(false)
  tab.store(:unsent, "week", landed_elsewhere())
  forfeit(tab)
  expect tab.is_visible(css("#unsaved"))
  expect continued(tab) == "Evening 2: 98,000|30,000|30,000|30,000"
}

test "a saved week that can't be read is reported, and doesn't stop a new one" {
  tab = another_tab()
  tab.store(:unsent, "week", landed_elsewhere().replace("10000", "900000"))
  expect tab.is_visible("The week that was saved can't be read.")
  tab.click("Sail a week")
  expect continued(tab) == "Evening 1: 30,000|30,000|30,000|30,000"
}

test "nothing that's clicked or typed at random breaks a week" {
  set_time_limit(180s)
  tab = at_the_quay()
  load(tab, pairs)
  tab.run_random_steps(40)
}
