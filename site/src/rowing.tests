// Rowing, through the page.
import test_tabs { BrowserTab, wait }
import ./helpers {
  at_the_quay, at_the_start, ease_until_17_40, forfeit, is_rowing, load, mate, reading, sail_until,
  spells, text_of, the_bay, under_way,
}

with test_tabs

fn expect_spell_to_end_at(tab: BrowserTab, last_minute: Str) {
  sail_until(tab, last_minute)
  wait(750ms)
  expect is_rowing(tab) and text_of(tab, "[role=timer]") == last_minute
  wait(250ms)
  expect not is_rowing(tab) and 3.9 <= reading(tab, "speed") <= 4.0
}

test "with the sheet eased and nobody rowing, the boat crawls" {
  set_time_limit(120s)
  tab = under_way()
  ease_until_17_40(tab)
  expect reading(tab, "speed") == 2.6 and spells(tab) == "2 spells left"
  sail_until(tab, "17:45")
  expect reading(tab, "speed") == 2.7 and spells(tab) == "2 spells left"
}

test "R and the button each start a spell, a third is refused, and starting over gives two again" {
  set_time_limit(120s)
  tab = under_way()
  ease_until_17_40(tab)
  tab.press("r")
  sail_until(tab, "17:42")
  expect is_rowing(tab) and spells(tab) == "1 spell left"
  tab.press("r")
  expect mate(tab) == "We're rowing already."
  expect_spell_to_end_at(tab, "17:44")
  sail_until(tab, "17:50")
  expect reading(tab, "speed").is_near(3.0, 0.11) and spells(tab) == "1 spell left"
  expect mate(tab) == "The sail is spilling wind. Haul it in ↑"

  tab.click("Row")
  expect_spell_to_end_at(tab, "17:54")
  sail_until(tab, "17:56")
  tab.click("Row")
  wait(500ms)
  expect not is_rowing(tab) and spells(tab) == "0 spells left"
  expect mate(tab) == "No spell is left. The crew is spent."

  for button in ["Pause", "Start over", "Cast off"] { tab.click(button) }
  expect spells(tab) == "2 spells left" and mate(tab) == "She's drawing well. Watch the smoke."
}

test "no spell is used before casting off, in a pause, or while the sail is faster" {
  set_time_limit(120s)
  tab = at_the_start()
  tab.press("r")
  expect tab.is_disabled("Row")
  tab.click("Cast off")
  tab.press("r")
  expect mate(tab) == "The sail will take us faster than the oars."
  sail_until(tab, "17:40")
  expect reading(tab, "speed").is_near(7.6, 0.11)
  tab.press("r")
  expect mate(tab) == "We're already faster than the oars."

  // From here on a press would be worth making, but neither of these is kept for later.
  tab.type("Sheet", "100")
  sail_until(tab, "17:47")
  tab.press("p")
  tab.press("r")
  tab.click("Sail on")
  wait(500ms)
  expect not is_rowing(tab) and spells(tab) == "2 spells left"
  tab.press("r")
  wait(500ms)
  expect is_rowing(tab)
}

test "head to wind, a press uses no spell, and the mate says why" {
  set_time_limit(120s)
  tab = under_way()
  tab.point_at(the_bay(), 1305.0, 985.0)
  tab.pointer_down()
  tab.pointer_up()
  wait(7s)
  tab.click("Row")
  wait(1s)
  expect reading(tab, "speed") == 0.0 and spells(tab) == "2 spells left"
  expect mate(tab) == "Too near the wind to row. Steer out of the red wedge."
}

test "a pause stops a spell's clock, and shows how many are left" {
  set_time_limit(120s)
  tab = under_way()
  ease_until_17_40(tab)
  tab.press("r")
  sail_until(tab, "17:42")
  tab.press("p")
  expect tab.is_visible("1 spell left at the oars")
  wait(1m)
  tab.click("Sail on")
  expect_spell_to_end_at(tab, "17:44")
}

test "the keys steer, trim and wear during a spell, even with the focus on Row" {
  set_time_limit(120s)
  tab = under_way()
  ease_until_17_40(tab)
  tab.click("Row")
  before = reading(tab, "off-wind")
  for name in ["right", "up"] { tab.key_down(name) }
  wait(500ms)
  for name in ["right", "up"] { tab.key_up(name) }
  expect tab.value("Sheet") == "70" and reading(tab, "off-wind") > before + 20.0
  tab.press("space")
  wait(250ms)
  expect is_rowing(tab) and mate(tab) == "Bearing away, to bring the wind astern…"
}

test "six baskets row as fast, for no money, and the week's next evening has two spells" {
  set_time_limit(180s)
  tab = at_the_quay()
  load(tab, "kingfish kingfish tuna tuna octopus octopus")
  tab.click("Cast off")
  ease_until_17_40(tab)
  tab.press("r")
  expect_spell_to_end_at(tab, "17:44")
  forfeit(tab)
  expect text_of(tab, "#purse") == "Your load cost 30,000, and your purse now has 0."

  tab.click("Next evening")
  load(tab, "snapper snapper")
  tab.click("Cast off")
  expect text_of(tab, "h1") == "Evening 2" and spells(tab) == "2 spells left"
}
