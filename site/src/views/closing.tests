import test_tabs { BrowserTab, becomes_true, css, open_tab, wait }
import ../helpers {
  another_tab, column_of, forfeit, sail_home, sail_nearly_home, text_of, under_way,
}

with test_tabs

// Whether the chart has the player's gold ink at a place in the bay.
fn is_on_route(tab: BrowserTab, x: F64, y: F64) -> Bool {
  scale = tab.bounding_box(css("#chart")).width / 1500.0
  found = tab.color_at(css("#chart"), x * scale, (y - 212.0) * scale)
  found.r > 190 and 120 < found.g < 160 and found.b < 50
}

test "a well-sailed boat sells first, and the chart shows how it got there" {
  set_time_limit(300s)
  tab = under_way()
  sail_home(tab)
  tab.press("space")
  expect text_of(tab, "h1") == "First to the grills!"
  expect text_of(tab, "#margin") == "You landed 7 minutes before Bahati."
  expect text_of(tab, ".receipt i") == "to Mwanaidi|to Bi Zuhura|to Mzee Ali|to Khamis"
  expect text_of(tab, ".receipt b") == "29,000|25,000|22,000|20,000|96,000"

  // In thousands, Bahati gets 32 + 18 + 16 + 15, Nyota 19 + 2 + 14 + 11, and Subira 2 + 2 + 2 + 6.
  expect column_of(tab, 1) == "Upepo (you)|Bahati|Nyota|Subira"
  expect column_of(tab, 2) == "18:45|18:52|18:54|18:57"
  expect column_of(tab, 6) == "96,000|81,000|46,000|12,000"

  // The three legs are about 390, 310 and 250 units long, and the wear adds 30, at 141 to the mile.
  expect column_of(tab, 3).starts_with("6.9|") and column_of(tab, 4).starts_with("1|")

  // This is the middle of the first leg, which the boat passes after about 14 minutes.
  expect is_on_route(tab, 1174.0, 812.5) and not is_on_route(tab, 1174.0, 700.0)
  tab.type("Time on the chart", "300")
  expect text_of(tab, "#chart-time") == "17:35" and not is_on_route(tab, 1174.0, 812.5)
  tab.click("Replay")
  wait(3s)
  expect is_on_route(tab, 1174.0, 812.5)

  // Taking the slider stops a replay.
  tab.type("Time on the chart", "60")
  wait(1s)
  expect text_of(tab, "#chart-time") == "17:31"

  tab.resize(390, 800)
  expect not tab.overflows_horizontally(css("html"))
  tab.click("Next evening")
  expect text_of(tab, "h1") == "Evening 2" and tab.count(css(".order s")) == 0

  tab.reload()
  expect tab.value("Evening") == "2"
  tab.type("Evening", "1")
  expect text_of(tab, "#best") == "Your best on this evening: home at 18:45, for 96,000 shillings."
}

test "a player who runs aground and gives up sells nothing, and can try the same evening again" {
  set_time_limit(180s)
  tab = under_way()
  wait(30s)
  expect tab.is_visible("We're aground! Steer for darker water.")
  forfeit(tab)
  expect column_of(tab, 1) == "Bahati|Nyota|Subira|Upepo (you)"
  expect column_of(tab, 2) == "18:52|18:54|18:57|At sea"
  expect column_of(tab, 6) == "106,000|74,000|43,000|0"

  // Murogo Reef is 2.1 miles off, which takes 17 minutes, and the race ends in the 88th.
  expect column_of(tab, 5) == "–|–|–|71 min"
  expect tab.count(css(".receipt")) == 0
  tab.click("Sail it again")
  expect text_of(tab, "h1") == "Evening 1" and text_of(tab, "[role=timer]") == "17:30"
}

test "a replay can be stopped and begun again, and evening 1 follows 999,999" {
  set_time_limit(300s)
  tab = another_tab()
  tab.type("Evening", "999999")
  for button in ["Put to sea", "Cast off"] { tab.click(button) }
  forfeit(tab)
  expect column_of(tab, 1) == "Bahati|Nyota|Subira|Upepo (you)"
  expect column_of(tab, 2) == "19:12|19:16|19:18|At sea"
  expect column_of(tab, 6) == "99,000|72,000|46,000|0"

  // A replay runs at ten minutes a second, and its first frame may be a quarter of a second away.
  tab.click("Replay")
  wait(3s)
  tab.click("Stop")
  stopped_at = text_of(tab, "#chart-time")
  wait(2s)
  expect "17:57" <= stopped_at <= "18:00" and text_of(tab, "#chart-time") == stopped_at

  tab.click("Replay")
  expect becomes_true(250ms, () => text_of(tab, "#chart-time") == "17:30")
  expect becomes_true(12s, () => tab.is_visible("Replay"))
  expect text_of(tab, "#chart-time") == "19:18"
  tab.click("Next evening")
  expect text_of(tab, "h1") == "Evening 1"
}

// From here the boat has enough way on to coast into the ring.
fn give_up_at_the_ring(tab: BrowserTab) {
  sail_nearly_home(tab)
  wait(750ms)
  expect text_of(tab, "[role=timer]") == "18:44"
  forfeit(tab)
  expect text_of(tab, "h1") == "Still at sea" and tab.is_visible("Sail it again")
  expect tab.count(css(".receipt")) == 0
  expect text_of(tab, "#margin") == "Your catch never reached the market."
  expect column_of(tab, 1) == "Bahati|Nyota|Subira|Upepo (you)"
  expect column_of(tab, 2) == "18:52|18:54|18:57|At sea"
  expect column_of(tab, 6) == "106,000|74,000|43,000|0"
}

// A second tab loads what's saved, as a reload does, and leaves the closing screen up.
fn saved_best() -> Text {
  tab = open_tab("/")
  tab.type("Evening", "1")
  best = text_of(tab, "#best")
  tab.close()
  best
}

test "giving up just short of the ring sells nothing and saves no best, but the next try can win" {
  set_time_limit(600s)
  tab = under_way()
  give_up_at_the_ring(tab)
  expect saved_best() == "Each evening has its own wind and tide, the same for everyone."

  tab.click("Sail it again")
  tab.click("Cast off")
  sail_home(tab)
  expect text_of(tab, "h1") == "First to the grills!"
  expect saved_best() == "Your best on this evening: home at 18:45, for 96,000 shillings."
}

test "giving up keeps an earlier best, even a slower one" {
  set_time_limit(300s)
  tab = under_way()
  tab.store(:local, "records", `{"landings":[{"evening":1,"tick":6000,"takings":12000}]}`)
  give_up_at_the_ring(tab)
  expect saved_best() == "Your best on this evening: home at 19:10, for 12,000 shillings."
}
