import test_tabs { css, open_blank_tab, open_tab }
import ../helpers { at_the_quay, text_of }

with test_tabs

test "any evening can be chosen by its number, but not by anything else" {
  tab = open_tab("/")
  for mistake in ["", "0", "soon", "abc", "1000000"] {
    tab.type("Evening", mistake)
    tab.press("enter")
    expect tab.is_disabled("Put to sea") and tab.is_disabled("Sail a week")
    expect text_of(tab, "[role=alert]") == "Choose an evening from 1 to 999,999."
  }

  tab.type("Evening", "37")
  expect text_of(tab, "[role=alert]") == ""
  expect tab.is_focused("Evening")
  tab.press("enter")
  expect text_of(tab, "h1") == "Evening 37"
}

test "someone who comes back is offered the next evening, and can see their best" {
  tab = open_blank_tab()
  tab.store(:local, "records", `{"landings":[{"evening":4,"tick":4500,"takings":96000}]}`)
  tab.visit("/")
  expect tab.value("Evening") == "5"
  tab.type("Evening", "4")
  expect text_of(tab, "#best") == "Your best on this evening: home at 18:45, for 96,000 shillings."
}

test "starting another week asks first" {
  tab = at_the_quay(first: 40)
  tab.click("Menu")
  tab.type("Evening", "7")
  tab.click("Sail a week")
  tab.click("Keep it")
  expect text_of(tab, "#kept").starts_with("Evening 40 is next")
  tab.click("Sail a week")
  tab.click("Start another")
  expect text_of(tab, "h1") == "Evening 7"
  tab.reload()
  expect text_of(tab, "#kept").starts_with("Evening 7 is next")
}

test "the lessons say what a marker is, how to row, and what a week is" {
  tab = open_tab("/")
  expect tab.has_text(css(".lessons"), "A marker at the edge stands in for smoke")
  expect tab.has_text(css(".lessons"), "Row with R or the button")
  expect tab.has_text(css(".lessons"), "A week is five evenings on one purse")
}

test "the first screen fits a phone" {
  tab = open_tab("/")
  tab.resize(360, 740)
  expect not tab.overflows_horizontally(css("html"))
  expect tab.bounding_box("Put to sea").y < 690.0
  for (width, height) in [(320, 568), (568, 320)] {
    tab.resize(width, height)
    expect not tab.overflows_horizontally(css("html, .chooser, .chooser button"))
  }
}
