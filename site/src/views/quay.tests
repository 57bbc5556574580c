import test_tabs { BrowserTab, css, wait }
import ../helpers { another_tab, at_the_quay, load, on_a_phone, text_of, the_bay }

with test_tabs

fn reckoning(tab: BrowserTab) -> Text { text_of(tab, "footer dd") }
fn refusal(tab: BrowserTab) -> Text { text_of(tab, ".refusal") }

test "the first loading shows the bay at 17:30, the orders, every purse and the rivals' loads" {
  tab = at_the_quay()
  wait(2s)
  expect text_of(tab, "h1") == "Evening 1" and text_of(tab, "[role=timer]") == "17:30"
  expect tab.count(css(".order")) == 12 and text_of(tab, ".lacking b") == "Lobster"
  expect text_of(tab, ".purses b") == "30,000|30,000|30,000|30,000"
  expect tab.texts(css(".loads i")) == [
    "2 lobster, 1 kingfish, 1 octopus, 1 snapper",
    "1 lobster, 1 kingfish, 1 tuna, 1 snapper",
    "1 lobster, 1 tuna, 1 octopus",
  ]

  load(tab, "tuna tuna")
  expect text_of(tab, ".fish-lobster .tally") == "2|1|1"
    and text_of(tab, ".fish-tuna .tally") == "2|1|1"
  expect tab.name_of(css(".fish-lobster .tally", text: "2")) == "Nyota: 2 baskets"
}

test "each choice shows its cost, speed and depth, and a refused one says why" {
  set_time_limit(120s)
  tab = at_the_quay()
  expect reckoning(tab) == "0|0|–|–"
  load(tab, "lobster")
  expect refusal(tab) == "Your boat doesn't carry lobster this evening."
  tab.click("Less tuna")
  expect refusal(tab) == "You have no tuna to take off."
  load(tab, "tuna")
  tab.click("Cast off")
  expect refusal(tab) == "Load at least two baskets to cast off."
  load(tab, "tuna")
  expect reckoning(tab) == "2|10,000|8% faster|0.60 m" and refusal(tab) == ""
  load(tab, "tuna")
  expect refusal(tab) == "You can take at most two baskets of tuna."
  load(tab, "snapper kingfish")
  expect reckoning(tab) == "4|20,000|As usual|0.70 m"
  load(tab, "octopus octopus snapper")
  expect refusal(tab) == "The hold is full at six baskets."
  expect reckoning(tab) == "6|30,000|8% slower|0.80 m" and text_of(tab, "output") == "0|1|2|2|1"
  tab.click("Less tuna")
  expect reckoning(tab) == "5|25,000|4% slower|0.75 m" and text_of(tab, "output") == "0|1|1|2|1"
}

test "a reload before casting off costs nothing, and offers the same evening" {
  tab = at_the_quay()
  load(tab, "tuna tuna")
  expect tab.is_visible("Leaving or reloading before you land is giving up, and loses your load.")
  tab.reload()
  expect text_of(tab, "#kept") == "Evening 1 is next, day 1 of 5. Your purse has 30,000 shillings."
  tab.click("Continue the week")
  expect text_of(tab, "h1") == "Evening 1"
  expect text_of(tab, ".purses b") == "30,000|30,000|30,000|30,000"
}

test "a week can be started, loaded and cast off by the keyboard alone" {
  tab = another_tab(width: 568, height: 320)
  for key in ["tab", "enter", "tab"] { tab.press(key) }
  expect tab.is_focused("Menu")
  for fish in Fish.all {
    for verb in ["Less", "More"] {
      tab.press("tab")
      button = "{verb} {fish.name}"
      expect tab.is_focused(button)
      expect not tab.bounding_box(button).overlaps(tab.bounding_box(css("footer")))
    }

    tab.press(if fish == :tuna { "enter" } else { "space" })
  }

  expect text_of(tab, "output") == "0|1|1|1|1"
  for key in ["tab", "enter", "p"] { tab.press(key) }
  expect tab.is_visible("Sail on")
}

test "on a phone, the cost and any refusal stay in view, and casting off brings back the bay" {
  set_time_limit(120s)
  (width, height) = each((320, 568), (390, 800), (568, 320))
  tab = on_a_phone(width: width, height: height)
  tab.tap("Sail a week")
  expect tab.bounding_box(the_bay()).y == 0.0
  for _ in 0..3 { tab.tap("More snapper") }
  footer = tab.bounding_box(css("footer"))
  expect refusal(tab) != "" and footer.y + footer.height <= F64(height) + 0.5
  expect not tab.overflows_horizontally(css("html, aside"))

  tab.tap("Cast off")
  wear = tab.bounding_box("Wear round")
  expect tab.bounding_box(the_bay()).y == 0.0 and wear.y + wear.height < F64(height)
}
