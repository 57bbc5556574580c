import test_tabs { css, open_tab }
import ../helpers { text_of, week_text }

with test_tabs

test "the week's table is ranked by purse, and equal purses share a place" {
  tab = open_tab("/")
  sales = [[40, 10, 0, 90], [10, 40, 14, 10], [0, 10, 10, 10], [10, 0, 10, 10], [12, 12, 10, 10]]
  tab.store(:unsent, "week", week_text(999_998, sales))
  tab.click("See the week's table")
  expect text_of(tab, "h1") == "Joint second for the week"
  expect text_of(tab, "thead th")
    == "Boat|Place|Evening 999998|Evening 999999|Evening 1|Evening 2|Evening 3|Purse"
  expect tab.texts(css("tbody tr")) == [
    "Subira 1 +80,000 0 0 0 0 110,000",
    "Upepo (you) 2 +30,000 0 −10,000 0 +2,000 52,000",
    "Nyota 2 0 +30,000 0 −10,000 +2,000 52,000",
    "Bahati 4 −10,000 +4,000 0 0 0 24,000",
  ]

  tab.resize(320, 568)
  expect not tab.overflows_horizontally(css("html, .standings"))
}
