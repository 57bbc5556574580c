import test_tabs { css, open_tab }
import ../helpers { column_of, on_a_phone, text_of, week_text }

with test_tabs

test "the week's table is ranked by purse, and equal purses share a place" {
  tab = open_tab("/")
  sales = [[40, 10, 0, 90], [10, 40, 14, 10], [0, 10, 10, 10], [10, 0, 10, 10], [12, 12, 10, 10]]
  tab.store(:unsent, "week", week_text(999_998, sales))
  tab.click("See the week's table")
  expect text_of(tab, "h1") == "Joint second for the week"
  expect text_of(tab, "thead th")
    == "Boat|Place|Evening 999998|Evening 999999|Evening 1|Evening 2|Evening 3|Purse"
  expect tab.texts(css("tbody tr")) == [
    "Subira 1 +80,000 0 0 0 0 110,000",
    "Upepo (you) 2 +30,000 0 −10,000 0 +2,000 52,000",
    "Nyota 2 0 +30,000 0 −10,000 +2,000 52,000",
    "Bahati 4 −10,000 +4,000 0 0 0 24,000",
  ]

  tab.resize(320, 568)
  expect not tab.overflows_horizontally(css("html, .standings"))
}

test "on a phone, the table opens with every place, purse and evening in view, and none overlaps" {
  set_time_limit(120s)
  (width, height) = each((390, 800), (320, 568), (568, 320))
  tab = on_a_phone(width: width, height: height)

  // These give the longest headline, and figures as wide as any can be.
  sales = List.filled(5, [130, 130, 140, 6])
  tab.store(:unsent, "week", week_text(999_995, sales))
  tab.tap("See the week's table")
  expect text_of(tab, "h1") == "Joint second for the week"
  expect text_of(tab, "tbody tr > :nth-child(2)") == "1|2|2|4"
  expect text_of(tab, "tbody tr > :last-child") == "680,000|630,000|630,000|10,000"

  cells = tab.bounding_boxes(css("tr > *"))
  expect cells.size == 5 * 8 and not tab.overflows_horizontally(css("html, .standings, tr > *"))
  for i, cell in cells {
    expect cell.x >= 0.0 and cell.x + cell.width <= F64(width) and cell.width > 40.0
    expect cell.y >= 0.0 and cell.y + cell.height <= F64(height) and cell.height > 12.0
    expect not cells[..i].any(other => other.overlaps(cell))
  }
}

test "the headline gives the player's place, and says whether it's shared" {
  set_time_limit(120s)
  (sales, heading, places, purses) = each(
    ([20, 10, 10, 10], "You win the week!", "1|2|2|2", "80,000|30,000|30,000|30,000"),
    ([20, 20, 10, 10], "Joint first for the week!", "1|1|3|3", "80,000|80,000|30,000|30,000"),
    ([10, 20, 20, 10], "Joint third for the week", "1|1|3|3", "80,000|80,000|30,000|30,000"),
    ([10, 20, 20, 20], "Last for the week", "1|1|1|4", "80,000|80,000|80,000|30,000"),
  )
  tab = open_tab("/")
  tab.store(:unsent, "week", week_text(1, List.filled(5, sales)))
  tab.click("See the week's table")
  expect text_of(tab, "h1") == heading
  expect column_of(tab, 2) == places and column_of(tab, 8) == purses
  expect column_of(tab, 1).starts_with("Upepo (you)") == (sales[0] == 20)
}
