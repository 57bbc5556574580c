// How the race is laid out on small screens. Each other screen's layout is tested with its view.
import test_tabs { css, wait }
import ./helpers { ease_until_17_40, on_a_phone, spells, under_way, under_way_on_a_phone }

with test_tabs

test "on a phone that's held sideways, the mate's words don't hide the button for the whole bay" {
  tab = under_way()
  tab.resize(667, 375)
  wait(500ms)
  expect not tab.bounding_box("Show the whole bay").overlaps(tab.bounding_box(css(".callout")))
}

test "on a small screen of any shape, every control is in view and clear of the mate's words" {
  set_time_limit(120s)
  tab = under_way()
  tab.press("space")
  for (width, height) in [(320, 568), (390, 800), (600, 600), (568, 320), (740, 360), (844, 390)] {
    tab.resize(width, height)
    wait(250ms)
    callout = tab.bounding_box(css(".callout"))
    for control in ["Show the whole bay", "Sound", "Pause", "Sheet", "Wear round", "Row"] {
      box = tab.bounding_box(control)
      expect box.x + box.width <= F64(width) and box.y + box.height <= F64(height)
      expect not box.overlaps(callout)
    }
  }
}

test "on a phone, Row, Wear round and the spells left are in view, off the bay and each other" {
  set_time_limit(120s)
  (width, height) = each((390, 800), (320, 568), (568, 320))
  tab = under_way_on_a_phone(width: width, height: height)
  boxes = tab.bounding_boxes(css(".bay, .helm button, .yard, #spells"))
  expect boxes.size == 5 and not tab.overflows_horizontally(css("html, .helm, .helm button"))
  for i, box in boxes {
    expect box.x + box.width <= F64(width) and 0.0 <= box.y and box.y + box.height <= F64(height)
    expect not boxes[..i].any(other => other.overlaps(box))
  }

  ease_until_17_40(tab)
  tab.tap("Row")
  wait(250ms)
  expect spells(tab) == "1 spell left"
}

test "on a phone of any shape, the news of three landings is in sight, off the bay and all controls" {
  set_time_limit(300s)
  tab = on_a_phone(width: 320, height: 568)
  tab.type("Evening", "7")
  tab.tap("Put to sea")
  tab.tap("Cast off")
  wait(78s)
  for (width, height) in [(320, 568), (390, 800), (600, 600), (568, 320), (740, 360), (932, 430)] {
    tab.resize(width, height)
    news = tab.bounding_boxes(css(".toast"))
    kept_clear = tab.bounding_boxes(css(".bay, .instruments, aside button, aside input"))
    expect news.size == 3
    for line in news {
      expect line.x >= 0.0 and line.x + line.width <= F64(width)
      expect line.y >= 0.0 and line.y + line.height <= F64(height)
      expect kept_clear.filter(box => box.overlaps(line)) == []
    }

    tab.press("p")
    for box in tab.bounding_boxes(css("dialog button")) {
      expect not news.any(line => line.overlaps(box))
    }

    tab.press("p")
  }
}

test "the longest evening number still leaves room for that news under the helm" {
  tab = on_a_phone(width: 320, height: 568)
  tab.type("Evening", "999999")
  tab.tap("Put to sea")
  wear = tab.bounding_box("Wear round")

  // Each of the three lines is 16 pixels high.
  expect wear.y + wear.height <= 568.0 - 48.0 and not tab.overflows_horizontally(css("aside"))
}
