// The pause, on small screens.
import test_tabs { BoundingBox, BrowserTab, css, wait }
import ../helpers { load, on_a_phone, under_way, under_way_on_a_phone }

with test_tabs

fn is_within(box: BoundingBox, frame: BoundingBox) -> Bool {
  frame.x <= box.x
    and box.x + box.width <= frame.x + frame.width
    and frame.y <= box.y
    and box.y + box.height <= frame.y + frame.height
}

// Pauses in a window of this size, and gives what isn't wholly in view.
fn hidden_in_a_pause(tab: BrowserTab, width: Int, height: Int, buttons: [Text]) -> List<Text> {
  tab.resize(width, height)
  tab.tap("Pause")
  wait(500ms)
  frame = tab.bounding_box(css("dialog"))
  expect is_within(frame, BoundingBox { x: 0.0, y: 0.0, width: F64(width), height: F64(height) })
  parts = [css("h2", text: "Paused"), css("p", text: "2 spells left at the oars")] + buttons
  hidden = parts.filter(part => not is_within(tab.bounding_box(part), frame))
  tab.press("p")
  hidden
}

const phones = [(360, 700), (375, 678), (568, 320), (320, 568), (390, 800)]
const single_buttons: List<Text> = ["Sail on", "Start over", "Give up"]

test "on a phone, a pause opens with its heading, the count and its buttons in view" {
  set_time_limit(120s)
  tab = under_way_on_a_phone()
  for (width, height) in phones {
    expect hidden_in_a_pause(tab, width, height, single_buttons) == []
  }
}

test "so does a week's" {
  set_time_limit(120s)
  tab = on_a_phone()
  tab.tap("Sail a week")
  load(tab, "tuna tuna")
  tab.tap("Cast off")
  for (width, height) in phones {
    expect hidden_in_a_pause(tab, width, height, ["Sail on", "Give up"]) == []
  }
}

// These lie on each side of the heights at which the style sheet changes.
const short_sides = [320, 344, 360, 412, 600, 601]
const long_sides = [568, 600, 601, 672, 673, 740, 932]

test "so does a pause in any window down to 320 by 568, either way up" {
  set_time_limit(400s)
  tab = if each(true, false) { under_way_on_a_phone() } else { under_way() }
  for short in short_sides {
    for long in long_sides {
      for (width, height) in [(short, long), (long, short)] {
        expect hidden_in_a_pause(tab, width, height, single_buttons) == []
      }
    }
  }
}

test "lessons that don't fit can be scrolled to, and the count stays" {
  tab = under_way_on_a_phone(width: 568, height: 320)
  tab.tap("Pause")
  wait(500ms)
  (last, count) = (css(".lessons li:last-child"), tab.bounding_box(css(".pause-heading")))
  tab.scroll_by(css(".lessons"), 0.0, 1000.0)
  wait(500ms)
  expect is_within(tab.bounding_box(last), tab.bounding_box(css(".lessons")))
  expect tab.bounding_box(css(".pause-heading")) == count
}
