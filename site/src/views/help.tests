// The pause, on small screens.
import test_tabs { BoundingBox, BrowserTab, css, wait }
import ../helpers { load, on_a_phone, under_way_on_a_phone }

with test_tabs

fn is_within(box: BoundingBox, frame: BoundingBox) -> Bool {
  frame.x <= box.x
    and box.x + box.width <= frame.x + frame.width
    and frame.y <= box.y
    and box.y + box.height <= frame.y + frame.height
}

// Pauses in a window of this size, and gives what isn't wholly in view.
fn hidden_in_a_pause(tab: BrowserTab, width: Int, height: Int, buttons: [Text]) -> List<Text> {
  tab.resize(width, height)
  tab.tap("Pause")
  wait(500ms)
  frame = tab.bounding_box(css("dialog"))
  expect is_within(frame, BoundingBox { x: 0.0, y: 0.0, width: F64(width), height: F64(height) })
  parts = [css("h2", text: "Paused"), css("p", text: "2 spells left at the oars")] + buttons
  hidden = parts.filter(part => not is_within(tab.bounding_box(part), frame))
  tab.press("p")
  hidden
}

const phones = [(360, 700), (375, 678), (568, 320), (320, 568), (390, 800)]
const single_buttons: List<Text> = ["Sail on", "Start over", "Give up"]

test "on a phone, a pause opens with its heading, the count and its buttons in view" {
  set_time_limit(120s)
  tab = under_way_on_a_phone()
  for (width, height) in phones {
    expect hidden_in_a_pause(tab, width, height, single_buttons) == []
  }
}

test "so does a week's" {
  set_time_limit(120s)
  tab = on_a_phone()
  tab.tap("Sail a week")
  load(tab, "tuna tuna")
  tab.tap("Cast off")
  for (width, height) in phones {
    expect hidden_in_a_pause(tab, width, height, ["Sail on", "Give up"]) == []
  }
}
