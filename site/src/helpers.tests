import test_tabs { BrowserTab, becomes_true, css, open_blank_tab, role, wait }

pub fn the_bay() -> Text { role(:img, "The bay") }

// The first screen. In the usual window, a pixel of the canvas is exactly one unit of the bay.
pub fn another_tab(width: Int = 1812, height: Int = 1000) -> BrowserTab {
  tab = open_blank_tab()
  tab.resize(width, height)
  tab.visit("/")
  tab.set_frame_rate(4)
  tab
}

pub fn at_the_start() -> BrowserTab {
  tab = another_tab()
  tab.click("Put to sea")
  tab
}

pub fn under_way() -> BrowserTab {
  tab = at_the_start()
  tab.click("Cast off")
  tab
}

// The first screen, on a touch screen of this size.
pub fn on_a_phone(width: Int = 390, height: Int = 800) -> BrowserTab {
  tab = open_blank_tab()
  tab.add_touch_screen()
  tab.resize(width, height)
  tab.visit("/")
  tab.set_frame_rate(4)
  tab
}

pub fn under_way_on_a_phone(width: Int = 390, height: Int = 800) -> BrowserTab {
  tab = on_a_phone(width: width, height: height)
  for button in ["Put to sea", "Cast off"] { tab.tap(button) }
  tab
}

// A frame is a quarter of a minute, so this stops on the minute's first tick.
pub fn sail_until(tab: BrowserTab, time: Str) {
  while text_of(tab, "[role=timer]") < time { wait(250ms) }
}

pub fn ease_until_17_40(tab: BrowserTab) {
  tab.type("Sheet", "100")
  sail_until(tab, "17:40")
}

pub fn spells(tab: BrowserTab) -> Text { text_of(tab, "#spells") }
pub fn mate(tab: BrowserTab) -> Text { text_of(tab, ".callout p") }
pub fn is_rowing(tab: BrowserTab) -> Bool { tab.count(css(".rowing")) == 1 }

pub fn text_of(tab: BrowserTab, selector: Str) -> Text { tab.texts(css(selector)).join("|") }

pub fn column_of(tab: BrowserTab, number: Int) -> Text {
  text_of(tab, "tbody tr > :nth-child({number})")
}

// The number on an instrument, without its unit.
pub fn reading(tab: BrowserTab, id: Str) -> F64 {
  shown = text_of(tab, "#{id}").replace("°", " ")
  shown.cut(' ').0.to_float() else panic("the instrument has no number")
}

// Holds the pointer on a place, while trimming to the instruments and wearing when the mate says.
pub fn sail_for(tab: BrowserTab, x: F64, y: F64, seconds: Int) {
  for _ in 0..seconds {
    if not tab.is_visible(the_bay()) or tab.is_disabled("Pause") { return }

    sheet = ((reading(tab, "off-wind") - 45.0) / 1.3).to_int_clamped(0, 100)
    tab.type("Sheet", "{sheet}")
    tab.point_at(the_bay(), x, y)
    tab.pointer_down()
    if tab.has_text(css(".callout"), "Wear round") { tab.press("space") }
    wait(1s)
    tab.pointer_up()
  }
}

// On the first evening, this goes through the gap by Murogo Reef and then right of Nyange Bank. It
// stops at 18:44, just short of the ring.
pub fn sail_nearly_home(tab: BrowserTab) {
  sail_for(tab, 1000.0, 705.0, 23)
  sail_for(tab, 1030.0, 400.0, 24)
  sail_for(tab, 750.0, 340.0, 27)
}

pub fn sail_home(tab: BrowserTab) {
  sail_nearly_home(tab)
  sail_for(tab, 750.0, 340.0, 43)
  wait(4s)
}

// Gives up, and waits for the closing chart.
pub fn forfeit(tab: BrowserTab) {
  for button in ["Pause", "Give up"] { tab.click(button) }
  expect becomes_true(20s, () => tab.is_visible("Still at sea"))
}

// The first loading of a week.
pub fn at_the_quay(first: Int = 1) -> BrowserTab {
  tab = another_tab()
  tab.type("Evening", "{first}")
  tab.click("Sail a week")
  tab
}

pub fn load(tab: BrowserTab, baskets: Str) {
  for fish in baskets.words() { tab.click("More {fish}") }
}

// A saved week in which every boat paid 10,000 on each evening, and had these sales in thousands.
pub fn week_text(first: Int, sales: [[Int; 4]]) -> Text {
  results = sales.map(evening => {
    outings =
      evening.map(it => `{"hold":["snapper","snapper"],"paid":10000,"sales":` + "{1000 * it}}")
    "[{outings.join(",")}]"
  })

  `{"week":{"id":"kept","first":` + "{first}" + `,"results":[` + results.join(",") + "]}}"
}
