import test_tabs { BrowserTab, css, open_blank_tab, role }

pub fn the_bay() -> Text { role(:img, "The bay") }

// In this window, a pixel of the canvas is exactly one unit of the bay.
pub fn at_the_start() -> BrowserTab {
  tab = open_blank_tab()
  tab.resize(1812, 1000)
  tab.visit("/")
  tab.set_frame_rate(4)
  tab
}

pub fn under_way() -> BrowserTab {
  tab = at_the_start()
  tab.click("Cast off")
  tab
}

pub fn text_of(tab: BrowserTab, selector: Str) -> Text { tab.texts(css(selector)).join("|") }

// The number on an instrument, without its unit.
pub fn reading(tab: BrowserTab, id: Str) -> F64 {
  shown = text_of(tab, "#{id}").replace("°", " ")
  shown.cut(' ').0.to_float() else panic("the instrument has no number")
}
