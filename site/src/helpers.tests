import test_tabs { BrowserTab, css, open_tab }

// Opens the page with few enough frames that a test can afford to play it.
pub fn open_piece() -> BrowserTab {
  tab = open_tab("/")
  tab.set_frame_rate(5)
  tab
}

pub fn go_to(tab: BrowserTab, hour: Int, minute: Int) {
  tab.type("Time of day", "{(hour - 6) * 60 + minute}")
}

pub fn clock(tab: BrowserTab) -> Text { tab.texts(css(".clock"))[0] }
