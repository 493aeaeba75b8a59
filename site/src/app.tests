import test_tabs { BrowserTab, css, open_tab, wait }

with test_tabs

// Painting is slow without a GPU, so these tests ask for few frames.
pub fn open_page(address: Str = "/") -> BrowserTab {
  tab = open_tab(address)
  tab.set_frame_rate(4)
  tab
}

pub fn clock(tab: BrowserTab) -> Text { tab.texts(css(".clock > *")).join(" · ") }

test "the star waits at its first dawn, and then plays from the evening before" {
  tab = open_page()
  wait(2s)
  expect clock(tab) == "Day 2, 06:35 · Dew"
  tab.click("Run the time-lapse")
  expect clock(tab) == "Day 1, 17:00 · Sunshine"
  wait(2s)
  expect clock(tab).ends_with("Dew")
}

test "a paused time-lapse stays put, and goes on from there" {
  tab = open_page()
  tab.click("Run the time-lapse")
  wait(1s)
  tab.click("Pause")
  paused_at = tab.value("Time").to_int() else panic("no time")
  wait(2s)
  expect paused_at > 0 and tab.value("Time") == "{paused_at}"
  tab.click("Go on")
  wait(1s)
  expect (tab.value("Time").to_int() else 0) > paused_at
}

test "winding to a moment pauses there" {
  tab = open_page()
  tab.click("Run the time-lapse")
  tab.type("Time", "553")
  wait(1s)
  expect clock(tab) == "Day 3, 15:05 · Rain" and tab.is_visible("Go on")
}

test "the time-lapse stops at the sixth morning, and can be run again" {
  set_time_limit(120s)
  tab = open_page()
  tab.click("Faster")
  tab.click("Run the time-lapse")
  wait(15s)
  expect clock(tab) == "Day 6, 07:00 · Drying" and tab.is_disabled("Skip to the end")
  tab.click("Run it again")
  expect clock(tab) == "Day 1, 17:00 · Sunshine" and tab.is_visible("Pause")
}

test "skipping to the end while it plays stops it there" {
  tab = open_page()
  tab.click("Run the time-lapse")
  tab.click("Skip to the end")
  wait(1s)
  expect clock(tab) == "Day 6, 07:00 · Drying" and tab.is_visible("Run it again")
}
