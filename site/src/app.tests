import test_tabs { css, wait }
import ./helpers/page { clock, open_page }
import ./helpers/sample_stars { solution }

with test_tabs

test "the star waits at its first dawn, and then plays from the evening before" {
  tab = open_page()
  wait(2s)
  expect clock(tab) == "Day 2, 06:35 · Dew"
  tab.click("Run the time-lapse")
  expect clock(tab) == "Day 1, 17:00 · Sunshine"
  wait(2s)
  expect clock(tab).ends_with("Dew")
}

test "a paused time-lapse stays put, and goes on from there" {
  tab = open_page()
  tab.click("Run the time-lapse")
  wait(1s)
  tab.click("Pause")
  paused_at = tab.value("Time").to_int() else panic("no time")
  wait(2s)
  expect paused_at > 0 and tab.value("Time") == "{paused_at}"
  tab.click("Go on")
  wait(1s)
  expect (tab.value("Time").to_int() else 0) > paused_at
}

test "winding to a moment pauses there" {
  tab = open_page()
  tab.click("Run the time-lapse")
  tab.type("Time", "553")
  wait(1s)
  expect clock(tab) == "Day 3, 15:05 · Rain" and tab.is_visible("Go on")
}

test "the time-lapse stops at the sixth morning, and can be run again" {
  set_time_limit(120s)
  tab = open_page()
  tab.click("Faster")
  tab.click("Run the time-lapse")
  wait(15s)
  expect clock(tab) == "Day 6, 07:00 · Drying" and tab.is_disabled("Skip to the end")
  tab.click("Run it again")
  expect clock(tab) == "Day 1, 17:00 · Sunshine" and tab.is_visible("Pause")
}

test "skipping to the end while it plays stops it there" {
  tab = open_page()
  tab.click("Run the time-lapse")
  tab.click("Skip to the end")
  wait(1s)
  expect clock(tab) == "Day 6, 07:00 · Drying" and tab.is_visible("Run it again")
}

test "a segment can be changed and changed back with the keys alone" {
  tab = open_page()
  tab.press_in("Segment 1: 0.4 mm", "right")
  expect tab.is_checked("Segment 1: 0.6 mm")
  tab.press("ctrl+z")
  expect tab.is_checked("Segment 1: 0.4 mm")
  tab.press("ctrl+shift+z")
  expect tab.is_checked("Segment 1: 0.6 mm")
}

test "every tooltip is on a control that can take the focus" {
  tab = open_page()
  if each(false, true) { tab.click("Skip to the end") }
  expect tab.count(css("[data-tip]")) > 20
  expect tab.count(css("[data-tip]:not(button, input)")) == 0
}

test "the page fits a phone and a tablet" {
  tab = open_page("/?star={solution(:ring)}&glade=ring")
  tab.resize(each(360, 820), 740)
  tab.click("Skip to the end")
  expect not tab.overflows_horizontally(css("html"))
  expect not tab.overflows_horizontally(css(".workbench"))
  expect tab.bounding_box(css("canvas")).height >= 300.0
}

test "on a phone, the report doesn't hide the track" {
  tab = open_page()
  tab.resize(360, 740)
  tab.click("Skip to the end")
  expect not tab.bounding_box(css(".report")).overlaps(tab.bounding_box(css("canvas")))
}

test "pressing things at random breaks nothing" {
  set_time_limit(240s)
  open_page().run_random_steps(40)
}
