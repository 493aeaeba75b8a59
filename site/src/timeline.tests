import test_tabs { BrowserTab, css }
import ./helpers/page { clock, open_page }

with test_tabs

fn has_point(tab: BrowserTab, selector: Str, point: Str) -> Bool {
  (tab.attribute(css(selector), "points") else "").contains(" {point} ")
}

test "the chart has the air, the rain, and a curve for each thickness that's in the star" {
  tab = open_page()
  expect tab.texts(css(".legend li")) == ["Air", "Rain", "0.2 mm", "0.4 mm"]
  expect has_point(tab, "polygon.air", "12,95.0") and has_point(tab, "polygon.air", "120,0.0")

  // The first shower is 46 hours in, and lasts for half an hour.
  expect tab.attribute(css("rect.rain:first-of-type"), "x") == "552"
  expect tab.attribute(css("rect.rain:first-of-type"), "width") == "6"

  // After an hour of 5% air, the thinnest strips are 4% damp, and the thickest 0.3%.
  tab.click("Segment 2: 1.0 mm")
  expect tab.texts(css(".legend li")) == ["Air", "Rain", "0.2 mm", "0.4 mm", "1.0 mm"]
  expect has_point(tab, "polyline.sheets-1", "12,96.0")
  expect has_point(tab, "polyline.sheets-5", "12,99.7")
}

test "pressing on the chart's rain winds the time-lapse to it" {
  tab = open_page()
  rain = tab.bounding_box(css("rect.rain:last-of-type"))
  slider = tab.bounding_box("Time")
  tab.point_at("Time", rain.x + rain.width / 2.0 - slider.x, 20.0)
  tab.pointer_down()
  tab.pointer_up()
  expect clock(tab).starts_with("Day 5") and clock(tab).ends_with("Rain")
}
