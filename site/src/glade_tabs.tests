import test_tabs { css, role, wait }
import ./helpers/page { clock, goal_line, open_page }

with test_tabs

test "moving to another glade stops the time-lapse, and shows that glade's goal and rain" {
  tab = open_page()
  tab.click("Run the time-lapse")
  wait(1s)
  tab.click(role(:tab, "April showers"))
  wait(1s)
  expect clock(tab) == "Day 2, 06:35 · Dew" and tab.is_visible("Run the time-lapse")
  expect goal_line(tab) == "Goal: 900 spores beyond the leaves"
  expect tab.count(css("rect.rain")) == 4
}

test "choosing the glade that's already open changes nothing" {
  tab = open_page()
  tab.type("Time", "553")
  tab.click(role(:tab, "Under the oak"))
  expect clock(tab) == "Day 3, 15:05 · Rain"
}
