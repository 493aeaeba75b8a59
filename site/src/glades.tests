import test_tabs { css, role, wait }
import ./app { clock, open_page }
import ./results { figures }

with test_tabs

test "moving to another glade stops the time-lapse, and shows that glade's goal and rain" {
  tab = open_page()
  tab.click("Run the time-lapse")
  wait(1s)
  tab.click(role(:tab, "April showers"))
  wait(1s)
  expect clock(tab) == "Day 2, 06:35 · Dew" and tab.is_visible("Run the time-lapse")
  expect tab.texts(css(".brief .goal")) == ["Goal: 900 spores beyond the leaves"]
  expect tab.count(css("rect.rain")) == 4
}

test "choosing the glade that's already open changes nothing" {
  tab = open_page()
  tab.type("Time", "553")
  tab.click(role(:tab, "Under the oak"))
  expect clock(tab) == "Day 3, 15:05 · Rain"
}

test "the map has north at the top, and shows only the track so far" {
  tab = open_page()
  tab.click("Turn the star")
  tab.type("Time", "0")
  start = tab.bounding_box(css(".here"))
  expect tab.attribute(css(".map .track"), "points") == "0,0 0,0"

  // It has gone 134 mm toward the north-east ray, which is 60° from east.
  tab.type("Time", "1319")
  expect figures(tab)[3] == "13.4 cm"
  expect (tab.attribute(css(".map .track"), "points") else "").ends_with(" 67,116")
  end = tab.bounding_box(css(".here"))
  expect end.x > start.x and end.y < start.y
}

test "only a finished trial counts as a best, and a worse one doesn't replace it" {
  tab = open_page()
  goal = css(".brief .goal")
  tab.type("Time", "1319")
  expect tab.texts(goal) == ["Goal: 800 spores beyond the leaves"]
  tab.click("Skip to the end")
  tab.click("Segment 4: None")
  tab.reload()
  expect tab.texts(goal) == ["Goal: 800 spores beyond the leaves · Best: 580"]
  expect tab.count(css(".glades .won")) == 0
}

test "a win marks its glade and offers the next, which doesn't inherit the score" {
  tab = open_page()
  tab.click("Skip to the end")
  expect not tab.is_visible("Next: The beech gap")
  tab.click("Segment 1: 0.2 mm")
  tab.click("Segment 2: 0.2 mm")
  tab.click("Copy to all rays")
  tab.click("Next: The beech gap")
  expect tab.is_visible(role(:tab, "Under the oak (won)")) and tab.count(css(".glades .won")) == 1
  expect tab.texts(css(".brief .goal")) == ["Goal: 900 spores beyond the leaves"]
}
