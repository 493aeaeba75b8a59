import test_tabs { css, open_blank_tab, role, wait }
import ./glade { Glade }
import ./helpers/maps { expect_map_of }
import ./helpers/page { clock, figures, goal_line, linked_star, open_page, start_from }
import ./helpers/sample_glades { drawn_plan }
import ./helpers/sample_stars { solution, strider, walker }
import ./helpers/saved { come_back_to }
import ./plan { setting_of }
import ./starters { code_of }

with test_tabs

test "moving to another glade stops the time-lapse, and shows that glade's goal and rain" {
  tab = open_page()
  tab.click("Run the time-lapse")
  wait(1s)
  tab.click(role(:tab, "April showers"))
  wait(1s)
  expect clock(tab) == "Day 2, 06:35 · Dew" and tab.is_visible("Run the time-lapse")
  expect goal_line(tab) == "Goal: 900 spores beyond the leaves"
  expect tab.count(css("rect.rain")) == 4
}

test "choosing the glade that's already open changes nothing" {
  tab = open_page()
  tab.type("Time", "553")
  tab.click(role(:tab, "Under the oak"))
  expect clock(tab) == "Day 3, 15:05 · Rain"
}

test "the map has north at the top, and shows only the track so far" {
  tab = open_page()
  tab.click("Turn the star")
  tab.type("Time", "0")
  start = tab.bounding_box(css(".here"))
  expect tab.attribute(css(".map .track"), "points") == "0,0 0,0"

  // It has gone 134 mm toward the north-east ray, which is 60° from east.
  tab.type("Time", "1319")
  expect figures(tab)[3] == "13.4 cm"
  expect (tab.attribute(css(".map .track"), "points") else "").ends_with(" 67,116")
  end = tab.bounding_box(css(".here"))
  expect end.x > start.x and end.y < start.y
}

test "all over each glade's map, there are leaves just where spores would be lost" {
  set_time_limit(120s)
  glade = Glade.all[each(0..Glade.all.size)]
  tab = open_page("/?star={strider}&glade={glade.name}")
  tab.type("Time", "1319")
  expect_map_of(tab, glade.ground())
}

test "the same goes for the map of a glade that was made" {
  set_time_limit(120s)
  plan = drawn_plan(each(1, 2, 3, 4))
  tab = open_blank_tab()
  come_back_to(tab, strider, :yours, plan: plan)
  expect_map_of(tab, setting_of(plan).ground)
}

test "only a finished trial counts as a best, and a worse one doesn't replace it" {
  tab = open_page()
  tab.type("Time", "1319")
  expect goal_line(tab) == "Goal: 800 spores beyond the leaves"
  tab.click("Skip to the end")
  tab.click("Segment 4: None")
  tab.reload()
  expect goal_line(tab) == "Goal: 800 spores beyond the leaves · Best: 580"
  expect tab.count(css(".glades .won")) == 0
}

test "a win marks its glade and offers the next, which doesn't inherit the score" {
  tab = open_page()
  tab.click("Skip to the end")
  expect not tab.is_visible("Next: The beech gap")
  tab.click("Segment 1: 0.2 mm")
  tab.click("Segment 2: 0.2 mm")
  tab.click("Copy to all rays")
  tab.click("Next: The beech gap")
  expect tab.is_visible(role(:tab, "Under the oak (won)")) and tab.count(css(".glades .won")) == 1
  expect goal_line(tab) == "Goal: 900 spores beyond the leaves"
}

test "each glade is played in its own weather and leaves, and keeps the score as its best" {
  set_time_limit(120s)
  (glade, expected) = each(
    (Glade.oak, ["780", "220", "0", "23.2 cm"]),
    (Glade.gap, ["0", "1,000", "0", "23.2 cm"]),
    (Glade.drought, ["120", "380", "500", "11.1 cm"]),
    (Glade.showers, ["1,000", "0", "0", "23.2 cm"]),
    (Glade.ring, ["0", "1,000", "0", "23.2 cm"]),
  )
  tab = open_blank_tab()
  come_back_to(tab, solution(:showers), :given(glade))
  tab.click("Skip to the end")
  expect figures(tab) == expected.map(figure => Text(figure))
  best = if expected[0] == "0" { "" } else { " · Best: {expected[0]}" }
  expect goal_line(tab) == "Goal: {glade.goal} spores beyond the leaves{best}"
  expect tab.count(css(".glades .won")) == if glade == :showers { 1 } else { 0 }
}

test "a score that just meets the goal wins, and a star that only equals it isn't the new best" {
  set_time_limit(120s)
  first = "t1st1st1st1i-t1st1st1st1o-t1st1st1st1o-t1st1st1st1s-t1st1st1st1o-t1st1st1st1s"
  second = "t1st1st1st1i-t1st1st1st1i-t1st1st1st1o-t1st1st1st1i-t1st1st1st1o-t1st1st1st1s"
  tab = open_page()
  for code in [first, second] {
    come_back_to(tab, code, :given(:oak))
    tab.click("Skip to the end")
    expect tab.texts(css(".report h2")) == ["800 spores beyond the leaves"]
    expect tab.is_visible(role(:tab, "Under the oak (won)"))
  }

  start_from(tab, "Your best here")
  expect linked_star(tab) == first
}

test "Your glade is a copy of the oak at first, and keeps a best of its own" {
  (code, expected) = each(
    (code_of(:inchling), ["580", "420", "0", "13.5 cm"]),
    (walker, ["980", "20", "0", "30.6 cm"]),
  )
  tab = open_blank_tab()
  come_back_to(tab, code, :given(:oak))
  tab.click(role(:tab, "Your glade"))
  tab.click("Skip to the end")
  expect figures(tab) == expected.map(figure => Text(figure))
  tab.reload()
  expect goal_line(tab) == "Goal: 800 spores beyond the leaves · Best: {expected[0]}"
  expect tab.is_visible(role(:tab, "Your glade (won)")) == (code == walker)
  tab.click(role(:tab, "Under the oak"))
  expect goal_line(tab) == "Goal: 800 spores beyond the leaves"
}
