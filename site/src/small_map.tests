import test_tabs { css, open_blank_tab }
import ./glade { Glade }
import ./helpers/maps { expect_map_of }
import ./helpers/page { figures, open_page }
import ./helpers/sample_glades { drawn_plan }
import ./helpers/sample_stars { strider }
import ./helpers/saved { come_back_to }
import ./plan { setting_of }

with test_tabs

test "the map has north at the top, and shows only the track so far" {
  tab = open_page()
  tab.click("Turn the star")
  tab.type("Time", "0")
  start = tab.bounding_box(css(".here"))
  expect tab.attribute(css(".map .track"), "points") == "0,0 0,0"

  // It has gone 134 mm toward the north-east ray, which is 60° from east.
  tab.type("Time", "1319")
  expect figures(tab)[3] == "13.4 cm"
  expect (tab.attribute(css(".map .track"), "points") else "").ends_with(" 67,116")
  end = tab.bounding_box(css(".here"))
  expect end.x > start.x and end.y < start.y
}

test "all over each glade's map, there are leaves just where spores would be lost" {
  set_time_limit(120s)
  glade = Glade.all[each(0..Glade.all.size)]
  tab = open_page("/?star={strider}&glade={glade.name}")
  tab.type("Time", "1319")
  expect_map_of(tab, glade.ground())
}

test "the same goes for the map of a glade that was made" {
  set_time_limit(120s)
  plan = drawn_plan(each(1, 2, 3, 4))
  tab = open_blank_tab()
  come_back_to(tab, strider, :yours, plan: plan)
  expect_map_of(tab, setting_of(plan).ground)
}
