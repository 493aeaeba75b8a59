import test_tabs { css }
import ./helpers/page { figures, open_page }
import ./helpers/sample_glades { limited_to }
import ./helpers/sample_stars { long_stilt, stilt, walker }
import ./starters { code_of }

with test_tabs

test "the sac starts full, and loses nothing before the first rain" {
  tab = open_page()
  tab.type("Time", "0")
  expect figures(tab) == ["0", "0", "1,000", "0.0 cm"]
  tab.type("Time", "551")
  expect figures(tab)[..3] == ["0", "0", "1,000"]
}

test "the report comes at the end, agrees with the tally, and goes when time is wound back" {
  tab = open_page()
  expect tab.count(css(".report")) == 0
  tab.click("Skip to the end")
  expect figures(tab) == ["580", "420", "0", "13.5 cm"]
  expect tab.texts(css(".report h2")) == ["580 spores beyond the leaves, 220 short of the goal"]
  expect tab.has_text(css(".report"), "too near the leaves")
  tab.type("Time", "0")
  expect tab.count(css(".report")) == 0 and figures(tab)[2] == "1,000"
}

test "the bar shows the same shares as the figures, and marks the goal" {
  tab = open_page()
  tab.click("Skip to the end")
  bar = tab.bounding_box(css(".bar"))
  expect (tab.bounding_box(css(".bar .beyond")).width / bar.width).is_near(0.58, 0.005)
  expect (tab.bounding_box(css(".bar .lost")).width / bar.width).is_near(0.42, 0.005)
  expect ((tab.bounding_box(css(".bar .goal")).x - bar.x) / bar.width).is_near(0.8, 0.005)
}

test "a star that's over the limit doesn't win, and is short of the goal only if its spores are" {
  set_time_limit(120s)
  (code, heading, words) = each<(Str, Str, Str)>(
    (stilt, "960 spores beyond the leaves", "The spores are away"),
    (
      long_stilt,
      "980 spores beyond the leaves",
      "This glade allows 12 segments, and this star has 13.",
    ),
    (
      code_of(:inchling),
      "580 spores beyond the leaves, 220 short of the goal",
      "This glade allows 12 segments, and this star has 24.",
    ),
  )
  tab = open_page("/?star={code}&glade={limited_to(12).code()}")
  tab.click("Skip to the end")
  expect tab.texts(css(".report h2")) == [heading]
    and tab.texts(css(".report p"))[0].starts_with(words)
  expect tab.count(css(".report.won")) == if code == stilt { 1 } else { 0 }
}

test "a star that starts on moss and walks into leaves is told that it reached open moss" {
  code = "goal.800_dew.100.100.100.100.100_rain.6540.360_leaves.220.0.120_on.moss"
  tab = open_page("/?star={walker}&glade={code}")
  tab.click("Skip to the end")
  expect figures(tab)[0] == "0"
  expect tab.texts(css(".report p")) == [
    "It reached open moss, but was back among leaves when the rain came. Slow it, or aim it elsewhere.",
  ]
}
