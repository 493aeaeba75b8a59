import test_tabs { BrowserTab, css, open_blank_tab, role }
import ./glade { strider }
import ./glades { come_back_to }
import ./results { figures }
import ./starters { code_of }
import ./toolbar { start_from }

with test_tabs

// One glade's member of the saved JSON.
fn saved_as(glade: Glade, spores: Int, code: Str) -> Text {
  "\"{glade.name}\":" + json.fill(`{"spores":?,"star":?}`, spores, code)
}

fn store_bests(tab: BrowserTab, members: [Text]) {
  tab.store(:local, "dew.bests", "\{{members.join(",")}}")
}

// What's said of the open glade's best, beside the goal and in the menu.
fn best_shown(tab: BrowserTab) -> List<Text> {
  tab.click("Start from")
  offers = tab.texts(css(`[aria-label="Your best here"] small`))
  tab.press("escape")
  tab.texts(css(".brief .goal")).filter_map(goal => Text(try goal.cut_text(" · ").1)) + offers
}

test "a best that was saved under older rules shows what its star scores now" {
  tab = open_blank_tab()
  store_bests(tab, [saved_as(:oak, 480, code_of(:tumbler))])
  tab.visit("/")
  expect best_shown(tab) == ["Best: 280", "280 spores"]
  start_from(tab, "Your best here")
  tab.click("Skip to the end")
  expect figures(tab)[0] == "280"
}

test "a saved win whose star now scores nothing is no best, and any score takes its place" {
  set_time_limit(120s)
  tab = open_blank_tab()
  store_bests(tab, [saved_as(:gap, 960, strider), saved_as(:ring, 940, strider)])
  come_back_to(tab, code_of(:inchling), :ring)
  expect best_shown(tab) == [] and tab.count(css(".glades .won")) == 1
  tab.click("Skip to the end")
  scored = figures(tab)[0]
  expect scored != "0" and best_shown(tab) == ["Best: {scored}", "{scored} spores"]
  tab.click(role(:tab, "The beech gap (won)"))
  expect best_shown(tab) == ["Best: 960", "960 spores"]
}
