import test_tabs { css, role }
import ./helpers/page { figures, inchling_rows, open_page, rows, start_from }
import ./helpers/sample_stars { solution }

with test_tabs

test "starting from another star can be undone" {
  tab = open_page()
  start_from(tab, "Bare bud")
  expect rows(tab) == List.filled(4, "Top 0.4 mm None")
  tab.click("Undo")
  expect rows(tab) == inchling_rows
}

test "the best star in a glade can be had back" {
  tab = open_page()
  tab.click("Skip to the end")
  start_from(tab, "Bare bud")
  expect figures(tab)[0] == "0"
  start_from(tab, "Your best here")
  expect figures(tab)[0] == "580"
}

test "watching a friend's better star doesn't lose one's own best" {
  tab = open_page()
  tab.click("Skip to the end")
  start_from(tab, "Bare bud")
  tab.visit("/?star={solution(:oak)}&glade=oak")
  tab.click("Skip to the end")
  expect figures(tab)[0] == "900" and tab.texts(css(".workbench h2")) == ["Their star"]
  start_from(tab, "Your best here")
  expect rows(tab) == inchling_rows and figures(tab)[0] == "580"
  expect tab.texts(css(".workbench h2")) == ["Your star"]
}

test "two tabs keep each other's best scores" {
  (first, second) = (open_page(), open_page())
  second.click(role(:tab, "April showers"))
  first.click("Skip to the end")
  second.click("Skip to the end")
  first.reload()
  expect first.has_text(css(".brief"), "Best: 120")
  first.click(role(:tab, "Under the oak"))
  expect first.has_text(css(".brief"), "Best: 580")
}
