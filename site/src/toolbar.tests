import test_tabs
import ./helpers/page { inchling_rows, open_page, rows, start_from }

with test_tabs

test "starting from another star can be undone" {
  tab = open_page()
  start_from(tab, "Bare bud")
  expect rows(tab) == List.filled(4, "Top 0.4 mm None")
  tab.click("Undo")
  expect rows(tab) == inchling_rows
}
