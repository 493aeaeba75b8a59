import test_tabs { css, open_tab }

test "the star stands among brown leaves, with green moss beyond them" with test_tabs {
  tab = open_tab("/")
  leaf = tab.color_at(css("canvas"), 400.0, 300.0)
  moss = tab.color_at(css("canvas"), 1180.0, 300.0)
  expect leaf.r > leaf.g and moss.g > moss.r
}
