import test_tabs { css, role, wait }
import ./design { Bearing }
import ./helpers/page { clock, figures, has_in_hand, linked_star, open_page, rows }

with test_tabs

test "each choice changes one segment of one ray" {
  tab = open_page()
  tab.click("Segment 2: Under")
  tab.click("Segment 3: 1.0 mm")
  tab.click("Segment 1: Push")
  expect rows(tab) == ["Top 0.4 mm Push", "Under 0.4 mm None", "Top 1.0 mm None", "Top 0.2 mm Pull"]
  tab.click(role(:tab, "West ray"))
  expect rows(tab) == ["Top 0.4 mm None", "Top 0.4 mm None", "Top 0.2 mm None", "Top 0.2 mm Push"]
}

test "each tool works on the ray in hand, whichever that is" {
  set_time_limit(120s)
  tab = open_page("/?star=t1s-t2s-t3s-t4s-t5s-t1s")
  tab.click(role(:tab, "North-west ray"))
  tab.click("Add a segment")
  tab.click("Add a segment")
  tab.click("Segment 2: Under")
  tab.click(role(:tab, "South-east ray"))
  tab.click("Segment 1: Push")
  expect linked_star(tab) == "t1s-t2s-t3su3st3s-t4s-t5s-t1o"
  tab.click(role(:tab, "North-west ray"))
  tab.click("Remove a segment")
  expect linked_star(tab) == "t1s-t2s-t3su3s-t4s-t5s-t1o"
  tab.click("Copy to all rays")
  expect linked_star(tab) == "t3su3s-t3su3s-t3su3s-t3su3s-t3su3s-t3su3o"
}

test "a ray has from one to five segments" {
  tab = open_page()
  tab.click("Add a segment")
  expect rows(tab)[3..] == ["Top 0.2 mm None", "Top 0.2 mm Pull"]
    and tab.is_disabled("Add a segment")
  for _ in 0..4 { tab.click("Remove a segment") }
  expect rows(tab) == ["Top 0.4 mm Pull"] and tab.is_disabled("Remove a segment")
}

test "each segment shows its own moisture" {
  tab = open_page()
  tab.click("Segment 1: 1.0 mm")

  // After an hour of 5% air, lags of 200, 32 and 8 steps have let in 0.3%, 1.6% and 4%.
  tab.type("Time", "12")
  expect tab.texts(css(".moisture")) == ["0%", "2%", "4%", "4%"]
}

test "the side view draws the dry ray curled over the sac, and flips with its strips" {
  tab = open_page()
  dry = css(".side-view polyline.dry")

  // Four arcs of 52° end 0.8 mm out and 20.8 mm up.
  expect (tab.attribute(dry, "points") else "").ends_with(" 0.8,-20.8")
  for segment in 1..=4 { tab.click("Segment {segment}: Under") }
  expect (tab.attribute(dry, "points") else "").ends_with(" 0.8,20.8")
}

test "a change shows at once at the end, and undo and redo take it back and forth" {
  tab = open_page()
  tab.click("Skip to the end")
  expect tab.is_disabled("Undo")
  tab.click("Segment 4: Push")
  expect figures(tab) == ["0", "1,000", "0", "0.0 cm"]
    and tab.has_text(css(".report"), "hardly left")
  tab.click("Undo")
  expect figures(tab)[0] == "580" and tab.is_checked("Segment 4: Pull") and tab.is_disabled("Undo")
  tab.click("Redo")
  expect figures(tab)[0] == "0" and tab.is_disabled("Redo")
}

test "making every strip thin wins the first glade" {
  tab = open_page()
  tab.click("Segment 1: 0.2 mm")
  tab.click("Segment 2: 0.2 mm")
  tab.click("Copy to all rays")
  tab.click("Skip to the end")
  expect tab.texts(css(".report h2")) == ["900 spores beyond the leaves"]
}

test "copying twice is one step to undo" {
  tab = open_page()
  tab.click("Add a segment")
  tab.click("Copy to all rays")
  tab.click("Copy to all rays")
  expect tab.count(css(".flat-ray polygon")) == 30
  tab.click("Undo")
  expect tab.count(css(".flat-ray polygon")) == 25
}

test "turning the star keeps the same ray in hand" {
  tab = open_page()
  tab.click("Turn the star")
  expect tab.has_text(css("h3"), "North-east ray") and tab.is_checked("Segment 4: Pull")
}

test "undoing or redoing a turn keeps the same ray in hand, and undoing a thickness leaves the choice" {
  set_time_limit(120s)
  tab = open_page()
  presses: List<(Text, Bearing)> = [
    ("Turn the star", :northeast),
    ("Undo", :east),
    ("Redo", :northeast),
    (role(:tab, "West ray"), :west),
    ("Undo", :northwest),
    ("Segment 1: 1.0 mm", :northwest),
    (role(:tab, "East ray"), :east),
    ("Undo", :east),
  ]
  for (button, bearing) in presses {
    tab.click(button)
    expect has_in_hand(tab, bearing)
  }
}

test "a ray can be shortened while the time-lapse plays" {
  tab = open_page()
  tab.click("Run the time-lapse")
  wait(1s)
  tab.click("Remove a segment")
  before = clock(tab)
  wait(1s)
  expect clock(tab) != before and rows(tab).size == 3
}

test "each thickness says how long it lags" {
  tab = open_page()
  for (thickness, lag) in [("0.2 mm", "40 minutes"), ("1.0 mm", "about 17 hours")] {
    tab.hover("Segment 1: {thickness}")
    wait(1s)
    expect tab.is_visible("{thickness}, which lags the air by {lag}")
  }
}

test "the keyboard can find out a thickness and its lag too" {
  tab = open_page()
  tab.focus("Segment 1: Top")
  tab.press("tab")
  wait(1s)
  expect tab.is_visible("0.4 mm, which lags the air by about 3 hours")
  tab.press("right")
  wait(1s)
  expect tab.is_visible("0.6 mm, which lags the air by about 6 hours")
}
