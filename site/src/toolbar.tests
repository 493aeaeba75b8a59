import test_tabs { css, role, wait }
import ./helpers/page { figures, open_page, rows, start_from }
import ./helpers/sample_stars { solution }
import ./helpers/saved { bests_key, place_key, star_key }

with test_tabs

const inchling: List<Text> = [
  "Top 0.4 mm None", "Top 0.4 mm None", "Top 0.2 mm None", "Top 0.2 mm Pull",
]

const friends_link = "/?star=u3o-t2s-t2s-t2s-t2s-t2s&glade=ring"

test "the star and the glade are still there after a reload, as an undo left them" {
  tab = open_page()
  tab.click(role(:tab, "A dry spell"))
  tab.click("Segment 1: Under")
  tab.click("Segment 2: Under")
  tab.click("Undo")
  tab.reload()
  expect rows(tab)[..2] == ["Under 0.4 mm None", "Top 0.4 mm None"]
  expect tab.has_text(css(".brief"), "The dew is light")
}

test "a redo outlasts a reload" {
  tab = open_page()
  for button in ["Segment 1: Under", "Undo", "Redo"] { tab.click(button) }
  tab.reload()
  expect rows(tab)[0] == "Under 0.4 mm None"
}

test "starting from another star can be undone" {
  tab = open_page()
  start_from(tab, "Bare bud")
  expect rows(tab) == List.filled(4, "Top 0.4 mm None")
  tab.click("Undo")
  expect rows(tab) == inchling
}

test "the best star in a glade can be had back" {
  tab = open_page()
  tab.click("Skip to the end")
  start_from(tab, "Bare bud")
  expect figures(tab)[0] == "0"
  start_from(tab, "Your best here")
  expect figures(tab)[0] == "580"
}

test "watching a friend's better star doesn't lose one's own best" {
  tab = open_page()
  tab.click("Skip to the end")
  start_from(tab, "Bare bud")
  tab.visit("/?star={solution(:oak)}&glade=oak")
  tab.click("Skip to the end")
  expect figures(tab)[0] == "900" and tab.texts(css(".workbench h2")) == ["Their star"]
  start_from(tab, "Your best here")
  expect rows(tab) == inchling and figures(tab)[0] == "580"
  expect tab.texts(css(".workbench h2")) == ["Your star"]
}

test "a copied link names the star and the glade" {
  tab = open_page()
  tab.click(role(:tab, "The beech gap"))
  for _ in 0..3 { tab.click("Remove a segment") }
  tab.click("Copy to all rays")
  tab.click("Copy a link")
  wait(1s)
  expect (tab.copied() else "").ends_with("/?star=t2i-t2s-t2s-t2o-t2s-t2s&glade=gap")
  expect tab.is_visible("Copied a link to this star.")
}

test "looking at a friend's star doesn't lose one's own" {
  tab = open_page()
  tab.click("Segment 1: Under")
  tab.visit(friends_link)
  expect rows(tab) == ["Under 0.6 mm Push"] and tab.has_text(css(".brief"), "clearing")
  tab.click(role(:tab, "A dry spell"))
  tab.visit("/")
  expect rows(tab)[0] == "Under 0.4 mm None"
}

test "a press that leaves a friend's star as it was doesn't lose one's own" {
  tab = open_page()
  tab.click("Segment 1: Under")
  tab.visit("/?star=t2s-t2s-t2s-t2s-t2s-t2s")
  tab.click(each("Copy to all rays", "Turn the star"))
  tab.visit("/")
  expect rows(tab) == ["Under 0.4 mm None"] + inchling[1..]
}

test "undo goes from a friend's star back to one's own" {
  tab = open_page(friends_link)
  tab.click("Undo")
  expect rows(tab) == inchling
}

test "coming back to a friend's star by undo or redo doesn't lose one's own" {
  tab = open_page()
  tab.click("Segment 1: Under")
  tab.visit(friends_link)
  for button in each(["Undo", "Redo"], ["Segment 1: Pull", "Undo"]) { tab.click(button) }
  expect rows(tab) == ["Under 0.6 mm Push"]
  tab.visit("/")
  expect rows(tab) == ["Under 0.4 mm None"] + inchling[1..]
}

test "a change to a friend's star outlasts a reload" {
  tab = open_page(friends_link)
  tab.click("Segment 1: Pull")
  tab.reload()
  expect rows(tab) == ["Under 0.6 mm Pull"] and tab.has_text(css(".brief"), "clearing")
}

test "a damaged link says so, and damaged storage is passed over" {
  tab = open_page()
  for key in [star_key, place_key, bests_key] { tab.store(:local, key, `"t9"`) }
  tab.visit("/?star=t2s-t2&glade=moon")
  expect rows(tab) == inchling and tab.is_visible("That link's star couldn't be read.")
  tab.click("Skip to the end")
  expect figures(tab)[0] == "580"
}

test "two tabs keep each other's changes to the star" {
  (first, second) = (open_page(), open_page())
  first.click("Segment 1: Under")
  second.click("Segment 2: Push")
  first.reload()
  expect rows(first) == ["Under 0.4 mm None", "Top 0.4 mm Push"] + inchling[2..]
}

test "undo goes from a friend's star to one's own as another tab has since left it" {
  (first, second) = (open_page(), open_page(friends_link))
  first.click("Segment 1: Under")
  expect rows(second) == ["Under 0.6 mm Push"]
  second.click("Undo")
  first.reload()
  for tab in [first, second] { expect rows(tab) == ["Under 0.4 mm None"] + inchling[1..] }
}

test "one's own star can be had back after a friend's was changed in another tab" {
  (first, second) = (open_page(), open_page(friends_link))
  first.click("Segment 1: Under")
  second.click("Segment 1: Pull")
  second.close()
  expect rows(first) == ["Under 0.6 mm Pull"]
  first.click("Undo")
  first.reload()
  expect rows(first) == ["Under 0.4 mm None"] + inchling[1..]
}

test "the star can still be built when it can't be saved" {
  tab = open_page()
  tab.click("Segment 1: Under")
  tab.set_storage_full(true)
  for choice in ["Segment 2: Push", "Add a segment", "Undo"] { tab.click(choice) }
  wait(1s)
  expect rows(tab) == ["Under 0.4 mm None", "Top 0.4 mm Push"] + inchling[2..]
}

test "two tabs keep each other's best scores" {
  (first, second) = (open_page(), open_page())
  second.click(role(:tab, "April showers"))
  first.click("Skip to the end")
  second.click("Skip to the end")
  first.reload()
  expect first.has_text(css(".brief"), "Best: 120")
  first.click(role(:tab, "Under the oak"))
  expect first.has_text(css(".brief"), "Best: 580")
}
