import test_tabs { BrowserTab, css, open_blank_tab, role, wait }
import ./helpers/page {
  build_the_walker, count_shown, figures, goal_line, inchling_rows, link_from, linked_star,
  open_editor, open_page, rows, start_from,
}
import ./helpers/sample_glades { circle, drawn_plan, limited_to, oak_code, plan_with }
import ./helpers/sample_stars { friends_link, solution, stilt, walker }
import ./helpers/saved {
  bests_key, come_back_to, has_saved, place_key, star_key, store_star, their_plan_key,
  your_plan_key,
}
import ./plan { copy_of }
import ./starters { code_of }

with test_tabs

const island = plan_with(:leaves, [circle(:moss, 220, 0, 80)])

fn open_glade(tab: BrowserTab) -> Text { tab.texts(css(`.glades [aria-selected="true"]`)).join("") }

// Someone in another browser, with a star, a glade and a best of their own.
fn friend() -> BrowserTab {
  tab = open_blank_tab(browser: "friend")
  come_back_to(tab, solution(:ring), :yours, plan: copy_of(:ring))
  tab.click("Skip to the end")
  tab
}

fn belongings(tab: BrowserTab) -> List<Text?> {
  [star_key, your_plan_key, bests_key].map(key => tab.stored(:local, key))
}

test "a challenge holds no star, and opens as a glade that its maker's star wins" {
  set_time_limit(120s)
  maker = open_editor(plan: island)
  maker.click("Done")
  link = link_from(maker, "Copy a challenge")
  tab = friend()
  before = belongings(tab)
  expect not link.contains("star")
    and before.all(it => it is not none)
    and not tab.is_visible("Their glade")
  tab.visit(link)
  expect open_glade(tab) == "Their glade" and tab.texts(css(".workbench h2")) == ["Your star"]
  expect linked_star(tab) == solution(:ring) and belongings(tab) == before
  expect not tab.is_visible("Edit the glade") and not tab.is_visible("Copy a challenge")

  // The friend builds the Walker.
  for ray in ["East", "West", "South-east"] {
    tab.click(role(:tab, "{ray} ray"))
    tab.click("Add a segment")
  }

  tab.click("Segment 5: None")
  tab.click("Copy to all rays")
  for _ in 0..2 {
    tab.click("Skip to the end")
    expect figures(tab)[0] == "960" and tab.count(css(".report.won")) == 1
    expect open_glade(tab) == "Their glade"
      and goal_line(tab) == "Goal: 800 spores beyond the leaves"
    tab.reload()
  }

  expect linked_star(tab) == walker and belongings(tab)[1..] == before[1..]
}

test "the link button carries any glade with its star, and passes on a friend's" {
  set_time_limit(120s)
  plan = each(island, drawn_plan(3))
  maker = open_editor(plan: plan)
  link = link_from(maker, "Copy a link")
  tab = friend()
  before = belongings(tab)
  tab.visit(link)
  tab.click("Skip to the end")
  expect open_glade(tab) == "Their glade" and tab.texts(css(".workbench h2")) == ["Their star"]
  expect figures(tab) == figures(maker) and link_from(tab, "Copy a link") == link
  tab.click("Undo")
  tab.reload()
  expect open_glade(tab) == "Their glade" and belongings(tab) == before

  // The editor can start from it, and that can be undone.
  for target in [role(:tab, "Your glade (won)"), "Edit the glade"] { tab.click(target) }
  start_from(tab, "Their glade")
  expect has_saved(tab, plan)
  tab.click("Undo")
  expect belongings(tab) == before
}

test "either link carries the limit on segments, which holds only in that glade" {
  set_time_limit(120s)
  maker = open_editor(code: stilt, plan: limited_to(12))
  maker.click("Done")
  tab = open_blank_tab(browser: "friend")
  come_back_to(tab, stilt, :yours, plan: copy_of(:oak))
  tab.visit(link_from(maker, each("Copy a link", "Copy a challenge")))
  tab.click("Skip to the end")
  expect open_glade(tab) == "Their glade"
    and goal_line(tab) == "Goal: 800 spores beyond the leaves, with at most 12 segments"
  expect figures(tab)[0] == "960" and tab.count(css(".report.won")) == 1
  for target in [role(:tab, "West ray"), "Add a segment"] { tab.click(target) }
  expect count_shown(tab) == ("13 of 12 segments", true) and figures(tab)[3] == "30.1 cm"
  expect tab.texts(css(".report:not(.won) :is(h2, p)"))
    == ["980 spores beyond the leaves", "This glade allows 12 segments, and this star has 13."]
  for target in [role(:tab, "Under the oak"), "Skip to the end"] { tab.click(target) }
  expect tab.texts(css(".report.won h2")) == ["980 spores beyond the leaves"]
  expect count_shown(tab).0 == ""
}

test "a link from before there were limits on segments has none" {
  tab = open_page("/?glade={oak_code}")
  store_star(tab, walker)
  tab.click("Skip to the end")
  expect open_glade(tab) == "Their glade" and goal_line(tab) == "Goal: 800 spores beyond the leaves"
  expect tab.texts(css(".report.won h2")) == ["980 spores beyond the leaves"]
  expect count_shown(tab).0 == ""
}

test "a link whose glade can't be read, or breaks a limit, changes nothing" {
  set_time_limit(120s)
  tab = open_page("/?glade={island.code()}")
  tab.click(role(:tab, "A dry spell"))
  code = island.code()
  limited = [5, 31].map(most => limited_to(12).code().replace("segments.12", "segments.{most}"))
  for damaged in limited
      + [code.first_bytes(70), code.replace(".220.", ".501."), "%zz", "yours", ""] {
    for star in ["", "star={walker}&"] {
      tab.visit("/?{star}glade={damaged}")
      expect tab.is_visible("That link's glade couldn't be read.")
        and open_glade(tab) == "A dry spell"
      expect tab.texts(css(".workbench h2")) == ["Your star"]
    }
  }

  tab.click(role(:tab, "Their glade"))
  expect link_from(tab, "Copy a link").ends_with("&glade={code}")
}

test "only another link that carries a glade replaces Their glade, and it does so in every tab" {
  set_time_limit(120s)
  first = open_page("/?glade={island.code()}")
  second = open_page("/?star={walker}&glade=gap")
  expect open_glade(second) == "The beech gap"
  second.visit("/?star=t9&glade={copy_of(:ring).code()}")
  expect goal_line(first).starts_with("Goal: 800")
  second.visit("/?glade={copy_of(:ring).code()}")
  expect goal_line(first).starts_with("Goal: 900")
  first.reload()
  for tab in [first, second] {
    expect open_glade(tab) == "Their glade" and goal_line(tab).starts_with("Goal: 900")
  }
}

test "reloading a link with a star opens it again, over a newer Their glade" {
  set_time_limit(120s)
  first = open_page("/?star={walker}&glade={oak_code.replace("goal.800", "goal.600")}")
  expect goal_line(first) == "Goal: 600 spores beyond the leaves"
  second = open_page("/?glade={oak_code.replace("goal.800", "goal.400")}")
  expect goal_line(first) == "Goal: 400 spores beyond the leaves"
  first.reload()
  for tab in [first, second] {
    expect goal_line(tab) == "Goal: 600 spores beyond the leaves"
  }
}

test "a win in Your glade leads on to no other, and each link says what it carries" {
  set_time_limit(120s)
  tab = open_page()
  tab.click(role(:tab, "Your glade"))
  build_the_walker(tab)
  tab.click("Skip to the end")
  expect tab.count(css(".report.won")) == 1 and tab.count(css(".report button")) == 0
  expect link_from(tab, "Copy a challenge") == "/?glade={oak_code}"
  expect tab.is_visible("Copied a challenge, which leaves out your star.")
  expect link_from(tab, "Copy a link") == "/?star={walker}&glade={oak_code}"
  expect tab.is_visible("Copied a link to this star and its glade.")
}

test "a challenge opens as itself even when it can't be saved" {
  set_time_limit(120s)
  tab = open_page("/?glade={copy_of(:ring).code()}")
  tab.set_storage_full(true)
  tab.visit("/?glade={island.code()}")
  expect open_glade(tab) == "Their glade" and goal_line(tab).starts_with("Goal: 800")
  tab.reload()
  expect open_glade(tab) == "Their glade" and goal_line(tab).starts_with("Goal: 800")
}

test "a friend's saved glade that's damaged gives way to the oak's copy" {
  tab = open_page("/?glade={island.code()}")
  tab.store(:local, their_plan_key, `"goal.7"`)
  tab.reload()
  expect link_from(tab, "Copy a link") == "/?star={code_of(:inchling)}&glade={copy_of(:oak).code()}"
}

test "a copied link names the star and the glade" {
  tab = open_page()
  tab.click(role(:tab, "The beech gap"))
  for _ in 0..3 { tab.click("Remove a segment") }
  tab.click("Copy to all rays")
  tab.click("Copy a link")
  wait(1s)
  expect (tab.copied() else "").ends_with("/?star=t2i-t2s-t2s-t2o-t2s-t2s&glade=gap")
  expect tab.is_visible("Copied a link to this star.")
}

test "looking at a friend's star doesn't lose one's own" {
  tab = open_page()
  tab.click("Segment 1: Under")
  tab.visit(friends_link)
  expect rows(tab) == ["Under 0.6 mm Push"] and tab.has_text(css(".brief"), "clearing")
  tab.click(role(:tab, "A dry spell"))
  tab.visit("/")
  expect rows(tab)[0] == "Under 0.4 mm None"
}

test "a press that leaves a friend's star as it was doesn't lose one's own" {
  tab = open_page()
  tab.click("Segment 1: Under")
  tab.visit("/?star=t2s-t2s-t2s-t2s-t2s-t2s")
  tab.click(each("Copy to all rays", "Turn the star"))
  tab.visit("/")
  expect rows(tab) == ["Under 0.4 mm None"] + inchling_rows[1..]
}

test "undo goes from a friend's star back to one's own" {
  tab = open_page(friends_link)
  tab.click("Undo")
  expect rows(tab) == inchling_rows
}

test "coming back to a friend's star by undo or redo doesn't lose one's own" {
  tab = open_page()
  tab.click("Segment 1: Under")
  tab.visit(friends_link)
  for button in each(["Undo", "Redo"], ["Segment 1: Pull", "Undo"]) { tab.click(button) }
  expect rows(tab) == ["Under 0.6 mm Push"]
  tab.visit("/")
  expect rows(tab) == ["Under 0.4 mm None"] + inchling_rows[1..]
}

test "a change to a friend's star outlasts a reload" {
  tab = open_page(friends_link)
  tab.click("Segment 1: Pull")
  tab.reload()
  expect rows(tab) == ["Under 0.6 mm Pull"] and tab.has_text(css(".brief"), "clearing")
}

test "a damaged link says so, and damaged storage is passed over" {
  tab = open_page()
  for key in [star_key, place_key, bests_key] { tab.store(:local, key, `"t9"`) }
  tab.visit("/?star=t2s-t2&glade=moon")
  expect rows(tab) == inchling_rows and tab.is_visible("That link's star couldn't be read.")
  tab.click("Skip to the end")
  expect figures(tab)[0] == "580"
}
