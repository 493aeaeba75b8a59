// The model in history.tests also checks that only the player's own stars become bests.
import random
import test_tabs { BrowserTab, css, open_blank_tab, role }
import ./glade { Glade }
import ./helpers/page {
  build_the_walker, count_shown, enter, figures, goal_line, inchling_rows, linked_star, open_editor,
  open_page, rows, start_from,
}
import ./helpers/sample_glades { limited_to }
import ./helpers/sample_stars { long_stilt, solution, star, stilt, strider, walker }
import ./helpers/saved { bests_key, come_back_to, saved_bests, your_plan_key }
import ./helpers/trials { frames_of, outcome }
import ./plan { Plan, copy_of, from_code, setting_of }
import ./starters { code_of }
import ./trial { last_step }

with test_tabs

// One glade's member of the saved JSON.
fn saved_as(glade: Glade, spores: Int, code: Str) -> Text {
  "\"{glade.name}\":" + json.fill(`{"spores":?,"star":?}`, spores, code)
}

fn store_bests(tab: BrowserTab, members: [Text], is_heard: Bool = true) {
  tab.store(:local, bests_key, "\{{members.join(",")}}", is_heard: is_heard)
}

// What's said of the open glade's best, beside the goal and in the menu.
fn best_shown(tab: BrowserTab) -> List<Text> {
  tab.click("Start from")
  offers = tab.texts(css(`[aria-label="Your best here"] small`))
  tab.press("escape")
  goal_line(tab).split_text(" · ").list()[1..].map(it => Text(it)) + offers
}

test "only a finished trial counts as a best, and a worse one doesn't replace it" {
  tab = open_page()
  tab.type("Time", "1319")
  expect goal_line(tab) == "Goal: 800 spores beyond the leaves"
  tab.click("Skip to the end")
  tab.click("Segment 4: None")
  tab.reload()
  expect goal_line(tab) == "Goal: 800 spores beyond the leaves · Best: 580"
  expect tab.count(css(".glades .won")) == 0
}

test "a win marks its glade and offers the next, which doesn't inherit the score" {
  tab = open_page()
  tab.click("Skip to the end")
  expect not tab.is_visible("Next: The beech gap")
  tab.click("Segment 1: 0.2 mm")
  tab.click("Segment 2: 0.2 mm")
  tab.click("Copy to all rays")
  tab.click("Next: The beech gap")
  expect tab.is_visible(role(:tab, "Under the oak (won)")) and tab.count(css(".glades .won")) == 1
  expect goal_line(tab) == "Goal: 900 spores beyond the leaves"
}

test "each glade is played in its own weather and leaves, and keeps the score as its best" {
  set_time_limit(120s)
  (glade, expected) = each(
    (Glade.oak, ["780", "220", "0", "23.2 cm"]),
    (Glade.gap, ["0", "1,000", "0", "23.2 cm"]),
    (Glade.drought, ["120", "380", "500", "11.1 cm"]),
    (Glade.showers, ["1,000", "0", "0", "23.2 cm"]),
    (Glade.ring, ["0", "1,000", "0", "23.2 cm"]),
  )
  tab = open_blank_tab()
  come_back_to(tab, solution(:showers), :given(glade))
  tab.click("Skip to the end")
  expect figures(tab) == expected.map(figure => Text(figure))
  best = if expected[0] == "0" { "" } else { " · Best: {expected[0]}" }
  expect goal_line(tab) == "Goal: {glade.goal} spores beyond the leaves{best}"
  expect tab.count(css(".glades .won")) == if glade == :showers { 1 } else { 0 }
}

test "a score that just meets the goal wins, and a star that only equals it isn't the new best" {
  set_time_limit(120s)
  first = "t1st1st1st1i-t1st1st1st1o-t1st1st1st1o-t1st1st1st1s-t1st1st1st1o-t1st1st1st1s"
  second = "t1st1st1st1i-t1st1st1st1i-t1st1st1st1o-t1st1st1st1i-t1st1st1st1o-t1st1st1st1s"
  tab = open_page()
  for code in [first, second] {
    come_back_to(tab, code, :given(:oak))
    tab.click("Skip to the end")
    expect tab.texts(css(".report h2")) == ["800 spores beyond the leaves"]
    expect tab.is_visible(role(:tab, "Under the oak (won)"))
  }

  start_from(tab, "Your best here")
  expect linked_star(tab) == first
}

test "Your glade is a copy of the oak at first, and keeps a best of its own" {
  (code, expected) = each(
    (code_of(:inchling), ["580", "420", "0", "13.5 cm"]),
    (walker, ["980", "20", "0", "30.6 cm"]),
  )
  tab = open_blank_tab()
  come_back_to(tab, code, :given(:oak))
  tab.click(role(:tab, "Your glade"))
  tab.click("Skip to the end")
  expect figures(tab) == expected.map(figure => Text(figure))
  tab.reload()
  expect goal_line(tab) == "Goal: 800 spores beyond the leaves · Best: {expected[0]}"
  expect tab.is_visible(role(:tab, "Your glade (won)")) == (code == walker)
  tab.click(role(:tab, "Under the oak"))
  expect goal_line(tab) == "Goal: 800 spores beyond the leaves"
}

test "the best star in a glade can be had back" {
  tab = open_page()
  tab.click("Skip to the end")
  start_from(tab, "Bare bud")
  expect figures(tab)[0] == "0"
  start_from(tab, "Your best here")
  expect figures(tab)[0] == "580"
}

test "watching a friend's better star doesn't lose one's own best" {
  tab = open_page()
  tab.click("Skip to the end")
  start_from(tab, "Bare bud")
  tab.visit("/?star={solution(:oak)}&glade=oak")
  tab.click("Skip to the end")
  expect figures(tab)[0] == "900" and tab.texts(css(".workbench h2")) == ["Their star"]
  start_from(tab, "Your best here")
  expect rows(tab) == inchling_rows and figures(tab)[0] == "580"
  expect tab.texts(css(".workbench h2")) == ["Your star"]
}

test "two tabs keep each other's best scores" {
  (first, second) = (open_page(), open_page())
  second.click(role(:tab, "April showers"))
  first.click("Skip to the end")
  second.click("Skip to the end")
  first.reload()
  expect first.has_text(css(".brief"), "Best: 120")
  first.click(role(:tab, "Under the oak"))
  expect first.has_text(css(".brief"), "Best: 580")
}

test "a best that was saved under older rules shows what its star scores now" {
  tab = open_blank_tab()
  store_bests(tab, [saved_as(:oak, 480, code_of(:tumbler))])
  tab.visit("/")
  expect best_shown(tab) == ["Best: 280", "280 spores"]
  start_from(tab, "Your best here")
  tab.click("Skip to the end")
  expect figures(tab)[0] == "280"
}

test "a saved win whose star now scores nothing is no best, and any score takes its place" {
  set_time_limit(120s)
  tab = open_blank_tab()
  store_bests(tab, [saved_as(:gap, 960, strider), saved_as(:ring, 940, strider)])
  come_back_to(tab, code_of(:inchling), :given(:ring))
  expect best_shown(tab) == [] and tab.count(css(".glades .won")) == 1
  tab.click("Skip to the end")
  scored = figures(tab)[0]
  expect scored != "0" and best_shown(tab) == ["Best: {scored}", "{scored} spores"]
  tab.click(role(:tab, "The beech gap (won)"))
  expect best_shown(tab) == ["Best: 960", "960 spores"]
}

type Kind = too_high | too_low | out_of_range | scores_nothing | not_a_star | not_a_best

// What might be saved for a glade, and the best that it should count as, where 0 is none.
fn example_of(kind: Kind, glade: Glade) -> (Text, Int) {
  code = if kind == :too_high { code_of(:inchling) } else { solution(glade) }
  spores = outcome(code, glade.setting()).score
  match kind {
    :too_high => (saved_as(glade, 1000, code), spores)
    :too_low => (saved_as(glade, 20, code), spores)
    :out_of_range => (saved_as(glade, 5000, code), spores)
    :scores_nothing => (saved_as(glade, 1000, code_of(:bud)), 0)
    :not_a_star => (saved_as(glade, 1000, "t9"), 0)
    :not_a_best => ("\"{glade.name}\":" + `{"spores":1000,"star":7}`, 0)
  }
}

test "whatever is saved, each glade's figure, menu and mark go by what its star scores there" {
  set_time_limit(240s)
  tab = open_blank_tab()
  tab.visit("/")
  for glade in Glade.all {
    store_bests(tab, [])
    tab.click(role(:tab, glade.title))

    // Each glade meets each kind, while the other glades hold other kinds.
    for shift in 0..Kind.all.size {
      examples = Glade.all.map(it => example_of(Kind.all[(Int(it) + shift) % Kind.all.size], it))
      store_bests(tab, examples.map(it => it.0))
      figure = examples[Int(glade)].1.with_commas()
      expected: List<Text> = if figure == "0" { [] } else { ["Best: {figure}", "{figure} spores"] }
      expect best_shown(tab) == expected
      expect tab.texts(css(`.glades [role="tab"]`)).map(label => label.ends_with("(won)"))
        == Glade.all.map(it => examples[Int(it)].1 >= it.goal) + [false]
    }
  }
}

test "the score to beat is the saved star's, even if this tab didn't hear another save it" {
  set_time_limit(120s)
  (figure, code, best) = each((1000, Text(code_of(:tumbler)), 580), (20, solution(:oak), 900))
  tab = open_blank_tab()
  tab.visit("/")
  store_bests(tab, [saved_as(:oak, figure, code)], is_heard: each(true, false))

  // The Inchling scores 580.
  tab.click("Skip to the end")
  tab.reload()
  expect best_shown(tab) == ["Best: {best}", "{best} spores"]
}

test "only a best within the limit wins, and no score from over the limit keeps one out" {
  set_time_limit(120s)
  tab = open_blank_tab()
  for (code, most, best, is_won) in [
    (walker, 30, "980", true),
    (code_of(:inchling), 12, "980", false),
    ("t1s-t1s-t1s-t1s-t1s-t1s", 12, "980", false),
    ("t1st1st1st1i-t1s-t1s-t1st1st1o-t1s-t1s", 12, "720", false),
    (long_stilt, 12, "720", false),
    (stilt, 12, "960", true),
    (long_stilt, 12, "960", true),
    (long_stilt, 13, "980", true),
  ] {
    come_back_to(tab, code, :yours, plan: limited_to(most))
    tab.click("Skip to the end")
    expect best_shown(tab) == ["Best: {best}", "{best} spores"]
    expect tab.is_visible(role(:tab, "Your glade (won)")) == is_won
    expect tab.is_disabled("Copy a challenge") == not is_won
  }
}

// The Walker is Your glade's best, and the editor is open with the Inchling's ending on show.
fn edit_after_a_win() -> BrowserTab {
  tab = open_blank_tab()
  come_back_to(tab, walker, :yours, plan: copy_of(:oak))
  tab.click("Skip to the end")
  start_from(tab, "Inchling")
  tab.click("Edit the glade")
  tab
}

fn expect_the_walkers_win(tab: BrowserTab) {
  for is_reloaded in [false, true] {
    if is_reloaded { tab.reload() }
    expect best_shown(tab) == ["Best: 980", "980 spores"] and tab.is_enabled("Copy a challenge")
  }

  start_from(tab, "Your best here")
  expect linked_star(tab) == walker
}

test "stepping through a glade where another star does better doesn't lose the win" {
  set_time_limit(120s)
  tab = edit_after_a_win()
  enter(tab, "Patch 2: east", "220")
  enter(tab, "Patch 2: north", "300")
  for button in ["Done", "Undo", each("Redo", "Undo")] { tab.click(button) }
  expect_the_walkers_win(tab)
}

test "undoing a limit on segments brings back the win that it took away" {
  set_time_limit(120s)
  tab = edit_after_a_win()
  enter(tab, "Most segments", "24")
  tab.click("Done")
  expect best_shown(tab) == ["Best: 580", "580 spores"]
  tab.click("Undo")
  expect_the_walkers_win(tab)
}

fn saved_plan(tab: BrowserTab) -> Plan {
  from_code(json.decode<Text>(tab.stored(:local, your_plan_key) else "")) else panic("no glade")
}

// Whether the star that's saved for Your glade scores there within the limit, and what it scores.
fn saved_standing(tab: BrowserTab) -> (Bool, Int) {
  entries = json.decode<Map<Text, SavedBest>>(saved_bests(tab) else "")
  (design, setting) = (star(entries.get("yours")?.star else ""), setting_of(saved_plan(tab)))
  spores = frames_of(design, setting)[last_step].sac.beyond
  (spores > 0 and design.segment_count() <= setting.most_segments, spores)
}

type Press = change_limit | change_star | toggle_editor | undo | redo

test "whatever two tabs press, a glade that's brought back has a best as good as it last had" {
  set_time_limit(240s)
  var rng = random.new(each(1, 2, 3))
  first = open_blank_tab()
  come_back_to(first, long_stilt, :yours, plan: copy_of(:oak))
  tabs = [first, open_page()]
  for tab in tabs {
    for target in [role(:tab, "West ray"), "Skip to the end"] { tab.click(target) }
  }

  // A thirteenth segment scores more, so neither star is the better in both of these glades.
  presses = Press.all[..] + [Press.change_limit, :change_limit, :undo, :undo, :redo]
  var last_had = Map<Text, (Bool, Int)>(), stars_brought_back = 0
  for count in 0..100 {
    if count >= 25 and stars_brought_back >= 2 { break }
    (tab, press) = (tabs[rng.below(2)], presses[rng.below(presses.size)])
    (plan_before, bests_before) = (saved_plan(tab), saved_bests(tab))
    last_had[plan_before.code()] = saved_standing(tab)
    is_editing = tab.is_visible("Done")
    match press {
      :change_limit => {
        if not is_editing { tab.click("Edit the glade") }
        enter(tab, "Most segments", if plan_before.most_segments == 12 { "30" } else { "12" })
        if rng.below(3) > 0 { tab.click("Done") }
      }
      :change_star => {
        if is_editing { tab.click("Done") }
        tab.click(
          if tab.count(css(".segment")) == 3 { "Add a segment" } else { "Remove a segment" }
        )
      }
      :toggle_editor => tab.click("Edit the glade")
      :undo => if tab.is_enabled("Undo") { tab.click("Undo") }
      :redo => if tab.is_enabled("Redo") { tab.click("Redo") }
    }

    (plan, standing) = (saved_plan(tab), saved_standing(tab))
    if press is :undo | :redo and plan != plan_before {
      expect standing >= (last_had.get(plan.code()) else panic("a glade that never stood"))
      if saved_bests(tab) != bests_before { stars_brought_back += 1 }
    }

    for it in tabs {
      expect goal_line(it).ends_with("Best: {standing.1}")
      expect it.is_enabled("Copy a challenge") == (standing >= (true, plan.goal))
    }
  }

  expect stars_brought_back >= 2
}

test "typing a limit away again brings back no star, but undoing both edits does" {
  set_time_limit(120s)
  tab = open_page()
  tab.click(role(:tab, "Your glade"))
  build_the_walker(tab)
  tab.click("Skip to the end")
  start_from(tab, "Inchling")
  for most in ["24", "30"] {
    tab.click("Edit the glade")
    tab.type("Most segments", most)
    tab.click("Done")
  }

  expect goal_line(tab) == "Goal: 800 spores beyond the leaves · Best: 580"
  expect tab.is_disabled("Copy a challenge") and tab.is_visible("Your best has to win it first.")
  tab.click("Undo")
  expect goal_line(tab)
    == "Goal: 800 spores beyond the leaves, with at most 24 segments · Best: 580"
  tab.click("Undo")
  expect goal_line(tab) == "Goal: 800 spores beyond the leaves · Best: 980"
}

test "another tab's star counts at once under the oak, but in Your glade only at its next ending" {
  set_time_limit(120s)
  (title, best) = each(("Your glade", 580), ("Under the oak", 900))
  first = open_page()
  for target in [role(:tab, title), "Skip to the end"] { first.click(target) }
  expect goal_line(first).ends_with("Best: 580")
  second = open_page()
  for button in ["Segment 1: 0.2 mm", "Segment 2: 0.2 mm", "Copy to all rays"] {
    second.click(button)
  }

  expect first.texts(css(".report h2")) == ["900 spores beyond the leaves"]
  expect goal_line(first).ends_with("Best: {best}")
  first.type("Time", "{last_step - 1}")
  first.click("Skip to the end")
  expect goal_line(first).ends_with("Best: 900")
}

test "the best is scored in the glade as it stands, and undoing an edit brings back the old one" {
  set_time_limit(120s)
  tab = open_editor()
  expect goal_line(tab) == "Goal: 800 spores beyond the leaves"
    and tab.is_disabled("Copy a challenge")
  tab.click("Done")
  expect goal_line(tab).ends_with("Best: 980") and tab.is_visible(role(:tab, "Your glade (won)"))
  expect not tab.is_disabled("Copy a challenge")
  tab.click("Edit the glade")
  enter(tab, "Patch 1: radius", "200")
  expect tab.is_disabled("Copy a challenge")
  expect goal_line(tab).ends_with("Best: 760") and tab.count(css(".glades .won")) == 0
  enter(tab, "Patch 1: radius", "300")
  expect goal_line(tab) == "Goal: 800 spores beyond the leaves"
  for _ in 0..2 { tab.click("Undo") }
  expect goal_line(tab).ends_with("Best: 980") and tab.is_visible(role(:tab, "Your glade (won)"))
  expect not tab.is_disabled("Copy a challenge")
}

test "trials in the other glades still count while the editor is left open" {
  tab = open_editor()
  tab.click(role(:tab, "Under the oak"))
  tab.click("Skip to the end")
  expect goal_line(tab).ends_with("Best: 980") and not tab.is_visible("Edit the glade")
}

test "a star that does better in the editor doesn't take the best's place, from any tab" {
  set_time_limit(120s)
  tab = open_editor()
  tab.click("Done")
  start_from(tab, "Inchling")
  best = saved_bests(tab)
  other = open_page()
  other.click("Skip to the end")

  // Only the Inchling's spores land in this moss.
  tab.click("Edit the glade")
  tab.type("Ground", "leaves")
  tab.type("Patch 1: cover", "moss")
  expect figures(tab) == ["420", "580", "0", "13.5 cm"] and figures(other) == figures(tab)
  expect goal_line(tab).ends_with("Best: 20") and saved_bests(tab) == best
  for _ in 0..2 { tab.click("Undo") }
  for it in [tab, other] { expect goal_line(it).ends_with("Best: 980") }

  // Once the editor is shut, it counts.
  for button in ["Redo", "Redo", "Done"] { tab.click(button) }
  for it in [tab, other] { expect goal_line(it).ends_with("Best: 420") }
}

test "lowering the limit past the best takes away its win in every tab, until that's undone" {
  set_time_limit(120s)
  tab = open_editor()
  for button in ["Done", "Edit the glade"] { tab.click(button) }
  other = open_page()
  enter(tab, "Most segments", "29")
  expect count_shown(other) == ("30 of 29 segments", true)
  for it in [tab, other] {
    expect goal_line(it).ends_with("with at most 29 segments · Best: 980")
    expect it.is_disabled("Copy a challenge") and it.count(css(".glades .won")) == 0
  }

  tab.click("Undo")
  for it in [tab, other] {
    expect not it.is_disabled("Copy a challenge") and it.count(css(".glades .won")) == 1
  }
}
