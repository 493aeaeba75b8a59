import random
import test_tabs { BrowserTab, css, open_blank_tab, role, wait }
import ./helpers/page {
  edit_your_glade, enter, figures, goal_line, inchling_rows, linked_star, open_editor, open_page,
  rows,
}
import ./helpers/sample_stars { friends_link, walker }
import ./helpers/saved { quoted, saved_bests, star_key, store_star, your_plan_key }
import ./plan { copy_of }
import ./strip { Side, Thickness, millimeters }

with test_tabs

test "the star and the glade are still there after a reload, as an undo left them" {
  tab = open_page()
  tab.click(role(:tab, "A dry spell"))
  tab.click("Segment 1: Under")
  tab.click("Segment 2: Under")
  tab.click("Undo")
  tab.reload()
  expect rows(tab)[..2] == ["Under 0.4 mm None", "Top 0.4 mm None"]
  expect tab.has_text(css(".brief"), "The dew is light")
}

test "a redo outlasts a reload" {
  tab = open_page()
  for button in ["Segment 1: Under", "Undo", "Redo"] { tab.click(button) }
  tab.reload()
  expect rows(tab)[0] == "Under 0.4 mm None"
}

test "the star can still be built when it can't be saved" {
  tab = open_page()
  tab.click("Segment 1: Under")
  tab.set_storage_full(true)
  for choice in ["Segment 2: Push", "Add a segment", "Undo"] { tab.click(choice) }
  wait(1s)
  expect rows(tab) == ["Under 0.4 mm None", "Top 0.4 mm Push"] + inchling_rows[2..]
}

test "a saved glade that can't be read, or breaks a limit, gives way to the oak's copy" {
  ring = copy_of(:ring).code()
  (saved, goal) = each(
    (quoted(ring), 900),
    (quoted(ring.replace(".88_", ".301_")), 800),
    (Text(`"goal"`), 800),
    (Text("[7"), 800),
  )
  tab = open_blank_tab()
  tab.store(:local, your_plan_key, saved)
  tab.visit("/")
  tab.click(role(:tab, "Your glade"))
  expect goal_line(tab) == "Goal: {goal} spores beyond the leaves"
  expect tab.count(css(".map .patch")) == if goal == 900 { 10 } else { 3 }
}

test "two tabs keep each other's changes to the star" {
  (first, second) = (open_page(), open_page())
  first.click("Segment 1: Under")
  second.click("Segment 2: Push")
  first.reload()
  expect rows(first) == ["Under 0.4 mm None", "Top 0.4 mm Push"] + inchling_rows[2..]
}

test "undo goes from a friend's star to one's own as another tab has since left it" {
  (first, second) = (open_page(), open_page(friends_link))
  first.click("Segment 1: Under")
  expect rows(second) == ["Under 0.6 mm Push"]
  second.click("Undo")
  first.reload()
  for tab in [first, second] {
    expect rows(tab) == ["Under 0.4 mm None"] + inchling_rows[1..]
  }
}

test "one's own star can be had back after a friend's was changed in another tab" {
  (first, second) = (open_page(), open_page(friends_link))
  first.click("Segment 1: Under")
  second.click("Segment 1: Pull")
  second.close()
  expect rows(first) == ["Under 0.6 mm Pull"]
  first.click("Undo")
  first.reload()
  expect rows(first) == ["Under 0.4 mm None"] + inchling_rows[1..]
}

test "two tabs keep each other's changes to the glade, and either can undo the latest" {
  set_time_limit(120s)
  (first, second) = (open_editor(), open_page())
  second.click("Edit the glade")
  enter(first, "Goal", "500")
  enter(second, "Night 1: dew", "50")
  first.click("Undo")
  for tab in [first, second] {
    expect (tab.value("Goal"), tab.value("Night 1: dew")) == ("500", "100")
  }
}

test "another tab's star doesn't undo a change to the glade that was made behind a friend's star" {
  set_time_limit(120s)
  (first, second) = (open_page(), open_page("/?star={walker}"))
  edit_your_glade(second)
  enter(second, "Goal", "500")
  first.click("Segment 1: Under")
  second.click("Done")
  expect goal_line(second).starts_with("Goal: 500") and linked_star(second) == walker
  second.click("Undo")
  expect goal_line(second).starts_with("Goal: 500") and rows(second) == rows(first)
  expect rows(first)[0] == "Under 0.4 mm None"
}

// These stars differ only in their east ray, which is one segment. A friend's swells underneath.
data Star { swells: Side, thickness: Thickness }

fn Star.code(self) -> Text {
  legs = "t1st1st1st1i-t1st1st1st1i-t1s-t1st1st1st1o-t1st1st1st1o"
  "{if @swells == :top { "t" } else { "u" }}{@thickness}s-{legs}"
}

fn Star.is_shown_in(self, tab: BrowserTab) -> Bool {
  tab.is_checked(if @swells == :top { "Segment 1: Top" } else { "Segment 1: Under" })
    and tab.is_checked("Segment 1: {millimeters(@thickness)}")
}

fn Star.thickened(self) -> Star { Star { ..self, thickness: @thickness % 5 + 1 } }

const friends = Star { swells: :underside, thickness: 3 }

type Press = change | undo | redo | open_link | reload | change_elsewhere

// Each run takes some seconds in a browser, so there are a few long ones, drawn from fixed seeds.
fn draw_presses(seed: u32) -> List<Press> {
  var rng = random.new(seed)

  // Loading a page is slow, and forgets what could be undone, so that's drawn less often.
  choices = Press.all[..] + [Press.change, :undo, :undo, :undo, :redo, :redo]
  [Press.open_link][..] + List.filled_by(30, _ => choices[rng.below(choices.size)])
}

// `own` is the last star that the player made, in any tab, and hasn't taken back.
data Moment { own: Star, shown: Star }

fn at_home(own: Star) -> Moment { Moment { own, shown: own } }

test "whatever is pressed, the saved star and the best are the player's own" {
  set_time_limit(240s)
  var now = at_home(Star { swells: :top, thickness: 1 })
  var past = List<Moment>(), future = List<Moment>()
  var best_score = 0, bests: Text? = none
  tab = open_blank_tab()
  store_star(tab, now.own.code())
  for press in draw_presses(each(1, 2, 3, 4)) {
    match press {
      :change => {
        past.push(now)
        (now, future) = (at_home(now.shown.thickened()), [])
        tab.click("Segment 1: {millimeters(now.shown.thickness)}")
      }
      :undo => {
        if past.pop() is some(earlier) { future.push(replace(edit now, earlier)) }
        tab.press("ctrl+z")
      }
      :redo => {
        if future.pop() is some(later) { past.push(replace(edit now, later)) }
        tab.press("ctrl+shift+z")
      }
      :open_link => {
        (past, future) = (if now.own == friends { [] } else { [at_home(now.own)] }, [])
        now.shown = friends
        tab.visit("/?star={friends.code()}")
        tab.click("Skip to the end")
      }
      :reload => {
        (now, past, future) = (at_home(now.own), [], [])
        tab.visit("/")
        tab.click("Skip to the end")
      }
      :change_elsewhere => {
        // It's a step like any other, but a friend's star stays in front of it.
        (newer, is_visiting) = (now.own.thickened(), now.shown != now.own)
        if not is_visiting { past.push(now) }
        (now, future) = (at_home(newer), [])
        if is_visiting and newer != friends {
          past.push(now)
          now.shown = friends
        }

        store_star(tab, newer.code())
      }
    }

    expect now.shown.is_shown_in(tab)
    expect tab.stored(:local, star_key) == quoted(now.own.code())

    // Each trial's ending is on show, so the best is the first of the player's own to score most.
    score = figures(tab)[0].replace(",", "").to_int() else panic("no score")
    if now.shown == now.own and score > best_score {
      (best_score, bests) = (score, `{"oak":{"spores":` + "{score},\"star\":\"{now.own.code()}\"}}")
    }

    expect saved_bests(tab) == bests
  }

  expect best_score > 0
}
