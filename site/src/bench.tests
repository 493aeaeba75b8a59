import random
import test_tabs { BrowserTab, open_blank_tab, role }
import ./helpers/page { figures, has_in_hand, linked_star }
import ./helpers/sample_stars { star }
import ./helpers/saved { quoted, saved_bests, star_key, store_star }
import ./strip { Side, Thickness, millimeters }

with test_tabs

// These stars differ only in their east ray, which is one segment. A friend's swells underneath.
data Star { swells: Side, thickness: Thickness }

fn Star.code(self) -> Text {
  legs = "t1st1st1st1i-t1st1st1st1i-t1s-t1st1st1st1o-t1st1st1st1o"
  "{if @swells == :top { "t" } else { "u" }}{@thickness}s-{legs}"
}

fn Star.is_shown_in(self, tab: BrowserTab) -> Bool {
  tab.is_checked(if @swells == :top { "Segment 1: Top" } else { "Segment 1: Under" })
    and tab.is_checked("Segment 1: {millimeters(@thickness)}")
}

fn Star.thickened(self) -> Star { Star { ..self, thickness: @thickness % 5 + 1 } }

const friends = Star { swells: :underside, thickness: 3 }

type Press = change | undo | redo | open_link | reload | change_elsewhere

// Each run takes some seconds in a browser, so there are a few long ones, drawn from fixed seeds.
fn draw_presses(seed: u32) -> List<Press> {
  var rng = random.new(seed)

  // Loading a page is slow, and forgets what could be undone, so that's drawn less often.
  choices = Press.all[..] + [Press.change, :undo, :undo, :undo, :redo, :redo]
  [Press.open_link][..] + List.filled_by(30, _ => choices[rng.below(choices.size)])
}

// `own` is the last star that the player made, in any tab, and hasn't taken back.
data Moment { own: Star, shown: Star }

fn at_home(own: Star) -> Moment { Moment { own, shown: own } }

test "whatever is pressed, the saved star and the best are the player's own" {
  set_time_limit(240s)
  var now = at_home(Star { swells: :top, thickness: 1 })
  var past = List<Moment>(), future = List<Moment>()
  var best_score = 0, bests: Text? = none
  tab = open_blank_tab()
  store_star(tab, now.own.code())
  for press in draw_presses(each(1, 2, 3, 4)) {
    match press {
      :change => {
        past.push(now)
        (now, future) = (at_home(now.shown.thickened()), [])
        tab.click("Segment 1: {millimeters(now.shown.thickness)}")
      }
      :undo => {
        if past.pop() is some(earlier) { future.push(replace(edit now, earlier)) }
        tab.press("ctrl+z")
      }
      :redo => {
        if future.pop() is some(later) { past.push(replace(edit now, later)) }
        tab.press("ctrl+shift+z")
      }
      :open_link => {
        (past, future) = (if now.own == friends { [] } else { [at_home(now.own)] }, [])
        now.shown = friends
        tab.visit("/?star={friends.code()}")
        tab.click("Skip to the end")
      }
      :reload => {
        (now, past, future) = (at_home(now.own), [], [])
        tab.visit("/")
        tab.click("Skip to the end")
      }
      :change_elsewhere => {
        // It's a step like any other, but a friend's star stays in front of it.
        (newer, is_visiting) = (now.own.thickened(), now.shown != now.own)
        if not is_visiting { past.push(now) }
        (now, future) = (at_home(newer), [])
        if is_visiting and newer != friends {
          past.push(now)
          now.shown = friends
        }

        store_star(tab, newer.code())
      }
    }

    expect now.shown.is_shown_in(tab)
    expect tab.stored(:local, star_key) == quoted(now.own.code())

    // Each trial's ending is on show, so the best is the first of the player's own to score most.
    score = figures(tab)[0].replace(",", "").to_int() else panic("no score")
    if now.shown == now.own and score > best_score {
      (best_score, bests) = (score, `{"oak":{"spores":` + "{score},\"star\":\"{now.own.code()}\"}}")
    }

    expect saved_bests(tab) == bests
  }

  expect best_score > 0
}

type Move = turn | pick | thicken | make_alike | turn_elsewhere | undo | redo

// One step of the history. A turn that another tab made doesn't count as `is_turn`.
data Change { before: Design, after: Design, is_turn: Bool }

test "whatever is pressed, the choice of ray moves only by a pick, or with this tab's turns" {
  set_time_limit(240s)
  var rng = random.new(each(1, 2, 3))
  var shown = star("t1s-t2s-t3s-t4s-t5s-u1s"), in_hand = 0
  var past = List<Change>(), future = List<Change>(), turns_retraced = 0
  tab = open_blank_tab()
  store_star(tab, shown.code())
  tab.visit("/")
  moves = Move.all[..] + [Move.turn, :turn, :thicken, :undo, :undo, :undo, :redo, :redo]
  for press in 0..300 {
    if press >= 50 and turns_retraced >= 3 { break }
    (move, before) = (moves[rng.below(moves.size)], copy shown)
    match move {
      :turn => {
        (shown, in_hand) = (shown.turned(), (in_hand + 1) % 6)
        tab.click("Turn the star")
      }
      :pick => {
        in_hand = rng.below(6)
        tab.click(role(:tab, "{Bearing.all[in_hand].label} ray"))
      }
      :thicken => {
        edit segment = shown.rays[in_hand][0]
        segment.thickness = segment.thickness % 5 + 1
        tab.click("Segment 1: {millimeters(segment.thickness)}")
      }
      :make_alike => {
        shown.copy_to_all(Bearing.all[in_hand])
        tab.click("Copy to all rays")
      }
      :turn_elsewhere => {
        shown = shown.turned()
        store_star(tab, shown.code())
      }
      :undo => {
        if past.pop() is some(undone) {
          shown = copy undone.before
          if undone.is_turn {
            (in_hand, turns_retraced) = ((in_hand + 5) % 6, turns_retraced + 1)
          }

          future.push(undone)
        }

        tab.press("ctrl+z")
      }
      :redo => {
        if future.pop() is some(redone) {
          shown = copy redone.after
          if redone.is_turn {
            (in_hand, turns_retraced) = ((in_hand + 1) % 6, turns_retraced + 1)
          }

          past.push(redone)
        }

        tab.press("ctrl+shift+z")
      }
    }

    // Turning a star whose rays are all alike changes nothing, so it's no step.
    if move != :undo and move != :redo and shown != before {
      past.push(Change { before, after: shown, is_turn: move == :turn })
      future.clear()
    }

    expect has_in_hand(tab, Bearing.all[in_hand])
  }

  expect linked_star(tab) == shown.code() and turns_retraced >= 3
}
