import random
import test_tabs { open_blank_tab, role }
import ./helpers/page { has_in_hand, linked_star }
import ./helpers/sample_stars { star }
import ./helpers/saved { store_star }
import ./strip { millimeters }

with test_tabs

type Move = turn | pick | thicken | make_alike | turn_elsewhere | undo | redo

// One step of the history. A turn that another tab made doesn't count as `is_turn`.
data Change { before: Design, after: Design, is_turn: Bool }

test "whatever is pressed, the choice of ray moves only by a pick, or with this tab's turns" {
  set_time_limit(240s)
  var rng = random.new(each(1, 2, 3))
  var shown = star("t1s-t2s-t3s-t4s-t5s-u1s"), in_hand = 0
  var past = List<Change>(), future = List<Change>(), turns_retraced = 0
  tab = open_blank_tab()
  store_star(tab, shown.code())
  tab.visit("/")
  moves = Move.all[..] + [Move.turn, :turn, :thicken, :undo, :undo, :undo, :redo, :redo]
  for press in 0..300 {
    if press >= 50 and turns_retraced >= 3 { break }
    (move, before) = (moves[rng.below(moves.size)], copy shown)
    match move {
      :turn => {
        (shown, in_hand) = (shown.turned(), (in_hand + 1) % 6)
        tab.click("Turn the star")
      }
      :pick => {
        in_hand = rng.below(6)
        tab.click(role(:tab, "{Bearing.all[in_hand].label} ray"))
      }
      :thicken => {
        edit segment = shown.rays[in_hand][0]
        segment.thickness = segment.thickness % 5 + 1
        tab.click("Segment 1: {millimeters(segment.thickness)}")
      }
      :make_alike => {
        shown.copy_to_all(Bearing.all[in_hand])
        tab.click("Copy to all rays")
      }
      :turn_elsewhere => {
        shown = shown.turned()
        store_star(tab, shown.code())
      }
      :undo => {
        if past.pop() is some(undone) {
          shown = copy undone.before
          if undone.is_turn {
            (in_hand, turns_retraced) = ((in_hand + 5) % 6, turns_retraced + 1)
          }

          future.push(undone)
        }

        tab.press("ctrl+z")
      }
      :redo => {
        if future.pop() is some(redone) {
          shown = copy redone.after
          if redone.is_turn {
            (in_hand, turns_retraced) = ((in_hand + 1) % 6, turns_retraced + 1)
          }

          past.push(redone)
        }

        tab.press("ctrl+shift+z")
      }
    }

    // Turning a star whose rays are all alike changes nothing, so it's no step.
    if move != :undo and move != :redo and shown != before {
      past.push(Change { before, after: shown, is_turn: move == :turn })
      future.clear()
    }

    expect has_in_hand(tab, Bearing.all[in_hand])
  }

  expect linked_star(tab) == shown.code() and turns_retraced >= 3
}
