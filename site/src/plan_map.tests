import test_tabs { BrowserTab, css, open_blank_tab, role }
import ./helpers/maps { expect_map_of }
import ./helpers/page { edit_your_glade, figures, open_editor, open_page }
import ./helpers/sample_glades { circle, drawn_plan, patch, plan_with }
import ./helpers/sample_stars { star, walker }
import ./helpers/saved { come_back_to, has_saved, store_plan }
import ./helpers/trials { frames_of }
import ./plan { copy_of, setting_of }

with test_tabs

const map = ".plan-map svg"

// A test points into an svg by the coordinates of its view box, where y runs south.
fn point_to(tab: BrowserTab, east: Int, north: Int) {
  tab.point_at(css(map), F64(east), F64(-north))
}

fn middle_of(tab: BrowserTab, number: Int) -> (Int, Int) {
  [east, north] = ["east", "north"].map(
    it => tab.value("Patch {number}: {it}").to_int() else panic("no number")
  ) else panic("not two")
  (east, north)
}

test "a press takes the nearest middle in reach, or else the newest patch that it's on" {
  ground = Ground {
    patches: [
      patch(:moss, 0.0, 0.0, 20.0), patch(:leaves, 30.0, 0.0, 90.0), patch(:moss, 30.0, 0.0, 50.0),
    ],
  }

  expect [5.0, 25.0, 70.0, 110.0, 130.0].map(x => patch_at(ground, Point { x }, 22.0))
    == [0, 2, 2, 1, none]
}

test "the map shows the whole track and every puff from the first, with leaves where they're lost" {
  set_time_limit(120s)
  plan = each(copy_of(:oak), copy_of(:ring), drawn_plan(5))
  setting = setting_of(plan)
  frames = frames_of(star(walker), setting)
  tab = open_editor(plan: plan)
  tab.type("Time", "0")
  expect_map_of(tab, setting.ground, map: ".plan-map")
  end = frames[last_step].pose.position
  expect (tab.attribute(css(".plan-map .track"), "points") else "").ends_with(
    " {end.x.round()},{end.y.round()}"
  )
  expect 20 * tab.count(css(".puff.lost")) == frames[last_step].sac.lost
  expect 20 * tab.count(css(".puff:not(.lost)")) == frames[last_step].sac.beyond
  frame = tab.bounding_box(css(map))
  for box in tab.bounding_boxes(css(".plan-map :is(.puff, .track, .patch)")) {
    expect frame.x < box.x and box.x + box.width < frame.x + frame.width
    expect frame.y < box.y and box.y + box.height < frame.y + frame.height
  }
}

test "a patch follows the pointer from where it was taken, and the score follows the patch" {
  set_time_limit(120s)
  tab = open_editor(plan: plan_with(:leaves, [circle(:moss, 20, 100, 80)]))
  point_to(tab, 60, 130)
  tab.pointer_down()
  point_to(tab, 150, 60)
  expect middle_of(tab, 1) == (110, 30)
  point_to(tab, 260, 30)
  expect figures(tab)[0] == "960" and tab.is_disabled("Undo")
  tab.pointer_up()
  point_to(tab, 100, 100)
  expect has_saved(tab, plan_with(:leaves, [circle(:moss, 220, 0, 80)]))
    and middle_of(tab, 1) == (220, 0)
}

test "a drag is one step among the star's, and undoing it brings the glade into view" {
  set_time_limit(120s)
  (tab, other) = (open_page(), open_page())
  tab.click("Segment 1: 1.0 mm")
  edit_your_glade(tab)
  point_to(tab, -70, 45)
  tab.pointer_down()
  for east in [-20, 60, 150] { point_to(tab, east, -100) }
  tab.pointer_up()
  tab.click(role(:tab, "The beech gap"))
  tab.click("Undo")
  expect middle_of(tab, 2) == (-70, 45) and other.is_checked("Segment 1: 1.0 mm")
  tab.click("Undo")
  expect other.is_checked("Segment 1: 0.4 mm") and tab.is_disabled("Undo")
  tab.click(role(:tab, "The beech gap"))
  for _ in 0..2 { tab.click("Redo") }
  expect middle_of(tab, 2) == (150, -100) and other.is_checked("Segment 1: 1.0 mm")
  edit_your_glade(other)
  expect middle_of(other, 2) == (150, -100)
}

test "a drag stops at the limit and says why, and a press that moves nothing is no step" {
  set_time_limit(120s)
  tab = open_editor(plan: plan_with(:moss, [circle(:leaves, 480, 0, 100)]))
  for east in [480, 560] {
    expect tab.is_disabled("Undo")
    point_to(tab, 480, 0)
    tab.pointer_down()
    point_to(tab, east, 0)
    tab.pointer_up()
  }

  expect middle_of(tab, 1) == (500, 0) and tab.has_text(css(".refusal"), "within 500 mm")
}

test "a drag is called off when its patch is taken away" {
  set_time_limit(120s)
  tab = open_editor()
  tab.click("Add a patch")
  point_to(tab, 200, 0)
  tab.pointer_down()
  point_to(tab, 200, 50)
  if each(true, false) { tab.press("ctrl+z") } else { store_plan(tab, copy_of(:oak)) }

  point_to(tab, 100, 50)
  tab.pointer_up()
  expect has_saved(tab, copy_of(:oak)) and tab.count(css(".handle")) == 3
}

test "a drag is called off when the editor is shut or left, or another tab saves the same glade" {
  set_time_limit(120s)
  tab = open_page()
  edit_your_glade(tab)
  point_to(tab, -70, 45)
  tab.pointer_down()
  point_to(tab, 100, 0)
  expect middle_of(tab, 2) == (100, 0)
  match each("shut", "left", "saved") {
    "shut" => {
      tab.press_in("Done", "enter")
      tab.pointer_up()
      tab.click("Edit the glade")
    }
    "left" => {
      tab.press_in(role(:tab, "The beech gap"), "enter")
      tab.pointer_up()
      tab.click(role(:tab, "Your glade"))
    }
    else => {
      store_plan(tab, copy_of(:oak))
      tab.pointer_up()
    }
  }

  expect middle_of(tab, 2) == (-70, 45) and tab.is_disabled("Undo")
}

test "on a phone the editor fits and comes into view, and a finger drags the smallest patch" {
  set_time_limit(120s)
  tab = open_blank_tab()
  tab.add_touch_screen()
  tab.resize(each(320, 390), 700)
  come_back_to(tab, walker, :yours, plan: plan_with(:moss, [circle(:leaves, -100, 100, 20)]))
  tab.tap("Edit the glade")
  box = tab.bounding_box(css(map))
  expect box.width >= 280.0 and 0.0 <= box.y and box.y + box.height <= 700.0
  expect not tab.overflows_horizontally(css("html"))
    and not tab.overflows_horizontally(css(".fields"))
  for is_canceled in [true, false] {
    tab.finger_down(css(map), -75.0, -100.0)
    tab.finger_move(css(map), 125.0, 50.0)
    if is_canceled { tab.cancel_touch() } else { tab.finger_up() }
    expect middle_of(tab, 1) == if is_canceled { (-100, 100) } else { (100, -50) }
  }
}
