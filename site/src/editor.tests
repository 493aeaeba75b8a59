import random
import test_tabs { BrowserTab, css, open_blank_tab, role, wait }
import ./helpers/page {
  clock, count_shown, edit_your_glade, enter, figures, goal_line, open_editor, open_page,
  start_from,
}
import ./helpers/sample_glades { circle, limited_to, plan_with }
import ./helpers/sample_stars { solution, stilt, walker }
import ./helpers/saved { come_back_to, has_saved }
import ./plan { Plan }
import ./starters { code_of }

with test_tabs

fn report(tab: BrowserTab) -> Text { tab.texts(css(".report p")).join("") }

test "starting from the fairy ring gives its ground, weather and goal, and is one step" {
  set_time_limit(120s)
  tab = open_editor(code: solution(:ring))
  start_from(tab, "The fairy ring")
  expect tab.value("Ground") == "leaves" and tab.value("Goal") == "900"
  expect ["cover", "east", "north", "radius"].map(it => tab.value("Patch 1: {it}")).join(" ")
    == "moss 130 -40 60"
  expect ["day", "from", "minutes"].map(it => tab.value("Shower 1: {it}")).join(" ")
    == "5 13:00 360"
  expect figures(tab)[0] == "1,000" and has_saved(tab, copy_of(:ring))
  tab.click("Undo")
  expect has_saved(tab, copy_of(:oak)) and tab.is_disabled("Undo")
}

test "patches are added, typed in and removed, and each change shows at once" {
  set_time_limit(120s)
  tab = open_editor()
  tab.type("Ground", "leaves")
  for _ in 0..3 { tab.click("Remove patch 1") }
  expect figures(tab)[0] == "0" and report(tab).starts_with("It wasn't squarely in the clearing")
  tab.click("Add a patch")
  enter(tab, "Patch 1: east", "220")
  enter(tab, "Patch 1: radius", "80")
  expect figures(tab)[0] == "960" and report(tab).starts_with("The spores are away")
  tab.click("Add a patch")
  tab.type("Patch 2: cover", "leaves")
  enter(tab, "Patch 2: east", "220")
  enter(tab, "Patch 2: radius", "30")
  expect figures(tab)[0] == "400" and report(tab).starts_with("It reached open moss")
  enter(tab, "Patch 2: north", "-500")
  tab.click("Remove patch 1")
  expect has_saved(tab, plan_with(:leaves, [circle(:leaves, 220, -500, 30)]))
  expect clock(tab) == "Day 6, 07:00 · Drying"
}

test "a new shower falls for an hour on day 4, and a new patch is of leaves, east of the start" {
  set_time_limit(120s)
  tab = open_page()
  edit_your_glade(tab)
  for button in ["Add a shower", "Add a patch"] { tab.click(button) }
  expect ["day", "from", "minutes"].map(it => tab.value("Shower 3: {it}")).join(" ") == "4 05:00 60"
  expect ["cover", "east", "north", "radius"].map(it => tab.value("Patch 4: {it}")).join(" ")
    == "leaves 200 0 60"
}

// How many of 400 pixels, in some rows above the star, are bluer than any moss.
fn dewy_pixels(tab: BrowserTab) -> Int {
  List
    .filled_by(
      400,
      i => tab.color_at(css("canvas"), 150.0 + F64(i % 100) * 3.0, 20.0 + F64(i / 100) * 17.0),
    )
    .count(color => color.b > 90)
}

test "the picture has dew on a dewy night, and none on the dry one after it" {
  set_time_limit(120s)
  tab = open_editor(plan: plan_with(:moss, []))
  enter(tab, "Night 2: dew", "5")
  for (step, has_dew) in [("108", true), ("396", false), ("684", true)] {
    tab.type("Time", step)
    expect (dewy_pixels(tab) > 0) == has_dew
  }
}

test "the clock, the chart and the star all follow a dry night" {
  set_time_limit(120s)
  tab = open_editor()
  expect tab.has_text(css(".editor"), "about 85%")
  tab.type("Time", "396")
  expect clock(tab) == "Day 3, 02:00 · Dew"
  enter(tab, "Night 2: dew", "5")
  enter(tab, "Night 3: dew", "5")
  expect clock(tab) == "Day 3, 02:00 · Dry night"
  expect tab.texts(css(".cover")) == ["Center covered"]
  air = tab.attribute(css("polygon.air"), "points") else ""
  expect air.contains(" 108,0.0 ") and air.contains(" 396,95.0 ") and air.contains(" 972,0.0 ")
  tab.click("Skip to the end")
  expect figures(tab) == ["820", "180", "0", "20.3 cm"]
  enter(tab, "Night 5: dew", "70")
  expect figures(tab) == ["820", "180", "0", "15.4 cm"]
}

test "showers that overlap are one spell on the chart, and the advice follows the goal" {
  set_time_limit(120s)
  tab = open_editor()
  for _ in 0..2 { tab.click("Remove shower 1") }
  expect figures(tab) == ["0", "0", "1,000", "25.5 cm"] and tab.count(css("rect.rain")) == 0
  expect report(tab) == "There isn't enough rain here to free 800 spores."
  for (number, from) in [(1, "14:00"), (2, "13:00")] {
    tab.click("Add a shower")
    tab.type("Shower {number}: day", "5")
    enter(tab, "Shower {number}: from", from)
    enter(tab, "Shower {number}: minutes", "120")
  }

  expect ["x", "width"].map(name => tab.attribute(css("rect.rain"), name) else "").join(" ")
    == "1104 36"
  expect figures(tab)[..3] == ["640", "0", "360"]
  for (goal, words) in [
    ("740", "There isn't enough rain here to free 740"),
    ("720", "A ray covered the center for 20 of the 180 minutes"),
    ("640", "The spores are away"),
  ] {
    enter(tab, "Goal", goal)
    expect report(tab).starts_with(words)
      and goal_line(tab) == "Goal: {goal} spores beyond the leaves"
  }
}

test "a change that breaks a limit is refused with the reason, and adds no step to undo" {
  set_time_limit(120s)
  var full = plan_with(:moss, List.filled(12, circle(:leaves, 0, 0, 95)))
  full.showers = List.filled(6, Rainfall { starts: 5 * day + 5 * hour, minutes: 120 })
  tab = open_editor(plan: full)
  for (field, typed, words) in [
    ("Patch 1: radius", "19", "radius has to be from 20 to 300 mm"),
    ("Patch 1: radius", "301", "radius has to be from 20 to 300 mm"),
    ("Patch 12: north", "-501", "within 500 mm of the start"),
    ("Night 1: dew", "4", "from 5% to 100%"),
    ("Shower 1: minutes", "125", "between Day 1, 18:00 and Day 6, 07:00"),
    ("Shower 1: from", "04:58", "steps of five minutes"),
    ("Shower 1: from", "dawn", "24-hour clock"),
    ("Goal", "810", "in twenties"),
  ] {
    before = tab.value(field)
    enter(tab, field, typed)
    expect tab.has_text(css(".refusal"), words) and tab.value(field) == before
  }

  tab.type("Shower 2: day", "1")
  expect tab.value("Shower 2: day") == "6"
  for (button, words) in [
    ("Add a patch", "up to twelve patches"),
    ("Add a shower", "up to six showers"),
  ] {
    tab.click(button)
    expect tab.has_text(css(".refusal"), words)
  }

  expect has_saved(tab, full) and tab.is_disabled("Undo")
  enter(tab, "Goal", "1000")
  expect not tab.has_text(css(".editor"), "up to six") and goal_line(tab).starts_with("Goal: 1,000")
}

test "a limit on segments is set, refused, undone and saved like the goal" {
  set_time_limit(120s)
  tab = open_page()
  tab.click(role(:tab, "Your glade"))
  expect goal_line(tab) == "Goal: 800 spores beyond the leaves" and count_shown(tab).0 == ""
  tab.click("Edit the glade")
  expect tab.value("Most segments") == "30"
  enter(tab, "Most segments", "12")
  expect goal_line(tab) == "Goal: 800 spores beyond the leaves, with at most 12 segments"
  for typed in ["5", "31"] {
    enter(tab, "Most segments", typed)
    expect tab.has_text(css(".refusal"), "from 6 to 30") and tab.value("Most segments") == "12"
  }

  tab.click("Undo")
  expect tab.value("Most segments") == "30" and tab.is_disabled("Undo")
  tab.click("Redo")
  enter(tab, "Most segments", "6")
  expect goal_line(tab).ends_with("at most 6 segments")
  tab.click("Undo")
  expect tab.value("Most segments") == "12"
  tab.reload()
  expect has_saved(tab, limited_to(12)) and count_shown(tab) == ("24 of 12 segments", true)
  tab.click("Edit the glade")
  expect tab.value("Most segments") == "12"
  start_from(tab, "The beech gap")
  expect tab.value("Most segments") == "30"
    and goal_line(tab) == "Goal: 900 spores beyond the leaves"
}

test "a star that's at the limit or under it has no warning, and is judged as ever" {
  set_time_limit(120s)
  tab = open_editor(code: stilt, plan: limited_to(12))
  tab.click("Done")
  expect count_shown(tab) == ("12 of 12 segments", false)
  expect figures(tab) == ["960", "40", "0", "22.9 cm"] and tab.count(css(".report.won")) == 1
  tab.click("Remove a segment")
  expect count_shown(tab) == ("11 of 12 segments", false)
  expect figures(tab)[0] == "720" and report(tab).starts_with("It was too near the leaves")
}

test "the report follows the limit at once, and too little rain comes before it" {
  set_time_limit(120s)
  tab = open_editor(code: code_of(:inchling), plan: limited_to(24))
  expect report(tab).starts_with("It was too near the leaves")
  enter(tab, "Most segments", "12")
  expect report(tab) == "This glade allows 12 segments, and this star has 24."
  for _ in 0..2 { tab.click("Remove shower 1") }
  expect report(tab) == "There isn't enough rain here to free 800 spores."
}

test "pressing things at random in the editor breaks nothing" {
  set_time_limit(240s)
  open_editor().run_random_steps(40)
}

test "in a field, Ctrl+Z takes back the latest change, or else just what's being typed" {
  set_time_limit(120s)
  tab = open_editor()
  enter(tab, "Patch 1: radius", "120")
  tab.click("Most segments")
  for (key, most) in [("down", "29"), ("ctrl+z", "30"), ("ctrl+shift+z", "29")] {
    tab.press(key)
    expect (tab.value("Most segments"), tab.value("Patch 1: radius")) == (most, "120")
    expect goal_line(tab).ends_with("at most 29 segments") == (most == "29")
  }

  enter(tab, "Goal", "600")
  for is_typing in [false, true] {
    if is_typing { tab.type("Goal", "400") }
    tab.press("ctrl+z")
    expect tab.value("Goal") == "800" and tab.is_enabled("Redo")
    expect goal_line(tab) == "Goal: 800 spores beyond the leaves, with at most 29 segments"
  }
}

// Each kind of field, with what it shows for this glade.
fn fields_of(plan: Plan) -> List<(Text, Text)> {
  [
    ("Patch 1: east", "{plan.patches[0].east}"),
    ("Patch 1: radius", "{plan.patches[0].radius}"),
    ("Night 2: dew", "{plan.dews[1]}"),
    ("Shower 1: from", time_text(plan.showers[0].starts)),
    ("Shower 1: minutes", "{plan.showers[0].minutes}"),
    ("Goal", "{plan.goal}"),
    ("Most segments", "{plan.most_segments}"),
  ]
}

// The glade with another value in that field, which is within its limits.
fn altered(plan: Plan, field: Size) -> Plan {
  var draft: Draft = copy plan
  match field {
    0 => draft.patches[0].east -= 7
    1 => draft.patches[0].radius += 1
    2 => draft.dews[1] -= 1
    3 => draft.showers[0].starts += 5
    4 => draft.showers[0].minutes += 5
    5 => draft.goal -= 20
    else => draft.most_segments -= 1
  }

  draft
}

type Stroke = type_new | type_same | enter | move_focus | undo | redo

test "wherever the focus is, the keys step as Undo and Redo do, and the fields show the glade" {
  set_time_limit(240s)
  var rng = random.new(each(1, 2, 3))
  var plan = copy_of(:oak), past = List<Plan>(), future = List<Plan>()
  tab = open_editor()
  controls = fields_of(plan).map(it => it.0) + ["Ground", "Add a patch", "Start from", "Time"]

  // The field that has typing in it, and the glade that entering it would give.
  var typing: (Size, Plan)? = none, focused = 0
  tab.focus(controls[focused])
  strokes = Stroke.all[..] + [Stroke.type_new, :type_new, :enter, :move_focus, :undo]
  for _ in 0..50 {
    (stroke, is_in_field) = (strokes[rng.below(strokes.size)], focused < fields_of(plan).size)
    match stroke {
      :type_new | :type_same => if is_in_field {
        next = if stroke == :type_new { altered(plan, focused) } else { copy plan }
        tab.type(controls[focused], fields_of(next)[focused].1)
        typing = (focused, next)
      }
      :enter | :move_focus => {
        if stroke == :enter and is_in_field {
          tab.press("enter")
        } else {
          focused = (focused + 1 + rng.below(controls.size - 1)) % controls.size
          tab.focus(controls[focused])
        }

        if typing.take() is some((_, next)) and next != plan {
          past.push(replace(edit plan, next))
          future.clear()
        }
      }
      :undo => {
        tab.press("ctrl+z")
        if typing.take() is none and past.pop() is some(earlier) {
          future.push(replace(edit plan, earlier))
        }
      }
      :redo => {
        tab.press("ctrl+shift+z")
        if future.pop() is some(later) {
          past.push(replace(edit plan, later))
          typing = none
        }
      }
    }

    expect has_saved(tab, plan) and tab.is_focused(controls[focused])
    expect (tab.is_disabled("Undo"), tab.is_disabled("Redo"))
      == (past.is_empty(), future.is_empty())
    for (field, shown) in fields_of(if typing is some((_, next)) { next } else { plan }) {
      expect tab.value(field) == shown
    }
  }
}

fn reason(tab: BrowserTab) -> Text { tab.texts(css(".refusal")).join("") }

test "a click on Done that enters a refused goal leaves the editor open, and the next shuts it" {
  set_time_limit(120s)
  tab = open_editor()
  tab.type("Goal", "750")
  tab.click("Done")
  expect reason(tab) == "The goal has to be from 20 to 1,000, in twenties."
  expect tab.value("Goal") == "800"
  goal = each("760", "800")
  if goal == "760" { tab.type("Goal", goal) }
  tab.click("Done")
  expect not tab.is_visible("Done") and goal_line(tab).starts_with("Goal: {goal} ")
}

test "after a refusal on Enter, one click on Done shuts the editor, and the reason is forgotten" {
  set_time_limit(120s)
  tab = open_page()
  edit_your_glade(tab)
  enter(tab, "Goal", "750")
  expect reason(tab) == "The goal has to be from 20 to 1,000, in twenties."
  tab.click("Done")
  expect not tab.is_visible("Done")
  tab.click("Edit the glade")
  expect tab.is_visible("Done") and reason(tab) == ""
}

// Whether the field and the reason are both whole in the window, and neither hides the other.
fn is_reason_in_view(tab: BrowserTab, field: Str, window_height: Int) -> Bool {
  [box, line, rows] =
    [field, css(".refusal"), css(".fields")].map(it => tab.bounding_box(it)) else panic("not three")
  not box.overlaps(line)
    and [box, line].all(it => it.y >= 0.0 and it.y + it.height <= F64(window_height))
    and rows.y <= box.y
    and box.y + box.height <= rows.y + rows.height
}

test "a fraction, a blank or too much is refused on Enter, with the reason and the field in view" {
  set_time_limit(120s)
  (width, height) = each((1366, 800), (390, 844))
  tab = open_editor()
  tab.resize(width, height)
  for (field, typed, words) in [
    (
      "Patch 1: radius",
      "62.5",
      "Write a whole number. A patch's radius has to be from 20 to 300 mm.",
    ),
    ("Night 1: dew", "87.5", "Write a whole number. A night's dew has to be from 5% to 100%."),
    ("Patch 1: radius", "", "Write a whole number. A patch's radius has to be from 20 to 300 mm."),
    ("Most segments", "31", "Most segments has to be from 6 to 30."),
  ] {
    before = tab.value(field)
    enter(tab, field, typed)
    wait(100ms)
    expect reason(tab) == words and tab.value(field) == before and tab.is_disabled("Undo")
    expect is_reason_in_view(tab, field, height)
  }
}

// Enter and Tab are keys, and the rest are clicked or tapped.
const ways_to_enter: List<Text> = [
  "enter", "tab", "Done", "Edit the glade", role(:tab, "The beech gap"), "Add a patch",
  "Patch 2: north", css(".plan-map svg"), "Faster",
]

test "however anything but a number within the limits is entered, it's refused in plain view" {
  set_time_limit(240s)
  (width, height, is_touch) = each((1366, 800, false), (390, 844, false), (390, 844, true))
  var rng = random.new(u32(width) + if is_touch { 1 } else { 0 })
  tab = open_blank_tab()
  if is_touch { tab.add_touch_screen() }
  tab.resize(width, height)
  come_back_to(tab, walker, :yours, plan: copy_of(:oak))
  fields = fields_of(copy_of(:oak))
  for way in ways_to_enter + ways_to_enter {
    tab.click("Edit the glade")
    (field, shown) = fields[rng.below(fields.size)]
    wrong: List<Text> = ["", "-", "1e", "{shown}.5", "-501", "99999", "9".repeat(20)]
    tab.type(field, wrong[rng.below(wrong.size)])
    if way is "enter" | "tab" {
      tab.press(way)
    } else if is_touch {
      tab.tap(way)
    } else {
      tab.click(way)
    }

    wait(100ms)
    expect reason(tab) != "" and is_reason_in_view(tab, field, height)
    expect tab.value(field) == shown

    // A click that doesn't hide the editor still does its own job, and nothing else has changed.
    expect tab.is_enabled("Undo") == (way == "Add a patch")
    if way == "Add a patch" { tab.click("Undo") }
    if is_touch { tab.tap("Done") } else { tab.click("Done") }
    expect not tab.is_visible("Done") and has_saved(tab, copy_of(:oak))
  }
}
