import math { tau }
import test_tabs { BoundingBox, BrowserTab, TestColor, css, open_blank_tab, role }
import ./camera { ground_squash }
import ./design { Bearing }
import ./glade { Glade, clearing }
import ./ground { is_in_leaves }
import ./helpers/maps { expect_map_of }
import ./helpers/page { figures, open_page }
import ./helpers/sample_glades { circle, open_moss, plan_with }
import ./helpers/sample_stars { all_rays, star, strider, walker }
import ./helpers/saved { come_back_to }
import ./helpers/trials { frames_of }
import ./place { Place }
import ./plan { Rainfall, copy_of, setting_of }
import ./setting { Setting }
import ./shape { pore }
import ./space { Point }
import ./starters { Starter }
import ./trial { Frame, last_step, minute_of }

with test_tabs

fn first_trial() -> List<Frame> { frames_of(Starter.inchling.design(), Glade.oak.setting()) }

fn camera_of(tab: BrowserTab, frames: [Frame], place: Place) -> Camera {
  box = tab.bounding_box(css("canvas"))
  step = tab.value("Time").to_float() else panic("no time")
  (cover, ending) = (tab.bounding_box(css(".cover")), tab.bounding_box(css(".ending")))
  corner = tab.bounding_box(css(".corner"))
  covered = Overlays {
    map_width: (box.x + box.width - corner.x + map_margin) / box.width,
    map_height: (corner.y + corner.height - box.y + map_margin) / box.height,
    top: (cover.y + cover.height - box.y) / box.height,
    bottom: (box.y + box.height - ending.y) / box.height,
  }

  Camera.at(frames, place, step, box.width, box.height, covered)
}

// Where a point of the glade is on the canvas, in the trial that the page opens with.
fn on_canvas(tab: BrowserTab, point: Point) -> (F64, F64) {
  camera_of(tab, first_trial(), :given(:oak)).project(point)
}

fn color_of(tab: BrowserTab, point: Point) -> TestColor {
  (x, y) = on_canvas(tab, point)
  tab.color_at(css("canvas"), x, y)
}

fn is_chalk(color: TestColor) -> Bool { color.r > 200 and color.g > 200 and color.b > 170 }

test "the ground is brown where the leaves count, and green beyond them" {
  tab = open_page()
  tab.click("Skip to the end")
  (leaf, moss) = (color_of(tab, Point { y: 60.0 }), color_of(tab, Point { x: 140.0, y: 70.0 }))
  expect leaf.r > leaf.g and moss.g > moss.r

  // That spot is under a drift in the beech gap, where this star goes about as far.
  tab.click(role(:tab, "The beech gap"))
  tab.click("Skip to the end")
  drift = color_of(tab, Point { x: 140.0, y: 70.0 })
  expect drift.r > drift.g
}

// A dewdrop can lie on any one pixel, so this goes by most of three.
fn looks_like_leaves(tab: BrowserTab, camera: Camera, spot: Point) -> Bool {
  browns = [-4.0, 0.0, 4.0].count(east => {
    (x, y) = camera.project(spot.plus(Point { x: east }))
    color = tab.color_at(css("canvas"), x, y)
    color.r > color.g
  })

  browns >= 2
}

// Sixty spots of ground, from one corner of the picture to the other.
fn spots_across(camera: Camera) -> List<Point> {
  List.filled_by(60, i => {
    right = (F64(i % 12) / 11.0 - 0.5) * camera.width
    up = (F64(i / 12) / 4.0 - 0.5) * camera.height / ground_squash
    camera.focus.plus(Point { x: right, y: up }.times(0.92 / camera.scale))
  })
}

fn expect_picture_of(tab: BrowserTab, place: Place, setting: Setting) {
  ground = setting.ground
  frames = frames_of(star(strider), setting)
  for step in [1100, last_step] {
    tab.type("Time", "{step}")
    camera = camera_of(tab, frames, place)
    here = frames[step].pose.position
    spots = spots_across(camera) + if step == last_step { [clearing][..] } else { [] }

    // These are clear of the star, its spores, its track due north, and the leaves' ragged edge.
    bare = spots.filter(spot => {
      around = List.filled_by(8, i => spot.plus(Point.polar(15.0, F64(i) * 0.785)))
      (spot.x.abs() > 65.0 or spot.y < -65.0 or spot.y > here.y + 100.0)
        and around.all(near => is_in_leaves(ground, near) == is_in_leaves(ground, spot))
    })

    expect bare.size >= 10
    for spot in bare {
      expect looks_like_leaves(tab, camera, spot) == is_in_leaves(ground, spot)
    }
  }
}

test "all over each glade's picture, there are leaves just where spores would be lost" {
  set_time_limit(120s)
  glade = Glade.all[each(0..Glade.all.size)]
  expect_picture_of(
    open_page("/?star={strider}&glade={glade.name}"),
    :given(glade),
    glade.setting(),
  )
}

test "the same goes for a glade that was made, however its patches lie over one another" {
  set_time_limit(120s)
  (west, east) = (circle(:moss, -220, 150, 150), circle(:leaves, 250, 250, 200))
  layers = [west, east, circle(:leaves, -220, 150, 70), circle(:moss, 250, 200, 110)]
  plan = each(
    copy_of(:ring),
    plan_with(:moss, layers),
    plan_with(:leaves, layers),
    plan_with(:leaves, layers.reversed()),
  )
  tab = open_blank_tab()
  come_back_to(tab, strider, :yours, plan: plan)
  expect_picture_of(tab, :yours, setting_of(plan))
}

// Whether these points are all in the picture, with none of the `overlays` in front of them.
fn are_in_sight(tab: BrowserTab, camera: Camera, points: [Point], overlays: Str) -> Bool {
  (picture, boxes) = (tab.bounding_box(css("canvas")), tab.bounding_boxes(css(overlays)))
  points.all(point => {
    (x, y) = camera.project(point)
    pixel = BoundingBox { x: picture.x + x, y: picture.y + y, width: 1.0, height: 1.0 }
    pixel.overlaps(picture) and not boxes.any(box => pixel.overlaps(box))
  })
}

fn star_at_the_end(frames: [Frame]) -> List<Point> {
  scene = Scene.at(frames, F64(last_step))
  scene.lines.flat_map(line => (line + [pore]).map(point => scene.pose.place(point)))
}

fn around_the_clearing(radius: F64, count: Size) -> List<Point> {
  List.filled_by(count, i => clearing.plus(Point.polar(radius, tau * F64(i) / F64(count))))
}

test "a star that walks far from the clearing can be seen with all of it, beside the report" {
  frames = frames_of(star(strider), Glade.ring.setting())
  tab = open_page("/?star={strider}&glade=ring")
  tab.click("Skip to the end")
  expect figures(tab) == ["0", "1,000", "0", "39.3 cm"]
  for (width, height) in [(1366, 800), (390, 800), (740, 360)] {
    tab.resize(width, height)
    camera = camera_of(tab, frames, :given(:ring))
    expect are_in_sight(tab, camera, around_the_clearing(54.0, 36), ".report, .clock, .cover")
    expect are_in_sight(tab, camera, star_at_the_end(frames), ".report, .clock, .cover")

    // The page has painted the clearing where this camera sees it.
    expect around_the_clearing(36.0, 4).all(spot => not looks_like_leaves(tab, camera, spot))
    expect around_the_clearing(76.0, 4).all(spot => looks_like_leaves(tab, camera, spot))
  }
}

// These are on both sides of each width where the layout changes, and as low as the picture gets.
const windows = [
  (320, 480), (600, 360), (601, 360), (980, 360), (981, 600), (1366, 800), (1800, 600),
]

test "whichever way a star walks, in any window, the report hides neither it nor the clearing" {
  set_time_limit(240s)
  glade = each(Glade.oak, Glade.ring)
  var design = star(strider)
  tab = open_page("/?star={strider}&glade={glade.name}")
  tab.click("Skip to the end")
  for _ in Bearing.all {
    frames = frames_of(design, glade.setting())
    sights = star_at_the_end(frames)
      + if glade == :ring { around_the_clearing(54.0, 36) } else { [] }
    for (width, height) in windows {
      tab.resize(width, height)
      expect are_in_sight(tab, camera_of(tab, frames, :given(glade)), sights, ".report")
    }

    tab.click("Turn the star")
    design = design.turned()
  }
}

const far_clearing = plan_with(:leaves, [circle(:moss, 0, 400, 80)])

fn is_within(inner: BoundingBox, outer: BoundingBox) -> Bool {
  outer.x <= inner.x
    and inner.x + inner.width <= outer.x + outer.width
    and outer.y <= inner.y
    and inner.y + inner.height <= outer.y + outer.height
}

test "in a glade that was made, the map stays at the end, with a far clearing and the whole track" {
  set_time_limit(120s)
  tab = open_blank_tab()
  come_back_to(tab, walker, :yours, plan: far_clearing)
  if each(false, true) { tab.visit("/?glade={far_clearing.code()}") }
  tab.click("Skip to the end")
  expect figures(tab) == ["0", "1,000", "0", "30.6 cm"]
  expect (tab.attribute(css(".map .track"), "points") else "").ends_with(" 306,0")
  for (width, height) in [(1366, 800), (390, 800)] {
    tab.resize(width, height)
    expect_map_of(tab, setting_of(far_clearing).ground)
    map = tab.bounding_box(css(".map"))
    expect is_within(map, tab.bounding_box(css("canvas")))
    expect [".patch.on-moss", ".track"].all(
      it => is_within(tab.bounding_box(css(".map {it}")), map)
    )
  }

  // In the five glades, it goes.
  tab.click(role(:tab, "The fairy ring"))
  expect tab.count(css(".map")) == 1
  tab.click("Skip to the end")
  expect tab.count(css(".map")) == 0
}

test "whichever way a star walks, in any window, the map at the end hides neither it nor the report" {
  set_time_limit(240s)
  setting = setting_of(far_clearing)
  code = each(strider, walker)
  var design = star(code)
  tab = open_page("/?star={code}&glade={far_clearing.code()}")
  tab.click("Skip to the end")
  for _ in Bearing.all {
    frames = frames_of(design, setting)
    for (width, height) in windows {
      tab.resize(width, height)
      camera = camera_of(tab, frames, :theirs)
      expect are_in_sight(tab, camera, star_at_the_end(frames), ".map, .report")
      expect not tab.bounding_box(css(".map")).overlaps(tab.bounding_box(css(".report")))

      // The page has painted the start's day mark where this camera sees it.
      (x, y) = camera.project(Point {})
      expect [-7.0, 7.0].all(right => is_chalk(tab.color_at(css("canvas"), x + right, y)))
    }

    tab.click("Turn the star")
    design = design.turned()
  }
}

test "the track is drawn where the star has been, and not where it's going" {
  tab = open_page()
  tab.type("Time", "804")
  expect is_chalk(color_of(tab, Point { x: 38.0 }))
  expect not is_chalk(color_of(tab, Point { x: 38.0, y: 6.0 }))
  expect not is_chalk(color_of(tab, Point { x: 112.0 }))
}

test "spores are drawn where they landed, and are gold only beyond the leaves" {
  tab = open_page()
  tab.click("Skip to the end")
  puffs = first_trial().filter_map(frame => frame.puff)
  free = puffs.filter(puff => puff.lands.x > 100.0).min_by(puff => puff.lands.y.ordered_bits())
  lost = puffs.min_by(puff => puff.lands.x.ordered_bits())
  expect gold_around(tab, on_canvas(tab, free?.lands else panic("no puff"))) > 0
  expect gold_around(tab, on_canvas(tab, lost?.lands else panic("no puff"))) == 0
}

test "spores from rain in the last five minutes have landed by the end" {
  var plan = plan_with(:moss, [])
  plan.showers = [Rainfall { starts: minute_of(last_step - 1), minutes: 5 }]
  (setting, code) = (setting_of(plan), all_rays("t1s"))
  frames = frames_of(star(code), setting)
  tab = open_blank_tab()
  come_back_to(tab, code, :yours, plan: plan)
  tab.click("Skip to the end")
  lands = frames[last_step - 1].puff?.lands else panic("no puff")
  expect gold_around(tab, camera_of(tab, frames, :yours).project(lands)) > 0
}

// How many of 49 pixels around a spot are the color of free spores.
fn gold_around(tab: BrowserTab, spot: (F64, F64)) -> Int {
  (x, y) = spot
  List
    .filled_by(
      49,
      i => tab.color_at(css("canvas"), x + F64(i % 7 - 3) * 2.0, y + F64(i / 7 - 3) * 2.0),
    )
    .count(color => color.r > 225 and color.g > 180 and color.b < 125)
}

test "a damp ray is drawn blue, and pressing it takes it in hand" {
  tab = open_page()
  scene = Scene.at(first_trial(), 163.0)
  knee = scene.pose.place(scene.lines[Int(Bearing.southwest)][7])
  color = color_of(tab, knee)
  expect color.b > color.r + 30

  for point in [knee, Point { x: -60.0, y: 40.0 }] {
    (x, y) = on_canvas(tab, point)
    tab.point_at(css("canvas"), x, y)
    tab.pointer_down()
    tab.pointer_up()
    expect tab.has_text(css("h3"), "South-west ray")
  }
}

test "the stage says whether the center is covered, and no spore leaves while it is" {
  tab = open_page()
  for (step, cover, held) in [("552", "Center covered", "1,000"), ("1150", "Center open", "140")] {
    tab.type("Time", step)
    expect tab.texts(css(".cover")) == [cover] and figures(tab)[2] == held
  }
}

test "a damp ray whose underside swells shows its pale backing on top" {
  code = "t1s-u1su1s-t1s-t1s-t1s-t1s"
  tab = open_page("/?star={code}")
  frames = frames_of(star(code), open_moss(Glade.oak.weather()))
  scene = Scene.at(frames, 163.0)
  middle = scene.pose.place(scene.lines[Int(Bearing.northeast)][5])
  (x, y) = camera_of(tab, frames, :given(:oak)).project(middle)
  color = tab.color_at(css("canvas"), x, y)
  expect color.r > color.b > 110
}

test "a change to the star is painted at once, even while time stands still" {
  tab = open_page()
  scene = Scene.at(first_trial(), 163.0)
  (x, y) = on_canvas(tab, scene.pose.place(scene.lines[Int(Bearing.southwest)][7]))
  ray = tab.color_at(css("canvas"), x, y)
  for _ in 0..3 { tab.click("Remove a segment") }
  tab.click("Copy to all rays")
  leaf = tab.color_at(css("canvas"), x, y)
  expect ray.b > ray.r and leaf.r > leaf.b
}

// How many of the page's pixels high the dark figure on the start's day mark is.
fn height_of_first_mark(tab: BrowserTab, camera: Camera) -> Int {
  (x, y) = camera.project(Point {})
  List.filled_by(13, row => F64(row - 6)).count(down => {
    [-0.5, 0.5].any(right => tab.color_at(css("canvas"), x + right, y + down).r < 150)
  })
}

// A figure is about 0.72 as high as its font, so 8 pixels is a font of 11.
test "at the end of a long walk, the day marks can be read on any screen" {
  set_time_limit(120s)
  (width, pixel_ratio) = each((1366, 1.0), (360, 1.0), (360, 3.0))
  tab = open_page("/?star={strider}&glade=gap")
  tab.resize(width, 740, pixel_ratio: pixel_ratio)
  tab.click("Skip to the end")
  camera = camera_of(tab, frames_of(star(strider), open_moss(Glade.gap.weather())), :given(:gap))
  (x, y) = camera.project(Point {})
  expect [-7.0, 7.0].all(right => is_chalk(tab.color_at(css("canvas"), x + right, y)))
  expect 8 <= height_of_first_mark(tab, camera) <= 10
}

test "a badge's text is 11 pixels or more at any scale, and is never shrunk" {
  (scale, pixel_ratio) = (each(0.05, 0.4, 1.0, 2.9, 9.0), each(0.5, 1.0, 2.0))
  zoom = badge_zoom(Camera { focus: Point {}, scale, width: 1.0, height: 1.0 }, pixel_ratio)
  expect zoom >= 1.0 and 3.8 * zoom * scale / pixel_ratio >= 11.0
}
