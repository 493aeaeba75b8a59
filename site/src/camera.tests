import ./design { Design, Ray }
import ./glade { Glade }
import ./helpers/sample_glades { drawn_plan, open_moss }
import ./helpers/sample_stars { solution, star }
import ./helpers/trials { frames_of }
import ./plan { setting_of }
import ./scene { Scene }

test "north and height both go up the picture" {
  camera = Camera { focus: Point { x: 10.0 }, scale: 2.0, width: 800.0, height: 600.0 }
  expect camera.project(Point { x: 20.0, y: 100.0 }) == (420.0, 156.0)
  expect camera.project(Point { x: 10.0, z: 125.0 }) == (400.0, 126.5)
}

test "the star is always in the picture, and at the end so are its track and spores" (
  glade: Glade,
) {
  (width, height) = each((900.0, 450.0), (360.0, 400.0))
  frames = frames_of(star(solution(glade)), glade.setting())
  for step in 0..=last_step by 10 {
    camera = Camera.at(frames, :given(glade), F64(step), width, height, Overlays {})
    expect is_in_picture(camera, frames[step].pose.position)
  }

  closing = Camera.at(frames, :given(glade), F64(last_step), width, height, Overlays {})
  landings = frames.filter_map(frame => frame.puff?.lands)
  expect (track(frames, last_step) + landings).all(point => is_in_picture(closing, point))
}

test "any star ends up above the report, and so does all of the clearing" (
  rays: [Ray; 6],
  glade: Glade,
) {
  set_time_limit(120s)
  frames = frames_of(Design { rays }, glade.setting())
  scene = Scene.at(frames, F64(last_step))
  var sights = scene.lines.flat_map(line => line.map(point => scene.pose.place(point)))
  if glade == :ring {
    sights += List.filled_by(44, i => clearing.plus(Point.polar(54.0, F64(i))))
  }

  for bottom in [0.0, 0.2, 0.35, 0.6] {
    camera =
      Camera.at(frames, :given(glade), F64(last_step), 600.0, 300.0, Overlays { top: 0.25, bottom })
    for (x, y) in sights.map(point => camera.project(point)) {
      expect 0.0 < x < 600.0 and 0.0 < y < 300.0 * (1.0 - bottom)
    }
  }
}

test "in a glade that was made, any star ends up clear of the map too" (rays: [Ray; 6], seed: u32) {
  set_time_limit(120s)
  setting = setting_of(drawn_plan(seed))
  frames = frames_of(Design { rays }, setting)
  scene = Scene.at(frames, F64(last_step))
  sights = scene.lines.flat_map(line => line.map(point => scene.pose.place(point)))
  for (width, bottom) in [(300.0, 0.0), (600.0, 0.35), (1400.0, 0.35)] {
    overlays = Overlays { top: 0.25, bottom, map_width: 0.4, map_height: 0.55 }
    camera = Camera.at(frames, :yours, F64(last_step), width, 300.0, overlays)
    for (x, y) in sights.map(point => camera.project(point)) {
      expect 0.0 < x < width and 0.0 < y < 300.0 * (1.0 - bottom)
      expect x < 0.6 * width or y > 0.55 * 300.0
    }
  }
}

test "the five glades have no map at the end, so the camera makes no room for one" (glade: Glade) {
  frames = frames_of(star(solution(glade)), glade.setting())
  overlays = Overlays { top: 0.25, bottom: each(0.0, 0.6) }
  with_map = Overlays { ..overlays, map_width: 0.5, map_height: 1.0 }
  expect Camera.at(frames, :given(glade), F64(last_step), 600.0, 300.0, with_map)
    == Camera.at(frames, :given(glade), F64(last_step), 600.0, 300.0, overlays)
}

fn is_in_picture(camera: Camera, point: Point) -> Bool {
  (x, y) = camera.project(point)
  20.0 < x < camera.width - 20.0 and 20.0 < y < camera.height - 20.0
}

test "a scene between two frames is between them" {
  frames = frames_of(star(solution(:oak)), open_moss(Glade.oak.weather()))
  scene = Scene.at(frames, 60.5)
  expect frames[60].rays[0][0].moisture < scene.rays[0][0].moisture < frames[61].rays[0][0].moisture
  expect scene.minute == 22.0 * 60.0 + 2.5
  expect Scene.at(frames, F64(last_step)).pose == frames[last_step].pose
}

test "a scene never runs ahead of the frame that the tally shows" {
  frames = frames_of(star(solution(:oak)), open_moss(Glade.oak.weather()))
  share = each(0.0, 0.25, 0.75)
  expect Scene.at(frames, 60.0 + share).pose == frames[60].pose.toward(frames[61].pose, share)
}
