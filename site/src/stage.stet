// The canvas that the glade is shown on.
import browser
import ./camera { Camera }
import ./glade { Glade }
import ./paint/color { Color }
import ./paint/earthstar { paint_star }
import ./paint/leaves { Litter }
import ./paint/moss { moss_tile, paint_moss }
import ./scene { Scene }
import ./space { Point }
import ./starters { Starter }
import ./trial

fn show_glade(canvas: HTMLCanvasElement) {
  pen = canvas.get_context("2d") else return
  frames = trial.run(Starter.inchling.design(), Glade.oak.weather(), Glade.oak.drifts())
  camera = Camera.at(frames, 150.0, F64(canvas.width), F64(canvas.height))
  paint_moss(pen, camera, moss_tile())
  Litter(:oak).paint(pen, camera)
  paint_star(pen, camera, Scene.at(frames, 150.0), Color(0xffffff), Point {
    x: 0.48,
    y: -0.36,
    z: 0.8,
  })
}

pub view Stage() {
  <canvas
    width="1200"
    height="600"
    role="img"
    aria-label="An earthstar among leaves"
    on.mount={show_glade(element)}
  ></canvas>
}
