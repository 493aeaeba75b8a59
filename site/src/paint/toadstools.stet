// The toadstools that mark out the fairy ring. They're only scenery.
import browser
import math { pi, tau }
import ../camera { ground_squash }
import ../space { Point }
import ./pen { Pen, fill_circle, glow, scatter }

const count = 15

// The pen has to be aimed at the ground.
pub fn paint_fairy_ring(pen: Pen, clearing: Point) {
  for i in 0..count {
    spot = clearing.plus(Point.polar(55.0 + 6.0 * scatter(i, 0, 1), tau * F64(i) / F64(count)))
    size = 0.7 + 0.5 * scatter(i, 0, 2)
    glow(pen, spot.x, spot.y, 9.0 * size, "rgb(10 6 2 / 0.7)", "rgb(10 6 2 / 0)")
    pen.save()
    pen.transform(size, 0, 0, -size / ground_squash, spot.x, spot.y)
    pen.rotate(scatter(i, 0, 3) * 0.5 - 0.25)
    paint_toadstool(pen)
    pen.restore()
  }
}

fn paint_toadstool(pen: Pen) {
  pen.fill_style = "#e3d6b8"
  pen.begin_path()
  pen.round_rect(-1.3, -7, 2.6, 7.5, 1.2)
  pen.fill()

  cap = pen.create_radial_gradient(-1.5, -9.5, 0.5, 0, -7.5, 6.5)
  cap.add_color_stop(0, "#f4654a")
  cap.add_color_stop(1, "#a51f18")
  pen.fill_style = cap
  pen.begin_path()
  pen.ellipse(0, -6.5, 5.6, 5.0, 0, pi, tau)
  pen.ellipse(0, -6.5, 5.6, 2.2, 0, 0, pi)
  pen.fill()

  pen.fill_style = "#fff3dc"
  for (x, y) in [(-3.2, -7.2), (-1.0, -9.6), (0.4, -6.4), (2.2, -9.0), (3.7, -6.8)] {
    fill_circle(pen, x, y, 0.6)
  }
}
