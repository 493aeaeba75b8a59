// The star itself. Its rays are cut into small slabs, which are painted from the back to the front.
import browser
import math { tau }
import ../camera { Camera, flatten, toward_eye }
import ../crawl { Pose }
import ../design { Bearing }
import ../scene { Scene }
import ../shape { hub_radius, pieces, pore, sac_center, sac_radius }
import ../space { Point }
import ../strip { Moisture, Strip, soaked }
import ./color { Color }
import ./pen {
  Pen, aim_upright, fill_circle, glow, badge_radius, paint_badge, scatter, trace_through,
}

const backing = Color(0xeadfc6)
const thorn_color = Color(0xff7a9c)
const dry_layer = Color(0xf0894a)
const half_damp_layer = Color(0xd4cf5e)
const damp_layer = Color(0x55cfc6)

// The layer that swells turns from orange through yellow to blue as it takes up water.
fn swelling_color(moisture: Moisture) -> Color {
  share = 2.0 * F64(moisture) / F64(soaked)
  if share < 1.0 { return dry_layer.toward(half_damp_layer, share) }
  half_damp_layer.toward(damp_layer, share - 1.0)
}

// A cut across a ray. `up` is half of its thickness, and `side` half of its width.
type Section { middle: Point, up: Point, side: Point }

fn Section.corner(self, side: F64, up: F64) -> Point {
  @middle.plus(@side.times(side)).plus(@up.times(up))
}

type Slab { from: Section, to: Section, strip: Strip, piece: Int }

fn Slab.nearness(self) -> F64 { @from.middle.toward(@to.middle, 0.5).dot(toward_eye) }

fn slabs_of(scene: Scene, bearing: Bearing) -> List<Slab> {
  line = scene.lines[Int(bearing)].map(point => scene.pose.place(point))
  side = direction(scene.pose, Point.polar(1.0, (bearing.degrees + 90.0).to_radians()))
  List.filled_by(line.size - 1, at => {
    strip = scene.rays[Int(bearing)][at / pieces]
    Slab {
      from: section(line, at, side, strip),
      to: section(line, at + 1, side, strip),
      strip,
      piece: at % pieces,
    }
  })
}

fn direction(pose: Pose, along: Point) -> Point { pose.place(along).minus(pose.position) }

fn section(line: [Point], at: Size, side: Point, strip: Strip) -> Section {
  up = line[min(at + 1, line.size - 1)].minus(line[max(at - 1, 0)]).cross(side)

  // A ray is widest about a third of the way out, and comes to a point. Its thickness is drawn
  // larger than life, so that it can be seen.
  along = F64(at) / F64(line.size - 1)
  half_width = (3.6 + 13.0 * along) * (1.0 - along).pow(0.9) + 0.35
  half_thickness = 0.12 + 0.24 * F64(strip.segment.thickness)
  Section {
    middle: line[at],
    up: up.times(half_thickness / max(up.length(), 1e-6)),
    side: side.times(half_width),
  }
}

// `sun` is a unit vector toward the light.
pub fn paint_star(pen: Pen, camera: Camera, scene: Scene, light: Color, sun: Point) {
  aim_upright(pen, camera)
  pen.line_join = :round
  pen.line_cap = :round
  slabs = Bearing.all
    .flat_map(bearing => slabs_of(scene, bearing))
    .sorted_by(slab => slab.nearness().ordered_bits())
  behind_sac = slabs.count(slab => slab.nearness() < scene.pose.place(sac_center).dot(toward_eye))
  for slab in slabs[..behind_sac] { paint_slab(pen, slab, light, sun) }
  paint_sac(pen, scene.pose, light)
  for slab in slabs[behind_sac..] { paint_slab(pen, slab, light, sun) }
}

fn cast(point: Point, sun: Point) -> Point { point.minus(sun.times(point.z / sun.z)) }

// The shadow is one stroked path, so that it's no darker where its parts overlap.
pub fn paint_shadow(pen: Pen, camera: Camera, scene: Scene, sun: Point) {
  aim_upright(pen, camera)
  pen.line_cap = :round
  pose = scene.pose
  (x, y) = flatten(Point { ..pose.position, z: 0.0 })
  glow(pen, x, y, 36.0, "rgb(5 8 10 / 0.45)", "rgb(5 8 10 / 0)")
  pen.begin_path()
  for slab in Bearing.all.flat_map(bearing => slabs_of(scene, bearing)) {
    for side in [-0.55, 0.0, 0.55] {
      add_line(pen, cast(slab.from.corner(side, 0.0), sun), cast(slab.to.corner(side, 0.0), sun))
    }
  }

  middle = cast(pose.place(sac_center), sun)
  for spoke in 0..20 {
    add_line(pen, middle, middle.plus(Point.polar(7.5, F64(spoke) * tau / 20.0)))
  }

  pen.stroke_style = "rgb(5 8 10 / 0.3)"
  for width in [5.5, 3.0] {
    pen.line_width = width
    pen.stroke()
  }
}

fn add_line(pen: Pen, from: Point, to: Point) {
  (from_x, from_y) = flatten(from)
  (to_x, to_y) = flatten(to)
  pen.move_to(from_x, from_y)
  pen.line_to(to_x, to_y)
}

fn paint_slab(pen: Pen, slab: Slab, light: Color, sun: Point) {
  (from, to) = (slab.from, slab.to)
  swelling = swelling_color(slab.strip.moisture).lit_by(light)
  (top, underside) = if slab.strip.segment.swells == :top {
    (swelling, backing.lit_by(light))
  } else {
    (backing.lit_by(light), swelling)
  }

  // The edge that faces the camera shows both layers.
  near = if from.side.dot(toward_eye) > 0.0 { 1.0 } else { -1.0 }
  for (up, color) in [(1.0, top), (-1.0, underside)] {
    for side in [-near, near] {
      edge = [
        from.corner(side, 0.0),
        to.corner(side, 0.0),
        to.corner(side, up),
        from.corner(side, up),
      ]
      fill_face(pen, edge, color.times(0.62))
    }
  }

  normal = from.up.plus(to.up).times(0.5 / max(from.up.length(), 1e-6))
  up = if normal.dot(toward_eye) > 0.0 { 1.0 } else { -1.0 }
  color = (if up > 0.0 { top } else { underside }).times(0.74 + 0.3 * normal.dot(sun) * up)

  // One half is a shade darker, as if the ray were creased along its middle.
  for (side, shade) in [(1.0, 1.0), (-1.0, 0.91)] {
    half = [from.corner(side, up), to.corner(side, up), to.corner(0.0, up), from.corner(0.0, up)]
    fill_face(pen, half, color.times(shade))
  }

  // Both slabs at a joint draw it, since either may be painted over the other.
  if slab.piece == 0 { paint_joint(pen, from, up, color) }
  if slab.piece == pieces - 1 { paint_joint(pen, to, up, color) }
  paint_barbs(pen, slab)
}

fn paint_joint(pen: Pen, joint: Section, up: F64, color: Color) {
  trace_through(pen, [joint.corner(1.0, up), joint.corner(-1.0, up)])
  pen.stroke_style = color.times(0.55).css()
  pen.line_width = 0.35
  pen.stroke()
}

// Stroking a face in its own color hides the hairline between it and the next.
fn fill_face(pen: Pen, corners: [Point], color: Color) {
  trace_through(pen, corners)
  pen.close_path()
  pen.fill_style = color.css()
  pen.stroke_style = color.css()
  pen.line_width = 0.18
  pen.fill()
  pen.stroke()
}

fn paint_barbs(pen: Pen, slab: Slab) {
  lean = match slab.strip.segment.barb {
    :smooth => return
    :pull => -1.0
    :push => 1.0
  }

  (start, end) = if lean > 0.0 { (slab.from, slab.to) } else { (slab.to, slab.from) }
  for side in [-1.0, 1.0] {
    flare = end.side.times(side * 3.0 / end.side.length())
    thorn = [
      start.corner(side, 0.0),
      end.corner(side, 0.0).plus(flare),
      start.corner(side, 0.0).toward(end.corner(side, 0.0), 0.65),
    ]
    fill_face(pen, thorn, thorn_color)
  }
}

fn paint_sac(pen: Pen, pose: Pose, light: Color) {
  hub = List.filled_by(12, i => pose.place(Point.polar(hub_radius + 1.2, F64(i) * tau / 12.0)))
  fill_face(pen, hub, backing.lit_by(light).times(0.5))

  (x, y) = flatten(pose.place(sac_center))
  skin = Color(0xd8c3b4).lit_by(light)
  shading = pen.create_radial_gradient(x - 2.5, y - 4.0, 1.0, x, y - 0.5, sac_radius * 1.1)
  shading.add_color_stop(0, skin.times(1.12).css())
  shading.add_color_stop(0.6, skin.times(0.85).css())
  shading.add_color_stop(1, skin.times(0.45).css())
  pen.fill_style = shading
  fill_circle(pen, x, y, sac_radius)

  pen.fill_style = skin.times(0.5).css(alpha: 0.45)
  for speck in 0..90 {
    height = scatter(speck, 0, 1) * 1.6 - 0.7
    out = Point { ..Point.polar((1.0 - height * height).sqrt(), F64(speck) * 2.4), z: height }
    if direction(pose, out).dot(toward_eye) < 0.15 { continue }
    (speck_x, speck_y) = flatten(pose.place(sac_center.plus(out.times(sac_radius))))
    fill_circle(pen, speck_x, speck_y, 0.14 + 0.2 * scatter(speck, 0, 2))
  }

  // The pore is a small torn star, with the gold of the spores inside.
  for (size, color) in [(1.0, skin.times(0.3)), (0.4, Color(0xffd45c))] {
    tear = List.filled_by(
      14,
      i => Point.polar(size * if i % 2 == 0 { 3.2 } else { 1.6 }, F64(i) * tau / 14.0),
    )
    fill_face(pen, tear.map(offset => pose.place(pore.plus(offset))), color)
  }
}

// Tags the ray that's in hand, just past its furthest reach.
pub fn paint_ray_name(pen: Pen, camera: Camera, scene: Scene, bearing: Bearing, zoom: F64) {
  outward = Point.polar(1.0, bearing.degrees.to_radians())
  line = scene.lines[Int(bearing)]
  furthest = line.max_by(point => point.dot(outward).ordered_bits()) else panic("no ray")
  aim_upright(pen, camera)

  // A badge that's enlarged stands further off, so as not to hide the ray.
  radius = badge_radius(bearing.short, zoom)
  gap = 9.0 + radius - badge_radius(bearing.short, 1.0)
  (beside, y) = flatten(scene.pose.place(furthest.plus(outward.times(gap))))

  // After a long walk, that could be past the side of the picture.
  room = camera.width / 2.0 / camera.scale - radius
  x = max(camera.focus.x - room, min(beside, camera.focus.x + room))
  paint_badge(pen, x, y, bearing.short, zoom, face: "rgb(12 17 11 / 0.8)", ink: "#5fd8cc")
}
