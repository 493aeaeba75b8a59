// The canvas that the glade is shown on.
import browser
import ./bench
import ./camera { Camera, Overlays }
import ./chosen
import ./paint/color { Color }
import ./paint/earthstar { paint_ray_name, paint_shadow, paint_star }
import ./paint/leaves { Litter, oak_leaf_tile }
import ./paint/moss { moss_tile }
import ./paint/patches { paint_patches }
import ./paint/pen { Pen, badge_zoom }
import ./paint/sky { Sky }
import ./paint/tile { lay_tiles }
import ./paint/traces { paint_fallen_spores, paint_flying_spores, paint_track }
import ./picking { ray_at }
import ./playback
import ./results { Report }
import ./scene { Scene }
import ./small_map { SmallMap }
import ./weather { clock_text }

// The canvas's size on the screen, in the device's pixels.
var size = (0, 0)
var density = 1.0
var overlays = Overlays {}

// All that the picture depends on. It's painted again only when this changes.
live subject = (
  playback.playhead,
  bench.design,
  chosen.place,
  playback.setting,
  bench.selected,
  @size,
  @density,
  @overlays,
)

live edge = playback.ground.edge()

// What's painted once for a glade's leaves.
type Leaves = strewn(Litter) | tiled(HTMLCanvasElement)

// The pixels around the map that the star keeps out of too, which leaves room for a ray's name.
const map_margin = 28.0

fn measure(canvas: HTMLCanvasElement) {
  @density = min(window.device_pixel_ratio, 2.0)
  @size = (
    (F64(canvas.client_width) * @density).to_int_clamped(1, 4096),
    (F64(canvas.client_height) * @density).to_int_clamped(1, 4096),
  )

  picture = canvas.get_bounding_client_rect()
  above = document.element("p.cover").get_bounding_client_rect().bottom - picture.top
  below = picture.bottom - document.element("div.ending").get_bounding_client_rect().top

  corner = document.element("div.corner").get_bounding_client_rect()
  map = Overlays {
    map_width: (picture.right - corner.left + map_margin) / picture.width,
    map_height: (corner.bottom - picture.top + map_margin) / picture.height,
  }

  // A window can be so small that they leave none of the picture to aim for.
  @overlays = if above + below < picture.height and map.map_width < 1.0 {
    Overlays { ..map, top: above / picture.height, bottom: below / picture.height }
  } else {
    Overlays {}
  }
}

fn camera_for(width: F64, height: F64) -> Camera {
  Camera.at(playback.frames, chosen.place, playback.playhead, width, height, @overlays)
}

fn keep_painted(canvas: HTMLCanvasElement) {
  pen = canvas.get_context("2d") else return
  measure(canvas)
  observer = ResizeObserver(_ => measure(canvas))
  observer.observe(canvas)
  observer.observe(document.element("div.ending"))
  moss = moss_tile()
  loop {
    place = chosen.place
    leaves: Leaves = if place is :given(glade) {
      :strewn(Litter(glade))
    } else {
      :tiled(oak_leaf_tile())
    }

    while chosen.place == place {
      painted = @subject
      paint(pen, moss, leaves)
      await until @subject != painted
    }
  }
}

fn paint(pen: Pen, moss: HTMLCanvasElement, leaves: Leaves) {
  (width, height) = @size
  if pen.canvas.width != width { pen.canvas.width = width }
  if pen.canvas.height != height { pen.canvas.height = height }
  camera = camera_for(F64(width), F64(height))
  scene = Scene.at(playback.frames, playback.playhead)
  sky = Sky.at(playback.forecast, scene.minute)
  zoom = badge_zoom(camera, @density)

  lay_tiles(pen, camera, moss)
  match leaves {
    :strewn(litter) => litter.paint(pen, camera)
    :tiled(tile) => paint_patches(pen, camera, playback.ground, @edge, moss, tile)
  }

  sky.light_the_ground(pen, camera)
  paint_shadow(pen, camera, scene, sky.sun)
  paint_fallen_spores(pen, camera, playback.frames, playback.playhead)
  paint_track(pen, camera, playback.frames, scene, zoom)

  // The star is lit more brightly than the ground, so that it can be watched at night.
  paint_star(pen, camera, scene, sky.light.toward(Color(0xffffff), 0.6), sky.sun)
  paint_flying_spores(pen, camera, playback.frames, playback.playhead)
  sky.paint_rain(pen, camera)
  paint_ray_name(pen, camera, scene, bench.selected, zoom)
}

fn pick_ray(event: PointerEvent) {
  camera = camera_for(event.width, event.height)
  scene = Scene.at(playback.frames, playback.playhead)
  if ray_at(scene, camera, event.x, event.y) is some(bearing) { bench.select(bearing) }
}

pub view Stage() {
  <div class="stage">
    <canvas
      role="img"
      aria-label="The earthstar on the forest floor"
      on.pointerdown={pick_ray(event)}
      on.mount={await keep_painted(element)}
    ></canvas>
    <p class="clock">
      <strong>{clock_text(playback.minute)}</strong>
      <span>{playback.forecast.describe(playback.minute)}</span>
    </p>
    <p class="cover">
      if playback.frame.is_covered { "Center covered" } else { "Center open" }
    </p>
    <div class="corner">
      if not playback.is_over or chosen.place.keeps_map() { <SmallMap/> }
    </div>
    <div class="ending" role="status">
      if playback.is_over { <Report/> }
    </div>
  </div>
}
