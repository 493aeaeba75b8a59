// The light and the weather, as they fall on the forest floor.
import browser
import math { pi, tau }
import ../camera { Camera, flatten }
import ../space { Point }
import ../strip { percent }
import ../weather { Weather, dew_at }
import ./color { Color }
import ./pen { Pen, add_circle, aim_at_ground, aim_upright, glow, scatter, spots_in_view }

// `sun` is a unit vector toward the light. The shares run from 0 to 1.
pub data Sky { light: Color, sun: Point, sunshine: F64, dew: F64, is_raining: Bool, minute: F64 }

const moonlight = Color(0x7896dc)
const rain_light = Color(0x93a9bd)

const light_by_hour = [
  (0.0, moonlight),
  (4.0, moonlight),
  (5.5, Color(0xb0a0cc)),
  (6.7, Color(0xffe0c4)),
  (9.0, Color(0xfffbea)),
  (16.5, Color(0xfff3d6)),
  (18.5, Color(0xffc497)),
  (20.0, Color(0x9488c4)),
  (21.5, moonlight),
  (24.0, moonlight),
]

pub fn Sky.at(forecast: Weather, minute: F64) -> Sky {
  hour = (minute / 60.0).floor_mod(24.0)
  whole_minute = minute.floor().to_int_clamped(0, 99_999)

  // Clouds gather for a while before the rain, and take as long to clear.
  gaps = forecast.showers.map(shower => max(F64(shower.starts) - minute, minute - F64(shower.ends)))
  overcast = (1.0 - (gaps.min() else 999.0) / 70.0).clamp(0.0, 1.0)
  daytime = ((hour - 5.0) / 15.0 * pi).sin().clamp(0.0, 1.0)
  toward_sun = Point { x: (hour / 24.0 * tau).sin() * 0.7, y: -0.35, z: 0.8 }
  heaviness = ((F64(forecast.nights_dew(whole_minute) / percent) - 85.0) / 15.0).clamp(0.0, 1.0)
  Sky {
    light: daylight(hour).toward(rain_light, overcast),
    sun: toward_sun.times(1.0 / toward_sun.length()),
    sunshine: daytime.sqrt() * (1.0 - overcast),
    dew: F64(dew_at(whole_minute)) / 100.0 * heaviness,
    is_raining: forecast.is_raining(whole_minute),
    minute,
  }
}

fn daylight(hour: F64) -> Color {
  next = light_by_hour.find_where(((at, _)) => at > hour) else panic("a day has 24 hours")
  ((from, before), (to, after)) = (light_by_hour[next - 1], light_by_hour[next])
  before.toward(after, (hour - from) / (to - from))
}

// Tints all that's been painted so far, and adds the sun's dapples and the dew.
pub fn Sky.light_the_ground(self, pen: Pen, camera: Camera) {
  pen.reset_transform()
  pen.global_composite_operation = :multiply
  pen.fill_style = @light.css()
  pen.fill_rect(0, 0, camera.width, camera.height)
  pen.global_composite_operation = :source_over
  if @sunshine > 0.0 { @paint_dapples(pen, camera) }
  if @dew > 0.0 { @paint_dew(pen, camera) }
}

// Light comes through gaps in the trees, and slides east as the sun goes west.
fn Sky.paint_dapples(self, pen: Pen, camera: Camera) {
  slide = Point { x: @minute.floor_mod(1440.0) * 0.3 }
  sliding = Camera { ..camera, focus: camera.focus.minus(slide) }
  aim_at_ground(pen, sliding)
  gold = Color(0xffeea8)
  for (spot, size) in spots_in_view(sliding, 85.0, 10) {
    glow(
      pen,
      spot.x,
      spot.y,
      22.0 + 34.0 * size,
      gold.css(alpha: 0.27 * @sunshine),
      gold.css(alpha: 0.0),
    )
  }
}

fn Sky.paint_dew(self, pen: Pen, camera: Camera) {
  aim_upright(pen, camera)
  drops = spots_in_view(camera, 17.0, 20)

  // A drop is its shadow, its body, the light that it gathers, and a glint.
  layers = [
    ("rgb(0 10 20 / 0.3)", 1.05, 0.35),
    ("rgb(175 225 255 / 0.3)", 1.0, 0.0),
    ("rgb(205 245 255 / 0.3)", 0.6, 0.32),
    ("rgb(255 255 255 / 0.9)", 0.24, -0.45),
  ]
  for (color, share, lower) in layers {
    pen.begin_path()
    for (spot, size) in drops {
      radius = @dew * (0.45 + 1.2 * size * size)
      (x, y) = flatten(spot)
      add_circle(pen, x + lower * radius * 0.6, y + lower * radius, radius * share)
    }

    pen.fill_style = color
    pen.fill()
  }
}

pub fn Sky.paint_rain(self, pen: Pen, camera: Camera) {
  if not @is_raining { return }
  aim_at_ground(pen, camera)
  pen.line_width = 0.4
  for (spot, delay) in spots_in_view(camera, 34.0, 30) {
    age = (@minute / 35.0 + delay).floor_mod(1.0)
    pen.stroke_style = Color(0xdcf0ff).css(alpha: 0.55 * (1.0 - age))
    pen.begin_path()
    add_circle(pen, spot.x, spot.y, 7.0 * age)
    pen.stroke()
  }

  pen.set_transform(camera.width, 0, 0, camera.height, 0, 0)
  pen.begin_path()
  for streak in 0..110 {
    fallen = (@minute / 28.0 + scatter(streak, 0, 40)).floor_mod(1.0) * 1.2 - 0.1
    x = scatter(streak, 0, 41) * 1.1 - fallen * 0.08
    pen.move_to(x, fallen)
    pen.line_to(x - 0.007, fallen + 0.09)
  }

  pen.reset_transform()
  pen.line_width = camera.height / 450.0
  pen.stroke_style = "rgb(220 238 255 / 0.4)"
  pen.stroke()
}
