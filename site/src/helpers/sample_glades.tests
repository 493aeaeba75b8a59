// The glades that tests share: settings for the rules, and plans for the page.
import random
import ../glade { Glade }
import ../ground { Cover, Ground, Patch }
import ../plan { Circle, Draft, Plan, Rainfall, copy_of }
import ../setting { Setting }
import ../space { Point }
import ../weather { Shower, Weather }

pub fn patch(cover: Cover, x: F64, y: F64, radius: F64) -> Patch {
  Patch { cover, center: Point { x, y }, radius }
}

// The oak, with whichever of these are given.
pub fn oak_with(
  ground: Ground = Glade.oak.ground(),
  showers: List<Shower> = Glade.oak.weather().showers,
  goal: Int = 800,
  most_segments: Int = 30,
) -> Setting {
  Setting { ground, weather: Weather { ..Glade.oak.weather(), showers }, goal, most_segments }
}

// This weather, on a ground that's all moss.
pub fn open_moss(weather: Weather) -> Setting { Setting { ..oak_with(ground: Ground {}), weather } }

pub fn circle(cover: Cover, east: Int, north: Int, radius: Int) -> Circle {
  Circle { cover, east, north, radius }
}

// The oak's copy, with this ground.
pub fn plan_with(cover: Cover, patches: List<Circle>) -> Plan {
  Draft { ..copy_of(:oak), cover, patches }
}

// The oak's copy, with this limit on segments.
pub fn limited_to(most_segments: Int) -> Plan { Draft { ..copy_of(:oak), most_segments } }

// Saved glades and shared links rely on this staying as it is.
pub const oak_code = "goal.800_dew.100.100.100.100.100_rain.3780.30_rain.6540.360_leaves.0.0.95_leaves.-70.45.70_leaves.-35.-60.60_on.moss"

// One from `low` to `high`, which is often at one end.
fn draw(edit rng: random.Rng, low: Int, high: Int) -> Int {
  [low, high].get(rng.below(6)) else (low + rng.below(high - low + 1))
}

// Any glade that can be made.
pub fn drawn_plan(seed: u32) -> Plan {
  var rng = random.new(seed)
  var draft: Draft = copy_of(:oak)
  draft.cover = Cover.all[rng.below(2)]
  draft.goal = 20 * draw(edit rng, 1, 50)
  for edit dew in draft.dews { dew = draw(edit rng, 5, 100) }
  draft.patches = List.filled_by(draw(edit rng, 0, 12), _ => Circle {
    cover: Cover.all[rng.below(2)],
    east: draw(edit rng, -500, 500),
    north: draw(edit rng, -500, 500),
    radius: draw(edit rng, 20, 300),
  })

  draft.showers = List.filled_by(draw(edit rng, 0, 6), _ => {
    from = draw(edit rng, 216, 1523)
    steps = draw(edit rng, 1, min(1524 - from, [12, 80, 1308][rng.below(3)]))
    Rainfall { starts: 5 * from, minutes: 5 * steps }
  })

  draft.most_segments = draw(edit rng, 6, 30)
  draft
}
