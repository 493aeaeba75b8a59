// A glade that a player has made. It's all in whole numbers, so that its code loses nothing.
import ./design { ray_count }
import ./glade { Glade, sun }
import ./ground { Cover, Ground, Patch }
import ./setting { Setting, no_segment_limit }
import ./space { Point }
import ./strip { Moisture, percent, step_minutes }
import ./weather { Shower, Weather, day, hour, night_count }

// A patch, in millimeters from the start.
pub data Circle { cover: Cover, east: Int, north: Int, radius: Int }

pub data Rainfall { starts: Int, minutes: Int }

// A glade as it was typed or read, which may break a limit. The dews are percentages.
pub data Draft {
  cover: Cover,
  patches: List<Circle>,
  dews: [Int; night_count],
  showers: List<Rainfall>,
  goal: Int,
  most_segments: Int,
}

// Only one of these can be played in, saved or sent.
pub type Plan = Draft where it.broken_limit() is none

pub const furthest = 500

pub table Limit | reason: Str {
  patch_count   | "A glade can have up to twelve patches."
  patch_middle  | "A patch's middle has to be within 500 mm of the start on each axis."
  patch_radius  | "A patch's radius has to be from 20 to 300 mm."
  dew           | "A night's dew has to be from 5% to 100%."
  shower_count  | "A glade can have up to six showers."
  shower_steps  | "A shower has to start and last in steps of five minutes, and last at least one."
  shower_time   | "A shower has to fall between Day 1, 18:00 and Day 6, 07:00."
  goal          | "The goal has to be from 20 to 1,000, in twenties."
  most_segments | "Most segments has to be from 6 to 30."
}

spec fn is_within_limits(draft: Draft) -> Bool {
  draft.patches.size <= 12
    and (every patch in draft.patches {
      patch.east.abs() <= 500 and patch.north.abs() <= 500 and 20 <= patch.radius <= 300
    })
    and (every dew in draft.dews { 5 <= dew <= 100 })
    and draft.showers.size <= 6
    and (every shower in draft.showers {
      18 * 60 <= shower.starts < shower.starts + shower.minutes <= (5 * 24 + 7) * 60
        and shower.starts % 5 == 0
        and shower.minutes % 5 == 0
    })
    and 20 <= draft.goal <= 1000
    and draft.goal % 20 == 0
    and 6 <= draft.most_segments <= 30
}

pub fn Draft.broken_limit(self) -> Limit? {
  claim (result is none) == is_within_limits(self)

  if @patches.size > 12 { return :patch_count }
  if not @patches.all(it => is_in_reach(it.east) and is_in_reach(it.north)) { return :patch_middle }
  if not @patches.all(it => 20 <= it.radius <= 300) { return :patch_radius }
  if not @dews.all(it => 5 <= it <= 100) { return :dew }
  if @showers.size > 6 { return :shower_count }
  if not @showers.all(is_in_time) { return :shower_time }
  if not @showers.all(is_in_steps) { return :shower_steps }
  if not (ray_count <= @most_segments <= no_segment_limit) { return :most_segments }
  if 20 <= @goal <= 1000 and @goal % 20 == 0 { none } else { :goal }
}

fn is_in_reach(offset: Int) -> Bool { -furthest <= offset <= furthest }

fn is_in_time(shower: Rainfall) -> Bool {
  (earliest, latest) = (18 * hour, 5 * day + 7 * hour)
  earliest <= shower.starts <= latest and shower.minutes <= latest - shower.starts
}

fn is_in_steps(shower: Rainfall) -> Bool {
  shower.minutes > 0 and shower.starts % step_minutes == 0 and shower.minutes % step_minutes == 0
}

pub fn Circle.patch(self) -> Patch {
  Patch { cover: @cover, center: Point { x: F64(@east), y: F64(@north) }, radius: F64(@radius) }
}

fn Rainfall.shower(self) -> Shower { Shower { starts: @starts, ends: @starts + @minutes } }

pub fn setting_of(plan: Plan) -> Setting {
  claim result.goal == plan.goal and result.ground.cover == plan.cover
  claim result.most_segments == plan.most_segments
  claim identical(result.ground.patches, plan.patches.map(it => it.patch()))
  claim result.weather.sun == sun and result.weather.showers == plan.showers.map(it => it.shower())
  claim every night, dew in plan.dews { result.weather.dews[night] == dew * percent }
  claim every minute: u16 {
    result.weather.is_raining(minute)
      == any it in plan.showers { 0 <= minute - it.starts < it.minutes }
  }

  var dews: [Moisture; night_count] = [0; night_count]
  for night, dew in plan.dews { dews[night] = dew * percent }
  Setting {
    ground: Ground { cover: plan.cover, patches: plan.patches.map(it => it.patch()) },
    weather: Weather { sun, dews, showers: plan.showers.map(it => it.shower()) },
    goal: plan.goal,
    most_segments: plan.most_segments,
  }
}

// A trial is given only the star, the ground and the weather, so the limit can't change it.
pub proof fn limit_leaves_trials_alone(plan: Plan, other: Plan) {
  require identical(other, Draft { ..plan, most_segments: other.most_segments })
  claim identical(setting_of(other).ground, setting_of(plan).ground)
  claim identical(setting_of(other).weather, setting_of(plan).weather)
}

pub fn whole(millimeters: F64) -> Int { millimeters.round().to_int() else panic("not a length") }

pub fn copy_of(glade: Glade) -> Plan {
  Setting { ground, weather, goal, most_segments } = glade.setting()
  var dews = [0; night_count]
  for night, dew in weather.dews { dews[night] = dew / percent }
  Draft {
    cover: ground.cover,
    patches: ground.patches.map(it => Circle {
      cover: it.cover,
      east: whole(it.center.x),
      north: whole(it.center.y),
      radius: whole(it.radius),
    }),
    dews,
    showers: weather.showers.map(it => Rainfall { starts: it.starts, minutes: it.minutes() }),
    goal,
    most_segments,
  }
}

// A glade as text, for links and storage, such as
// "goal.800_dew.100.5.5.100.70_rain.6540.360_moss.220.0.80_on.leaves". The ground comes last, so
// that a code that's cut short can't pass for another glade's. A limit on segments is written as
// "segments.12", and only if there is one, so the codes from before such limits are still right.
pub fn Draft.code(self) -> Text {
  var parts: List<Text> = ["goal.{@goal}", "dew.{@dews.map(dew => "{dew}").join(".")}"]
  if @most_segments != no_segment_limit { parts.push("segments.{@most_segments}") }
  for it in @showers { parts.push("rain.{it.starts}.{it.minutes}") }
  for it in @patches {
    parts.push("{it.cover.name}.{it.east}.{it.north}.{it.radius}")
  }

  parts.push("on.{@cover.name}")
  parts.join("_")
}

pub fn from_code(code: Str) -> Plan? {
  claim if result is some(plan) { plan.code() == code }

  var draft = Draft {
    cover: :moss,
    patches: [],
    dews: [0; night_count],
    showers: [],
    goal: 0,
    most_segments: no_segment_limit,
  }

  for part in code.split('_') {
    (word, some(rest)) = part.cut('.') else return none
    numbers = rest.split('.').list().filter_map(it => it.to_int())
    match (word, numbers[..]) {
      ("goal", [goal]) => draft.goal = goal
      ("dew", [a, b, c, d, e]) => draft.dews = [a, b, c, d, e]
      ("segments", [most]) => draft.most_segments = most
      ("rain", [starts, minutes]) => draft.showers.push(Rainfall { starts, minutes })
      ("on", []) => draft.cover = try Cover.from_name(rest)
      (_, [east, north, radius]) =>
        draft.patches.push(Circle { cover: try Cover.from_name(word), east, north, radius })
      else => return none
    }
  }

  // This turns away a part that's missing, repeated, out of order or oddly spelled.
  if draft.code() == code { Plan.of(draft) } else { none }
}

// A saved glade that can't be read, or breaks a limit, gives way to the oak's copy.
pub fn read_saved(code: Str) -> Plan { from_code(code) else copy_of(:oak) }
