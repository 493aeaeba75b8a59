import ./design { Design, Ray }
import ./helpers/sample_glades { circle, drawn_plan, limited_to, oak_code }
import ./helpers/sample_stars { solution }
import ./helpers/trials { frames_of, outcome }
import ./trial { last_step }
import ./verdict { judge }

test "a copy of any glade but the fairy ring is just the same" {
  glade = each(Glade.oak, Glade.gap, Glade.drought, Glade.showers)
  expect setting_of(copy_of(glade)) == glade.setting()
}

test "a copy of the fairy ring is rounded to whole millimeters, and is won by the same star" {
  ring = copy_of(:ring)
  expect ring.cover == :leaves and ring.patches[0] == circle(:moss, 130, -40, 60)
  expect ring.patches[1..].map(it => (it.cover, it.radius)) == List.filled(9, (Cover.leaves, 88))
  expect ring.patches.has(circle(:leaves, 0, 0, 88))
    and ring.patches.has(circle(:leaves, 5, -93, 88))
  setting = setting_of(ring)
  expect outcome(solution(:ring), setting).score == 1000
}

fn limit_after(change: fn(edit Draft)) -> Limit? {
  var draft: Draft = copy_of(:oak)
  change(edit draft)
  draft.broken_limit()
}

test "a change that goes just past a limit is given that limit's reason" {
  (least, most) = (Int.min_value(), Int.max_value())
  for n in [least, -501, 501, most] {
    expect limit_after(it => it.patches[1].east = n) == :patch_middle
    expect limit_after(it => it.patches[1].north = n) == :patch_middle
  }

  expect [least, 19, 301].all(n => limit_after(it => it.patches[2].radius = n) == :patch_radius)
  expect [4, 101, most].all(n => limit_after(it => it.dews[4] = n) == :dew)
  expect [0, 810, 1020].all(n => limit_after(it => it.goal = n) == :goal)
  expect [least, 5, 31, most].all(n => limit_after(it => it.most_segments = n) == :most_segments)
  expect [least, 1075, 7595, most].all(
    n => limit_after(it => it.showers[0].starts = n) == :shower_time
  )
  expect [1085, most].all(n => limit_after(it => it.showers[1].minutes = n) == :shower_time)
  expect [least, 0, 7].all(n => limit_after(it => it.showers[0].minutes = n) == :shower_steps)
  expect limit_after(it => it.showers[0].starts += 1) == :shower_steps
  expect limit_after(it => it.patches = List.filled(13, it.patches[0])) == :patch_count
  expect limit_after(it => it.showers = List.filled(7, it.showers[0])) == :shower_count
}

expect copy_of(:oak).code() == oak_code
expect from_code(oak_code)?.most_segments == 30
expect limited_to(12).code() == oak_code.replace("_rain.3780", "_segments.12_rain.3780")
expect Glade.all.all(glade => copy_of(glade).most_segments == 30)

test "any glade's code from before there were limits on segments is read as it, with no limit" (
  seed: u32,
) {
  plan = drawn_plan(seed)
  dews = plan.dews.map(it => ".{it}").join("")
  showers = plan.showers.map(it => "_rain.{it.starts}.{it.minutes}").join("")
  patches = plan.patches.map(it => "_{it.cover.name}.{it.east}.{it.north}.{it.radius}").join("")
  read_back = from_code("goal.{plan.goal}_dew{dews}{showers}{patches}_on.{plan.cover.name}")
  expect read_back == Plan.of(Draft { ..plan, most_segments: 30 }) and read_back is not none
}

test "any glade is read back from its code, but not from one that's cut short" (seed: u32) {
  plan = drawn_plan(seed)
  code = plan.code()
  expect from_code(code) == plan
  for size in 0..code.size { expect from_code(code.first_bytes(size)) is none }
}

test "a code that's garbled, or breaks a limit, isn't read" {
  (part, damaged) = each(
    ("goal.800", "goal.810"),
    ("goal.800_", ""),
    ("goal.800", "goal.0800"),
    ("goal.800", "goal.800_goal.800"),
    ("dew.100.", "dew."),
    ("dew.100", "dew.99999999999999999999"),
    ("_rain.3780", "_segments.5_rain.3780"),
    ("_rain.3780", "_segments.31_rain.3780"),
    ("_rain.3780", "_segments._rain.3780"),
    ("_rain.3780", "_segments.12_segments.12_rain.3780"),
    (".360", ".9223372036854775805"),
    ("0.0.95", "0.0.95.x"),
    ("0.0.95", "0.0.301"),
    ("leaves.0", "sand.0"),
    ("on.moss", "on.moss_"),
    ("on.moss", "on.mössen"),
  )
  expect oak_code.contains(part) and from_code(oak_code.replace(part, damaged)) is none
}

test "any star's trial in any glade has a verdict, and is never won with too little rain" (
  rays: [Ray; 6],
  seed: u32,
) {
  set_time_limit(120s)
  plan = drawn_plan(seed)
  setting = setting_of(plan)
  frames = frames_of(Design { rays }, setting)
  wet_minutes = List
    .filled_by(6 * day, minute => minute)
    .count(minute => { plan.showers.any(it => 0 <= minute - it.starts < it.minutes) })

  expect 1000 - frames[last_step].sac.held <= 4 * wet_minutes
  expect (judge(frames, setting) == :too_little_rain) == (4 * wet_minutes < plan.goal)
}

test "a limit on segments changes no trial, and no verdict but on a star that's over it" (
  rays: [Ray; 6],
  seed: u32,
) {
  set_time_limit(120s)
  (design, plan) = (Design { rays }, drawn_plan(seed))
  (setting, free) = (setting_of(plan), setting_of(Draft { ..plan, most_segments: 30 }))
  frames = frames_of(design, free)
  expect frames_of(design, setting) == frames

  // A segment is three letters of a star's code.
  count = design.code().replace("-", "").size / 3
  usual = judge(frames, free)
  expect usual is not :too_many_segments(_, _)
  if count <= plan.most_segments or usual == :too_little_rain {
    expect judge(frames, setting) == usual
  } else {
    expect judge(frames, setting) == :too_many_segments(plan.most_segments, count)
  }
}
