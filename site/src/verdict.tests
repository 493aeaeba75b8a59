import random
import ./glade { Glade }
import ./ground { Cover, Patch }
import ./helpers/sample_glades { oak_with, patch }
import ./helpers/sample_stars { all_rays, long_stilt, solution, star, stilt, strider, walker }
import ./helpers/trials { frames_of, outcome }
import ./plan { from_code, setting_of }
import ./starters { Starter, code_of }
import ./strip { percent }

expect outcome(solution(:oak), Glade.oak.setting()).verdict == :won
expect outcome(all_rays("t1s"), Glade.oak.setting()).verdict == :stayed_put(false)
expect outcome(solution(:oak), Glade.showers.setting()).verdict == :early_showers
expect outcome(code_of(:inchling), Glade.oak.setting()).verdict == :fell_short

test "a star that crosses the fairy ring's clearing went past it" {
  code = "t1st1st1st1st1i-t1st1st1st1s-t1st1st1st1st1o-t1st1st1st1st1o-t1st1st1st1s-t1st1st1st1st1i"
  expect outcome(code, Glade.ring.setting()).verdict == :went_past
}

test "a star that never reaches the clearing is told that it missed it" {
  expect outcome(strider, Glade.ring.setting()).told
    == "It wasn't squarely in the clearing when the rain came. Barbs steer, and thin, long rays take bigger steps."
}

test "a star that strides right through the clearing scores nothing, and is told that it reached moss" {
  code = "t1st1st1st1st1i-t1st1st1st1st1s-t1st1st1st1st1o-t1st1st1st1st1o-t1st1st1st1st1s-t1st1st1st1st1i"
  end = outcome(code, Glade.ring.setting())
  expect end.score == 0 and end.told.starts_with("It reached open moss, but was back among leaves")
}

test "no starter wins as it is" (starter: Starter, glade: Glade) {
  expect outcome(code_of(starter), glade.setting()).verdict != :won
}

test "a lid that lifts too late for the dry spell's rain keeps its spores in" {
  legs = "t1st1st1st1st1i-t1st1st1st1st1i-t1st1st1st1st1s-t1st1st1st1st1o-t1st1st1st1st1o"
  expect outcome("t4st4st4st4st4s-{legs}", Glade.drought.setting()).verdict
    is :kept_spores_in(_, 280)
}

fn furthest_under_the_oak(code: Str) -> Text {
  frames = frames_of(star(code), Glade.oak.setting())
  distances = frames.map(frame => frame.pose.position.distance_to(Point {}))
  (distances.max() else panic("no frames")).to_fixed(1)
}

test "a star has left the spot once it has been 25 mm from the start" {
  (near, far) =
    ("t2st2i-t2st2s-t2st2s-t2st2o-t2st2s-t2st2s", "t1st1i-t1st1s-t1st1s-t1st1o-t1st1s-t1st1s")
  expect furthest_under_the_oak(near) == "17.9" and furthest_under_the_oak(far) == "25.1"
  expect outcome(near, Glade.oak.setting()).told.starts_with("It hardly left the spot.")
  expect outcome(far, Glade.oak.setting()).told.starts_with("It was too near the leaves")
}

test "early showers that lose 120 spores are blamed where 100 can be spared, but not where 200 can" {
  code = "t1st1st1i-t1st1st1i-t1st1st1s-t1st1st1o-t1st1st1o-t1st1st1s"
  [gap, oak] =
    [Glade.gap, :oak].map(it => frames_of(star(code), it.setting())) else panic("not two")

  // The last rain begins at step 1,104 in both.
  expect gap[1103].sac.lost == 120 and oak[1103].sac.lost == 120
  expect outcome(code, Glade.gap.setting()).told
    .starts_with("Early showers knocked spores into the leaves.")
  expect outcome(code, Glade.oak.setting()).told.starts_with("It was too near the leaves")
  expect oak[last_step].sac.beyond == 160
}

test "a star that stays put isn't told to add the barbs that it has" {
  code = each(
    "t3st3st3st3i-t3st3st3st3s-t3st3st3st3s-t3st3st3st3o-t3st3st3st3s-t3st3st3st3s",
    "t1st1st1st1i-t1st1st1st1o-t1st1st1st1i-t1st1st1st1o-t1st1st1st1i-t1st1st1st1o",
  )
  expect outcome(code, Glade.oak.setting()).told
    == "It hardly left the spot. Its rays may be too thick or too short to take a step, or its barbs may be working against one another."
}

expect outcome(code_of(:bud), Glade.oak.setting()).told.contains("Try a barb that pulls on one tip")

test "of every choice of tip barbs, those with no pull opposite a push are asked for one" {
  set_time_limit(120s)
  for choice in 0..729 {
    tips = List.filled_by(6, ray => ["s", "i", "o"][choice / 3.pow(ray) % 3])

    // These rays are too thick to step. Their inner barbs are opposed, but aren't at the tips.
    code = List.filled_by(6, ray => "{["t5i", "", "", "t5o", "", ""][ray]}t5{tips[ray]}").join("-")
    pairs = ["{tips[0]}{tips[3]}", "{tips[1]}{tips[4]}", "{tips[2]}{tips[5]}"]
    told = outcome(code, Glade.oak.setting()).told
    expect told.starts_with("It hardly left the spot.")
    expect told.contains("Try a barb") == not (pairs.has("io") or pairs.has("oi"))
  }
}

test "a ground of leaves gets the fairy ring's words, and its newest patch decides the score" {
  (moss, leaves) = (patch(:moss, 220.0, 0.0, 80.0), patch(:leaves, 220.0, 0.0, 30.0))
  (patches, score, words) = each<(List<Patch>, Int, Str)>(
    ([], 0, "It wasn't squarely in the clearing"),
    ([moss], 960, "The spores are away"),
    ([moss, leaves], 400, "It reached open moss, but was back among leaves"),
    ([leaves, moss], 960, "The spores are away"),
  )
  end = outcome(walker, oak_with(ground: Ground { cover: :leaves, patches }))
  expect end.score == score and end.told.starts_with(words)
}

test "dry nights shorten a walk" {
  (fifth, centimeters) = each((100, "20.3"), (70, "15.4"))
  var setting = Glade.oak.setting()
  setting.weather.dews = [100 * percent, 5 * percent, 5 * percent, 100 * percent, fifth * percent]
  end = outcome(walker, setting)
  expect end.score == 820
    and end.centimeters == centimeters
    and end.told.starts_with("The spores are away")
}

test "two showers that overlap are three hours of rain, which could free 720 spores" {
  (goal, words) = each(
    (740, "There isn't enough rain here to free 740 spores."),
    (720, "A ray covered the center for 20 of the 180 minutes"),
    (640, "The spores are away"),
  )
  end = outcome(
    walker,
    oak_with(showers: [Shower.at(5, 14, 120), Shower.at(5, 13, 120)], goal: goal),
  )
  expect (end.score, end.held) == (640, 360) and end.told.starts_with(words)
}

test "with no rain, that's the advice for a star that walks and for one that stays put" {
  words = "There isn't enough rain here to free 1,000 spores."
  end = outcome(walker, oak_with(showers: [], goal: 1000))
  expect (end.score, end.held, end.centimeters, end.told) == (0, 1000, "25.5", words)
  expect outcome(code_of(:bud), oak_with(showers: [], goal: 1000)).told == words
}

test "the first and the last five minutes that rain can fall in both count" {
  edges: List<Shower> = [
    Shower.at(1, 18, 5),
    Shower { starts: minute_of(last_step - 1), ends: minute_of(last_step) },
  ]
  open = all_rays("t1s")
  expect outcome(open, oak_with(ground: Ground {}, showers: edges, goal: 40)).score == 40
  expect outcome(open, oak_with(showers: edges, goal: 40)).told
    .starts_with("It hardly left the spot")
  expect outcome(open, oak_with(showers: edges, goal: 60)).told
    .starts_with("There isn't enough rain")
}

test "a short shower after the long rain doesn't make that an early one" {
  end = outcome(
    code_of(:inchling),
    oak_with(showers: Glade.oak.weather().showers + [Shower.at(6, 5, 10)]),
  )
  expect end.score == 580 and end.told.starts_with("It was too near the leaves")
}

test "of two spells that are as long, the later is the rain, even if it's made of two showers" {
  later = [Shower.at(5, 14, 60), Shower.at(5, 13, 60)]
  (minutes, words) = each((120, "Early showers"), (125, "It was too near the leaves"))
  setting = oak_with(showers: later[..] + [Shower.at(2, 1, minutes)], goal: 800)
  expect outcome(walker, setting).told.starts_with(words)
}

test "a star at the limit is judged as ever, and one that's over it is told just that" {
  (code, most, score, words) = each<(Str, Int, Int, Str)>(
    (stilt, 12, 960, "The spores are away"),
    (long_stilt, 12, 980, "This glade allows 12 segments, and this star has 13."),
    (code_of(:inchling), 12, 580, "This glade allows 12 segments, and this star has 24."),
    (code_of(:inchling), 24, 580, "It was too near the leaves"),
    (code_of(:bud), 23, 0, "This glade allows 23 segments, and this star has 24."),
    ("t5s-t5s-t5s-t5s-t5s-t5s", 6, 0, "It hardly left the spot"),
    (walker, 29, 980, "This glade allows 29 segments, and this star has 30."),
    (walker, 30, 980, "The spores are away"),
  )
  end = outcome(code, oak_with(most_segments: most))
  expect end.score == score and end.told.starts_with(words)
}

test "too little rain comes before too many segments" {
  setting = oak_with(showers: [], most_segments: 12)
  expect outcome(code_of(:inchling), setting).told
    == "There isn't enough rain here to free 800 spores."
}

// A glade with full dews, and these showers and this ground, as a link gives them.
fn setting_with(goal: Int, rest: Str) -> Setting {
  setting_of(from_code("goal.{goal}_dew.100.100.100.100.100_{rest}") else panic("not a glade"))
}

test "a ray that kept spores in is blamed for its minutes in all the showers" {
  setting = setting_with(800, "rain.1680.120_rain.3720.40_rain.5160.40_on.moss")
  end = outcome(walker, setting)
  expect end.score == 640
  expect end.told
    == "A ray covered the center for 40 of the 200 minutes that it rained. Make it thinner or shorter."

  lidded = walker.replace("i-t1st1st1st1st1s", "i-t5st5st5st5st5s")
  lidded_end = outcome(lidded, Glade.drought.setting())
  expect lidded_end.score == 0
  expect lidded_end.told
    == "A ray covered the center for 180 of the 280 minutes that it rained. Make it thinner or shorter."
}

test "a star that loses its spores after the longest spell is told of later showers" {
  setting = setting_with(600, "rain.3240.100_rain.6120.90_rain.7320.90_moss.100.0.70_on.leaves")
  end = outcome(walker, setting)
  expect end.score == 520
  expect end.told
    == "Later showers knocked spores into the leaves. It needs to be on moss for those too."
}

test "a star that loses spores only before the longest spell is told of early showers" {
  end = outcome(walker, setting_with(800, "rain.1680.40_rain.6120.180_leaves.0.0.95_on.moss"))
  expect end.score == 720 and end.told.starts_with("Early showers knocked spores into the leaves.")
}

// A few short showers, and a few patches that a star can reach.
fn showery_setting(edit rng: random.Rng) -> Setting {
  showers = List.filled_by(2 + rng.below(3), _ => {
    Shower.at(2 + rng.below(4), rng.below(24), 20 * (1 + rng.below(9)))
  })

  cover = Cover.all[rng.below(2)]
  patches = List.filled_by(1 + rng.below(2), _ => {
    other: Cover = if cover == :moss { :leaves } else { :moss }
    patch(other, F64(rng.below(250)), F64(rng.below(80) - 40), F64(40 + rng.below(80)))
  })

  oak_with(ground: Ground { cover, patches }, showers: showers, goal: 20 * (20 + rng.below(31)))
}

test "in glades with several showers, what the advice says happened did happen" {
  set_time_limit(120s)
  var rng = random.new(1), openings = Set<Text>()
  for _ in 0..300 {
    setting = showery_setting(edit rng)
    code = [walker, stilt, code_of(:inchling), solution(:showers)[..]][rng.below(4)]
    frames = frames_of(star(code), setting)
    spell = setting.weather.longest_spell() else panic("no rain")

    // This goes by the puffs, and by the minute that each fell in.
    var early = 0, during = 0, later = 0, rainy = 0, covered = 0
    for step, frame in frames {
      minute = minute_of(step)
      if not setting.weather.is_raining(minute) { continue }
      rainy += 5
      if frame.is_covered { covered += 5 }
      lost = if frame.puff is some(puff) and puff.is_lost { puff.count } else { 0 }
      if minute < spell.starts {
        early += lost
      } else if minute < spell.ends {
        during += lost
      } else {
        later += lost
      }
    }

    told = advice(judge(frames, setting), setting.goal)
    if told.contains("when the rain came") { expect during > 0 and during >= later }
    if told.starts_with("Early showers") { expect early > 0 }
    if told.starts_with("Later showers") { expect later > during }
    if told.starts_with("A ray") {
      expect covered > 0 and told.contains(" {covered} of the {rainy} minutes that it rained.")
    }

    _ = openings.add(told.first_bytes(8))
  }

  for words in ["A ray co", "Early sh", "Later sh", "It reach", "It was t", "It wasn'"] {
    expect openings.has(words)
  }
}
