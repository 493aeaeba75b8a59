import ./design { star }
import ./glade { solution, strider }
import ./starters { Starter, code_of }
import ./trial { run }

fn verdict_on(code: Str, glade: Glade) -> Verdict {
  judge(run(star(code), glade.weather(), glade.ground()), glade)
}

expect verdict_on(solution(:oak), :oak) == :won
expect verdict_on("t1s-t1s-t1s-t1s-t1s-t1s", :oak) == :stayed_put
expect verdict_on(solution(:oak), :showers) == :opened_early
expect verdict_on(code_of(:inchling), :oak) == :fell_short

test "a star that crosses the fairy ring's clearing went past it" {
  code = "t1st1st1st1st1i-t1st1st1st1s-t1st1st1st1st1o-t1st1st1st1st1o-t1st1st1st1s-t1st1st1st1st1i"
  expect verdict_on(code, :ring) == :went_past
}

test "a star that never reaches the clearing is told that it missed it" {
  expect advice(verdict_on(strider, :ring))
    == "It wasn't squarely in the clearing when the rain came. Barbs steer, and thin, long rays take bigger steps."
}

test "a star that strides right through the clearing scores nothing, and is told that it reached moss" {
  code = "t1st1st1st1st1i-t1st1st1st1st1s-t1st1st1st1st1o-t1st1st1st1st1o-t1st1st1st1st1s-t1st1st1st1st1i"
  frames = run(star(code), Glade.ring.weather(), Glade.ring.ground())
  expect frames[last_step].sac.beyond == 0
  expect advice(judge(frames, :ring)).starts_with("It reached open moss, but was back among leaves")
}

test "no starter wins as it is" (starter: Starter, glade: Glade) {
  expect verdict_on(code_of(starter), glade) != :won
}

test "a lid that lifts too late for the dry spell's rain stayed shut" {
  legs = "t1st1st1st1st1i-t1st1st1st1st1i-t1st1st1st1st1s-t1st1st1st1st1o-t1st1st1st1st1o"
  expect verdict_on("t4st4st4st4st4s-{legs}", :drought) == :stayed_shut
}

fn furthest_under_the_oak(code: Str) -> Text {
  frames = run(star(code), Glade.oak.weather(), Glade.oak.ground())
  distances = frames.map(frame => frame.pose.position.distance_to(Point {}))
  (distances.max() else panic("no frames")).to_fixed(1)
}

test "a star has left the spot once it has been 25 mm from the start" {
  (near, far) =
    ("t2st2i-t2st2s-t2st2s-t2st2o-t2st2s-t2st2s", "t1st1i-t1st1s-t1st1s-t1st1o-t1st1s-t1st1s")
  expect furthest_under_the_oak(near) == "17.9" and furthest_under_the_oak(far) == "25.1"
  expect advice(verdict_on(near, :oak)).starts_with("It hardly left the spot.")
  expect advice(verdict_on(far, :oak)).starts_with("It was too near the leaves")
}

test "early showers that lose 120 spores are blamed where 100 can be spared, but not where 200 can" {
  code = "t1st1st1i-t1st1st1i-t1st1st1s-t1st1st1o-t1st1st1o-t1st1st1s"
  [gap, oak] =
    [Glade.gap, :oak].map(it => run(star(code), it.weather(), it.ground())) else panic("not two")

  // The last rain begins at step 1,104 in both.
  expect gap[1103].sac.in_leaves == 120 and oak[1103].sac.in_leaves == 120
  expect advice(judge(gap, :gap)).starts_with("Early showers knocked spores into the leaves.")
  expect advice(judge(oak, :oak)).starts_with("It was too near the leaves")
  expect oak[last_step].sac.beyond == 160
}

test "a star that stays put isn't told to add the barbs that it has" {
  code = each(
    "t3st3st3st3i-t3st3st3st3s-t3st3st3st3s-t3st3st3st3o-t3st3st3st3s-t3st3st3st3s",
    "t1st1st1st1i-t1st1st1st1o-t1st1st1st1i-t1st1st1st1o-t1st1st1st1i-t1st1st1st1o",
  )
  expect advice(verdict_on(code, :oak))
    == "It hardly left the spot. Its rays may be too thick or too short to take a step, or its barbs may be working against one another."
}

expect advice(verdict_on(code_of(:bud), :oak)).contains("Try a barb that pulls on one tip")

test "of every choice of tip barbs, those with no pull opposite a push are asked for one" {
  set_time_limit(120s)
  for choice in 0..729 {
    tips = List.filled_by(6, ray => ["s", "i", "o"][choice / 3.pow(ray) % 3])

    // These rays are too thick to step. Their inner barbs are opposed, but aren't at the tips.
    code = List.filled_by(6, ray => "{["t5i", "", "", "t5o", "", ""][ray]}t5{tips[ray]}").join("-")
    pairs = ["{tips[0]}{tips[3]}", "{tips[1]}{tips[4]}", "{tips[2]}{tips[5]}"]
    told = advice(verdict_on(code, :oak))
    expect told.starts_with("It hardly left the spot.")
    expect told.contains("Try a barb") == not (pairs.has("io") or pairs.has("oi"))
  }
}
