import ./ground { is_in_leaves }
import ./helpers/sample_stars { all_rays, solution, star, strider, thin }
import ./helpers/trials { frames_of, outcome }
import ./trial { last_step }

test "every glade can be won, but not by staying put" (glade: Glade) {
  expect outcome(solution(glade), glade.setting()).score >= glade.goal
  expect outcome(all_rays(thin), glade.setting()).score == 0
}

// Saved bests and shared links rely on these staying as they are, so they were recorded from the
// game. If one has to change, the bests that players have saved change with it.
test "the same star always does the same thing in the same glade" {
  (glade, beyond, end) = each(
    (Glade.oak, 900, Point { x: 174.79 }),
    (Glade.gap, 940, Point { y: 224.25 }),
    (Glade.drought, 980, Point { x: -232.88 }),
    (Glade.showers, 1000, Point { x: -198.98, y: 119.62 }),
    (Glade.ring, 1000, Point { x: 184.58, y: -56.54 }),
  )
  last = frames_of(star(solution(glade)), glade.setting())[last_step]
  expect last.sac.beyond == beyond and last.pose.position.distance_to(end) < 0.01
}

test "speed alone doesn't beat the April showers" {
  expect outcome(solution(:drought), Glade.showers.setting()).score < Glade.showers.goal
}

test "the fairy ring has a clearing, with leaves all around it" {
  expect not is_in_leaves(Glade.ring.ground(), clearing.plus(Point.polar(45.0, F64(each(0..7)))))
  expect is_in_leaves(Glade.ring.ground(), clearing.plus(Point.polar(100.0, F64(each(0..7)))))
}

test "the clearing is the only open moss near the start of the fairy ring" {
  spot = Point.polar(F64(each(1..=9)) * 20.0, F64(each(0..24)) * tau / 24.0)
  expect is_in_leaves(Glade.ring.ground(), spot) or spot.distance_to(clearing) < 60.0
}

test "walking far from the clearing loses the fairy ring, though it wins the beech gap" {
  ring = outcome(strider, Glade.ring.setting())
  expect (ring.score, ring.lost) == (0, 1000)
  expect outcome(strider, Glade.gap.setting()).score == 960
}

test "whichever way one leaves the clearing, the leaves begin at its edge and never end" {
  (middle, ground) = (Point { x: 130.0, y: -40.0 }, Glade.ring.ground())
  to_start = middle.times(-1.0 / middle.length())
  for degrees in 0..360 {
    // Its nine sides are arcs of radius 88, one of which is centered on the start.
    aside = Point.polar(middle.length(), F64((degrees + 20) % 40 - 20).to_radians())
    edge = aside.x - (88.0 * 88.0 - aside.y * aside.y).sqrt()
    outward = to_start.turned(F64(degrees).to_radians())
    for power in 0..200 {
      gap = 0.01 * 1.1.pow(F64(power))
      expect is_in_leaves(ground, middle.plus(outward.times(edge + gap)))
      expect gap > edge or not is_in_leaves(ground, middle.plus(outward.times(edge - gap)))
    }
  }
}
