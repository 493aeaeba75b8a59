import random

const anchors = [
  Spring { along: Point { x: 1.0 }, stiffness: 1.0 },
  Spring { along: Point { y: 1.0 }, stiffness: 2.0 },
  Spring { along: Point { z: 1.0 }, stiffness: 4.0 },
]

test "a softer spring gives more" {
  move = balance(anchors, load: Point { x: 4.0, y: 4.0, z: -4.0 })
  expect move.minus(Point { x: 4.0, y: 2.0, z: -1.0 }).length() < 1e-6
}

test "a barb holds against a load one way, and lets it go the other" {
  (barb, held_way) = each((Barb.pull, -1.0), (Barb.push, 1.0))
  springs = anchors[..] + [Spring { along: Point { x: 1.0 }, stiffness: 9.0, catches: :like(barb) }]
  expect balance(springs, load: Point { x: held_way }).x.is_near(held_way / 10.0, 1e-6)
  expect balance(springs, load: Point { x: -held_way }).x.is_near(-held_way, 1e-6)
}

test "the forces cancel, whatever the springs" (seed: u32, catches: List<Catch>) {
  var rng = random.new(seed), springs: List<Spring> = anchors
  for kind in catches {
    along = Point { x: rng.float() * 80.0 - 40.0, y: rng.float() * 2.0 - 1.0, z: rng.float() - 0.5 }
    springs.push(Spring { along, start: rng.float() * 6.0 - 3.0, stiffness: 5.0, catches: kind })
  }

  move = balance(springs, load: Point { z: -1.0 })
  var left_over = Point { z: -1.0 }
  for spring in springs {
    left_over = left_over.minus(spring.along.times(spring.force(move)))
  }

  expect left_over.length() < 0.05
}
