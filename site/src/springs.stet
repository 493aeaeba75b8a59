// Finds where a body with three ways to move is in balance. Both standing on moss and sliding over
// it come down to this. A move is kept in a Point, with one way to move in each coordinate.
import ./space { Point }
import ./strip { Barb }

// When a spring has any force.
pub type Catch = always | when_stretched | like(Barb)

// A spring that's stretched by `start` before the body moves, and by `along · move` more after.
pub data Spring { along: Point, start: F64 = 0.0, stiffness: F64, catches: Catch = :always }

pub fn Spring.stretch(self, move: Point) -> F64 { @start + @along.dot(move) }

fn Spring.is_caught(self, stretch: F64) -> Bool {
  match @catches {
    :always => true
    :when_stretched => stretch > 0.0
    :like(barb) => barb.resists(stretch)
  }
}

pub fn Spring.force(self, move: Point) -> F64 {
  // A barb puts up no force at all against a slide the other way.
  claim if @catches == :like(:pull) and @stretch(move) > 0.0 { result == 0.0 }
  claim if @catches == :like(:push) and @stretch(move) < 0.0 { result == 0.0 }
  claim if @catches == :like(:smooth) { result == 0.0 }

  // Against the way that it does resist, it puts up its full force.
  spec full = @stiffness * @stretch(move)
  claim if @catches == :like(:pull) and @stretch(move) < 0.0 { identical(result, full) }
  claim if @catches == :like(:push) and @stretch(move) > 0.0 { identical(result, full) }

  stretch = @stretch(move)
  if @is_caught(stretch) { @stiffness * stretch } else { 0.0 }
}

const most_rounds = 30
const near_enough = 1e-7

// The move at which the springs' forces cancel `load`. The springs that always catch have to hold
// the body in all three ways, so that there's just one such move.
pub fn balance(springs: [Spring], load: Point = Point {}) -> Point {
  var move = Point {}
  for _ in 0..most_rounds {
    var step = newton_step(springs, load, move)
    if step.length() < near_enough { break }

    // A full step can overshoot when it catches more springs, so shorten it until it helps.
    before = energy(springs, load, move)
    while step.length() >= near_enough and energy(springs, load, move.plus(step)) > before {
      step = step.times(0.5)
    }

    move = move.plus(step)
  }

  move
}

fn energy(springs: [Spring], load: Point, move: Point) -> F64 {
  springs.sum(spring => spring.force(move) * spring.stretch(move) / 2.0) - load.dot(move)
}

// The further move that would balance the body, if the same springs stayed caught.
fn newton_step(springs: [Spring], load: Point, move: Point) -> Point {
  var unbalanced = load, a = Point {}, b = Point {}, c = Point {}
  for spring in springs {
    if not spring.is_caught(spring.stretch(move)) { continue }
    unbalanced = unbalanced.minus(spring.along.times(spring.force(move)))
    stiff = spring.along.times(spring.stiffness)
    a = a.plus(stiff.times(spring.along.x))
    b = b.plus(stiff.times(spring.along.y))
    c = c.plus(stiff.times(spring.along.z))
  }

  // This is Cramer's rule, for the matrix whose columns are a, b and c.
  solved = Point {
    x: unbalanced.dot(b.cross(c)),
    y: unbalanced.dot(c.cross(a)),
    z: unbalanced.dot(a.cross(b)),
  }

  solved.times(1.0 / a.dot(b.cross(c)))
}
