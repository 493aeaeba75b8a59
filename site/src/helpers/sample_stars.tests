// The rays and stars that tests share, as their codes.
import ../design { Design }
import ../glade { Glade }

// Reads a code that a test has written out.
pub fn star(code: Str) -> Design { Design.from_code(code) else panic("{code} isn't a design") }

pub const thin = "t1st1st1st1s"
pub const pulls = "t1st1st1st1i"
pub const pushes = "t1st1st1st1o"
const long_pulls = "t1st1st1st1st1i"
const long_pushes = "t1st1st1st1st1o"
const lid = "t4st4st4st4st4s"

// A star whose rays are all alike.
pub fn all_rays(ray: Str) -> Text { ray + "-{ray}".repeat(5) }

// One way to win each glade.
pub fn solution(glade: Glade) -> Text {
  rays = match glade {
    :oak => [pulls, thin, thin, pushes, thin, thin]
    :gap => [thin, pulls, pulls, thin, pushes, pushes]
    :drought => [long_pushes, long_pushes, long_pulls, long_pulls, long_pulls, long_pushes]
    :showers => [pushes, lid, pulls, pulls, thin, pushes]
    :ring => [pulls, thin, thin, pushes, thin, pulls]
  }

  rays.join("-")
}

// It walks 39 cm north, which is nowhere near the fairy ring's clearing.
pub const strider =
  "t1st1st1st1st1s-t1st1st1st1st1i-t1st1st1st1st1i-t1st1st1st1st1s-t1st1st1st1st1o-t1st1st1st1st1o"

// It walks 31 cm east under the oak.
pub const walker =
  "t1st1st1st1st1i-t1st1st1st1st1s-t1st1st1st1st1s-t1st1st1st1st1o-t1st1st1st1st1s-t1st1st1st1st1s"

// It has 12 segments, and wins under the oak.
pub const stilt = "t1st1st1st1st1i-t1s-t1s-t1st1st1o-t1s-t1s"

// The same, with a thirteenth on its west ray.
pub const long_stilt = "t1st1st1st1st1i-t1s-t1s-t1st1st1st1o-t1s-t1s"

// A friend's star in the fairy ring. Its east ray is one segment, "Under 0.6 mm Push".
pub const friends_link = "/?star=u3o-t2s-t2s-t2s-t2s-t2s&glade=ring"
