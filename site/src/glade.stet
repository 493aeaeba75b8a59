// The five glades that come with the game. In each, the star starts at the origin.
import math { tau }
import ./ground { Ground, Patch, is_on_moss }
import ./setting { Setting, no_segment_limit }
import ./space { Point }
import ./strip { percent }
import ./weather { Shower, Weather, hour, night_count }

pub table Glade | title: Str       | goal: Int {
  oak           | "Under the oak"  | 800
  gap           | "The beech gap"  | 900
  drought       | "A dry spell"    | 800
  showers       | "April showers"  | 900
  ring          | "The fairy ring" | 900
}

pub table brief(glade: Glade) -> Str {
  :oak     => "Crawl off the fallen leaves before the rain comes on day 5."
  :gap     => "The leaves lie deep to the east and west. The short way out is north."
  :drought => "The dew is light and the rain is brief, so you'll need long, quick rays."
  :showers => "Early showers will waste your spores, unless a ray stays over the center."
  :ring    => "There's one small clearing. Be in it when the rain comes, and not past it."
}

pub fn Glade.setting(self) -> Setting {
  claim result.most_segments == 30

  Setting { ground: @ground(), weather: @weather(), goal: @goal, most_segments: no_segment_limit }
}

// The middle of the fairy ring.
pub const clearing = Point { x: 130.0, y: -40.0 }

fn drift(x: F64, y: F64, radius: F64) -> Patch {
  Patch { cover: :leaves, center: Point { x, y }, radius }
}

// The clearing is the gap in the middle of the ring of drifts. Its corners are 53 mm out.
spec fn is_in_clearing(point: Point) -> Bool {
  clearing.distance_to(point) < 60.0 and is_on_moss(Ground { patches: ring_of_drifts() }, point)
}

pub fn Glade.ground(self) -> Ground {
  // All of the fairy ring's clearing is moss, and there's no other, however far a star walks.
  claim if self == :ring {
    every point: Point { is_on_moss(result, point) == is_in_clearing(point) }
  }

  patches: List<Patch> = match self {
    :oak => [drift(0.0, 0.0, 95.0), drift(-70.0, 45.0, 70.0), drift(-35.0, -60.0, 60.0)]
    :gap => [
      drift(0.0, -10.0, 125.0),
      drift(0.0, -130.0, 130.0),
      drift(190.0, 10.0, 150.0),
      drift(-190.0, 10.0, 150.0),
    ]
    :drought => [drift(0.0, 0.0, 100.0), drift(85.0, 20.0, 85.0), drift(20.0, -70.0, 70.0)]
    :showers => [drift(0.0, 0.0, 120.0), drift(70.0, 65.0, 80.0), drift(-65.0, -60.0, 80.0)]

    // The moss ends under the nine drifts, so they alone shape the clearing.
    :ring => [Patch { cover: :moss, center: clearing, radius: 60.0 }][..] + ring_of_drifts()
  }

  Ground { cover: if self == :ring { :leaves } else { :moss }, patches }
}

// Nine drifts around the clearing, the first of which is at the origin.
fn ring_of_drifts() -> List<Patch> {
  List.filled_by(9, i => {
    around = Point {}.minus(clearing).turned(tau * F64(i) / 9.0)
    Patch { cover: :leaves, center: clearing.plus(around), radius: 88.0 }
  })
}

// The air's moisture on any glade's afternoons.
pub const sun = 5 * percent

pub fn Glade.weather(self) -> Weather {
  long_rain = Shower.at(5, 13, 6 * hour)
  showers: List<Shower> = match self {
    :oak => [Shower.at(3, 15, 30), long_rain]
    :gap => [Shower.at(2, 16, 30), long_rain]
    :drought => [Shower.at(5, 15, 4 * hour + 40)]
    :showers => [Shower.at(2, 14, 60), Shower.at(2, 17, 45), Shower.at(3, 16, 60), long_rain]
    :ring => [long_rain]
  }

  Weather {
    sun,
    dews: [if self == :drought { 91 * percent } else { 100 * percent }; night_count],
    showers,
  }
}
