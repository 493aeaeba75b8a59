// The star that the player builds: six rays, each a row of segments from the center outward.
import ./strip { Barb, Segment, Side, Thickness }

// The rays go counterclockwise from the east.
pub table Bearing | label: Str   | short: Str | degrees: F64 {
  east            | "East"       | "E"        | 0.0
  northeast       | "North-east" | "NE"       | 60.0
  northwest       | "North-west" | "NW"       | 120.0
  west            | "West"       | "W"        | 180.0
  southwest       | "South-west" | "SW"       | 240.0
  southeast       | "South-east" | "SE"       | 300.0
}

pub const ray_count = 6
pub const longest_ray = 5

pub type Ray = List<Segment> where 1 <= it.size <= longest_ray

pub data Design { rays: List<Ray> } where rays.size == ray_count

pub fn Design.ray(self, bearing: Bearing) -> read Ray { @rays[Int(bearing)] }

pub fn Design.segment_count(self) -> Int {
  // A limit of 30 turns no star away, and some star is within a limit of 6.
  claim 6 <= result <= 30

  @rays.sum(ray => ray.size)
}

spec fn differs_only_at(before: Design, after: Design, bearing: Bearing) -> Bool {
  every ray in 0..ray_count { ray == Int(bearing) or after.rays[ray] == before.rays[ray] }
}

// Adds a copy of the tip, which takes over its barb, since it's the new foot.
pub fn Design.lengthen(edit self, bearing: Bearing) {
  spec before = old @rays[Int(bearing)]
  spec last = before.size - 1
  claim differs_only_at(old self, self, bearing)
  claim @rays[Int(bearing)]
    == if before.size == longest_ray {
      before
    } else {
      before[..last] + [Segment { ..before[last], barb: :smooth }, before[last]]
    }

  var segments: List<Segment> = @ray(bearing)
  if segments.size == longest_ray { return }
  tip = segments[segments.size - 1]
  segments[segments.size - 1].barb = :smooth
  segments.push(tip)
  @rays[Int(bearing)] = segments
}

// Removes the tip. Its barb moves to the new tip, unless that has one.
pub fn Design.shorten(edit self, bearing: Bearing) {
  spec before = old @rays[Int(bearing)]
  spec last = before.size - 1
  claim differs_only_at(old self, self, bearing)
  claim @rays[Int(bearing)]
    == if last == 0 {
      before
    } else {
      kept = before[last - 1]
      before[..last - 1] + [
        Segment { ..kept, barb: if kept.barb == :smooth { before[last].barb } else { kept.barb } },
      ]
    }

  var segments: List<Segment> = @ray(bearing)
  if segments.size == 1 { return }
  removed = segments.remove(segments.size - 1)
  edit tip = segments[segments.size - 1]
  if tip.barb == :smooth { tip.barb = removed.barb }
  @rays[Int(bearing)] = segments
}

pub fn Design.set_segment(edit self, bearing: Bearing, at: Size, segment: Segment) {
  require at < @ray(bearing).size

  spec before = old @rays[Int(bearing)]
  claim differs_only_at(old self, self, bearing)
  claim @rays[Int(bearing)] == before[..at] + [segment] + before[at + 1..]

  @rays[Int(bearing)][at] = segment
}

// Gives every ray this one's length, sides and thicknesses. They keep their own barbs, since a star
// whose barbs are all alike goes nowhere.
pub fn Design.copy_to_all(edit self, from: Bearing) {
  model = copy @ray(from)
  for bearing in Bearing.all {
    while @ray(bearing).size < model.size { @lengthen(bearing) }
    while @ray(bearing).size > model.size { @shorten(bearing) }
    for at, segment in model {
      @set_segment(bearing, at, Segment { ..segment, barb: @ray(bearing)[at].barb })
    }
  }
}

// Moves every ray one place counterclockwise.
pub fn Design.turned(self) -> Design {
  claim every ray, segments in @rays { result.rays[(ray + 1) % ray_count] == segments }

  Design { rays: List.filled_by(ray_count, i => @rays[(i + ray_count - 1) % ray_count]) }
}

table side_letter(side: Side) -> Str {
  :top       => "t"
  :underside => "u"
}

table barb_letter(barb: Barb) -> Str {
  :smooth => "s"
  :pull   => "i"
  :push   => "o"
}

// A design as text, for links and storage. A segment is three characters, such as "t2i" for one
// whose top swells, that's two sheets thick, and whose barb points in. Dashes separate the rays.
pub fn Design.code(self) -> Text { @rays.map(ray => ray.map(segment_code).join("")).join("-") }

fn segment_code(segment: Segment) -> Text {
  "{side_letter(segment.swells)}{segment.thickness}{barb_letter(segment.barb)}"
}

pub fn Design.from_code(code: Str) -> Design? {
  var rays = List<Ray>()
  for part in code.split('-') { rays.push(try read_ray(part.bytes)) }
  if rays.size != ray_count { return none }
  Design { rays }
}

fn read_ray(code: [u8]) -> Ray? {
  var segments = List<Segment>()
  for letters in code.chunks(3) {
    [side, digit, barb] = letters else return none
    segments.push(Segment {
      swells: try Side.all.first_where(it => side_letter(it)[0] == side),
      thickness: try Thickness.of(try digit.to_digit(10)),
      barb: try Barb.all.first_where(it => barb_letter(it)[0] == barb),
    })
  }

  Ray.of(segments)
}
