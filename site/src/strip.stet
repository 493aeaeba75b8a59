// One segment of a ray: how it takes up water, and how that makes it curl.
//
// These rules use whole numbers, so that their claims are exact.

// Moisture is counted in thousandths of a percent, for a strip and for the air alike.
pub const percent = 1000
pub const soaked = 100 * percent
pub type Moisture = Int where 0 <= it <= soaked

// The time-lapse moves on by this much at each step.
pub const step_minutes = 5

// Thickness is counted in sheets of 0.2 mm.
pub const thickest = 5
pub type Thickness = Int where 1 <= it <= thickest

pub fn millimeters(thickness: Thickness) -> Text { "{(0.2 * F64(thickness)).to_fixed(1)} mm" }

// Which of a strip's two layers swells when it's damp.
pub type Side = top | underside

// A barb that pulls points toward the center of the star, and one that pushes points away from it.
pub type Barb = smooth | pull | push

// What the player chooses for a segment.
pub data Segment { swells: Side = :top, thickness: Thickness = 2, barb: Barb = :smooth }

// A segment that's out in the weather.
pub data Strip { segment: Segment, moisture: Moisture = 0 }

// How long a strip takes to get about two thirds of the way to the air's moisture. Water diffuses
// through it, so a strip that's twice as thick takes four times as long.
pub fn lag_minutes(thickness: Thickness) -> Int { 40 * thickness * thickness }

// A strip's moisture, one step later.
pub fn soak(moisture: Moisture, air: Moisture, thickness: Thickness) -> Moisture {
  // It moves toward the air's moisture, and never past it.
  claim if moisture < air { moisture < result <= air }
  claim if moisture > air { air <= result < moisture }
  claim if moisture == air { result == air }

  // It lags: it closes one part in 8 × thickness² of the gap, rounded up.
  spec parts = 8 * thickness * thickness
  spec gap = (air - moisture).abs()
  claim gap <= parts * (result - moisture).abs() < gap + parts

  // Rounding up keeps a strip from stalling just short of the air.
  change = (air - moisture).abs().ceil_div(lag_minutes(thickness) / step_minutes)
  if moisture < air { moisture + change } else { moisture - change }
}

// From the same start, a thinner strip ends a step at least as near the air as a thicker one, and
// nearer if the air differed from them by a percent or more.
pub proof fn thin_reacts_sooner(start: Moisture, air: Moisture, thin: Thickness, thick: Thickness) {
  require thin < thick

  spec thin_gap = (air - soak(start, air, thin)).abs()
  spec thick_gap = (air - soak(start, air, thick)).abs()
  claim thin_gap <= thick_gap
  claim if (air - start).abs() >= percent { thin_gap < thick_gap }
}

// Curl is counted in thousandths of a degree.
pub const degree = 1000

const dry_curl = 52 * degree
const swelling_starts = 40 * percent

// How far a strip turns from one end to the other, where upward is positive. A dry strip curls
// toward the layer that swells. Once that starts to swell, every 3% turns it back by 4°.
pub fn Strip.curl(self) -> Int {
  claim if @moisture == 0 { (result > 0) == (@segment.swells == :top) }
  claim if @moisture == soaked { (result < 0) == (@segment.swells == :top) }

  toward_swelling = dry_curl - max(@moisture - swelling_starts, 0) * 4 / 3
  if @segment.swells == :top { toward_swelling } else { -toward_swelling }
}

// Only a strip's own moisture and its swelling side decide its curl, and the damper of two strips
// is bent further from that side.
pub proof fn curl_follows_moisture(drier: Strip, damper: Strip) {
  require drier.segment.swells == damper.segment.swells and drier.moisture <= damper.moisture

  spec turn = damper.curl() - drier.curl()
  claim if drier.segment.swells == :top { turn <= 0 } else { turn >= 0 }
  claim (turn == 0) == (drier.moisture == damper.moisture or damper.moisture <= 40 * percent)
}

// Whether a barb digs in when its foot slides along its ray. Sliding outward is positive.
pub fn Barb.resists(self, slide: F64) -> Bool {
  match self {
    :smooth => false
    :pull => slide < 0.0
    :push => slide > 0.0
  }
}

// A barb resists exactly one of the two ways to slide, however fast, and a smooth foot neither.
pub proof fn barbs_resist_one_way(barb: Barb, inward: F64, outward: F64) {
  require inward < 0.0 and outward > 0.0
  claim barb.resists(inward) == (barb == :pull)
  claim barb.resists(outward) == (barb == :push)
}
