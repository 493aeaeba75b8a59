// All that a trial is played in and judged by, in one of the five glades or in one that was made.
import ./design { Design, longest_ray, ray_count }
import ./ground { Ground }
import ./weather { Weather }

// `goal` is how many spores have to land beyond the leaves, from a star of up to `most_segments`.
pub data Setting { ground: Ground, weather: Weather, goal: Int, most_segments: Int }

// No star can have more segments than this.
pub const no_segment_limit = ray_count * longest_ray

pub fn Setting.limits_segments(self) -> Bool { @most_segments < no_segment_limit }

pub fn Setting.allows(self, design: Design) -> Bool { design.segment_count() <= @most_segments }
