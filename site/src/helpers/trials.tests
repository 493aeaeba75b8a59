// Running a star's trial, with no page.
import ../design { Design }
import ../setting { Setting }
import ../space { Point }
import ../trial { Frame, last_step, run }
import ../verdict { Verdict, advice, judge }
import ./sample_stars { star }

pub fn frames_of(design: Design, setting: Setting) -> List<Frame> {
  run(design, setting.weather, setting.ground)
}

// How a trial ended. `centimeters` is from the start, and `told` is the advice.
pub data Outcome {
  score: Int,
  lost: Int,
  held: Int,
  centimeters: Text,
  verdict: Verdict,
  told: Text,
}

pub fn outcome(code: Str, setting: Setting) -> Outcome {
  frames = frames_of(star(code), setting)
  (last, verdict) = (frames[last_step], judge(frames, setting))
  Outcome {
    score: last.sac.beyond,
    lost: last.sac.lost,
    held: last.sac.held,
    centimeters: (last.pose.position.distance_to(Point {}) / 10.0).to_fixed(1),
    verdict,
    told: advice(verdict, setting.goal),
  }
}
