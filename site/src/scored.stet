// A star that can stand as a glade's best, with what it scores there.
import ./design { Design }
import ./setting { Setting }
import ./trial { last_step, run }
import ./verdict { judge }

fn score(design: Design, setting: Setting) -> Int {
  run(design, setting.weather, setting.ground)[last_step].sac.beyond
}

// Other files can't build one, so a figure that was saved can never pass for a score.
pub type Scored { setting: Setting, pub readonly design: Design, pub readonly spores: Int }
  claim @spores == score(@design, @setting) and @spores > 0

pub fn Scored.of(design: Design, setting: Setting) -> Scored? {
  claim (result is none) == (score(design, setting) == 0)
  claim if result is some(it) { it.design == design and identical(it.setting, setting) }

  spores = score(design, setting)
  if spores == 0 { none } else { Scored { setting, design, spores } }
}

pub fn Scored.is_win(self) -> Bool {
  // The mark of a win, and a challenge, agree with the report on this star's trial.
  claim if judge(run(@design, @setting.weather, @setting.ground), @setting) returns verdict {
    result == (verdict == :won)
  }

  @spores >= @setting.goal and @setting.allows(@design)
}

// Whether a star that scores `spores` in the best's glade takes its place.
pub fn beats(design: Design, spores: Int, best: Scored?) -> Bool {
  claim if best is some(it) and it.setting.allows(design) == it.setting.allows(it.design) {
    result == (spores > it.spores)
  }

  claim if best is some(it) and it.setting.allows(design) != it.setting.allows(it.design) {
    result == (spores > 0 and it.setting.allows(design))
  }

  // A win is never kept out by a best that doesn't win, and never lost to a star that doesn't.
  claim if best is some(it) {
    is_win = spores >= it.setting.goal and spores > 0 and it.setting.allows(design)
    is_win == it.is_win() or result == is_win
  }

  held = best else return spores > 0
  spores > 0
    and (held.setting.allows(design), spores) > (held.setting.allows(held.design), held.spores)
}
