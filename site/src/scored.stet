// A star that can stand as a glade's best, with what it scores there.
import ./design { Design }
import ./glade { Setting }
import ./trial { last_step, run }
import ./verdict { judge }

fn score(design: Design, glade: Setting) -> Int {
  run(design, glade.weather, glade.ground)[last_step].sac.beyond
}

// Other files can't build one, so a figure that was saved can never pass for a score.
pub type Scored { glade: Setting, pub readonly design: Design, pub readonly spores: Int }
  claim @spores == score(@design, @glade) and @spores > 0

pub fn Scored.of(design: Design, glade: Setting) -> Scored? {
  claim (result is none) == (score(design, glade) == 0)
  claim if result is some(it) { it.design == design and identical(it.glade, glade) }

  spores = score(design, glade)
  if spores == 0 { none } else { Scored { glade, design, spores } }
}

pub fn Scored.is_win(self) -> Bool {
  // The mark of a win, and a challenge, agree with the report on this star's trial.
  claim if judge(run(@design, @glade.weather, @glade.ground), @glade) returns verdict {
    result == (verdict == :won)
  }

  @spores >= @glade.goal and @glade.allows(@design)
}

// Whether a star that scores `spores` in the best's glade takes its place.
pub fn beats(design: Design, spores: Int, best: Scored?) -> Bool {
  claim if best is some(it) and it.glade.allows(design) == it.glade.allows(it.design) {
    result == (spores > it.spores)
  }

  claim if best is some(it) and it.glade.allows(design) != it.glade.allows(it.design) {
    result == (spores > 0 and it.glade.allows(design))
  }

  // A win is never kept out by a best that doesn't win, and never lost to a star that doesn't.
  claim if best is some(it) {
    is_win = spores >= it.glade.goal and spores > 0 and it.glade.allows(design)
    is_win == it.is_win() or result == is_win
  }

  held = best else return spores > 0
  spores > 0 and (held.glade.allows(design), spores) > (held.glade.allows(held.design), held.spores)
}
