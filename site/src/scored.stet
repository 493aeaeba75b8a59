// A star that can stand as a glade's best, with what it scores there.
import ./design { Design }
import ./glade { Setting }
import ./trial { last_step, run }

fn score(design: Design, glade: Setting) -> Int {
  run(design, glade.weather, glade.ground)[last_step].sac.beyond
}

// Other files can't build one, so a figure that was saved can never pass for a score.
pub type Scored { glade: Setting, pub readonly design: Design, pub readonly spores: Int }
  claim @spores == score(@design, @glade) and @spores > 0

pub fn Scored.of(design: Design, glade: Setting) -> Scored? {
  claim (result is none) == (score(design, glade) == 0)
  claim if result is some(it) { it.design == design and identical(it.glade, glade) }

  spores = score(design, glade)
  if spores == 0 { none } else { Scored { glade, design, spores } }
}
