// What the player has chosen: the star's design, and the glade to try it in.
import ./glade { Glade }
import ./starters { Starter }

pub var design = Starter.inchling.design()
pub var chosen_glade = Glade.oak
