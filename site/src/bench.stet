// What the player has chosen: the star's design, the ray in hand, and the glade to try it in.
import extra/undo
import ./design { Bearing, Design }
import ./glade { Glade }
import ./starters { Starter }
import ./strip { Segment }

pub var design = Starter.inchling.design()
pub var selected = Bearing.east
pub var chosen_glade = Glade.oak

var history = undo.History<Design>.new()

pub live ray = @design.ray(@selected)
pub live can_undo = @history.can_undo()
pub live can_redo = @history.can_redo()

pub fn select(bearing: Bearing) { @selected = bearing }

pub fn choose_glade(glade: Glade) { @chosen_glade = glade }

// Every change to the design goes through here, so that each can be undone.
fn change(make_change: fn(edit Design)) {
  var next = copy @design
  make_change(edit next)
  @history.change(edit @design, it => it = copy next)
}

pub fn undo_change() { @history.undo(edit @design) }

pub fn redo_change() { @history.redo(edit @design) }

pub fn set_segment(at: Size, segment: Segment) {
  change(it => it.set_segment(@selected, at, segment))
}

pub fn lengthen() { change(it => it.lengthen(@selected)) }

pub fn shorten() { change(it => it.shorten(@selected)) }

pub fn copy_to_all() { change(it => it.copy_to_all(@selected)) }

// The ray in hand stays in hand.
pub fn turn() {
  change(it => it = it.turned())
  @selected = Bearing.all[(Int(@selected) + 1) % Bearing.all.size]
}
