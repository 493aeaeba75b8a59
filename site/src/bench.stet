// The star that's on the workbench, the ray in hand, and the changes that the player makes to them.
import ./design { Bearing, Design }
import ./history
import ./links
import ./strip { Segment }

pub var selected = Bearing.east

pub live design = history.stars.shown()
pub live is_own = history.stars.friends is none
pub live ray = @design.ray(@selected)

pub fn select(bearing: Bearing) { @selected = bearing }

// Every change to the design goes through here, so that each is saved and can be undone.
fn change(make_change: fn(edit Design), turns: Int = 0) {
  var next = copy @design
  make_change(edit next)
  if next == @design { return }
  history.change_star(next, turns)
  links.leave_link()
}

pub fn start_from(other: Design) { change(it => it = copy other) }

pub fn set_segment(at: Size, segment: Segment) {
  change(it => it.set_segment(@selected, at, segment))
}

pub fn lengthen() { change(it => it.lengthen(@selected)) }

pub fn shorten() { change(it => it.shorten(@selected)) }

pub fn copy_to_all() { change(it => it.copy_to_all(@selected)) }

pub fn turn() {
  change(it => it = it.turned(), turns: 1)
  follow_ray(1)
}

// The ray in hand stays in hand, as the star turns this many places counterclockwise.
pub fn follow_ray(turns: Int) {
  @selected = Bearing.all[(Int(@selected) + turns).floor_mod(Bearing.all.size)]
}
