// The player's own star, and a friend's that may be on the bench in front of it.
import ./design { Design }

// Undo brings back the two together, so a friend's star is never taken for the player's.
pub type Stars { pub readonly own: Design, pub readonly friends: Design? }

pub fn Stars.new(own: Design) -> Stars {
  claim result.own == own and result.friends is none

  Stars { own, friends: none }
}

// The one that's on the bench.
pub fn Stars.shown(self) -> Design { @friends else @own }

pub fn Stars.look_at(edit self, linked: Design) {
  claim @own == old @own and @shown() == linked

  @friends = if linked == @own { none } else { linked }
}

// The star on the bench becomes the player's own just when it's changed.
pub fn Stars.change_to(edit self, changed: Design) {
  claim @shown() == changed
  claim if changed == old @shown() {
    self == old self
  } else {
    @own == changed and @friends is none
  }

  if changed != @shown() { self = Stars(changed) }
}
