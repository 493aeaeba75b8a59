// Where the star can be tried: in one of the five glades that come with the game, or in one that
// the player or a friend has made.
import ./glade { Glade, brief }

pub type Place = given(Glade) | yours | theirs

pub const places: List<Place> =
  Glade.all.map(glade => Place.given(glade)) + [Place.yours, Place.theirs]

// What it's saved as.
pub fn Place.key(self) -> Str {
  match self {
    :given(glade) => glade.name
    :yours => "yours"
    :theirs => "theirs"
  }
}

pub fn Place.from_key(key: Str) -> Place? { places.first_where(place => place.key() == key) }

pub fn Place.title(self) -> Str {
  match self {
    :given(glade) => glade.title
    :yours => "Your glade"
    :theirs => "Their glade"
  }
}

pub fn Place.brief(self) -> Str {
  match self {
    :given(glade) => brief(glade)
    :yours => "Choose the leaves and the weather, win it, and challenge a friend."
    :theirs => "A friend made this glade. Can you build a star that wins it?"
  }
}

// Whether the small map stays on show at the end of a trial. A glade that was made can have its
// moss far from anywhere that the star has been.
pub fn Place.keeps_map(self) -> Bool { self is not :given(_) }

// Where a win leads on to.
pub fn Place.next(self) -> Place? {
  if self is :given(glade) { places[Int(glade) + 1] } else { none }
}
