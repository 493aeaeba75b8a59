// Which of the seven tabs is chosen, and the glade that's behind each.
import storage
import ./history
import ./place { Place, places }
import ./plan { setting_of }
import ./setting { Setting }
import ./their_glade

live saved_place = storage.slot("dew.glade", "")

pub var place = Place.from_key(@saved_place.value) else Place.given(:oak)

// Their glade has no tab until a link has brought one.
pub live listed_places =
  places.filter(it => it != :theirs or their_glade.has_arrived or it == @place)

pub fn setting_in(some_place: Place) -> Setting {
  match some_place {
    :given(glade) => glade.setting()
    :yours => setting_of(history.your_plan)
    :theirs => setting_of(their_glade.plan)
  }
}

pub fn choose(place: Place) {
  visit(place)
  save_place()
}

// Goes there without saving the choice.
pub fn visit(place: Place) { @place = place }

pub fn save_place() { @saved_place.set(@place.key()) }
