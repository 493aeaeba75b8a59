// What the player has chosen: the star's design, the ray in hand, the plan of their own glade, and
// the glade to try the star in.
import router
import storage
import widgets/toasts
import ./design { Bearing, Design }
import ./glade { Glade, Setting }
import ./history
import ./place { Place }
import ./plan { Plan, from_code, read_saved, setting_of }
import ./strip { Segment }

live saved_glade = storage.slot("dew.glade", "")
live saved_theirs = storage.slot("dew.theirs", "")

pub var selected = Bearing.east
pub var place = Place.from_key(@saved_glade.value) else Place.given(:oak)

var is_editor_open = false

// The glade partway through a drag, which is shown but isn't yet a step, saved or sent.
var dragged: Plan? = none

pub live design = history.stars.shown()
pub live is_own = history.stars.friends is none
pub live own_plan = @dragged else history.your_plan
pub live own_code = history.your_plan.code()
pub live is_dragging = @dragged is not none
pub live setting = if @dragged is some(plan) { setting_of(plan) } else { setting_in(@place) }
pub live is_editing = @is_editor_open and @place == :yours
pub live ray = @design.ray(@selected)

// There's none until a link has brought one.
pub live their_plan: Plan? = if @saved_theirs.value == "" and @place != :theirs {
  none
} else {
  read_saved(@saved_theirs.value)
}

pub live link_query = "?star={@design.code()}&glade={code_for(@place)}"
pub live challenge_query = "?glade={code_for(:yours)}"

// A link names one of the five glades, and spells out any other.
fn code_for(some_place: Place) -> Text {
  match some_place {
    :given(glade) => glade.name
    :yours => @own_code
    :theirs => read_saved(@saved_theirs.value).code()
  }
}

// Unlike `setting`, this leaves out a drag that isn't over.
pub fn setting_in(some_place: Place) -> Setting {
  match some_place {
    :given(glade) => glade.setting()
    :yours => setting_of(history.your_plan)
    :theirs => setting_of(read_saved(@saved_theirs.value))
  }
}

task open_link {
  (star_code, glade_code) = (router.query("star"), router.query("glade"))
  shared = Design.from_code(star_code else "")
  (given, made) = (Glade.from_name(glade_code else ""), from_code(glade_code else ""))
  is_star_unread = star_code is not none and shared is none
  is_glade_unread = glade_code is not none and given is none and made is none
  if is_star_unread {
    toasts.show("That link's star couldn't be read.", kind: :error)
  }

  if is_glade_unread {
    toasts.show("That link's glade couldn't be read.", kind: :error)
  }

  if is_star_unread or is_glade_unread { return }

  if shared is some(linked) {
    history.look_at(linked)
    if given is some(glade) { @place = :given(glade) }
  }

  if made is some(plan) {
    @saved_theirs.set(plan.code())
    choose_glade(:theirs)

    // Once a challenge is saved, a reload shouldn't put it back over a newer one.
    if shared is none and not @saved_theirs.has_failed { router.replace("/") }
  }
}

// For when the star has been saved.
pub fn leave_link() {
  @saved_glade.set(@place.key())

  // A reload would otherwise bring back the link's star.
  if router.query("star") is not none { router.replace("/") }
}

pub fn select(bearing: Bearing) { @selected = bearing }

pub fn choose_glade(chosen: Place) {
  @place = chosen
  @saved_glade.set(chosen.key())
}

// Every change to the design goes through here, so that each is saved and can be undone.
fn change(make_change: fn(edit Design), turns: Int = 0) {
  var next = copy @design
  make_change(edit next)
  if next == @design { return }
  history.change_star(next, turns)
  leave_link()
}

pub fn toggle_editor() { @is_editor_open = not @is_editor_open }

// A drag is called off whenever any tab saves the glade, and when the editor leaves the page.
task call_off_drag {
  restart on history.saved_plan_code, @is_editing

  cancel_drag()
}

pub fn drag_to(next: Plan) { @dragged = next }

pub fn cancel_drag() { @dragged = none }

pub fn end_drag() {
  if @dragged.take() is some(dropped) { history.change_plan(dropped) }
}

pub fn start_from(other: Design) { change(it => it = copy other) }

pub fn set_segment(at: Size, segment: Segment) {
  change(it => it.set_segment(@selected, at, segment))
}

pub fn lengthen() { change(it => it.lengthen(@selected)) }

pub fn shorten() { change(it => it.shorten(@selected)) }

pub fn copy_to_all() { change(it => it.copy_to_all(@selected)) }

pub fn turn() {
  change(it => it = it.turned(), turns: 1)
  follow_ray(1)
}

// The ray in hand stays in hand, as the star turns this many places counterclockwise.
pub fn follow_ray(turns: Int) {
  @selected = Bearing.all[(Int(@selected) + turns).floor_mod(Bearing.all.size)]
}
