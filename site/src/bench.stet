// What the player has chosen: the star's design, the ray in hand, the plan of their own glade, and
// the glade to try the star in.
import router
import storage
import extra/undo
import widgets/toasts
import ./design { Bearing, Design }
import ./glade { Glade, Setting }
import ./place { Place }
import ./plan { Plan, copy_of, from_code, setting_of }
import ./playback
import ./records
import ./stars { Stars }
import ./starters { Starter }
import ./strip { Segment }

live saved_star = storage.slot("dew.star", "", on.outside_change: follow_other_tab())
live saved_glade = storage.slot("dew.glade", "")
live saved_plan = storage.slot("dew.yours", "", on.outside_change: follow_other_tabs_plan())
live saved_theirs = storage.slot("dew.theirs", "")

// What Undo steps through. `turns` counts those made in this tab, for the ray in hand to follow.
data Version { stars: Stars, plan: Plan, turns: Int = 0 }

var version = Version {
  stars: Stars(Design.from_code(@saved_star.value) else Starter.inchling.design()),
  plan: read_plan(@saved_plan.value),
}

pub var selected = Bearing.east
pub var place = Place.from_key(@saved_glade.value) else Place.given(:oak)

// Whether it was another tab that made the latest change to the star or the glade.
pub var is_following = false

var is_editor_open = false

// The glade partway through a drag, which is shown but isn't yet a step, saved or sent. Any other
// change to the glade calls the drag off, and so does leaving the editor.
var dragged: Plan? = none

var history = undo.History<Version>.new()

pub live design = @version.stars.shown()
pub live is_own = @version.stars.friends is none
pub live own_plan = @dragged else @version.plan
pub live own_code = @version.plan.code()
pub live is_dragging = @dragged is not none
pub live setting = if @dragged is some(plan) { setting_of(plan) } else { setting_in(@place) }
pub live is_editing = @is_editor_open and @place == :yours
pub live ray = @design.ray(@selected)
pub live can_undo = @history.can_undo()
pub live can_redo = @history.can_redo()

// There's none until a link has brought one.
pub live their_plan: Plan? = if @saved_theirs.value == "" and @place != :theirs {
  none
} else {
  read_plan(@saved_theirs.value)
}

pub live link_query = "?star={@design.code()}&glade={code_for(@place)}"
pub live challenge_query = "?glade={code_for(:yours)}"

fn read_plan(code: Str) -> Plan { from_code(code) else copy_of(:oak) }

// A link names one of the five glades, and spells out any other.
fn code_for(some_place: Place) -> Text {
  match some_place {
    :given(glade) => glade.name
    :yours => @own_code
    :theirs => read_plan(@saved_theirs.value).code()
  }
}

// Unlike `setting`, this leaves out a drag that isn't over.
pub fn setting_in(some_place: Place) -> Setting {
  match some_place {
    :given(glade) => glade.setting()
    :yours => setting_of(@version.plan)
    :theirs => setting_of(read_plan(@saved_theirs.value))
  }
}

// A star from a link isn't saved until it's changed, so that looking doesn't cost one's own.
task open_link {
  (star_code, glade_code) = (router.query("star"), router.query("glade"))
  shared = Design.from_code(star_code else "")
  (given, made) = (Glade.from_name(glade_code else ""), from_code(glade_code else ""))
  is_star_unread = star_code is not none and shared is none
  is_glade_unread = glade_code is not none and given is none and made is none
  if is_star_unread {
    toasts.show("That link's star couldn't be read.", kind: :error)
  }

  if is_glade_unread {
    toasts.show("That link's glade couldn't be read.", kind: :error)
  }

  if is_star_unread or is_glade_unread { return }

  if shared is some(linked) {
    @history.change(edit @version, it => it.stars.look_at(linked))
    if given is some(glade) { @place = :given(glade) }
  }

  if made is some(plan) {
    @saved_theirs.set(plan.code())
    choose_glade(:theirs)

    // Once a challenge is saved, a reload shouldn't put it back over a newer one.
    if shared is none and not @saved_theirs.has_failed { router.replace("/") }
  }
}

// A star that another tab saves is a step in this one too, so that neither works from a stale star,
// and Undo can still bring back the one that it replaced.
fn follow_other_tab() {
  newer = Design.from_code(@saved_star.value) else return
  @is_following = true

  // If looking at a friend's star was the latest step, the new one goes in before it. If the glade
  // has been changed since, that stays done, and the friend's star is looked at again.
  friends = copy @version.stars.friends
  if friends is not none and @history.undo(edit @version) and @version.stars.friends is not none {
    @history.redo(edit @version)
  }

  @history.change(edit @version, it => it.stars = Stars(newer))
  if friends is some(linked) {
    @history.change(edit @version, it => it.stars.look_at(linked))
  }
}

fn follow_other_tabs_plan() {
  newer = read_plan(@saved_plan.value)
  cancel_drag()
  @is_following = true
  @history.change(edit @version, it => it.plan = copy newer)
}

// The glade is saved apart from the star, so that a change to one can't put back a stale other.
fn save_plan() {
  cancel_drag()
  @is_following = false
  @saved_plan.set(@own_code)
}

fn save() {
  @is_following = false
  @saved_star.set(@version.stars.own.code())
  @saved_glade.set(@place.key())

  // A reload would otherwise bring back the link's star.
  if router.query("star") is not none { router.replace("/") }
}

pub fn select(bearing: Bearing) { @selected = bearing }

pub fn choose_glade(chosen: Place) {
  cancel_drag()
  @place = chosen
  @saved_glade.set(chosen.key())
}

// Every change to the design goes through here, so that each is saved and can be undone.
fn change(make_change: fn(edit Design), turns: Int = 0) {
  var next = copy @design
  make_change(edit next)
  if next == @design { return }
  @history.change(edit @version, it => {
    it.stars.change_to(next)
    it.turns += turns
  })

  save()
}

pub fn toggle_editor() {
  cancel_drag()
  @is_editor_open = not @is_editor_open
}

// And every change to the player's glade goes through here.
pub fn change_plan(next: Plan) {
  if next == @version.plan { return }
  @history.change(edit @version, it => it.plan = copy next)
  save_plan()
}

pub fn drag_to(next: Plan) { @dragged = next }

pub fn cancel_drag() { @dragged = none }

pub fn end_drag() {
  if @dragged.take() is some(dropped) { change_plan(dropped) }
}

pub fn undo_change() { retrace(() => @history.undo(edit @version)) }

pub fn redo_change() { retrace(() => @history.redo(edit @version)) }

fn retrace(take_step: fn() -> Bool) {
  before = copy @version
  if not take_step() { return }

  // A step changes the star or the glade, and never both.
  if @version.plan != before.plan {
    save_plan()
    records.bring_back_best()
    playback.move_to(:yours)
  } else {
    follow_ray(@version.turns - before.turns)
    save()
  }
}

pub fn start_from(other: Design) { change(it => it = copy other) }

pub fn set_segment(at: Size, segment: Segment) {
  change(it => it.set_segment(@selected, at, segment))
}

pub fn lengthen() { change(it => it.lengthen(@selected)) }

pub fn shorten() { change(it => it.shorten(@selected)) }

pub fn copy_to_all() { change(it => it.copy_to_all(@selected)) }

pub fn turn() {
  change(it => it = it.turned(), turns: 1)
  follow_ray(1)
}

// The ray in hand stays in hand, as the star turns this many places counterclockwise.
fn follow_ray(turns: Int) {
  @selected = Bearing.all[(Int(@selected) + turns).floor_mod(Bearing.all.size)]
}
