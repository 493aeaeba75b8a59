// Whether Your glade's editor is open, and the drag that may be going on in it.
import ./chosen
import ./history
import ./plan { Plan }

// It stays as it was left while other glades are on show.
var is_left_open = false

// The glade partway through a drag, which is shown but isn't yet a step, saved or sent.
var dragged: Plan? = none

pub live is_open = @is_left_open and chosen.place == :yours
pub live is_dragging = @dragged is not none

// Your glade as the editor shows it.
pub live plan = @dragged else history.your_plan

pub fn toggle() { @is_left_open = not @is_left_open }

pub fn drag_to(next: Plan) { @dragged = next }

pub fn end_drag() {
  if @dragged.take() is some(dropped) { history.change_plan(dropped) }
}

pub fn cancel_drag() { @dragged = none }

// A drag is called off whenever any tab saves the glade, and when the editor leaves the page. This
// runs before the tasks of the files that import this one, so they never see a stale drag.
task call_off_drag {
  restart on history.saved_plan_code, @is_open

  cancel_drag()
}
