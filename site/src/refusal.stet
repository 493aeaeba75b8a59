// Why the editor refused the latest change. It isn't a toast, which would lie over the fields.
import browser
import ./editing

pub var reason = ""

// Whether the latest press of a key or a pointer gave the reason, so that it hasn't been read.
pub var is_unread = false

var is_pointer_down = false

// These capture, since they have to hear of a press before the field that it leaves does.
task hear_presses {
  run while editing.is_open

  window.on_keydown(_ => (@is_unread, @is_pointer_down) = (false, false), capture: true)
  window.on_pointerdown(_ => (@is_unread, @is_pointer_down) = (false, true), capture: true)
  window.on_pointerup(_ => @is_pointer_down = false, capture: true)
  window.on_pointercancel(_ => @is_pointer_down = false, capture: true)
  await until not editing.is_open
}

task forget {
  restart on editing.plan, editing.is_open

  if not @is_unread { @reason = "" }
}

pub fn give(why: Str) { (@reason, @is_unread) = (why, true) }

pub fn mark_read() { @is_unread = false }

// For a field that has just been entered. If that was refused, it's scrolled clear of the reason.
pub fn keep_in_view(field: HtmlName) {
  if @is_unread { scroll_to(field) }
}

action scroll_to(field: HtmlName) {
  restart if running

  // Any sooner, and a control would move out from under its click.
  await until not @is_pointer_down
  _ = await Window.next_frame()
  Window.scroll_into_view(field)
}
