// The presses that can take the editor off the page: Done, Edit the glade, and the glades' tabs.
import ./editing
import ./place { Place }
import ./playback
import ./refusal

pub fn go_to(place: Place) { unless_just_refused(() => playback.move_to(place)) }

// On a narrow screen the editor is far below its button, and the focus brings each into view.
pub fn toggle_editor() {
  unless_just_refused(() => {
    editing.toggle()
    Window.focus(if editing.is_open { "editor" } else { "edit-glade" })
  })
}

// A click anywhere enters what was being typed. If that's refused, the click mustn't go on to take
// the reason away, so it leaves the editor on show, and the next one works as usual.
fn unless_just_refused(go: fn()) {
  if refusal.is_unread { refusal.mark_read() } else { go() }
}
