// Undo and Redo: their keys, and what follows from a step that they take.
import widgets/shortcuts { Command }
import ./bench
import ./bests
import ./history { Changed }
import ./links
import ./playback

pub table Shortcut | label: Str | keys: Str     | caption: Str {
  undo             | "Undo"     | "mod+z"       | "Ctrl+Z"
  redo             | "Redo"     | "mod+shift+z" | "Ctrl+Shift+Z"
}

const commands = Shortcut.all.map(it => Command { id: it, label: it.label, keys: it.keys })

var listener = shortcuts.Listener()

pub fn shortcut_of(event: KeyEvent) -> Shortcut? {
  keys = try shortcuts.keys_of(event)
  Shortcut.all.first_where(it => it.keys == keys)
}

// For every key on the page. They work in a field too, where the browser's own undo knows nothing
// of the glade.
pub fn hear_key(event: KeyEvent) {
  match @listener.press(KeyEvent { ..event, in_text_field: false }, commands) else return {
    :undo => undo()
    :redo => redo()
  }
}

pub fn undo() { follow(history.step_back()) }

pub fn redo() { follow(history.step_forward()) }

fn follow(changed: Changed?) {
  match changed else return {
    :star(turns) => {
      bench.follow_ray(turns)
      links.leave_link()
    }
    :plan => {
      bests.offer_earlier_best()
      playback.move_to(:yours)
    }
  }
}
