import widgets/shortcuts { Command }
import widgets/tabs
import widgets/toasts
import widgets/tooltips
import ./controls { Controls }
import ./editing
import ./editor { Editor }
import ./glades { Brief, GladeTabs }
import ./stage { Stage }
import ./timeline { Timeline }
import ./undo_redo
import ./workbench { Workbench }

type Shortcut = undo | redo

const commands = [
  Command { id: Shortcut.undo, label: "Undo", keys: "mod+z" },
  Command { id: Shortcut.redo, label: "Redo", keys: "mod+shift+z" },
]

view Page() {
  var listener = shortcuts.Listener()

  fn press(event: KeyEvent) {
    // These work in a field too, where the browser's own undo knows nothing of the glade.
    shortcut = @listener.press(KeyEvent { ..event, in_text_field: false }, commands) else return
    match shortcut {
      :undo => undo_redo.undo()
      :redo => undo_redo.redo()
    }
  }

  <div class="app dark" on.keydown={press(event)}>
    <header class="masthead">
      <h1>"Powered by Dew"</h1>
      <p>"Build an earthstar that walks on nothing but the weather."</p>
      <GladeTabs/>
    </header>
    <main class.editing={editing.is_open}>
      <tabs.Panel id="glades" class="theater">
        <Brief/>
        <Stage/>
        <Controls/>
        <Timeline/>
      </tabs.Panel>
      if editing.is_open { <Editor/> } else { <Workbench/> }
    </main>
    <tooltips.Tooltips/>
    <toasts.ToastList/>
  </div>
}
