import widgets/tabs
import widgets/toasts
import widgets/tooltips
import ./brief { Brief }
import ./controls { Controls }
import ./editing
import ./editor { Editor }
import ./glade_tabs { GladeTabs }
import ./stage { Stage }
import ./timeline { Timeline }
import ./undo_redo
import ./workbench { Workbench }

view Page() {
  <div class="app dark" on.keydown={undo_redo.hear_key(event)}>
    <header class="masthead">
      <h1>"Powered by Dew"</h1>
      <p>"Build an earthstar that walks on nothing but the weather."</p>
      <GladeTabs/>
    </header>
    <main class.editing={editing.is_open}>
      <tabs.Panel id="glades" class="theater">
        <Brief/>
        <Stage/>
        <Controls/>
        <Timeline/>
      </tabs.Panel>
      if editing.is_open { <Editor/> } else { <Workbench/> }
    </main>
    <tooltips.Tooltips/>
    <toasts.ToastList/>
  </div>
}
