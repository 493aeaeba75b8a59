import widgets/tabs
import widgets/toasts
import widgets/tooltips
import ./controls { Controls }
import ./glades { Brief, GladeTabs }
import ./stage { Stage }
import ./timeline { Timeline }
import ./workbench { Workbench }

view Page() {
  <div class="app dark">
    <header class="masthead">
      <h1>"Powered by Dew"</h1>
      <p>"Build an earthstar that walks on nothing but the weather."</p>
      <GladeTabs/>
    </header>
    <main>
      <tabs.Panel id="glades" class="theater">
        <Brief/>
        <Stage/>
        <Controls/>
        <Timeline/>
      </tabs.Panel>
      <Workbench/>
    </main>
    <tooltips.Tooltips/>
    <toasts.ToastList/>
  </div>
}
