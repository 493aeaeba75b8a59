import widgets/tooltips
import ./controls { Controls }
import ./stage { Stage }
import ./timeline { Timeline }
import ./workbench { Workbench }

view Page() {
  <div class="app dark">
    <header class="masthead">
      <h1>"Powered by Dew"</h1>
      <p>"Build an earthstar that walks on nothing but the weather."</p>
    </header>
    <main>
      <section class="theater" aria-label="The time-lapse">
        <Stage/>
        <Controls/>
        <Timeline/>
      </section>
      <Workbench/>
    </main>
    <tooltips.Tooltips/>
  </div>
}
