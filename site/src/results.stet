// The running count of spores, and the report at the end of a trial.
import ./chosen
import ./playback
import ./sac { spores_at_first }
import ./space { Point }
import ./verdict { advice, judge }

fn percent_of_sac(count: Int) -> F64 { F64(count) * 100.0 / F64(spores_at_first) }

pub view Tally() {
  live sac = playback.frame.sac
  live millimeters = playback.frame.pose.position.distance_to(Point {})

  <div class="tally">
    <dl>
      <div class="beyond"><dt>"Beyond the leaves"</dt><dd>{@sac.beyond.with_commas()}</dd></div>
      <div class="lost"><dt>"Lost in leaves"</dt><dd>{@sac.lost.with_commas()}</dd></div>
      <div><dt>"Still held"</dt><dd>{@sac.held.with_commas()}</dd></div>
      <div><dt>"From the start"</dt><dd>"{(@millimeters / 10.0).to_fixed(1)} cm"</dd></div>
    </dl>
    <div class="bar" aria-hidden="true">
      <div class="beyond" style.width="{percent_of_sac(@sac.beyond)}%"></div>
      <div class="lost" style.width="{percent_of_sac(@sac.lost)}%"></div>
      <div class="goal" style.left="{percent_of_sac(playback.setting.goal)}%"></div>
    </div>
  </div>
}

pub view Report() {
  live verdict = judge(playback.frames, playback.setting)
  live beyond = playback.frame.sac.beyond

  <div class="report" class.won={@verdict == :won}>
    <div>
      <h2>
        "{@beyond.with_commas()} spores beyond the leaves"
        if @beyond < playback.setting.goal {
          ", {(playback.setting.goal - @beyond).with_commas()} short of the goal"
        }
      </h2>
      <p>{advice(@verdict, playback.setting.goal)}</p>
    </div>
    if @verdict == :won and chosen.place.next() is some(next) {
      <button on.click={playback.move_to(next)}>"Next: {next.title()}"</button>
    }
  </div>
}
