// The buttons that work the time-lapse.
import icons { Icon }
import ./playback
import ./results { Tally }
import ./trial { last_step }

pub view Controls() {
  <div class="controls">
    <button class="primary play" on.click={playback.play_or_pause()}>
      if playback.phase == :playing {
        <Icon name={icons.pause}/>
        "Pause"
      } else if playback.is_over {
        <Icon name={icons.rotate_ccw}/>
        "Run it again"
      } else {
        <Icon name={icons.play}/>
        if playback.phase == :waiting { "Run the time-lapse" } else { "Go on" }
      }
    </button>
    <button class="ghost" aria-pressed={playback.is_fast} on.click={playback.toggle_speed()}>
      <Icon name={icons.fast_forward}/>
      "Faster"
    </button>
    <button class="ghost" disabled={playback.is_over} on.click={playback.wind_to(last_step)}>
      <Icon name={icons.skip_forward}/>
      "Skip to the end"
    </button>
    <Tally/>
  </div>
}
