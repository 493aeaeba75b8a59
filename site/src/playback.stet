// The time-lapse of the star that's on the bench. A change to the star shows at once, at the same
// moment of the trial.
import ./bench
import ./chosen
import ./editing
import ./place { Place }
import ./plan { setting_of }
import ./scene { step_at }
import ./trial { last_step, minute_of }
import ./weather { Weather, dew_at }

// The glade that's on show, with any patch that's being dragged.
pub live setting = if editing.is_dragging {
  setting_of(editing.plan)
} else {
  chosen.setting_in(chosen.place)
}

pub live forecast = @setting.weather
pub live ground = @setting.ground

// A drag has to be quick, so it only lands the spores again.
live settled_frames = trial.run(bench.design, @forecast, chosen.setting_in(chosen.place).ground)

pub live frames = if editing.is_dragging {
  trial.on_other_ground(@settled_frames, @ground)
} else {
  @settled_frames
}

// A waiting time-lapse shows its first dawn, when the star is open, but plays from the start.
pub type Phase = waiting | playing | paused

const first_dawn = 163.0

pub var phase = Phase.waiting
pub var is_fast = false

// It counts steps, and moves smoothly between them.
pub var playhead = first_dawn

pub live step = step_at(@playhead)
pub live frame = @frames[@step]
pub live minute = minute_of(@step)
pub live is_over = @step == last_step

pub fn play_or_pause() {
  if @phase == :waiting or @is_over { @playhead = 0.0 }
  @phase = if @phase == :playing { :paused } else { :playing }
}

pub fn wind_to(to: Int) {
  @playhead = F64(to.clamp(0, last_step))
  @phase = :paused
}

pub fn move_to(place: Place) {
  if place == chosen.place { return }
  chosen.choose(place)
  @playhead = first_dawn
  @phase = :waiting
}

pub fn toggle_speed() { @is_fast = not @is_fast }

// The time-lapse lingers on the rain, and hurries through the dry afternoons.
fn steps_a_second(air: Weather, at_minute: Int) -> F64 {
  if air.is_raining(at_minute) { return 15.0 }
  if dew_at(at_minute) == 0 { 80.0 } else { 36.0 }
}

task play {
  run while @phase == :playing

  var last_frame = await Window.next_frame()
  while not @is_over {
    now = await Window.next_frame()

    // A hidden tab gets no frames, so limit the gap.
    seconds = min(now - last_frame, 250.0) / 1000.0
    last_frame = now
    speed = steps_a_second(@forecast, @minute) * if @is_fast { 3.0 } else { 1.0 }
    @playhead = min(@playhead + speed * seconds, F64(last_step))
  }

  @phase = :paused
}
