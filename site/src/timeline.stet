// A chart of the air's moisture and the strips' through the whole trial, which is also the slider
// that winds it. Its x is the step, and its y is how many percent short of soaked something is.
import ./bench
import ./playback
import ./strip { Moisture, Thickness, millimeters, percent, soaked, step_minutes, thickest }
import ./trial { Step, first_minute, last_step, minute_of }
import ./weather { clock_text, day, hour }

fn x_of(minute: Int) -> Int { ((minute - first_minute) / step_minutes).clamp(0, last_step) }

fn curve(moisture_at: fn(Step) -> Moisture) -> Text {
  var points = List<Text>()
  for step in 0..=last_step by 3 {
    points.push("{step},{(F64(soaked - moisture_at(step)) / F64(percent)).to_fixed(1)}")
  }

  points.join(" ")
}

// Strips that are equally thick are equally damp, so one curve does for all of them.
fn curve_for(thickness: Thickness) -> Text? {
  for ray, segments in bench.design.rays {
    if segments.find_where(segment => segment.thickness == thickness) is some(at) {
      return curve(step => playback.frames[step].rays[ray][at].moisture)
    }
  }

  none
}

fn curves() -> List<(Thickness, Text)> {
  var found = List<(Thickness, Text)>()
  for thickness in 1..=thickest {
    if curve_for(thickness) is some(points) { found.push((thickness, points)) }
  }

  found
}

live air = curve(step => playback.forecast.air(minute_of(step)))
live strips = curves()

pub view Timeline() {
  <div class="timeline">
    <div class="chart">
      <svg viewBox="0 -6 {last_step} 108" preserveAspectRatio="none" aria-hidden="true">
        <polygon class="air" points="0,102 {@air} {last_step},102"/>
        for spell in playback.forecast.spells() key spell.starts {
          (from, to) = (x_of(spell.starts), x_of(spell.ends))
          <rect class="rain" x={from} y="-6" width={to - from} height="108"/>
        }
        for (thickness, points) in @strips key thickness {
          <polyline class="strip sheets-{thickness}" points={points}/>
        }
      </svg>
      <div class="playhead" style.left="{playback.playhead * 100.0 / F64(last_step)}%"></div>
      <input
        type="range"
        aria-label="Time"
        aria-valuetext={clock_text(playback.minute)}
        min="0"
        max={last_step}
        value={playback.step}
        on.input={playback.wind_to(value)}
      />
      for number in 2..=5 {
        noon = x_of((number - 1) * day + 12 * hour)
        <span class="day" style.left="{F64(noon) * 100.0 / F64(last_step)}%">"Day {number}"</span>
      }
    </div>
    <ul class="legend" aria-label="The chart shows the moisture of">
      <li class="air">"Air"</li>
      <li class="rain">"Rain"</li>
      for (thickness, _) in @strips key thickness {
        <li class="strip sheets-{thickness}">{millimeters(thickness)}</li>
      }
    </ul>
  </div>
}
