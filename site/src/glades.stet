// Choosing a glade, and what it asks for.
import icons { Icon }
import widgets/tabs
import ./bench
import ./camera { bounds }
import ./glade { Drift, Glade, brief }
import ./playback
import ./records
import ./scene { track }
import ./space { Point }

pub view GladeTabs() {
  <tabs.Tabs
    id="glades"
    class="glades"
    aria-label="Glades"
    items={Glade.all}
    selected={bench.chosen_glade}
    on.select={playback.move_to(value)}
  >
    view label(glade) {
      {glade.title}
      if records.has_won(glade) {
        <Icon name={icons.sparkles} class="won"/>
        <span class="sr-only">" (won)"</span>
      }
    }
  </tabs.Tabs>
}

pub view Brief() {
  <p class="brief">
    <span>{brief(bench.chosen_glade)}</span>
    <span class="goal">
      "Goal: {bench.chosen_glade.goal} spores beyond the leaves"
      if records.best_in(bench.chosen_glade) is some(best) {
        " · Best: {best.spores.with_commas()}"
      }
    </span>
  </p>
}

fn corners_of_drifts() -> List<Point> {
  playback.drifts.flat_map(drift => {
    reach = Point { x: drift.radius, y: drift.radius }
    corners: List<Point> = [drift.center.minus(reach), drift.center.plus(reach)]
    corners
  })
}

// The whole glade from above, with north at the top. It grows if the star crawls off its edge.
pub view GladeMap() {
  live places = track(playback.frames, playback.step)
  live box = bounds(corners_of_drifts() + @places, 40.0)
  live size = @box.1.minus(@box.0)
  live here = playback.frame.pose.position

  <div class="map">
    <svg
      viewBox="{@box.0.x} {-@box.1.y} {@size.x} {@size.y}"
      role="img"
      aria-label="A map of the glade"
    >
      <g transform="scale(1 -1)">
        for at, drift in playback.drifts key at {
          <DriftOnMap drift={drift} reach={2.0 * @size.length()}/>
        }
        <polyline
          class="track"
          points={@places.map(place => "{place.x.round()},{place.y.round()}").join(" ")}
        />
        <circle
          class="here"
          cx={@here.x.round()}
          cy={@here.y.round()}
          r={max(@size.x, @size.y) / 40.0}
        />
      </g>
    </svg>
    <span aria-hidden="true">"N ↑"</span>
  </div>
}

// An endless drift is a band that's `reach` wide, which has to take it past the map's corners.
view DriftOnMap(drift: Drift, reach: F64) {
  (x, y) = (drift.center.x, drift.center.y)

  if drift.is_endless {
    <circle
      class="drift endless"
      cx={x}
      cy={y}
      r={drift.radius + reach / 2.0}
      stroke-width={reach}
    />
  } else {
    <circle class="drift" cx={x} cy={y} r={drift.radius}/>
  }
}
