// Choosing a glade, and what it asks for.
import icons { Icon }
import widgets/tabs
import ./bests
import ./camera { bounds }
import ./chosen
import ./editing
import ./links
import ./navigation
import ./playback
import ./scene { track }
import ./space { Point }

pub view GladeTabs() {
  <tabs.Tabs
    id="glades"
    class="glades"
    aria-label="Glades"
    items={chosen.listed_places}
    selected={chosen.place}
    on.select={navigation.go_to(value)}
  >
    view label(place) {
      {place.title()}
      if bests.has_won(place) {
        <Icon name={icons.sparkles} class="won"/>
        <span class="sr-only">" (won)"</span>
      }
    }
  </tabs.Tabs>
}

pub view Brief() {
  <p class="brief">
    <span>{chosen.place.brief()}</span>
    <span class="goal">
      "Goal: {playback.setting.goal.with_commas()} spores beyond the leaves"
      if playback.setting.limits_segments() {
        ", with at most {playback.setting.most_segments} segments"
      }
      if bests.best_in(chosen.place) is some(best) { " · Best: {best.spores.with_commas()}" }
    </span>
  </p>
  if chosen.place == :yours {
    <div class="making">
      <button
        id="edit-glade"
        class="small"
        aria-pressed={editing.is_open}
        on.click={navigation.toggle_editor()}
      >
        <Icon name={icons.pencil}/>
        "Edit the glade"
      </button>
      <button class="small" disabled={not bests.has_won(:yours)} on.click={links.copy_challenge()}>
        <Icon name={icons.send}/>
        "Copy a challenge"
      </button>
      if not bests.has_won(:yours) {
        <small class="muted">"Your best has to win it first."</small>
      }
    </div>
  }
}

pub fn corners_of_patches() -> List<Point> {
  playback.ground.patches.flat_map(patch => {
    reach = Point { x: patch.radius, y: patch.radius }
    corners: List<Point> = [patch.center.minus(reach), patch.center.plus(reach)]
    corners
  })
}

// The whole glade from above, with north at the top. It grows if the star crawls off its edge.
pub view GladeMap() {
  live trail = track(playback.frames, playback.step)
  live box = bounds(corners_of_patches() + @trail, 40.0)
  live size = @box.1.minus(@box.0)
  live here = playback.frame.pose.position

  <div class="map on-{playback.ground.cover.name}">
    <svg
      viewBox="{@box.0.x} {-@box.1.y} {@size.x} {@size.y}"
      role="img"
      aria-label="A map of the glade"
    >
      <g transform="scale(1 -1)">
        <GroundOnMap trail={@trail}/>
        <circle
          class="here"
          cx={@here.x.round()}
          cy={@here.y.round()}
          r={max(@size.x, @size.y) / 40.0}
        />
      </g>
    </svg>
    <span aria-hidden="true">"N ↑"</span>
  </div>
}

// The patches and the star's track, for a map whose y runs north.
pub view GroundOnMap(trail: List<Point>) {
  for at, patch in playback.ground.patches key at {
    <circle
      class="patch on-{patch.cover.name}"
      cx={patch.center.x}
      cy={patch.center.y}
      r={patch.radius}
    />
  }
  <polyline
    class="track"
    points={trail.map(place => "{place.x.round()},{place.y.round()}").join(" ")}
  />
}
