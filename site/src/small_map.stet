// The map in the corner of the picture.
import ./camera { bounds }
import ./map_ground { GroundOnMap, corners_of_patches }
import ./playback
import ./scene { track }

// The whole glade from above, with north at the top. It grows if the star crawls off its edge.
pub view SmallMap() {
  live trail = track(playback.frames, playback.step)
  live box = bounds(corners_of_patches() + @trail, 40.0)
  live size = @box.1.minus(@box.0)
  live here = playback.frame.pose.position

  <div class="map on-{playback.ground.cover.name}">
    <svg
      viewBox="{@box.0.x} {-@box.1.y} {@size.x} {@size.y}"
      role="img"
      aria-label="A map of the glade"
    >
      <g transform="scale(1 -1)">
        <GroundOnMap trail={@trail}/>
        <circle
          class="here"
          cx={@here.x.round()}
          cy={@here.y.round()}
          r={max(@size.x, @size.y) / 40.0}
        />
      </g>
    </svg>
    <span aria-hidden="true">"N ↑"</span>
  </div>
}
