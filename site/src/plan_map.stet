// The editor's large map, where patches are dragged. It shows the whole trial at any moment.
import ./camera { bounds }
import ./editing
import ./ground { Ground }
import ./map_ground { GroundOnMap, corners_of_patches }
import ./plan { Draft, Limit, furthest, whole }
import ./playback
import ./scene { track }
import ./space { Point }
import ./trial { last_step }

// The ground that the map has to show, which is 4 wide by 3 high. North is at the top.
data Extent { middle: Point, width: F64, height: F64 }

// It goes by steps of 50 mm, so that it doesn't shift at every small change.
fn extent_of(points: [Point]) -> Extent {
  (low, high) = bounds(points, 40.0)
  (west, south) = ((low.x / 50.0).floor() * 50.0, (low.y / 50.0).floor() * 50.0)
  (east, north) = ((high.x / 50.0).ceil() * 50.0, (high.y / 50.0).ceil() * 50.0)
  height = max(max(north - south, (east - west) * 0.75), 400.0)
  Extent {
    middle: Point { x: west + east, y: south + north }.times(0.5),
    width: height / 0.75,
    height,
  }
}

// The millimeters to a pixel, and the spot of ground that's under the pointer.
fn Extent.locate(self, event: PointerEvent) -> (F64, Point) {
  scale = max(@width / event.width, @height / event.height)
  offset = Point { x: event.x - event.width / 2.0, y: event.height / 2.0 - event.y }
  (scale, @middle.plus(offset.times(scale)))
}

// A press takes the patch with the nearest middle within `reach`, which is how one that's small or
// buried is picked up, or else the patch that it's on. The newest wins a tie.
fn patch_at(ground: Ground, spot: Point, reach: F64) -> Size? {
  var nearest: Size? = none, least = reach
  for at, patch in ground.patches {
    distance = patch.center.distance_to(spot)
    if distance <= least { (nearest, least) = (at, distance) }
  }

  if nearest is none { ground.patches.find_last_where(patch => patch.has(spot)) } else { nearest }
}

// A drag goes by the pointer's place in the window, since a change of score can shift the page.
fn in_window(event: PointerEvent, scale: F64) -> Point {
  Point { x: event.client_x, y: -event.client_y }.times(scale)
}

// `offset` runs from the pointer to the patch's middle. The map keeps its extent through a drag,
// or the ground would slide under the pointer.
data Grip {
  pointer: Int,
  at: Size,
  scale: F64,
  offset: Point,
  extent: Extent,
  is_at_limit: Bool = false,
}

pub view PlanMap(on.refuse: Limit) {
  var latest_grip: Grip? = none
  live grip: Grip? = if editing.is_dragging { @latest_grip } else { none }
  live trail = track(playback.frames, last_step)
  live puffs = playback.frames.filter_map(frame => frame.puff)
  live extent =
    @grip?.extent else extent_of(corners_of_patches() + @trail + @puffs.map(puff => puff.lands))

  fn pick_up(event: PointerEvent) {
    if @grip is not none or event.button != 0 { return }
    (scale, spot) = @extent.locate(event)
    at = patch_at(playback.ground, spot, 20.0 * scale) else return
    offset = playback.ground.patches[at].center.minus(in_window(event, scale))
    @latest_grip = Grip { pointer: event.id, at, scale, offset, extent: @extent }
    editing.drag_to(editing.plan)
  }

  fn move(event: PointerEvent) {
    held = @grip else return
    if event.id != held.pointer { return }
    middle = in_window(event, held.scale).plus(held.offset)
    (east, north) = (whole(middle.x), whole(middle.y))
    var draft: Draft = copy editing.plan
    draft.patches[held.at].east = east.clamp(-furthest, furthest)
    draft.patches[held.at].north = north.clamp(-furthest, furthest)
    @latest_grip = Grip { ..held, is_at_limit: max(east.abs(), north.abs()) > furthest }
    editing.drag_to(draft)
  }

  fn put_down(event: PointerEvent) {
    held = @grip else return
    if event.id != held.pointer { return }
    if held.is_at_limit { on.refuse(:patch_middle) }
    editing.end_drag()
  }

  unit = @extent.width / 100.0
  here = playback.frame.pose.position

  <div class="plan-map on-{playback.ground.cover.name}">
    <svg
      viewBox="{@extent.middle.x - @extent.width / 2.0} {-@extent.middle.y - @extent.height / 2.0} {@extent.width} {@extent.height}"
      role="img"
      aria-label="A large map of the glade, with the star's whole track and its spores"
      class.dragging={@grip is not none}
      on.pointerdown={pick_up(event)}
      on.pointermove={move(event)}
      on.pointerup={put_down(event)}
      on.pointercancel={if @grip?.pointer == event.id { editing.cancel_drag() }}
    >
      <g transform="scale(1 -1)">
        <GroundOnMap trail={@trail}/>
        for at, patch in playback.ground.patches key at {
          <circle
            class="outline"
            class.held={@grip?.at == at}
            cx={patch.center.x}
            cy={patch.center.y}
            r={patch.radius}
          />
        }
      </g>
      for at, patch in playback.ground.patches key at {
        <g
          class="handle"
          transform="translate({patch.center.x} {-patch.center.y}) scale({unit / 4.0})"
        >
          <circle r="10"/>
          <text y="5">"{at + 1}"</text>
        </g>
      }
      <g transform="scale(1 -1)">
        for at, puff in @puffs key at {
          <circle
            class="puff"
            class.lost={puff.is_lost}
            cx={puff.lands.x}
            cy={puff.lands.y}
            r={0.55 * unit}
          />
        }
        <circle class="star" cx={here.x} cy={here.y} r={unit}/>
      </g>
    </svg>
    <span aria-hidden="true">"N ↑"</span>
  </div>
}
