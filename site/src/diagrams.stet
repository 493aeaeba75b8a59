// The workbench's two drawings: the whole star from above, and the ray in hand from the side.
import widgets/tabs
import ./bench
import ./design { Bearing, Ray }
import ./playback
import ./shape { pieces, profile, sac_radius }
import ./space { Point }
import ./strip { Moisture, Strip, soaked }

// Each tab is a ray laid flat, which the style sheet turns to point its own way.
pub view RayPicker() {
  <tabs.Tabs
    id="rays"
    class="ray-picker"
    aria-label="Rays"
    items={Bearing.all}
    selected={bench.selected}
    on.select={bench.select(value)}
  >
    view label(bearing) {
      <FlatRay ray={bench.design.ray(bearing)}/>
      <span class="compass" aria-hidden="true">{bearing.short}</span>
      <span class="sr-only">"{bearing.label} ray"</span>
    }
  </tabs.Tabs>
}

view FlatRay(ray: Ray) {
  <svg class="flat-ray" viewBox="0 -10 56 20" aria-hidden="true">
    for at, segment in ray key at {
      (from, to) = (F64(at) * 11.0, F64(at) * 11.0 + 10.0)
      (near, far) = (half_width(at, ray.size), half_width(at + 1, ray.size))
      <polygon
        class={segment.swells.name}
        points="{from},{-near} {to},{-far} {to},{far} {from},{near}"
        opacity={0.45 + 0.11 * F64(segment.thickness)}
      />
      if segment.barb != :smooth {
        // The barbs trail like an arrowhead's, so that they point the way that they move the star.
        (tail, point) = if segment.barb == :pull {
          (from + 2.0, to - 1.0)
        } else {
          (to - 2.0, from + 1.0)
        }
        <polyline class="barb" points="{tail},-7 {point},0 {tail},7"/>
      }
    }
  </svg>
}

fn half_width(joint: Int, segments: Int) -> F64 {
  along = F64(joint) / F64(segments)
  (4.0 + 13.0 * along) * (1.0 - along) + 1.2
}

// The ray as it is now, between the shapes that it has when it's bone dry and when it's soaked.
pub view SideView() {
  live strips = playback.frame.rays[Int(bench.selected)]

  <figure class="side-view">
    <svg viewBox="-20 -47 80 94" role="img" aria-label="The ray from the side">
      <circle class="sac" cx="0" cy={-sac_radius} r={sac_radius}/>
      <polyline class="ghost dry" points={points_of(profile(all_at(bench.ray, 0)))}/>
      <polyline class="ghost soaked" points={points_of(profile(all_at(bench.ray, soaked)))}/>
      <Layers strips={@strips}/>
    </svg>
    <figcaption>
      <span class="dry">"dry"</span>
      <span>"now"</span>
      <span class="soaked">"soaked"</span>
    </figcaption>
  </figure>
}

view Layers(strips: List<Strip>) {
  live line = profile(strips)

  for at, strip in strips key at {
    arc = @line[at * pieces..=(at + 1) * pieces]
    layer = 0.7 + 0.35 * F64(strip.segment.thickness)
    offset = if strip.segment.swells == :top { layer / 2.0 } else { -layer / 2.0 }
    <polyline class="backing" points={points_of(beside(arc, -offset))} stroke-width={layer}/>
    <polyline
      class="swelling"
      points={points_of(beside(arc, offset))}
      stroke-width={layer}
      stroke="hsl({hue_of(strip.moisture)} 70% 60%)"
    />
  }
}

// From orange through yellow to blue, as on the canvas.
pub fn hue_of(moisture: Moisture) -> Int {
  if moisture < soaked / 2 { 23 + 68 * moisture / soaked } else { 238 * moisture / soaked - 62 }
}

fn all_at(ray: Ray, moisture: Moisture) -> List<Strip> {
  ray.map(segment => Strip { segment, moisture })
}

// The line that runs this far above an arc.
fn beside(arc: [Point], distance: F64) -> List<Point> {
  List.filled_by(arc.size, at => {
    along = arc[min(at + 1, arc.size - 1)].minus(arc[max(at - 1, 0)])
    arc[at].plus(Point { x: -along.z, z: along.x }.times(distance / max(along.length(), 1e-6)))
  })
}

fn points_of(line: [Point]) -> Text {
  line.map(point => "{point.x.to_fixed(1)},{(0.0 - point.z).to_fixed(1)}").join(" ")
}
