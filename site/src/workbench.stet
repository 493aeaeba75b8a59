// The panel where the star is built.
import icons { Icon }
import widgets/tabs
import ./bench
import ./design { longest_ray }
import ./diagrams { RayPicker, SideView, hue_of }
import ./playback
import ./strip {
  Barb, Segment, Side, Strip, Thickness, lag_minutes, millimeters, percent, thickest,
}
import ./toolbar { Toolbar }

pub view Workbench() {
  <section class="workbench" aria-label="Workbench">
    <header>
      <h2>
        if bench.is_own { "Your star" } else { "Their star" }
      </h2>
      <Toolbar/>
    </header>
    if playback.setting.limits_segments() {
      <p class="segment-count" class.over={not playback.setting.allows(bench.design)} role="status">
        "{bench.design.segment_count()} of {playback.setting.most_segments} segments"
      </p>
    }
    <div class="diagrams"><RayPicker/><SideView/></div>
    <tabs.Panel id="rays" class="ray"><RayEditor/></tabs.Panel>
    <Key/>
  </section>
}

view RayEditor() {
  <h3>"{bench.selected.label} ray" <small>"from the center to the tip"</small></h3>
  <div class="segments">
    <div class="headings" aria-hidden="true">
      <span></span>
      <span>"Damp"</span>
      <span>"Swelling side"</span>
      <span>"Thickness"</span>
      <span>"Barbs"</span>
    </div>
    for at, strip in playback.frame.rays[Int(bench.selected)] key at {
      <SegmentRow at={at} strip={strip} on.change={bench.set_segment(at, value)}/>
    }
  </div>
  <div class="actions">
    <button
      class="small"
      aria-label="Add a segment"
      disabled={bench.ray.size == longest_ray}
      on.click={bench.lengthen()}
    >
      <Icon name={icons.plus}/>
      "Add"
    </button>
    <button
      class="small"
      aria-label="Remove a segment"
      disabled={bench.ray.size == 1}
      on.click={bench.shorten()}
    >
      <Icon name={icons.minus}/>
      "Remove"
    </button>
    <button
      class="small"
      data-tip="The other rays keep their own barbs."
      on.click={bench.copy_to_all()}
    >
      "Copy to all rays"
    </button>
    <button
      class="small"
      aria-label="Turn the star"
      data-tip="Moves every ray one place counterclockwise."
      on.click={bench.turn()}
    >
      <Icon name={icons.rotate_ccw}/>
      "Turn"
    </button>
  </div>
}

table side_label(side: Side) -> Str {
  :top       => "Top"
  :underside => "Under"
}

table barb_label(barb: Barb) -> Str {
  :smooth => "None"
  :pull   => "Pull"
  :push   => "Push"
}

fn lag_text(thickness: Thickness) -> Text {
  lag = lag_minutes(thickness)
  if lag < 60 { "{lag} minutes" } else { "about {(lag + 30) / 60} hours" }
}

view SegmentRow(at: Size, strip: Strip, on.change: Segment) {
  live segment = strip.segment
  live name = "Segment {at + 1}"

  <div class="segment" role="group" aria-label={@name}>
    <span class="place">
      if at + 1 == bench.ray.size { "Tip" } else { "{at + 1}" }
    </span>
    <span class="moisture" style.color="hsl({hue_of(strip.moisture)} 70% 62%)">
      "{(strip.moisture + percent / 2) / percent}%"
    </span>
    <div class="choices" role="radiogroup" aria-label="Swelling side">
      for swells in Side.all {
        <Choice
          group="side-{at}"
          label="{@name}: {side_label(swells)}"
          is_chosen={@segment.swells == swells}
          on.choose={on.change(Segment { ..@segment, swells })}
        >
          {side_label(swells)}
        </Choice>
      }
    </div>
    <div class="choices" role="radiogroup" aria-label="Thickness">
      for thickness in 1..=thickest {
        <Choice
          group="thickness-{at}"
          label="{@name}: {millimeters(thickness)}"
          tip="{millimeters(thickness)}, which lags the air by {lag_text(thickness)}"
          is_chosen={@segment.thickness == thickness}
          on.choose={on.change(Segment { ..@segment, thickness })}
        >
          <span class="sheet" style.height="{2 * thickness}px"></span>
        </Choice>
      }
    </div>
    <div class="choices" role="radiogroup" aria-label="Barbs">
      for barb in Barb.all {
        <Choice
          group="barb-{at}"
          label="{@name}: {barb_label(barb)}"
          is_chosen={@segment.barb == barb}
          on.choose={on.change(Segment { ..@segment, barb })}
        >
          {barb_label(barb)}
        </Choice>
      }
    </div>
  </div>
}

view Choice(
  group: HtmlName,
  label: Str,
  tip: Str? = none,
  is_chosen: Bool,
  on.choose,
  children: view(),
) {
  <label>
    <input
      type="radio"
      name={group}
      aria-label={label}
      data-tip={tip}
      checked={is_chosen}
      on.change={on.choose()}
    />
    children()
  </label>
}

view Key() {
  <ul class="key">
    <li class="lead">
      "An earthstar is a fungus that opens in the wet and closes in the dry. Pick a ray of yours, and change its strips."
    </li>
    <li><b>"Damp"</b> " curls a strip away from the side that swells."</li>
    <li><b>"Thin"</b> " strips follow the air quickly. " <b>"Thick"</b> " ones lag for hours."</li>
    <li>
      <b>"Pull"</b>
      " barbs haul the star toward their ray, and "
      <b>"push"</b>
      " barbs shove it away. They grip only on the ground, so try the tips."
    </li>
    <li><b>"Rain"</b> " frees spores when no ray covers the center."</li>
  </ul>
}
