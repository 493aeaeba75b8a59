// The panel where Your glade is laid out. It takes the workbench's place while it's open.
import icons { Icon }
import widgets/menus
import ./editing
import ./fields { Field, Number }
import ./glade { Glade }
import ./ground { Cover }
import ./history
import ./navigation
import ./plan { Circle, Draft, Limit, Rainfall, copy_of }
import ./plan_map { PlanMap }
import ./refusal
import ./strip { percent }
import ./their_glade
import ./toolbar { UndoAndShare }
import ./weather { day, describe_night, hour, read_time, time_text }

fn change(make_change: fn(edit Draft)) {
  var draft: Draft = copy editing.plan
  make_change(edit draft)
  if draft.broken_limit() is some(limit) {
    refusal.give(limit.reason)
  } else {
    history.change_plan(draft)
  }
}

pub view Editor() {
  <section class="editor" aria-label="Glade editor">
    <header>
      <h2 id="editor" tabindex="-1">"Your glade"</h2>
      <UndoAndShare/>
      <button class="primary small" on.click={navigation.toggle_editor()}>"Done"</button>
    </header>
    <PlanMap on.refuse={refusal.give(value.reason)}/>
    <div class="fields">
      <div class="heading">
        <p class="hint">"Drag a patch to move it. No trial counts as a best until you're done."</p>
        <StartFrom/>
      </div>
      <Patches/>
      <Nights/>
      <Showers/>
      <div class="heading">
        <h3>"Goal" <small>"spores beyond the leaves"</small></h3>
        <Number
          label="Goal"
          number={editing.plan.goal}
          rule={Limit.goal.reason}
          step={20}
          on.change={change(it => it.goal = value)}
        />
      </div>
      <div class="heading">
        <h3>"Most segments" <small>"in all six rays. 30 is no limit."</small></h3>
        <Number
          label="Most segments"
          number={editing.plan.most_segments}
          rule={Limit.most_segments.reason}
          on.change={change(it => it.most_segments = value)}
        />
      </div>
    </div>
    <p class="refusal" role="alert">{refusal.reason}</p>
  </section>
}

view StartFrom() {
  <menus.Menu class="ghost">
    view label() {
      "Start from"
      <Icon name={icons.chevron_down}/>
    }
    for glade in Glade.all {
      <menus.MenuItem on.click={change(it => it = copy_of(glade))}>{glade.title}</menus.MenuItem>
    }
    if their_glade.has_arrived {
      <menus.MenuItem on.click={change(it => it = copy their_glade.plan)}>
        "Their glade"
      </menus.MenuItem>
    }
  </menus.Menu>
}

fn add_patch() {
  change(it => {
    cover: Cover = if it.cover == :moss { :leaves } else { :moss }
    it.patches.push(Circle { cover, east: 200, north: 0, radius: 60 })
  })
}

view Patches() {
  <div class="heading">
    <h3>"Ground" <small>"under the patches"</small></h3>
    <CoverChoice
      label="Ground"
      cover={editing.plan.cover}
      on.change={change(it => it.cover = value)}
    />
  </div>
  <div class="rows patches">
    if not editing.plan.patches.is_empty() {
      <div class="titles" aria-hidden="true">
        <span></span>
        <span>"Patch"</span>
        <span>"East"</span>
        <span>"North"</span>
        <span>"Radius"</span>
      </div>
    }
    for at, patch in editing.plan.patches key at {
      name = "Patch {at + 1}"
      <div role="group" aria-label={name}>
        <span class="number">"{at + 1}"</span>
        <CoverChoice
          label="{name}: cover"
          cover={patch.cover}
          on.change={change(it => it.patches[at].cover = value)}
        />
        <Number
          label="{name}: east"
          number={patch.east}
          rule={Limit.patch_middle.reason}
          on.change={change(it => it.patches[at].east = value)}
        />
        <Number
          label="{name}: north"
          number={patch.north}
          rule={Limit.patch_middle.reason}
          on.change={change(it => it.patches[at].north = value)}
        />
        <Number
          label="{name}: radius"
          number={patch.radius}
          rule={Limit.patch_radius.reason}
          on.change={change(it => it.patches[at].radius = value)}
        />
        <Remove label="Remove patch {at + 1}" on.click={change(it => _ = it.patches.remove(at))}/>
      </div>
    }
  </div>
  <div class="heading">
    <p class="hint">"In millimeters from the start. Where patches overlap, the newest decides."</p>
    <button class="small add" on.click={add_patch()}><Icon name={icons.plus}/>"Add a patch"</button>
  </div>
}

view Nights() {
  <h3>"Dew" <small>"in percent. Most stars need about 85% to step."</small></h3>
  <div class="nights">
    for night, dew in editing.plan.dews key night {
      <label>
        "Night {night + 1}"
        <Number
          label="Night {night + 1}: dew"
          number={dew}
          rule={Limit.dew.reason}
          on.change={change(it => it.dews[night] = value)}
        />
        <small>{describe_night(dew * percent)}</small>
      </label>
    }
  </div>
}

// Early morning is within the limits on any day but the first, so its day can be chosen freely.
const new_shower = Rainfall { starts: 3 * day + 5 * hour, minutes: hour }

fn set_day(at: Size, number: Int) {
  change(it => it.showers[at].starts = (number - 1) * day + it.showers[at].starts % day)
  refusal.keep_in_view("day-{at}")
}

fn set_time(at: Size, typed: Str) {
  if read_time(typed) is some(time) {
    change(it => it.showers[at].starts += time - it.showers[at].starts % day)
  } else {
    refusal.give("Write a time by the 24-hour clock, as in 14:05.")
  }
}

view Showers() {
  <h3>"Showers" <small>"Each five minutes of rain can free 20 spores."</small></h3>
  <div class="rows showers">
    if not editing.plan.showers.is_empty() {
      <div class="titles" aria-hidden="true">
        <span></span>
        <span>"Day"</span>
        <span>"From"</span>
        <span>"Minutes"</span>
      </div>
    }
    for at, shower in editing.plan.showers key at {
      name = "Shower {at + 1}"
      <div role="group" aria-label={name}>
        <span class="number">"{at + 1}"</span>
        <select
          id="day-{at}"
          aria-label="{name}: day"
          value={shower.starts / day + 1}
          on.change={set_day(at, value)}
        >
          for number in 1..=6 { <option value="{number}">"Day {number}"</option> }
        </select>
        <Field label="{name}: from" text={time_text(shower.starts)} on.enter={set_time(at, value)}/>
        <Number
          label="{name}: minutes"
          number={shower.minutes}
          rule={Limit.shower_steps.reason}
          step={5}
          on.change={change(it => it.showers[at].minutes = value)}
        />
        <Remove label="Remove shower {at + 1}" on.click={change(it => _ = it.showers.remove(at))}/>
      </div>
    }
  </div>
  <div class="heading">
    <p class="hint">"Showers may overlap, which makes the rain no harder."</p>
    <button class="small add" on.click={change(it => it.showers.push(new_shower))}>
      <Icon name={icons.plus}/>"Add a shower"
    </button>
  </div>
}

view CoverChoice(label: Str, cover: Cover, on.change: Cover) {
  <select aria-label={label} value={cover} on.change={on.change(value)}>
    for choice in Cover.all { <option value={choice.name}>{choice.label}</option> }
  </select>
}

view Remove(label: Str, on.click) {
  <button class="ghost icon small" aria-label={label} on.click={on.click()}>
    <Icon name={icons.x}/>
  </button>
}
