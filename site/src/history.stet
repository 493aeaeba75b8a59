// The player's star and Your glade. Every change to either, from this tab or another, is saved, and
// is a step in the one order that Undo goes back through.
import storage
import extra/undo
import ./design { Design }
import ./plan { Plan, read_saved }
import ./stars { Stars }
import ./starters { Starter }

// The two are saved apart, so that a change to one can't put back a stale other.
live saved_star = storage.slot("dew.star", "", on.outside_change: follow_other_tabs_star())
live saved_plan = storage.slot("dew.yours", "", on.outside_change: follow_other_tabs_plan())

// `turns` counts those made in this tab, for the ray in hand to follow.
data Version { stars: Stars, plan: Plan, turns: Int = 0 }

var version = Version {
  stars: Stars(Design.from_code(@saved_star.value) else Starter.inchling.design()),
  plan: read_saved(@saved_plan.value),
}

var steps = undo.History<Version>.new()

pub type Author = this_tab | other_tab

// Who made the latest change to the star or the glade.
pub var author = Author.this_tab

pub live stars = @version.stars
pub live your_plan = @version.plan
pub live saved_plan_code = @saved_plan.value
pub live can_undo = @steps.can_undo()
pub live can_redo = @steps.can_redo()

// A star from a link isn't saved until it's changed, so that looking doesn't cost one's own.
pub fn look_at(linked: Design) { @steps.change(edit @version, it => it.stars.look_at(linked)) }

pub fn change_star(next: Design, turns: Int) {
  @steps.change(edit @version, it => {
    it.stars.change_to(next)
    it.turns += turns
  })

  save_star()
}

pub fn change_plan(next: Plan) {
  if next == @version.plan { return }
  @steps.change(edit @version, it => it.plan = copy next)
  save_plan()
}

fn save_star() {
  @author = :this_tab
  @saved_star.set(@version.stars.own.code())
}

fn save_plan() {
  @author = :this_tab
  @saved_plan.set(@version.plan.code())
}

// A star that another tab saves is a step in this one too, so that neither works from a stale star,
// and Undo can still bring back the one that it replaced.
fn follow_other_tabs_star() {
  newer = Design.from_code(@saved_star.value) else return
  @author = :other_tab

  // If looking at a friend's star was the latest step, the new one goes in before it. If the glade
  // has been changed since, that stays done, and the friend's star is looked at again.
  friends = copy @version.stars.friends
  if friends is not none and @steps.undo(edit @version) and @version.stars.friends is not none {
    @steps.redo(edit @version)
  }

  @steps.change(edit @version, it => it.stars = Stars(newer))
  if friends is some(linked) { look_at(linked) }
}

fn follow_other_tabs_plan() {
  newer = read_saved(@saved_plan.value)
  @author = :other_tab
  @steps.change(edit @version, it => it.plan = copy newer)
}

// A step changes the star or the glade, and never both.
pub type Changed = star(turns: Int) | plan

// Each of these says what it changed, or is none if there's no step to take.
pub fn step_back() -> Changed? { retrace(() => @steps.undo(edit @version)) }

pub fn step_forward() -> Changed? { retrace(() => @steps.redo(edit @version)) }

fn retrace(take_step: fn() -> Bool) -> Changed? {
  before = copy @version
  if not take_step() { return none }
  if @version.plan != before.plan {
    save_plan()
    :plan
  } else {
    save_star()
    :star(@version.turns - before.turns)
  }
}
