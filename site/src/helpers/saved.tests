// What the page keeps in the browser. A page that's open hears a write as another tab's.
import test_tabs { BrowserTab }
import ../place { Place }
import ../plan { Plan }

// Players' saved data relies on these staying as they are.
pub const star_key = "dew.star"
pub const place_key = "dew.glade"
pub const your_plan_key = "dew.yours"
pub const their_plan_key = "dew.theirs"
pub const bests_key = "dew.bests"

// A code as it's saved, which is as JSON.
pub fn quoted(code: Str) -> Text { "\"{code}\"" }

pub fn store_star(tab: BrowserTab, code: Str) { tab.store(:local, star_key, quoted(code)) }

pub fn store_plan(tab: BrowserTab, plan: Plan) {
  tab.store(:local, your_plan_key, quoted(plan.code()))
}

pub fn has_saved(tab: BrowserTab, plan: Plan) -> Bool {
  tab.stored(:local, your_plan_key) == quoted(plan.code())
}

pub fn saved_bests(tab: BrowserTab) -> Text? { tab.stored(:local, bests_key) }

// Loads the page as if the player had built this star and any plan, and left the star in this
// place.
pub fn come_back_to(tab: BrowserTab, code: Str, place: Place, plan: Plan? = none) {
  store_star(tab, code)
  if plan is some(made) { store_plan(tab, made) }
  tab.store(:local, place_key, quoted(place.key()))
  tab.visit("/")
}
