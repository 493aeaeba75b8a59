// The best star so far in each glade, which is kept in the browser.
import json { Json }
import storage
import ./chosen
import ./design { Design }
import ./glade { Setting }
import ./history
import ./place { Place }
import ./scored { Scored, beats }

// A best as it's saved. `star` is a design's code. The rules may have changed since it scored
// `spores`, so that's never used, but an older version of the page can't read a best without it.
data Best { spores: Int = 0, star: Text }
Best is Json

live saved = storage.slot("dew.bests", Map<Text, Best>(), from_text: read_each)

// One glade's damaged entry doesn't cost the others theirs.
fn read_each(text: Str) -> Map<Text, Best>? {
  if json.try_decode<Map<Text, Best>>(text) is some(whole) { return whole }
  var readable = Map<Text, Best>()
  for name, raw in try json.try_decode<Map<Text, json.RawJson>>(text) {
    if json.try_decode<Best>(raw.text()) is some(entry) { readable[name] = entry }
  }

  readable
}

fn scored_again(entry: Best?, glade: Setting) -> Scored? {
  Scored.of(try Design.from_code(try entry?.star), glade)
}

// Scoring takes a whole trial, so each glade has its own, which runs only when the glade or its
// entry changes.
helper scoring(place: Place) {
  live entry: Best? = @saved.value.get(place.key())
  pub live best = scored_again(@entry, chosen.setting_in(place))
}

live oak = scoring(:given(:oak))
live gap = scoring(:given(:gap))
live drought = scoring(:given(:drought))
live showers = scoring(:given(:showers))
live ring = scoring(:given(:ring))
live yours = scoring(:yours)

pub fn best_in(place: Place) -> Scored? {
  match place {
    :given(:oak) => @oak.best
    :given(:gap) => @gap.best
    :given(:drought) => @drought.best
    :given(:showers) => @showers.best
    :given(:ring) => @ring.best
    :yours => @yours.best
    :theirs => none
  }
}

pub fn has_won(place: Place) -> Bool { best_in(place) is some(best) and best.is_win() }

pub fn record(place: Place, design: Design, spores: Int) {
  if place == :theirs or not beats(design, spores, best_in(place)) { return }
  glade = chosen.setting_in(place)
  @saved.change(it => {
    // Another tab may have just saved a better one.
    if beats(design, spores, scored_again(it.get(place.key()), glade)) {
      it[place.key()] = Best { spores, star: design.code() }
    }
  })
}

// Only one star is saved for Your glade, and an edit can let another take its place. So this has
// the best of each way that the glade has stood since the page was loaded, by the glade's code.
var earlier_bests = Map<Text, Scored>()

task remember_best {
  restart on @yours.best

  best = @yours.best else return
  if beats(best.design, best.spores, @earlier_bests.get(history.your_plan.code())) {
    @earlier_bests[history.your_plan.code()] = best
  }
}

// For when Undo or Redo has brought back a glade.
pub fn bring_back_best() {
  best = @earlier_bests.get(history.your_plan.code()) else return
  record(:yours, best.design, best.spores)
}
