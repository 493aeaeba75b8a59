// The best star so far in each glade: when a star becomes one, and how it's kept in the browser.
import json { Json }
import storage
import ./bench
import ./chosen
import ./design { Design }
import ./editing
import ./history
import ./place { Place, places }
import ./playback
import ./scored { Scored, beats }
import ./setting { Setting }

// `star` is a design's code. The rules may have changed since it scored `spores`, so that's never
// used, but an older version of the page can't read a best without it.
data SavedBest { spores: Int = 0, star: Text }
SavedBest is Json

live saved = storage.slot("dew.bests", Map<Text, SavedBest>(), from_text: read_each)

// One glade's damaged entry doesn't cost the others theirs.
fn read_each(text: Str) -> Map<Text, SavedBest>? {
  if json.try_decode<Map<Text, SavedBest>>(text) is some(whole) { return whole }
  var readable = Map<Text, SavedBest>()
  for name, raw in try json.try_decode<Map<Text, json.RawJson>>(text) {
    if json.try_decode<SavedBest>(raw.text()) is some(entry) { readable[name] = entry }
  }

  readable
}

fn keeps_a_best(place: Place) -> Bool { place != :theirs }

fn scored_again(entry: SavedBest?, setting: Setting) -> Scored? {
  Scored.of(try Design.from_code(try entry?.star), setting)
}

// A glade's best is what its saved star scores there as the glade now stands.
data Standing { entry: SavedBest?, setting: Setting, best: Scored? }

live standings = Map.of(places.filter(keeps_a_best), place => (place, standing_in(place)))

// Scoring takes a whole trial, so a glade is scored again only when it or its entry has changed.
var last_standings = Map<Place, Standing>()

task keep_standings {
  restart on @standings

  @last_standings = @standings
}

fn standing_in(place: Place) -> Standing {
  (entry, setting) = (@saved.value.get(place.key()), chosen.setting_in(place))
  if @last_standings.get(place) is some(last) and last.entry == entry and last.setting == setting {
    return last
  }

  Standing { entry, setting, best: scored_again(entry, setting) }
}

pub fn best_in(place: Place) -> Scored? { @standings.get(place)?.best }

pub fn has_won(place: Place) -> Bool { best_in(place) is some(best) and best.is_win() }

// A star becomes a best only here, if it beats the one before. It's offered in two ways: when Undo
// or Redo brings back its glade, and when the ending of its trial is shown.
fn offer(place: Place, design: Design, spores: Int) {
  if not keeps_a_best(place) or not beats(design, spores, best_in(place)) { return }
  setting = chosen.setting_in(place)
  @saved.change(it => {
    // Another tab may have just saved a better one.
    if beats(design, spores, scored_again(it.get(place.key()), setting)) {
      it[place.key()] = SavedBest { spores, star: design.code() }
    }
  })
}

// Only one star is saved for Your glade, and an edit can let another take its place. So this has
// the best of each way that the glade has stood since the page was loaded, by the glade's code.
var earlier_bests = Map<Text, Scored>()

task remember_best {
  restart on best_in(:yours)

  (best, code) = (best_in(:yours) else return, history.your_plan.code())
  if beats(best.design, best.spores, @earlier_bests.get(code)) { @earlier_bests[code] = best }
}

// For when Undo or Redo has brought back a glade.
pub fn offer_earlier_best() {
  best = @earlier_bests.get(history.your_plan.code()) else return
  offer(:yours, best.design, best.spores)
}

live trial_shown = (bench.design, playback.setting)

// A change to Your glade's trial that came from another tab may have been made with that tab's
// editor open. So it doesn't count for an ending that was already on show here.
live is_changed_from_elsewhere = chosen.place == :yours and history.author == :other_tab

// A friend's star doesn't count, since the best that it would replace may be the only copy of one's
// own. Nor does a trial in the editor, where the glade may be only half made.
task offer_endings {
  run while playback.is_over and bench.is_own and not editing.is_open

  loop {
    offer(chosen.place, bench.design, playback.frame.sac.beyond)
    offered = @trial_shown
    await until @trial_shown != offered and not @is_changed_from_elsewhere
  }
}
