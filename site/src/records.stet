// The best star so far in each glade, which is kept in the browser.
import json { Json }
import storage
import ./design { Design }
import ./glade { Glade }
import ./scored { Scored }

// A best as it's saved. `star` is a design's code. The rules may have changed since it scored
// `spores`, so that's never used, but an older version of the page can't read a best without it.
data Best { spores: Int = 0, star: Text }
Best is Json

live saved = storage.slot("dew.bests", Map<Text, Best>(), from_text: read_each)

// One glade's damaged entry doesn't cost the others theirs.
fn read_each(text: Str) -> Map<Text, Best>? {
  if json.try_decode<Map<Text, Best>>(text) is some(whole) { return whole }
  var readable = Map<Text, Best>()
  for name, raw in try json.try_decode<Map<Text, json.RawJson>>(text) {
    if json.try_decode<Best>(raw.text()) is some(entry) { readable[name] = entry }
  }

  readable
}

fn scored_again(entry: Best?, glade: Glade) -> Scored? {
  Scored.of(try Design.from_code(try entry?.star), glade)
}

// Scoring takes a whole trial, so each glade has its own, which runs only when its entry changes.
helper scoring(glade: Glade) {
  live entry: Best? = @saved.value.get(glade.name)
  pub live best = scored_again(@entry, glade)
}

live oak = scoring(:oak)
live gap = scoring(:gap)
live drought = scoring(:drought)
live showers = scoring(:showers)
live ring = scoring(:ring)

pub fn best_in(glade: Glade) -> Scored? {
  match glade {
    :oak => @oak.best
    :gap => @gap.best
    :drought => @drought.best
    :showers => @showers.best
    :ring => @ring.best
  }
}

pub fn has_won(glade: Glade) -> Bool { best_in(glade) is some(best) and best.spores >= glade.goal }

fn beats(spores: Int, best: Scored?) -> Bool { spores > (best?.spores else 0) }

pub fn record(glade: Glade, design: Design, spores: Int) {
  if not beats(spores, best_in(glade)) { return }
  @saved.change(it => {
    // Another tab may have just saved a better one.
    if beats(spores, scored_again(it.get(glade.name), glade)) {
      it[glade.name] = Best { spores, star: design.code() }
    }
  })
}
