// The best trial so far in each glade, which is kept in the browser.
import json { Json }
import storage
import ./glade { Glade }
import ./sac { spores_at_first }

type Score = Int where 0 <= it <= spores_at_first

// `star` is the code of the design that did it.
pub data Best { spores: Score, star: Text }
Best is Json

live bests = storage.slot("dew.bests", Map<Text, Best>())

pub fn best_in(glade: Glade) -> Best? { @bests.value.get(glade.name) }

pub fn has_won(glade: Glade) -> Bool { best_in(glade) is some(best) and best.spores >= glade.goal }

pub fn record(glade: Glade, trial: Best) {
  @bests.change(it => {
    if trial.spores > (it.get(glade.name)?.spores else 0) { it[glade.name] = copy trial }
  })
}
