// What the chosen glade asks for, with the buttons that only Your glade has.
import icons { Icon }
import ./bests
import ./chosen
import ./editing
import ./links
import ./navigation
import ./playback

pub view Brief() {
  <p class="brief">
    <span>{chosen.place.brief()}</span>
    <span class="goal">
      "Goal: {playback.setting.goal.with_commas()} spores beyond the leaves"
      if playback.setting.limits_segments() {
        ", with at most {playback.setting.most_segments} segments"
      }
      if bests.best_in(chosen.place) is some(best) { " · Best: {best.spores.with_commas()}" }
    </span>
  </p>
  if chosen.place == :yours {
    <div class="making">
      <button
        id="edit-glade"
        class="small"
        aria-pressed={editing.is_open}
        on.click={navigation.toggle_editor()}
      >
        <Icon name={icons.pencil}/>
        "Edit the glade"
      </button>
      <button class="small" disabled={not bests.has_won(:yours)} on.click={links.copy_challenge()}>
        <Icon name={icons.send}/>
        "Copy a challenge"
      </button>
      if not bests.has_won(:yours) {
        <small class="muted">"Your best has to win it first."</small>
      }
    </div>
  }
}
