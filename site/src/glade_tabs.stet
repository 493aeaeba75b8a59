// The row of tabs that a glade is chosen from.
import icons { Icon }
import widgets/tabs
import ./bests
import ./chosen
import ./navigation

pub view GladeTabs() {
  <tabs.Tabs
    id="glades"
    class="glades"
    aria-label="Glades"
    items={chosen.listed_places}
    selected={chosen.place}
    on.select={navigation.go_to(value)}
  >
    view label(place) {
      {place.title()}
      if bests.has_won(place) {
        <Icon name={icons.sparkles} class="won"/>
        <span class="sr-only">" (won)"</span>
      }
    }
  </tabs.Tabs>
}
