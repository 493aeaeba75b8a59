// Opening the page, working its controls and reading what it shows.
import test_tabs { BrowserTab, css, open_blank_tab, open_tab, role, wait }
import ../design { Bearing }
import ../plan { Plan, copy_of }
import ./sample_stars { walker }
import ./saved { come_back_to }

// Painting is slow without a GPU, so these tests ask for few frames.
pub fn open_page(address: Str = "/") -> BrowserTab {
  tab = open_tab(address)
  tab.set_frame_rate(4)
  tab
}

// The editor, with the end of this star's trial on show. No trial has counted as a best.
pub fn open_editor(code: Str = walker, plan: Plan = copy_of(:oak)) -> BrowserTab {
  tab = open_blank_tab()
  come_back_to(tab, code, :yours, plan: plan)
  tab.click("Edit the glade")
  tab.click("Skip to the end")
  tab
}

// Goes to Your glade, and opens its editor.
pub fn edit_your_glade(tab: BrowserTab) {
  for target in [role(:tab, "Your glade"), "Edit the glade"] { tab.click(target) }
}

pub fn start_from(tab: BrowserTab, name: Str) {
  tab.click("Start from")
  tab.click(role(:menuitem, name))
}

pub fn enter(tab: BrowserTab, field: Str, text: Str) {
  tab.type(field, text)
  tab.press("enter")
}

// Turns the Inchling into the Walker.
pub fn build_the_walker(tab: BrowserTab) {
  for button in ["Segment 1: 0.2 mm", "Segment 2: 0.2 mm", "Add a segment", "Copy to all rays"] {
    tab.click(button)
  }
}

pub fn clock(tab: BrowserTab) -> Text { tab.texts(css(".clock > *")).join(" · ") }

pub fn goal_line(tab: BrowserTab) -> Text { tab.texts(css(".brief .goal")).join("") }

// The spores beyond the leaves, lost and still held, and the distance from the start.
pub fn figures(tab: BrowserTab) -> List<Text> { tab.texts(css(".tally dd")) }

// What's chosen for each segment of the ray in hand, such as "Top 0.4 mm None".
pub fn rows(tab: BrowserTab) -> List<Text> {
  labels = [
    "Top", "Under", "0.2 mm", "0.4 mm", "0.6 mm", "0.8 mm", "1.0 mm", "None", "Pull", "Push",
  ]
  List.filled_by(tab.count(css(".segment")), at => {
    labels.filter(label => tab.is_checked("Segment {at + 1}: {label}")).join(" ")
  })
}

// Those of the Inchling's east ray, which the page opens with.
pub const inchling_rows: List<Text> = [
  "Top 0.4 mm None", "Top 0.4 mm None", "Top 0.2 mm None", "Top 0.2 mm Pull",
]

// The count of the star's segments, if it shows, and whether it's a warning.
pub fn count_shown(tab: BrowserTab) -> (Text, Bool) {
  (tab.texts(css(".segment-count")).join(""), tab.count(css(".segment-count.over")) == 1)
}

pub fn has_in_hand(tab: BrowserTab, bearing: Bearing) -> Bool {
  tab.texts(css("h3"))[0].starts_with("{bearing.label} ray")
}

// The address that this button copies, without its site.
pub fn link_from(tab: BrowserTab, button: Str) -> Text {
  tab.click(button)
  wait(1s)
  (_, some(query)) = (tab.copied() else "").cut('?') else panic("no link")
  "/?{query}"
}

// The whole star's code, as a link to it has it.
pub fn linked_star(tab: BrowserTab) -> Text {
  link = link_from(tab, "Copy a link")
  (link.strip_prefix("/?star=") else panic("no star")).cut('&').0
}
