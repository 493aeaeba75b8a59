// Opening a link to a star or a glade, and copying one.
import browser
import router
import widgets/toasts
import ./chosen
import ./design { Design }
import ./glade { Glade }
import ./history
import ./place { Place }
import ./plan { from_code }
import ./their_glade

task open_link {
  (star_code, glade_code) = (router.query("star"), router.query("glade"))
  shared = Design.from_code(star_code else "")
  (given, made) = (Glade.from_name(glade_code else ""), from_code(glade_code else ""))
  is_star_unread = star_code is not none and shared is none
  is_glade_unread = glade_code is not none and given is none and made is none
  if is_star_unread {
    toasts.show("That link's star couldn't be read.", kind: :error)
  }

  if is_glade_unread {
    toasts.show("That link's glade couldn't be read.", kind: :error)
  }

  if is_star_unread or is_glade_unread { return }

  if shared is some(linked) {
    history.look_at(linked)
    if given is some(glade) { chosen.visit(:given(glade)) }
  }

  if made is some(plan) {
    their_glade.replace_with(plan)
    chosen.choose(:theirs)

    // Once a challenge is saved, a reload shouldn't put it back over a newer one.
    if shared is none and their_glade.is_saved { router.replace("/") }
  }
}

// Once the star has been saved, a reload should come back to it in this glade, and not to a link's.
pub fn leave_link() {
  chosen.save_place()
  if router.query("star") is not none { router.replace("/") }
}

// A link names one of the five glades, and spells out any other.
fn code_for(place: Place) -> Text {
  match place {
    :given(glade) => glade.name
    :yours => history.your_plan.code()
    :theirs => their_glade.plan.code()
  }
}

// What the link button's link carries.
pub live subject: Str = if chosen.place is :given(_) {
  "this star"
} else {
  "this star and its glade"
}

pub fn copy_link() {
  query = "?star={history.stars.shown().code()}&glade={code_for(chosen.place)}"
  share(query, "Copied a link to {@subject}.")
}

pub fn copy_challenge() {
  share("?glade={code_for(:yours)}", "Copied a challenge, which leaves out your star.")
}

action share(query: Text, notice: Text) {
  skip if running

  link = "{window.location.origin}{window.location.pathname}{query}"
  if await Clipboard.write(link) {
    toasts.show(notice, kind: :success)
  } else {
    toasts.show("This browser wouldn't copy the link. It's {link}", kind: :error, duration: 0s)
  }
}
