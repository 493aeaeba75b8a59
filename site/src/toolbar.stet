// The buttons at the top of the workbench, which act on the star as a whole.
import browser
import icons { Icon }
import widgets/menus
import widgets/toasts
import ./bench
import ./history
import ./records
import ./starters { Starter }
import ./undo_redo

pub action share(query: Text, notice: Text) {
  skip if running

  link = "{window.location.origin}{window.location.pathname}{query}"
  if await Clipboard.write(link) {
    toasts.show(notice, kind: :success)
  } else {
    toasts.show("This browser wouldn't copy the link. It's {link}", kind: :error, duration: 0s)
  }
}

pub view Toolbar() {
  <StartFrom/>
  <UndoAndShare/>
}

// The glade's editor has these too.
pub view UndoAndShare() {
  subject = if bench.place is :given(_) { "this star" } else { "this star and its glade" }

  <button
    class="ghost icon"
    aria-label="Undo"
    data-tip="Undo"
    data-tip-keys="Ctrl+Z"
    disabled={not history.can_undo}
    on.click={undo_redo.undo()}
  >
    <Icon name={icons.undo_2}/>
  </button>
  <button
    class="ghost icon"
    aria-label="Redo"
    data-tip="Redo"
    data-tip-keys="Ctrl+Shift+Z"
    disabled={not history.can_redo}
    on.click={undo_redo.redo()}
  >
    <Icon name={icons.redo_2}/>
  </button>
  <button
    class="ghost icon"
    aria-label="Copy a link"
    data-tip="Copy a link to {subject}"
    on.click={share(bench.link_query, "Copied a link to {subject}.")}
  >
    <Icon name={icons.link}/>
  </button>
}

view StartFrom() {
  <menus.Menu class="ghost">
    view label() {
      "Start from"
      <Icon name={icons.chevron_down}/>
    }
    for starter in Starter.all {
      <menus.MenuItem aria-label={starter.title} on.click={bench.start_from(starter.design())}>
        {starter.title}
        <small class="muted end">{starter.about}</small>
      </menus.MenuItem>
    }
    if records.best_in(bench.place) is some(best) {
      <menus.MenuItem aria-label="Your best here" on.click={bench.start_from(best.design)}>
        "Your best here"
        <small class="muted end">"{best.spores.with_commas()} spores"</small>
      </menus.MenuItem>
    }
  </menus.Menu>
}
