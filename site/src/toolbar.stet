// The buttons at the top of the workbench, which act on the star as a whole.
import icons { Icon }
import widgets/menus
import ./bench
import ./bests
import ./chosen
import ./history
import ./links
import ./starters { Starter }
import ./undo_redo { Shortcut }

pub view Toolbar() {
  <StartFrom/>
  <UndoAndShare/>
}

// The glade's editor has these too.
pub view UndoAndShare() {
  <button
    class="ghost icon"
    aria-label="Undo"
    data-tip="Undo"
    data-tip-keys={Shortcut.undo.caption}
    disabled={not history.can_undo}
    on.click={undo_redo.undo()}
  >
    <Icon name={icons.undo_2}/>
  </button>
  <button
    class="ghost icon"
    aria-label="Redo"
    data-tip="Redo"
    data-tip-keys={Shortcut.redo.caption}
    disabled={not history.can_redo}
    on.click={undo_redo.redo()}
  >
    <Icon name={icons.redo_2}/>
  </button>
  <button
    class="ghost icon"
    aria-label="Copy a link"
    data-tip="Copy a link to {links.subject}"
    on.click={links.copy_link()}
  >
    <Icon name={icons.link}/>
  </button>
}

view StartFrom() {
  <menus.Menu class="ghost">
    view label() {
      "Start from"
      <Icon name={icons.chevron_down}/>
    }
    for starter in Starter.all {
      <menus.MenuItem aria-label={starter.title} on.click={bench.start_from(starter.design())}>
        {starter.title}
        <small class="muted end">{starter.about}</small>
      </menus.MenuItem>
    }
    if bests.best_in(chosen.place) is some(best) {
      <menus.MenuItem aria-label="Your best here" on.click={bench.start_from(best.design)}>
        "Your best here"
        <small class="muted end">"{best.spores.with_commas()} spores"</small>
      </menus.MenuItem>
    }
  </menus.Menu>
}
