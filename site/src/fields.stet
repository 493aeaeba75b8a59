// Fields that show a value, and hand on what's typed in its place once that's entered.
import widgets/shortcuts
import ./history
import ./refusal
import ./undo_redo

// It shows `text`, except while there's typing that isn't yet entered.
pub view Field(label: Str, text: Text, on.enter: Text, ...input) {
  var typing: Text? = none
  live id: HtmlName = "field-{label}"

  task follow_text {
    restart on text

    @typing = none
  }

  fn enter() {
    typed = @typing.take() else return
    on.enter(typed)
    refusal.keep_in_view(@id)
  }

  // Undo takes back only the typing, if there is any. A Redo drops it, and goes on to the page.
  fn press(event: KeyEvent) {
    if @typing is none { return }
    if shortcuts.keys_of(event) == "enter" { enter() }
    match undo_redo.shortcut_of(event) else return {
      :undo => {
        @typing = none
        event.prevent_default()
        event.stop_propagation()
      }
      :redo => if history.can_redo { @typing = none }
    }
  }

  // The browser sends no change for typing that ends as it began, so Enter and blur are heard too.
  <input
    id={@id}
    aria-label={label}
    value={@typing else text}
    on.input={@typing = value}
    on.change={enter()}
    on.blur={enter()}
    on.keydown={press(event)}
    ...
  />
}

// `rule` says which numbers are allowed, for when what's typed isn't one.
pub view Number(label: Str, number: Int, rule: Str, step: Int = 1, on.change: Int) {
  fn enter(typed: Str) {
    if read_whole_number(typed) is some(whole) {
      on.change(whole)
    } else {
      refusal.give("Write a whole number. {rule}")
    }
  }

  <Field type="number" label={label} step={step} text="{number}" on.enter={enter(value)}/>
}

// Such as "-70" or "12.0", but not "62.5".
fn read_whole_number(text: Str) -> Int? {
  (digits, fraction) = text.cut('.')
  if (fraction else "").bytes.all(it => it == '0') { digits.to_int() } else { none }
}
