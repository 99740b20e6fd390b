// What several dialogs have in common.
import extra/term_ui as ui
import ./app { App }
import ./styles

// Every dialog ends with this.
pub fn back_and_help(edit state: App) {
  if ui.is_pressed(:escape, help: "back") { state.dialog = none }
  ui.key_help()
}

// Shows a list to choose from, under any warning. At Enter, which the help calls `verb`, this
// closes the dialog and returns the row that was chosen.
pub fn choose(
  edit state: App,
  title: Str,
  verb: Str,
  warning: Text?,
  count: Size,
  draw_row: fn(Size),
) -> Size? {
  var chosen: Size? = none
  ui.dialog("choose", title, width: :percent(96), height: :percent(70), () => {
    if warning is some(text) { ui.text(text, style: styles.bad) }
    state.choice_row = ui.list("choices", count, state.choice_row, row => draw_row(row))
    if ui.is_pressed(:enter, help: verb) { (chosen, state.dialog) = (state.choice_row, none) }
    back_and_help(edit state)
  })

  chosen
}
