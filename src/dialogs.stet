// The questions that are asked on top of a screen.
import extra/term_ui as ui
import ./app { App, Save }

pub fn show(edit state: App) {
  match state.dialog else return {
    :unsaved => unsaved(edit state)
    :overwrite(request) => overwrite(edit state, request)
  }
}

fn unsaved(edit state: App) {
  ui.dialog("unsaved", "Save your changes?", () => {
    if ui.is_pressed(:char('y'), help: "save and quit") {
      state.ask(:save(Save { then_quits: true }))
    }

    if ui.is_pressed(:char('n'), help: "discard") { state.is_finished = true }
    back_and_help(edit state)
  })
}

fn overwrite(edit state: App, request: Save) {
  ui.dialog("overwrite", "Someone else has changed the file", () => {
    ui.text("If you save over it, their changes will be lost.")
    if ui.is_pressed(:char('o'), help: "overwrite") {
      state.ask(:save(Save { ..request, overwrites: true }))
    }

    back_and_help(edit state)
  })
}

fn back_and_help(edit state: App) {
  if ui.is_pressed(:escape, help: "back") { state.dialog = none }
  ui.key_help()
}
