// The questions that are asked on top of a screen.
import extra/term_ui as ui
import ./app { App, Save }
import ./dialog_parts { back_and_help }
import ./help
import ./limits_view
import ./prompts { Question }
import ./roles_view
import ./styles

pub fn show(edit state: App) {
  match state.dialog else return {
    :help => ui.dialog("help", "Help", width: :fixed(78), () => {
      ui.text(help.text)
      back_and_help(edit state)
    })
    :unsaved => unsaved(edit state)
    :overwrite(request) => overwrite(edit state, request)
    :prompt(question) => prompt(edit state, question)
    :pin(role) => roles_view.pin_dialog(edit state, role)
    :limit(menu) => limits_view.dialog(edit state, menu)
  }
}

fn unsaved(edit state: App) {
  ui.dialog("unsaved", "Save your changes?", () => {
    if ui.is_pressed(:char('y'), help: "save and quit") {
      state.ask(:save(Save { then_quits: true }))
    }

    if ui.is_pressed(:char('n'), help: "discard") { state.is_finished = true }
    back_and_help(edit state)
  })
}

fn overwrite(edit state: App, request: Save) {
  ui.dialog("overwrite", "Someone else has changed the file", () => {
    ui.text("If you save over it, their changes will be lost.")

    // She doesn't expect this question, so its answer is a key that she wouldn't be typing anyway.
    if ui.is_pressed(:char('o'), mods: :ctrl, help: "overwrite") {
      state.ask(:save(Save { ..request, overwrites: true }))
    }

    back_and_help(edit state)
  })
}

fn prompt(edit state: App, question: Question) {
  // A whole scene can be pasted into the script.
  max_rows = if question is :edit_line(_) | :new_lines(_) { 8 } else { 1 }
  ui.dialog("prompt", prompts.title(question), width: :percent(96), () => {
    if ui.text_input("answer", edit state.draft, max_rows: max_rows) {
      prompts.submit(edit state, question)
    }

    ui.text(prompts.hint(question), style: styles.muted)
    if not state.complaint.is_empty() { ui.text(state.complaint, style: styles.bad) }
    back_and_help(edit state)
  })
}
