// Every change in the plan, in running order.
import extra/term_ui as ui
import ./app { App }
import ./changes { Change }
import ./plan { Plan }
import ./seconds
import ./styles
import ./wording

const columns = [
  ui.TableColumn { title: "At", width: :fit, align: :right },
  ui.TableColumn { title: "Actor", width: :at_most(12) },
  ui.TableColumn { title: "Change" },
  ui.TableColumn { title: "Off", width: :fit, align: :right },
  ui.TableColumn { title: "Needs", width: :fit, align: :right },
  ui.TableColumn { title: "", width: :fit },
]

pub fn show(edit state: App) {
  plan = state.editor.plan
  if plan.changes.is_empty() { return ui.text("Nobody has to change.", style: styles.muted) }
  state.change_row = ui.table_list(
    "changes",
    columns,
    plan.changes.size,
    state.change_row,
    (row, column) => {
      change = plan.changes[row]
      ui.label(
        cell(plan.value, change, column),
        style: styles.of_change(change),
        align: columns[column].align,
      )
    },
  )

  chosen = plan.changes[state.change_row]
  if ui.is_pressed(:enter, help: "go to line") { state.go_to(wording.line_of(chosen)) }
  if ui.is_pressed(:char('t'), help: "set time") {
    state.prompt(:timing(none), "{chosen.from.appearance.outfit} > {chosen.to.appearance.outfit}: ")
  }
}

fn cell(plan: Plan, change: Change, column: Size) -> Text {
  match column {
    0 => seconds.show(plan.backstage.clock.seconds_before(wording.line_of(change)))
    1 => wording.actor_of(plan, change)
    2 => wording.from_and_to(plan, change)
    3 => wording.times(change).0
    4 => wording.times(change).1
    else => wording.verdict(change)
  }
}
