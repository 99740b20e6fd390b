// The company, with each actor's evening.
import extra/term_ui as ui
import extra/tui { Color, Run, Style }
import ./app { App }
import ./casting { Actor }
import ./chart
import ./plan { Plan }
import ./styles

const role_colors: [Color; 5] = [:cyan, :magenta, :green, :yellow, :blue]

pub fn show(edit state: App) {
  plan = state.editor.plan
  if plan.actors.is_empty() {
    ui.text("There are no actors yet. Press a to add one.", style: styles.muted)
  }

  state.actor_row =
    ui.list("actors", plan.actors.size, state.actor_row, actor => evening(plan.value, actor))

  if ui.is_pressed(:char('a'), help: "add") { state.prompt(:new_actor) }
  if plan.actors.get(state.actor_row) is some(name) and ui.is_pressed(:char('d'), help: "remove") {
    state.attempt("Removed {name}", (edit edited) => edited.remove_actor(name))
  }

  // Roles stay put while they can, so a new actor may have nothing to do until this is asked for.
  if ui.is_pressed(:char('r'), help: "recast afresh") {
    state.attempt("Recast all but the pins", (edit edited) => edited.keep_proposals(Set()))
  }
}

fn evening(plan: Plan, actor: Actor) {
  var runs: List<Run> = [Run { text: plan.actors[actor], style: styles.strong }]
  var colored = List<(Size, Style)>()
  for at, role in plan.roles_of(actor) {
    style = Style { color: role_colors[at % role_colors.size] }
    pin = if plan.pins[role] is none { "" } else { "*" }
    runs.push(Run { text: "  {plan.roles[role].name}{pin}", style })
    colored.push((role, style))
  }

  if colored.is_empty() { runs.push(Run { text: "  no role", style: styles.muted }) }
  ui.styled_text(runs)
  chart.strip(plan, colored)
}
