// Each role, who has it, and which other roles it could share an actor with.
import extra/term_ui as ui
import ./app { App }
import ./changes
import ./chart
import ./limits
import ./limits_view
import ./plan { Plan }
import ./styles
import ./wording

const columns = [
  ui.TableColumn { title: "Role", width: :at_most(20) },
  ui.TableColumn { title: "Words", width: :fixed(5), align: :right },
  ui.TableColumn { title: "Actor (* pinned)", width: :at_most(20) },
  ui.TableColumn { title: "Limits", width: :fixed(6) },
  ui.TableColumn { title: "Onstage" },
]

// Eighteen names that are as wide as their column take this many rows of 80 characters.
const partner_rows = 7

// Names that aren't in the script come last, so that their pins and limits can be taken out.
pub fn show(edit state: App) {
  plan = state.editor.plan
  names = plan.roles.map(role => role.name) + Set.of(plan.stray_pins + plan.stray_limits).keys()
  state.role_row = ui.table_list("roles", columns, names.size, state.role_row, (row, column) => {
    if column == 3 {
      ui.label(if plan.limits.any(limit => limit.is_on(names[row])) { "+" } else { "" })
    } else if row < plan.roles.size {
      cell(plan.value, row, column)
    } else {
      stray_cell(state, names[row], column)
    }
  })

  role = state.role_row
  name = names.get(role) else return
  limits_view.summary(plan.value, name)
  if role < plan.roles.size {
    ui.column(
      height: :at_most(partner_rows),
      () => ui.text(partners(plan.value, role), style: styles.accent),
    )
    if ui.is_pressed(:enter, help: "pin") { state.choose_actor(role) }
  }

  if ui.is_pressed(:char('d'), help: "unpin") {
    state.editor.apply("Unpinned {name}", (edit edited) => edited.unpin(name))
  }

  if ui.is_pressed(:char('r'), help: "rename role") {
    if role < plan.roles.size {
      state.prompt(:rename(name))
    } else {
      state.message = "{name} isn't in the script, so it can't be renamed."
    }
  }

  if role < plan.roles.size { limits_view.adding_keys(edit state, name) }
  limits_view.removing_key(edit state, name)
}

fn cell(plan: Plan, role: Size, column: Size) {
  is_cut = plan.roles[role].is_cut()
  style = if is_cut {
    styles.muted
  } else if plan.cast[role] is none {
    styles.bad
  } else {
    styles.plain
  }

  match column {
    0 => ui.label(plan.roles[role].name, style: style)
    1 => ui.label("{plan.roles[role].words}", style: style, align: :right)
    2 => {
      actor = plan.actor_name(role) else if is_cut { "-" } else { "UNCAST" }
      ui.label(if plan.pins[role] is none { actor } else { "{actor}*" }, style: style)
    }
    _ if is_cut => ui.label("cut from the play", style: style)
    else => chart.strip(plan, [(role, style)])
  }
}

fn stray_cell(state: App, name: Str, column: Size) {
  text = match column {
    0 => Text(name)
    1 => ""
    2 => if state.editor.play.pin_of(name) is some(actor) { "{actor}*" } else { "-" }
    else => "not in the script"
  }

  ui.label(text, style: styles.caution)
}

fn partners(plan: Plan, role: Size) -> Text {
  chosen = plan.roles[role]
  if chosen.is_cut() { return "{chosen.name} needs no actor." }

  var names = List<Text>()
  for at, other in plan.roles {
    if at != role
        and not other.is_cut()
        and limits.let_share(plan.limits, chosen.name, other.name)
        and changes.can_share(plan.backstage, plan.roles, role, at) {
      names.push(other.name)
    }
  }

  if names.is_empty() and plan.own_obstacle(role) is some(own) {
    return "Its own change, {wording.sentence(plan, own)}"
  }

  "{chosen.name} can share an actor with {if names.is_empty() { "no role" } else { names.join(", ") }}."
}

// Lists the actors, each with what would stand in the way. Any of them can be pinned.
pub fn pin_dialog(edit state: App, role: Size) {
  plan = state.editor.plan
  name = plan.roles[role].name
  ui.dialog("pin", "Pin {name} to", width: :percent(96), height: :percent(70), () => {
    if plan.own_obstacle(role) is some(own) {
      ui.text("Whoever plays it: {wording.sentence(plan.value, own)}", style: styles.bad)
    }

    state.choice_row = ui.list("actors", plan.actors.size, state.choice_row, actor => {
      if wording.reason_against(plan.value, actor, role) is some(reason) {
        ui.text("{plan.actors[actor]}: {reason}", style: styles.caution)
      } else {
        ui.label("{plan.actors[actor]}: free", style: styles.good)
      }
    })

    if ui.is_pressed(:enter, help: "pin") {
      actor = plan.actors[state.choice_row]
      state.dialog = none
      state.attempt("Pinned {name} to {actor}", (edit edited) => edited.pin(name, actor))
    }

    if ui.is_pressed(:escape, help: "back") { state.dialog = none }
    ui.key_help()
  })
}
