// Each role, who has it, and which other roles it could share an actor with.
import extra/term_ui as ui
import ./app { App }
import ./changes
import ./chart
import ./dialog_parts { choose }
import ./limits { Limit }
import ./limits_view
import ./plan { Plan }
import ./play { Play }
import ./styles
import ./wording

table Column | layout: ui.TableColumn {
  role       | ui.TableColumn { title: "Role", width: :at_most(20) }
  words      | ui.TableColumn { title: "Words", width: :fixed(5), align: :right }
  actor      | ui.TableColumn { title: "Actor (* pinned)", width: :at_most(20) }
  limits     | ui.TableColumn { title: "Limits", width: :fixed(6) }
  onstage    | ui.TableColumn { title: "Onstage" }
}

// A stray is a name that isn't in the script. Those come last, so that their pins and limits can be
// taken out.
type Row = role(Size) | stray(name: Text)

// Eighteen names that are as wide as their column take this many rows of 80 characters.
const partner_rows = 7

pub fn show(edit state: App) {
  plan = state.editor.plan
  rows = List.filled_by(plan.roles.size, role => Row.role(role))
    + Set.of(plan.stray_pins + plan.stray_limits).map(name => Row.stray(name))
  layouts = Column.all.map(column => column.layout)
  state.role_row = ui.table_list("roles", layouts, rows.size, state.role_row, (row, column) => {
    match rows[row] {
      :role(role) => role_cell(plan.value, role, Column.all[column])
      :stray(name) => stray_cell(state.editor.play.value, name, Column.all[column])
    }
  })

  match rows.get(state.role_row) else return {
    :role(role) => selected_role(edit state, role)
    :stray(name) => selected_stray(edit state, name)
  }
}

fn selected_role(edit state: App, role: Size) {
  plan = state.editor.plan
  name = plan.roles[role].name
  limits_view.summary(plan.value, name)
  ui.column(
    height: :at_most(partner_rows),
    () => ui.text(partners(plan.value, role), style: styles.accent),
  )

  if ui.is_pressed(:enter, help: "pin") { state.choose_actor(role) }
  unpinning_key(edit state, name)
  if is_rename_pressed() { state.prompt(:rename(name)) }
  limits_view.adding_keys(edit state, name)
  limits_view.removing_key(edit state, name)
}

fn selected_stray(edit state: App, name: Str) {
  limits_view.summary(state.editor.plan.value, name)
  unpinning_key(edit state, name)
  if is_rename_pressed() {
    state.message = "{name} isn't in the script, so it can't be renamed."
  }

  limits_view.removing_key(edit state, name)
}

fn unpinning_key(edit state: App, name: Str) {
  if ui.is_pressed(:char('d'), help: "unpin") {
    state.editor.apply("Unpinned {name}", (edit edited) => edited.unpin(name))
  }
}

fn is_rename_pressed() -> Bool { ui.is_pressed(:char('r'), help: "rename role") }

fn role_cell(plan: Plan, role: Size, column: Column) {
  is_cut = plan.roles[role].is_cut()
  style = if is_cut {
    styles.muted
  } else if plan.cast[role] is none {
    styles.bad
  } else {
    styles.plain
  }

  match column {
    :role => ui.label(plan.roles[role].name, style: style)
    :words => ui.label("{plan.roles[role].words}", style: style, align: :right)
    :actor => {
      actor = plan.actor_name(role) else if is_cut { "-" } else { "UNCAST" }
      ui.label(if plan.pins[role] is none { actor } else { "{actor}*" }, style: style)
    }
    :limits => limits_mark(plan.limits, plan.roles[role].name)
    :onstage if is_cut => ui.label("cut from the play", style: style)
    :onstage => chart.strip(plan, [(role, style)])
  }
}

fn stray_cell(source: Play, name: Str, column: Column) {
  text = match column {
    :role => Text(name)
    :words => ""
    :actor => if source.pin_of(name) is some(actor) { "{actor}*" } else { "-" }
    :limits => return limits_mark(source.limits, name)
    :onstage => "not in the script"
  }

  ui.label(text, style: styles.caution)
}

fn limits_mark(all: Set<Limit>, name: Str) {
  ui.label(if all.any(limit => limit.is_on(name)) { "+" } else { "" })
}

fn partners(plan: Plan, role: Size) -> Text {
  chosen = plan.roles[role]
  if chosen.is_cut() { return "{chosen.name} needs no actor." }

  var names = List<Text>()
  for at, other in plan.roles {
    if at != role
        and not other.is_cut()
        and limits.let_share(plan.limits, chosen.name, other.name)
        and changes.can_share(plan.backstage, plan.roles, role, at) {
      names.push(other.name)
    }
  }

  if names.is_empty() and plan.own_obstacle(role) is some(own) {
    return "Its own change, {wording.sentence(plan, own)}"
  }

  "{chosen.name} can share an actor with {if names.is_empty() { "no role" } else { names.join(", ") }}."
}

// Lists the actors, each with what would stand in the way. Any of them can be pinned.
pub fn pin_dialog(edit state: App, role: Size) {
  plan = state.editor.plan
  name = plan.roles[role].name
  warning =
    plan.own_obstacle(role).map(own => "Whoever plays it: {wording.sentence(plan.value, own)}")
  chosen = choose(edit state, "Pin {name} to", "pin", warning, plan.actors.size, actor => {
    if wording.reason_against(plan.value, actor, role) is some(reason) {
      ui.text("{plan.actors[actor]}: {reason}", style: styles.caution)
    } else {
      ui.label("{plan.actors[actor]}: free", style: styles.good)
    }
  })

  actor = plan.actors[chosen else return]
  state.attempt("Pinned {name} to {actor}", (edit edited) => edited.pin(name, actor))
}
