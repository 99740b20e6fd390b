// Shows the limits of the role that's selected, and adds or removes one.
import extra/term_ui as ui
import ./app { App, Menu }
import ./dialog_parts { choose }
import ./limits { Limit }
import ./plan { Plan }
import ./wording

// Whatever doesn't fit is in the list of limits to remove.
const summary_rows = 3

pub fn summary(plan: Plan, name: Str) {
  sentences = wording.limits_on(plan, name)
  if not sentences.is_empty() {
    ui.column(height: :at_most(summary_rows), () => ui.text(sentences))
  }
}

pub fn adding_keys(edit state: App, name: Str) {
  plan = state.editor.plan
  others = plan.roles.map(role => role.name).filter(other => other != name)
  if ui.is_pressed(:char('s'), help: "shortlist") {
    offer(edit state, "Add to {name}'s shortlist", plan.actors, actor => :shortlist(name, actor))
  }

  if ui.is_pressed(:char('a'), help: "apart") {
    offer(edit state, "Keep {name} apart from", others, other => :apart(name, other))
  }

  if ui.is_pressed(:char('b'), help: "double") {
    offer(edit state, "Double {name} with", others, other => :double(name, other))
  }
}

// Offers the limit that each name would make, unless the play has it already.
fn offer(edit state: App, title: Str, names: [Text], limit_with: fn(Str) -> Limit) {
  choices = names
    .map(name => (name, limit_with(name)))
    .filter(((_, limit)) => not state.editor.play.limits.has(limit.in_order()))
  state.choose_limit(Menu { title, choices })
}

pub fn removing_key(edit state: App, name: Str) {
  if ui.is_pressed(:char('x'), help: "drop limit") {
    choices = state.editor.play.limits.keys()
      .filter(limit => limit.is_on(name))
      .map(limit => (wording.limit_label(limit), limit))
    state.choose_limit(Menu { title: "Remove a limit on {name}", choices, removes: true })
  }
}

pub fn dialog(edit state: App, menu: Menu) {
  verb = if menu.removes { "remove" } else { "add" }
  chosen =
    choose(edit state, menu.title, verb, none, menu.choices.size, at => ui.text(menu.choices[at].0))
  limit = menu.choices[chosen else return].1
  if menu.removes {
    state.attempt(
      "Removed a limit: {wording.limit_label(limit)}",
      (edit edited) => edited.remove_limit(limit),
    )
  } else {
    state.attempt(
      "Added a limit: {wording.limit_label(limit)}",
      (edit edited) => edited.add_limit(limit),
    )
  }
}
