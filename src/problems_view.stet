// In full, all that the foot of the screen only has room to begin.
import extra/term_ui as ui
import ./app { App }
import ./casting { Actor }
import ./changes { Change }
import ./constraints { Constraint }
import ./news { Notice }
import ./plan { Plan }
import ./styles
import ./wording { Doubt }

// The list scrolls by whole entries, so each actor's obstacle has one of its own.
type Entry =
  | uncast(role: Size, reason: Text?)
  | obstacle(role: Size, actor: Actor)
  | conflict(Change)
  | breach(Constraint)
  | doubt(Doubt)
  | notice(Notice)

pub fn show(edit state: App) {
  plan = state.editor.plan
  entries = plan.uncast.flat_map(role => uncast_entries(plan.value, role))
    + plan.conflicts().map(change => Entry.conflict(change))
    + plan.breaches().map(broken => Entry.breach(broken))
    + wording.doubts(plan.value).map(doubt => Entry.doubt(doubt))
    + state.editor.news.value.map(notice => Entry.notice(notice))
  if entries.is_empty() {
    return ui.text("Every role is cast, and every change is in time.", style: styles.good)
  }

  state.problem_row =
    ui.list("problems", entries.size, state.problem_row, at => draw(plan.value, entries[at]))
  if line_of(plan.value, entries[state.problem_row]) is some(line)
      and ui.is_pressed(:enter, help: "go to line") {
    state.go_to(line)
  }
}

fn uncast_entries(plan: Plan, role: Size) -> List<Entry> {
  reason = wording.why_nobody(plan, role)
  obstacle_count = if reason is none { plan.actors.size } else { 0 }
  [Entry.uncast(role, reason)]
    + List.filled_by(obstacle_count, actor => Entry.obstacle(role, actor))
}

fn draw(plan: Plan, entry: Entry) {
  match entry {
    :uncast(role, reason) => {
      ui.text("Uncast: {plan.roles[role].name}", style: styles.bad)
      if reason is some(text) { indented(text) }
    }
    :obstacle(role, actor) => indented(wording.why_not(plan, actor, role))
    :conflict(change) =>
      ui.text("Conflict: {wording.actors_sentence(plan, change)}", style: styles.bad)
    :breach(broken) => ui.text("Conflict: {wording.breach(plan, broken)}", style: styles.bad)
    :doubt(doubt) => ui.text("To check: {doubt.text}", style: styles.caution)
    :notice(notice) => ui.text("Last edit: {notice.text}", style: styles.of_tone(notice.tone))
  }
}

fn indented(text: Str) { ui.column(padding: (2, 0), () => ui.text(text)) }

fn line_of(plan: Plan, entry: Entry) -> Size? {
  match entry {
    :uncast(role, _) | :obstacle(role, _) => plan.roles[role].appearances[0].enters
    :conflict(change) => wording.line_of(change)
    :breach(broken) => plan.roles[broken.roles()[0]].appearances[0].enters
    :doubt(doubt) => doubt.line
    :notice(_) => none
  }
}
