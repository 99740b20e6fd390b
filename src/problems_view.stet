// In full, all that the foot of the screen only has room to begin.
import extra/term_ui as ui
import ./app { App }
import ./changes { Change }
import ./news { Notice }
import ./plan { Plan }
import ./styles
import ./wording { Doubt }

type Entry = uncast(role: Size) | conflict(Change) | doubt(Doubt) | notice(Notice)

pub fn show(edit state: App) {
  plan = state.editor.plan
  entries = plan.uncast.map(role => Entry.uncast(role))
    + plan.conflicts().map(change => Entry.conflict(change))
    + wording.doubts(plan.value).map(doubt => Entry.doubt(doubt))
    + state.editor.news.value.map(notice => Entry.notice(notice))
  if entries.is_empty() {
    return ui.text("Every role is cast, and every change is in time.", style: styles.good)
  }

  state.problem_row =
    ui.list("problems", entries.size, state.problem_row, at => draw(plan.value, entries[at]))
  if line_of(plan.value, entries[state.problem_row]) is some(line)
      and ui.is_pressed(:enter, help: "go to line") {
    state.go_to(line)
  }
}

fn draw(plan: Plan, entry: Entry) {
  match entry {
    :uncast(role) => {
      ui.text("Uncast: {plan.roles[role].name}", style: styles.bad)
      ui.column(
        padding: (2, 0),
        () => for reason in wording.why_uncast(plan, role) { ui.text(reason) },
      )
    }
    :conflict(change) =>
      ui.text("Conflict: {wording.actors_sentence(plan, change)}", style: styles.bad)
    :doubt(doubt) => ui.text("To check: {doubt.text}", style: styles.caution)
    :notice(notice) => ui.text("Last edit: {notice.text}", style: styles.of_tone(notice.tone))
  }
}

fn line_of(plan: Plan, entry: Entry) -> Size? {
  match entry {
    :uncast(role) => plan.roles[role].appearances[0].enters
    :conflict(change) => wording.line_of(change)
    :doubt(doubt) => doubt.line
    :notice(_) => none
  }
}
