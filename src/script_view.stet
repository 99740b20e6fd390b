// The script, with where each actor is at the selected line.
import unicode
import extra/term_ui as ui
import extra/tui { Run, Style }
import ./app { App }
import ./casting { Actor }
import ./changes { Change }
import ./plan { Plan }
import ./prompts
import ./script { Cue }
import ./seconds
import ./styles
import ./wording

const wings_width = 27

// On a narrower screen, the script needs all the room.
const least_width_for_wings = 78

pub fn show(edit state: App, columns: Size) {
  ui.row(height: :fill, () => {
    ui.column(width: :fill, () => lines(edit state))
    if columns >= least_width_for_wings and state.line() is some(line) {
      wings(state.editor.plan.value, line)
    }
  })

  if state.line() is some(line) {
    if ui.is_pressed(:char('x'), help: "cut") { state.editor.toggle_strike(line, :line) }
    if ui.is_pressed(:char('s'), help: "cut speech") { state.editor.toggle_strike(line, :speech) }
    if ui.is_pressed(:char('X')) { state.editor.toggle_strike(line, :scene) }
    if ui.is_pressed(:enter, help: "edit") {
      state.prompt(:edit_line(line), state.editor.play.lines[line].text)
    }

    if ui.is_pressed(:char('O')) { state.prompt(:new_lines(line)) }
    if ui.is_pressed(:char('d')) {
      state.editor.apply("Deleted line {line + 1}", (edit edited) => edited.remove_line(line))
    }
  }

  if ui.is_pressed(:char('o')) {
    state.prompt(:new_lines(state.line().map(line => line + 1) else 0))
  }

  if ui.is_pressed(:char('/')) { state.prompt(:search) }
  if ui.is_pressed(:char('n')) { prompts.find_next(edit state) }
  if ui.is_pressed(:char('P')) { state.prompt(:pace, "{state.editor.play.pace}") }
  if ui.is_pressed(:char(']')) { state.next_scene() }
  if ui.is_pressed(:char('[')) { state.previous_scene() }
}

fn lines(edit state: App) {
  count = state.editor.play.lines.size
  if count == 0 {
    ui.text("The script is empty. Press o to add a line, or to paste some.", style: styles.muted)
  }

  state.cursor = ui.list("script", count, state.cursor, at => {
    line_row(state.editor.plan.value, at, state.editor.play.lines[at].text)
  })
}

fn line_row(plan: Plan, at: Size, text: Str) {
  cue = plan.cues[at]
  warnings = plan.warnings.filter(warning => warning.line == at)
  ui.row(() => {
    ui.label("{at + 1}", style: styles.muted, align: :right, width: :fixed("{plan.cues.size}".size))
    ui.styled_text([margin_mark(plan, at)], width: :fixed(2))
    ui.column(width: :fill, () => {
      ui.styled_text(line_runs(cue, text))
      for warning in warnings { ui.text("! {warning.text}", style: styles.caution) }
    })
  })
}

// A bar marks the lines that cover a quick change, which are the ones that it's risky to cut.
fn margin_mark(plan: Plan, at: Size) -> Run {
  if plan.cues[at].is_struck { return Run { text: "~", style: styles.muted } }
  covered = plan.changes.filter(change => change.is_quick() and covers(change, at))
  if covered.any(change => change.is_conflict()) { return Run { text: "!", style: styles.bad } }
  Run { text: if covered.is_empty() { " " } else { "┃" }, style: styles.caution }
}

fn covers(change: Change, line: Size) -> Bool {
  wording.line_of(change) <= line <= change.to.appearance.enters
}

fn line_runs(cue: Cue, text: Str) -> List<Run> {
  if cue.is_struck {
    return [Run { text, style: Style { dim: true, strike: true } }]
  }

  match cue.meaning {
    :heading(_) => [Run { text, style: Style { bold: true, underline: true } }]
    :speech(_, _, true) if text.find(':') is some(colon) => [
      Run { text: text[..colon + 1], style: styles.strong },
      Run { text: text[colon + 1..] },
    ]
    :speech(_, _, _) | :blank | :unreadable => [Run { text }]
    :enter(_) | :exit(_) | :exit_all_but(_) | :pause(_) => [Run { text, style: styles.accent }]
    :direction => [Run { text, style: Style { italic: true } }]
  }
}

fn wings(plan: Plan, line: Size) {
  time = seconds.show(plan.backstage.clock.seconds_before(line))
  name_width = min(plan.actors.map(name => unicode.display_width(name)).max() else 0, 8)
  ui.panel("At {time}", width: :fixed(wings_width), height: :fill, () => {
    ui.label(wording.scene_at(plan, line), style: styles.muted)
    for actor, name in plan.actors {
      ui.row(gap: 1, () => {
        ui.label(name, width: :fixed(name_width))
        whereabouts(plan, actor, line)
      })
    }

    for role in plan.uncast {
      if plan.roles[role].appearance_at(line) is not none {
        ui.label("{unicode.pad_end("?", name_width)} {plan.roles[role].name}", style: styles.bad)
      }
    }
  })
}

fn whereabouts(plan: Plan, actor: Actor, line: Size) {
  onstage = plan.roles_of(actor).filter(role => plan.roles[role].appearance_at(line) is not none)
  if not onstage.is_empty() {
    style = if onstage.size > 1 { styles.bad } else { styles.good }
    return ui.label(wording.role_names(plan, onstage), style: style, width: :fill)
  }

  changing =
    plan.changes.first_where(each => plan.cast[each.from.role] == actor and covers(each, line))
  change = changing else return ui.label("off", style: styles.muted)
  ui.label("→ {change.to.appearance.outfit}", style: styles.of_change(change), width: :fill)
  ui.label(signed_margin(change), style: styles.of_change(change))
}

fn signed_margin(change: Change) -> Text {
  match change.fit {
    :together | :untimed(_) => "?"
    :too_tight(offstage, needed) => "-{seconds.show(needed - offstage)}"
    :in_time(offstage, needed) => "+{seconds.show(offstage - needed)}"
  }
}
