// What every screen shows, and the keys that work on all of them.
import extra/term_ui as ui
import ./actors_view
import ./app { App, Tab }
import ./changes_view
import ./dialogs
import ./file_memory { FileMemory }
import ./plan { Plan }
import ./problems_view
import ./roles_view
import ./script_view
import ./seconds
import ./shop_view
import ./styles
import ./wording

const news_rows = 3

// This runs again after every key, so the state may change only inside a handler.
pub fn show(edit state: App, memory: FileMemory) {
  ui.intercept_keys(event => {
    is_redraw = event is :key(:char('l'), :ctrl)
    if not is_redraw { state.message = "" }
    false
  })

  heading(state, memory.has_all_of(state.editor.play))
  tabs(edit state)
  ui.with_size((columns, _) => match state.tab {
    :script => script_view.show(edit state, columns)
    :roles => roles_view.show(edit state)
    :actors => actors_view.show(edit state)
    :changes => changes_view.show(edit state)
    :shop => shop_view.show(edit state)
    :problems => problems_view.show(edit state)
  })

  ui.separator()
  last_edit(state)
  standing(state.editor.plan.value)

  if ui.is_pressed(:char('?'), help: "help") { state.dialog = :help }
  if ui.is_pressed(:char('u'), help: "undo") { state.undo() }
  if ui.is_pressed(:char('U')) { state.redo() }
  if ui.is_pressed(:char('w'), help: "save") { state.ask(:save(app.Save {})) }
  if ui.is_pressed(:char('e'), help: "export") { state.ask(:export) }
  if ui.is_pressed(:char('q'), help: "quit") { state.ask(:quit) }
  if state.message.is_empty() {
    ui.key_help()
  } else {
    ui.text(state.message, style: styles.strong)
  }

  dialogs.show(edit state)
  if state.is_finished { ui.quit() }
}

fn heading(state: App, is_saved: Bool) {
  running_time = seconds.show(state.editor.plan.backstage.clock.running_time())
  ui.row(gap: 2, () => {
    ui.label(state.editor.play.title, style: styles.strong, width: :fill)
    if not is_saved { ui.label("unsaved", style: styles.caution) }
    ui.label("runs {running_time}")
  })
}

fn tabs(edit state: App) {
  labels = Tab.all.map(tab => "{Int(tab) + 1} {tab.title}")
  var selected: Size = Int(state.tab)
  ui.tabs("tabs", labels.map(label => label[..]), edit selected, takes_focus: false)
  for at in 0..Tab.all.size {
    if ui.is_pressed(:char(Char(u8('1' + at)))) { selected = at }
  }

  state.tab = Tab.all[selected]
}

// This keeps its height, so that the script doesn't jump at each cut.
fn last_edit(state: App) {
  notices = state.editor.news.value
  unseen = notices.size - news_rows
  ui.column(height: :fixed(news_rows + 1), () => {
    more = if unseen > 0 { " ({unseen} more under Problems)" } else { "" }
    ui.label(state.editor.last_action + more, style: styles.strong)
    for notice in notices.first_items(news_rows) {
      ui.label(notice.text, style: styles.of_tone(notice.tone))
    }
  })
}

// The uncast roles and the conflicts are on every screen.
fn standing(plan: Plan) {
  if plan.uncast.is_empty() {
    ui.label("Uncast: none", style: styles.good)
  } else {
    ui.column(height: :at_most(4), () => {
      ui.text(
        "Uncast ({plan.uncast.size}): {wording.role_names(plan, plan.uncast)}",
        style: styles.bad,
      )
    })
  }

  (conflicts, breaches) = (plan.conflicts(), plan.breaches())
  first_conflict = conflicts.first().map(change => wording.actors_sentence(plan, change))
    else breaches.first().map(broken => wording.breach(plan, broken))
  if first_conflict is some(first) {
    ui.label("Conflicts ({conflicts.size + breaches.size}): {first}", style: styles.bad)
  }

  doubts = wording.doubts(plan)
  if doubts.first() is some(first) {
    ui.label("To check ({doubts.size}): {first.text}", style: styles.caution)
  }
}
