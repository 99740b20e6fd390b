// The costume shop's times.
import extra/term_ui as ui
import ./app { App }
import ./seconds
import ./shop
import ./styles

const columns = [
  ui.TableColumn { title: "Out of", width: :at_most(28) },
  ui.TableColumn { title: "Into", width: :at_most(28) },
  ui.TableColumn { title: "Takes" },
]

pub fn show(edit state: App) {
  timings = state.editor.play.shop.timings()
  strays = state.editor.plan.stray_outfits
  state.shop_row = ui.table_list("shop", columns, timings.size, state.shop_row, (row, column) => {
    timing = timings[row]
    match column {
      0 => outfit(timing.from, strays)
      1 => outfit(timing.to, strays)
      else => ui.label(seconds.show(timing.seconds))
    }
  })

  if state.editor.play.shop.listed(shop.any_outfit, shop.any_outfit) is none {
    ui.text(
      "Only the changes listed are allowed. To cover the rest, add * > *: TIME.",
      style: styles.caution,
    )
  }

  if ui.is_pressed(:char('a'), help: "add") { state.prompt(:timing(none)) }
  chosen = timings.get(state.shop_row) else return
  if ui.is_pressed(:enter, help: "edit") { state.prompt(:timing(chosen), chosen.written()) }
  if ui.is_pressed(:char('d'), help: "remove") {
    state.attempt(
      "Removed {chosen.written()}",
      (edit edited) => edited.shop.remove(chosen.from, chosen.to),
    )
  }
}

fn outfit(name: Str, strays: [Text]) {
  if name == shop.any_outfit { return ui.label("* (any outfit)") }
  if strays.has(name) {
    ui.label("{name} (not worn)", style: styles.caution)
  } else {
    ui.label(name)
  }
}
