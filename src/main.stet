// smallcast PLAY
//
// Edits a play, and shows which roles one actor can share as its lines are cut.
import cli
import io
import screen_io { ScreenIo }
import terminal
import extra/term_ui as ui
import ./files { Document, Places }
import ./play_file
import ./view

// Edits a play, and shows which roles one actor can share as its lines are cut.
data Options {
  play: cli.File,     // the play's file, which is made if it's missing
  export: cli.File?,  // where to export the plan, if not PLAY.plan.txt in this folder
}

Options is cli.Cli { play as "PLAY", export as "--export FILE" }

// How long the program has to finish after a signal such as SIGTERM.
const time_to_stop = 5s

// Takes over the terminal, runs the view until it ends, and then puts the terminal back.
fn run_on_screen(edit document: Document, places: Places) -> ui.Ending {
  (ending, received) = terminal.full_screen(time_to_stop, screen => with ScreenIo = screen.io() {
    ui.run(edit document, (edit draft, edit provider) => with ui.View = edit provider {
      view.show(edit draft.app, draft.memory)
      draft.serve(places)
    })
  })

  // If a signal stopped the program, it exits by that signal once main has returned.
  if received is some(signal) { Signals.exit_with_signal(signal) }
  ending
}

// Leaves unsaved work in a file of its own, since the user hasn't said that it should be kept.
fn keep_unsaved(edit document: Document, places: Places) {
  claim Document.rescue called
    or (Document.look_at_file(path: places.play) called and document.is_saved())

  document.look_at_file(places.play)
  if document.is_saved() { return }
  name = document.rescue(places) catch e {
    Console.print(play_file.format(document.app.editor.play.value))
    return io.print_error("smallcast: can't keep your unsaved work, so it's printed above: {e}")
  }

  io.print_error("smallcast: your unsaved work is in {name}")
}

fn main() -> u8 {
  options = cli.read<Options>("smallcast") catch e { return cli.report(e) }
  (whole, after_folder) = options.play.text().cut_last('/')
  name = after_folder else whole
  places = Places {
    play: options.play.path(),
    export: if options.export is some(file) { file.path() } else { "./{name}.plan.txt" },
    name,
  }

  var document = files.open(places.play) catch e {
    return io.report(1, "smallcast: can't open the play: {e}")
  }

  ending = run_on_screen(edit document, places) catch e {
    keep_unsaved(edit document, places)
    return io.report(1, "smallcast: can't use the terminal: {e}")
  }

  if ending is :quit { return 0 }
  keep_unsaved(edit document, places)
  130  // as a shell reports Ctrl-C
}
