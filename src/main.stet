// smallcast PLAY
//
// Edits a play, and shows which roles one actor can share as its lines are cut.
import cli
import io
import screen_io { ScreenIo }
import terminal
import extra/term_ui as ui
import ./app { App }
import ./play_file
import ./view

// Edits a play, and shows which roles one actor can share as its lines are cut.
data Options { play: cli.File }

Options is cli.Cli { play as "PLAY" }

// How long the program has to finish after a signal such as SIGTERM.
const time_to_stop = 5s

// Takes over the terminal, runs the view until it ends, and then puts the terminal back.
fn run_on_screen(edit app: App) -> ui.Ending {
  (ending, received) = terminal.full_screen(time_to_stop, screen => with ScreenIo = screen.io() {
    ui.run(edit app, (edit draft, edit provider) => with ui.View = edit provider {
      view.show(edit draft)
    })
  })

  // If a signal stopped the program, it exits by that signal once main has returned.
  if received is some(signal) { Signals.exit_with_signal(signal) }
  ending
}

fn main() -> u8 {
  options = cli.read<Options>("smallcast") catch e { return cli.report(e) }
  opened = play_file.parse(io.read_text(options.play.path())) catch e {
    return io.report(1, "smallcast: can't open the play: {e}")
  }

  var app = App(opened)
  ending = run_on_screen(edit app) catch e {
    return io.report(1, "smallcast: can't use the terminal: {e}")
  }

  match ending {
    :quit => 0
    :interrupted => 130  // as a shell reports Ctrl-C
  }
}
