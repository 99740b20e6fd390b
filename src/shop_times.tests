// The shop edits the play's file while the director has it open.
import io
import system { FakeDisk, FakeLog }
import extra/term_ui as ui
import ./files { Document, Places }
import ./screens { down, night_watch }
import ./view

with Log = FakeLog.new(), Fs, Disk, FileInfo, FileControl = FakeDisk.new()

type Office { document: Document, session: ui.Session }

fn Office.new(text: Str = night_watch) -> Office {
  run_as_written()
  io.save("night.play", text)
  Office { document: files.open("night.play"), session: ui.Session.new((80, 24)) }
}

// Types the keys, and returns the words on the screen.
fn Office.press(edit self, keys: Str) -> Text {
  @session.send_keys(keys)
  frame = @session.render((edit provider) => with ui.View = edit provider {
    view.show(edit @document.app)
    @document.serve(Places { play: "night.play", export: "plan.txt", name: "night.play" })
  })

  frame.text().words().list().join(" ")
}

fn shop_writes(was: Str, now: Str) {
  text = io.read_text("night.play")
  expect text.contains(was)
  io.save("night.play", text.replace(was, now))
}

const strike_line_4 = down.repeat(3) + "x"
const too_tight = "Ann: KING → GHOST: 0:15 short (off 0:30, needs 0:45)"

fn after_cut_and_longer_time() -> Office {
  var office = Office()
  _ = office.press(strike_line_4)
  shop_writes("GHOST: 0:20", "GHOST: 0:45")
  office
}

test "an export goes by the time that the shop has just written" {
  screen = after_cut_and_longer_time().press("e")
  expect io.read_text("plan.txt").contains("UNCAST ROLES\n  GHOST\n    {too_tight}")
  expect screen.contains("Took in 1 time from the file {too_tight}")
  expect screen.contains("Exported to plan.txt") and not screen.contains("other changes")
}
