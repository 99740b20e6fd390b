// Helpers that run the view with a play's file behind it. A test that uses them needs a fake disk.
import io
import extra/term_ui as ui
import ./app { Request }
import ./files { Document, Places }
import ./screens { night_watch }
import ./view

pub fn places() -> Places {
  Places { play: "night.play", export: "plan.txt", name: "night.play" }
}

pub data Office { document: Document, session: ui.Session }

pub fn Office.new(text: Str = night_watch) -> Office {
  run_as_written()
  io.save("night.play", text)
  Office { document: files.open("night.play"), session: ui.Session.new((80, 24)) }
}

// Types the keys, and returns the words on the screen.
pub fn Office.press(edit self, keys: Str) -> Text {
  @session.send_keys(keys)
  frame = @session.render((edit provider) => with ui.View = edit provider {
    view.show(edit @document.app, @document.memory)
    @document.serve(places())
  })

  frame.text().words().list().join(" ")
}

// Someone else replaces this text in the play's file.
pub fn shop_writes(was: Str, now: Str) {
  text = io.read_text("night.play")
  expect text.contains(was)
  io.save("night.play", text.replace(was, now))
}

// Has the program do this, as if its key had been pressed.
pub fn carry_out(edit document: Document, request: Request) {
  document.app.ask(request)
  document.serve(places())
}
