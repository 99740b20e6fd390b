// Opens and saves the play, and writes its export.
import io
import ./app { App, Request }
import ./play_file
import ./report

// `name` is that of the play's file, without its folder.
pub data Places { play: Path, export: Path, name: Text }

// `on_disk` is what the play's file held when it was last read or written, or none if it was
// missing.
pub type Document { pub app: App, on_disk: Frozen<Text?> }

type ChangedOnDisk {}

// A file that's missing is a new play.
pub fn open(path: Path) -> Document {
  text: Text? = io.read_text(path) catch io.Error { reason: :missing, .. } { none }
  Document { app: App(play_file.parse(text else "")), on_disk: Frozen.of(text) }
}

// Does what the last key asked for, and tells the user how it went.
pub fn Document.serve(edit self, places: Places) {
  match @app.request.take() else return {
    :save(request) => @save(places.play, request)
    :export => @export(places)
  }
}

// The costume shop may have edited the file meanwhile, so that's not overwritten without asking.
fn Document.save(edit self, path: Path, request: app.Save) {
  // The work counts as saved, and the program quits, only once the play's file has been written.
  claim before App.mark_saved(_) { io.update(path: path) returned _ }
  claim if @app.is_finished and not old @app.is_finished { io.update(path: path) returned _ }
  claim identical(@app.editor, old @app.editor)

  text = play_file.format(@app.editor.play.value)
  io.update(path, found => {
    if found is some(bytes) and not request.overwrites {
      is_known = bytes == text.bytes or (@on_disk.value is some(known) and bytes == known.bytes)
      if not is_known { fail ChangedOnDisk {} }
    }

    copy text.bytes
  }) catch e {
    match e {
      ChangedOnDisk(_) => @app.dialog = :overwrite(request)
      io.Error(reason) => @app.message = "Not saved: {reason}"
    }

    return
  }

  @on_disk = Frozen.of(text)
  @app.mark_saved()
  @app.message = "Saved {path.display()}"
  if request.then_quits { @app.is_finished = true }
}

fn Document.export(edit self, places: Places) {
  text = report.text(@app.editor.play.value, @app.editor.plan.value)
  @app.message = write_export(places, text) catch e { "Not exported: {e}" }
}

fn write_export(places: Places, text: Str) -> Text {
  // The export never replaces the play, or takes its name before it has been saved.
  claim before io.save(target, _) { io.is_same_file(places.play, target) returned false }
  claim before io.save(target, _) { io.is_within(target, places.play) returned false }
  claim never uses files except [io.is_same_file, io.is_within, io.save]

  if io.is_same_file(places.play, places.export) or io.is_within(places.export, places.play) {
    return "Not exported: that would replace the play"
  }

  io.save(places.export, text)
  "Exported to {places.export.display()}"
}

// Saves the play under a name that's free, and returns that name.
pub fn Document.rescue(self, places: Places) -> Text {
  claim if succeeds { io.save_new returned _ }
  claim never uses files except [io.save_new]

  text = play_file.format(@app.editor.play.value)
  var number = 0
  loop {
    number += 1
    path: Path = "./{places.name}.{number}.unsaved"
    io.save_new(path, text) catch io.Error { reason: :exists, .. } { continue }
    return path.display()
  }
}
