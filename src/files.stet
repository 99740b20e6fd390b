// Opens and saves the play, and writes its export.
import io
import ./app { App, Request }
import ./editor { Editor }
import ./file_memory { FileMemory }
import ./merging
import ./play { Play }
import ./play_file
import ./report

// `name` is that of the play's file, without its folder.
pub data Places { play: Path, export: Path, name: Text }

pub type Document { pub app: App, pub readonly memory: FileMemory }

// What's in the play's file.
type Reading = found(Play) | missing | unreadable(why: Text)

// What came of taking a reading in.
data Intake { has_new_times: Bool = false, has_other_changes: Bool = false }

type ChangedOnDisk {}

// A file that's missing is a new play.
pub fn open(path: Path) -> Document {
  found = read_play(path)
  Document { app: App(found else Play()), memory: FileMemory(found) }
}

// This goes by the file as it was last read or written.
pub fn Document.is_saved(self) -> Bool { @memory.has_all_of(@app.editor.play) }

// Returns none if the file is missing.
fn read_play(path: Path) -> Play? {
  text = io.read_text(path) catch io.Error { reason: :missing, .. } { return none }
  play_file.parse(text)
}

fn read_again(path: Path) -> Reading {
  found = read_play(path) catch e { return :unreadable("{e}") }
  :found(found else return :missing)
}

fn read_bytes(contents: [u8]) -> Reading {
  text = contents.utf8() else return :unreadable("it isn't UTF-8")
  :found(play_file.parse(text) catch e { return :unreadable("{e}") })
}

// Does what the last key asked for, and tells the user how it went.
pub fn Document.serve(edit self, places: Places) {
  match @app.request.take() else return {
    :save(request) => @save(places.play, request)
    :export => @export(places)
    :quit => @quit(places.play)
  }
}

fn Document.quit(edit self, path: Path) {
  claim if @app.is_finished and not old @app.is_finished {
    Document.look_at_file(path: path) called and @is_saved()
  }

  @look_at_file(path)
  if @is_saved() { @app.is_finished = true } else { @app.dialog = :unsaved }
}

// Has `is_saved` go by the file as it is now. Nothing is taken in.
pub fn Document.look_at_file(edit self, path: Path) {
  claim if @is_saved() and not @memory.is_new_and_empty(@app.editor.play.value) {
    last read_play(path) returned found
      and found is some(in_file)
      and not play_file.differ_beyond_times(in_file, @app.editor.play.value)
  }

  claim identical(@app, old @app) and identical(@memory.known, (old @memory).known)
  claim never uses files except [files.read]

  :found(found) = read_again(path) else return @memory.note_no_play()
  @memory.note_glimpse(found, @app.editor.play.shop)
}

// The editor has the times that have changed in the file since `before`, and all the rest of its
// work.
spec fn has_taken_in(before: Document, found: Play, after: Editor) -> Bool {
  merging.has_taken_in(
    before.app.editor.play.value,
    before.memory.known.shop,
    found.shop,
    before.app.editor.aliases(),
    after.play.value,
  )
}

// Takes in the times that have changed in the file, and nothing else.
fn Document.take_in(edit self, reading: Reading) -> Intake {
  claim if reading is :found(found) {
    has_taken_in(old self, found, @app.editor) and identical(@memory.known.shop, found.shop)
  } else {
    identical(@app, old @app)
  }

  // A file that isn't a play has none of her work, and saving would lose whatever is in it.
  :found(found) = reading else {
    @memory.note_no_play()
    return Intake { has_other_changes: reading is :unreadable(_) }
  }

  has_new_times = @app.editor.take_in(@memory.known.shop, found.shop)
  is_changed = @memory.note_taken_in(found)

  // If the file has just the play that she has, there's nothing in it to lose or to tell her of.
  Intake { has_new_times, has_other_changes: is_changed and @app.editor.play.value != found }
}

// Someone else's changes to the file are taken in if they're times, and otherwise aren't
// overwritten without asking.
fn Document.save(edit self, path: Path, request: app.Save) {
  // The save counts as done, and the program quits, only once the play's file has been written.
  claim before FileMemory.note_saved(_, _) { io.update(path: path) returned _ }
  claim before Editor.mark_saved(_) { io.update(path: path) returned _ }
  claim if @app.is_finished and not old @app.is_finished { io.update(path: path) returned _ }

  // None of the director's cuts or pins is lost on the way.
  claim play.has_same_work_but_times((old @app).editor.play.value, @app.editor.play.value)

  untouched = copy self
  var then_quits = false
  io.update(path, contents => {
    // What's written is her work, with the times that have changed in the file that it replaces.
    claim if succeeds { result == play_file.format(@app.editor.play.value).bytes }
    claim every play_file.parse(_) returned found { has_taken_in(untouched, found, @app.editor) }
    claim if succeeds and not request.overwrites and contents is some(bytes) {
      any play_file.parse(text) returned found {
        text.bytes == bytes
          and (@app.editor.play.value == found
            or not play_file.differ_beyond_times(found, untouched.memory.known.value))
      }
    }

    // This runs again if the file changes meanwhile, and the news has to cover all that's taken in.
    self = untouched
    intake = if contents is some(bytes) { @take_in(read_bytes(bytes)) } else { Intake {} }
    then_quits = request.then_quits and not intake.has_new_times
    if intake.has_other_changes and not request.overwrites { fail ChangedOnDisk {} }
    play_file.format(@app.editor.play.value).into_bytes()
  }) catch e {
    match e {
      ChangedOnDisk(_) => @app.dialog = :overwrite(app.Save { then_quits })
      io.Error(reason) => {
        @app.message = "Not saved: {reason}"

        // The failure doesn't say whether the file is still there to be read.
        if read_again(path) is not :found(_) { @memory.note_no_play() }
      }
    }

    return
  }

  @memory.note_saved(@app.editor.play)
  @app.editor.mark_saved()
  @app.message = "Saved {path.display()}"
  if then_quits { @app.is_finished = true }
}

fn Document.export(edit self, places: Places) {
  // No export goes by a time that the shop has replaced, or by a file that can't be read.
  claim before write_export(_, exported) {
    last read_play(places.play) returned found
      and if found is some(in_file) {
        has_taken_in(old self, in_file, exported)
      } else {
        identical(exported, (old @app).editor)
      }
  }

  claim never uses files except [read_play, write_export]

  reading = read_again(places.play)
  intake = @take_in(reading)
  if reading is :unreadable(why) {
    @app.message = "Not exported: can't read the play's file: {why}"
    return
  }

  @app.message = write_export(places, @app.editor) catch e { "Not exported: {e}" }
  if intake.has_other_changes { @app.message.add(". The play's file has other changes.") }
}

fn write_export(places: Places, exported: Editor) -> Text {
  // The export never replaces the play, or takes its name before it has been saved.
  claim before io.save(target, _) { io.is_same_file(places.play, target) returned false }
  claim before io.save(target, _) { io.is_within(target, places.play) returned false }
  claim never uses files except [io.is_same_file, io.is_within, io.save]

  if io.is_same_file(places.play, places.export) or io.is_within(places.export, places.play) {
    return "Not exported: that would replace the play"
  }

  io.save(places.export, report.text(exported.play.value, exported.plan.value))
  "Exported to {places.export.display()}"
}

// Saves the play under a name that's free, and returns that name.
pub fn Document.rescue(self, places: Places) -> Text {
  claim if succeeds { io.save_new returned _ }
  claim never uses files except [io.save_new]

  text = play_file.format(@app.editor.play.value)
  var number = 0
  loop {
    number += 1
    path: Path = "./{places.name}.{number}.unsaved"
    io.save_new(path, text) catch io.Error { reason: :exists, .. } { continue }
    return path.display()
  }
}
