// Opens and saves the play, and writes its export.
import io
import ./app { App, Request }
import ./editor { Editor }
import ./play { Play }
import ./play_file
import ./report
import ./shop

// `name` is that of the play's file, without its folder.
pub data Places { play: Path, export: Path, name: Text }

// `known` is the play as it was opened or last saved, with the times that the file had when it was
// last read.
pub type Document { pub app: App, known: Frozen<Play> }

// What came of reading the file again.
data Intake { has_new_times: Bool = false, has_other_changes: Bool = false }

type ChangedOnDisk {}

// A file that's missing is a new play.
pub fn open(path: Path) -> Document {
  found = read_play(path)
  opened = found else Play()
  Document { app: App(opened, is_new: found is none), known: Frozen.of(opened) }
}

// Returns none if the file is missing.
fn read_play(path: Path) -> Play? {
  text = io.read_text(path) catch io.Error { reason: :missing, .. } { return none }
  play_file.parse(text)
}

// Does what the last key asked for, and tells the user how it went.
pub fn Document.serve(edit self, places: Places) {
  match @app.request.take() else return {
    :save(request) => @save(places.play, request)
    :export => @export(places)
    :quit => @quit(places.play)
  }
}

fn Document.quit(edit self, path: Path) {
  claim if @app.is_finished and not old @app.is_finished { last Document.can_leave returned true }

  if @can_leave(path) { @app.is_finished = true } else { @app.dialog = :unsaved }
}

// Reads the file as it is now, and returns whether it has all of her work. Nothing is taken in.
pub fn Document.can_leave(edit self, path: Path) -> Bool {
  claim if result and not @app.is_new_and_empty() {
    last read_play(path) returned found
      and found is some(in_file)
      and not play_file.differ_beyond_times(in_file, @app.editor.play.value)
  }

  claim identical(@app.editor, (old @app).editor) and identical(@known, old @known)
  claim never uses files except [files.read]

  found = read_play(path) catch _ { none }
  @app.mark_read(found.map(in_file => Frozen.of(@without_shops_changes(in_file))))
  @app.is_saved()
}

// A time that has changed in the file stays only if she has made the same change.
fn Document.without_shops_changes(self, found: Play) -> Play {
  mine = @app.editor.play.shop
  alike = shop.revisions(@known.shop, found.shop)
    .filter(each => each.now == mine.listed(each.from, each.to))
  var rest = if play_file.differ_beyond_times(found, @known.value) { found } else { @known.value }
  rest.shop = @known.shop
  rest.shop.revise(alike)
  rest
}

// The editor has the times that have changed in the file since `before`, and all the rest of its
// work.
spec fn has_taken_in(before: Document, found: Play, after: Editor) -> Bool {
  editor.has_taken_in(
    before.app.editor.play.value,
    before.known.shop,
    found.shop,
    before.app.editor.aliases(),
    after.play.value,
  )
}

// Takes in the times that have changed in the file, and nothing else.
fn Document.take_in(edit self, found: Play) -> Intake {
  claim has_taken_in(old self, found, @app.editor)
  claim identical(@known.shop, found.shop)

  is_known = not play_file.differ_beyond_times(found, @known.value)
  has_new_times = @app.editor.take_in(@known.shop, found.shop)
  @known.edit_value(known => known.shop = found.shop)
  @app.mark_read(if is_known { @known } else { Frozen.of(found) })

  // If the file has just the play that she has, there's nothing in it to lose or to tell her of.
  Intake { has_new_times, has_other_changes: not is_known and @app.editor.play.value != found }
}

// A file that isn't a play gives no times and has none of her work, and saving would lose whatever
// is in it.
fn Document.take_in_bytes(edit self, contents: [u8]) -> Intake {
  @app.mark_read(none)
  unreadable = Intake { has_other_changes: true }
  found = play_file.parse(contents.utf8() else return unreadable) catch _ { return unreadable }
  @take_in(found)
}

// Someone else's changes to the file are taken in if they're times, and otherwise aren't
// overwritten without asking.
fn Document.save(edit self, path: Path, request: app.Save) {
  // The save counts as done, and the program quits, only once the play's file has been written.
  claim before App.mark_saved(_) { io.update(path: path) returned _ }
  claim if @app.is_finished and not old @app.is_finished { io.update(path: path) returned _ }

  // None of the director's cuts or pins is lost on the way.
  claim play.has_same_work_but_times((old @app).editor.play.value, @app.editor.play.value)

  untouched = copy self
  var then_quits = false
  io.update(path, contents => {
    // What's written is her work, with the times that have changed in the file that it replaces.
    claim if succeeds { result == play_file.format(@app.editor.play.value).bytes }
    claim every play_file.parse(_) returned found { has_taken_in(untouched, found, @app.editor) }
    claim if succeeds and not request.overwrites and contents is some(bytes) {
      any play_file.parse(text) returned found {
        text.bytes == bytes
          and (@app.editor.play.value == found
            or not play_file.differ_beyond_times(found, untouched.known.value))
      }
    }

    // This runs again if the file changes meanwhile, and the news has to cover all that's taken in.
    self = untouched
    intake = if contents is some(bytes) { @take_in_bytes(bytes) } else { Intake {} }
    then_quits = request.then_quits and not intake.has_new_times
    if intake.has_other_changes and not request.overwrites { fail ChangedOnDisk {} }
    play_file.format(@app.editor.play.value).into_bytes()
  }) catch e {
    match e {
      ChangedOnDisk(_) => @app.dialog = :overwrite(app.Save { then_quits })
      io.Error(reason) => {
        @app.message = "Not saved: {reason}"

        // The failure doesn't say whether the file is still there to be read.
        if (read_play(path) catch _ { none }) is none { @app.mark_read(none) }
      }
    }

    return
  }

  @known = @app.editor.play
  @app.mark_saved()
  @app.message = "Saved {path.display()}"
  if then_quits { @app.is_finished = true }
}

fn Document.export(edit self, places: Places) {
  // No export goes by a time that the shop has replaced, or by a file that can't be read.
  claim before write_export(_, exported) {
    last read_play(places.play) returned found
      and if found is some(in_file) {
        has_taken_in(old self, in_file, exported)
      } else {
        identical(exported, (old @app).editor)
      }
  }

  claim never uses files except [read_play, write_export]

  found = read_play(places.play) catch e {
    @app.message = "Not exported: can't read the play's file: {e}"
    return @app.mark_read(none)
  }

  if found is none { @app.mark_read(none) }
  intake = if found is some(in_file) { @take_in(in_file) } else { Intake {} }
  @app.message = write_export(places, @app.editor) catch e { "Not exported: {e}" }
  if intake.has_other_changes { @app.message.add(". The play's file has other changes.") }
}

fn write_export(places: Places, exported: Editor) -> Text {
  // The export never replaces the play, or takes its name before it has been saved.
  claim before io.save(target, _) { io.is_same_file(places.play, target) returned false }
  claim before io.save(target, _) { io.is_within(target, places.play) returned false }
  claim never uses files except [io.is_same_file, io.is_within, io.save]

  if io.is_same_file(places.play, places.export) or io.is_within(places.export, places.play) {
    return "Not exported: that would replace the play"
  }

  io.save(places.export, report.text(exported.play.value, exported.plan.value))
  "Exported to {places.export.display()}"
}

// Saves the play under a name that's free, and returns that name.
pub fn Document.rescue(self, places: Places) -> Text {
  claim if succeeds { io.save_new returned _ }
  claim never uses files except [io.save_new]

  text = play_file.format(@app.editor.play.value)
  var number = 0
  loop {
    number += 1
    path: Path = "./{places.name}.{number}.unsaved"
    io.save_new(path, text) catch io.Error { reason: :exists, .. } { continue }
    return path.display()
  }
}
