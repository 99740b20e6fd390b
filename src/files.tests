import sim
import system { FakeDisk, FakeLog }
import tasks
import ./office { Office, carry_out }
import ./rehearsal { any_production }
import ./screens
import ./shop

with Log = FakeLog.new(), Fs, Disk, FileInfo, FileControl = FakeDisk.new()

fn Document.cut_and_save(edit self, line: Size, request: app.Save) {
  @app.editor.toggle_strike(line, :line)
  carry_out(edit self, :save(request))
}

test "of two people who have the play open, the second to save is asked first" {
  run_as_written()
  io.save("night.play", screens.doubled)
  var director = open("night.play"), wardrobe = open("night.play")
  wardrobe.cut_and_save(0, app.Save {})
  director.cut_and_save(9, app.Save {})
  expect director.app.dialog is some(:overwrite(_)) and not director.is_saved()
  expect open("night.play").app.editor.play == wardrobe.app.editor.play

  director.cut_and_save(11, app.Save { overwrites: true })
  expect director.is_saved() and open("night.play").app.editor.play == director.app.editor.play
}

fn time_and_save(take document: Document, time: Str) -> Bool {
  timings = shop.parse_timings(time)
  document.app.editor.apply("Timed", (edit edited) => edited.shop.set(timings[0]))
  carry_out(edit document, :save(app.Save {}))
  document.is_saved()
}

test "people who save different times at the same moment all keep them" {
  io.save("night.play", screens.doubled)
  opened = open("night.play")
  times = ["A > B: 0:01", "B > C: 0:02", "C > A: 0:03"]
  are_saved = tasks.map(times, time => time_and_save(opened, time))
  expect are_saved == [true, true, true]
  expect times.all(time => io.read_text("night.play").contains(time))
}

test "a missing file is a new play, which can be saved again and again" {
  run_as_written()
  var document = open("night.play")
  for name in ["Ann", "Ben"] {
    document.app.editor.apply("Added", (edit edited) => edited.add_actor(name))
    carry_out(edit document, :save(app.Save {}))
  }

  expect io.read_text("night.play") == "@pace 150\n@actor Ann\n@actor Ben\n\n"
}

test "whatever fails, the file is the old play or the new, and it's new if that was reported" {
  io.save("night.play", screens.doubled)
  var document = open("night.play")
  simulate(() => document.cut_and_save(0, app.Save {}))
  Disk.restart(Sim.below(9))

  found = io.read_text("night.play")
  is_new = found == play_file.format(document.app.editor.play.value)
  expect is_new or (found == screens.doubled and not document.is_saved())
}

test "an export that fails says so, and leaves the last one" {
  run_as_written()
  io.save("plan.txt", "last week's")
  var document = open("night.play")
  Fs.free_bytes = 0
  carry_out(edit document, :export)
  expect document.app.message.starts_with("Not exported")
    and io.read_text("plan.txt") == "last week's"
}

test "a casting that's proposed on opening isn't dropped without asking" {
  run_as_written()
  io.save("night.play", screens.doubled.replace("@cast GHOST: Ann\n", ""))
  var document = open("night.play")
  carry_out(edit document, :quit)
  expect document.app.dialog is some(:unsaved) and not document.app.is_finished
}

type Step = cut(u8) | undo | redo | save | reopen

test "the work is said to be saved just when the file has all of it, casting included" (
  seed: u64,
  steps: List<Step>,
) {
  run_as_written()
  io.save("night.play", any_production(seed).written() + "# The end")
  var document = open("night.play")
  for step in [Step.reopen] + steps.first_items(8) {
    match step {
      :cut(line) =>
        document.app.editor.toggle_strike(line % document.app.editor.play.lines.size, :line)
      :undo => document.app.undo()
      :redo => document.app.redo()
      :save => { carry_out(edit document, :save(app.Save {})) }
      :reopen => document = open("night.play")
    }

    in_file = play_file.parse(io.read_text("night.play"))
    expect document.is_saved() == (in_file == document.app.editor.play.value)
  }
}

const shops_version = screens.doubled.replace("GHOST]", "GHOST as SHEET]")

// Opens the play, has the shop change the file, and then types the keys.
fn after_shop_has_saved(keys: Str) -> Document {
  var office = Office(screens.doubled)
  io.save("night.play", shops_version)
  _ = office.press(keys)
  office.document
}

test "saving and then adding a line doesn't overwrite the shop's changes to the script" {
  _ = after_shop_has_saved("xwo")
  expect io.read_text("night.play") == shops_version
}

test "no key that she might type without looking overwrites the shop's changes" {
  keys = List.filled_by(95, at => "{Char(u8(' ' + at))}") + ["\r", "\t", "\x7f", screens.down]
  _ = after_shop_has_saved(each("xw", "xqy") + keys[each(0..keys.size)] + "\r")
  expect io.read_text("night.play") == shops_version
}

test "Ctrl-O overwrites the shop's changes, and quits if that's what she was doing" {
  keys = each("xw", "xqy")
  document = after_shop_has_saved("{keys}\x0f")
  expect io.read_text("night.play") == play_file.format(document.app.editor.play.value)
  expect document.is_saved() and document.app.is_finished == (keys == "xqy")
}
