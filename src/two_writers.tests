// The director and the shop work on one file, in any order. The model is written from the rules,
// and keeps no versions of the play: of the edits that are in force and the times that have been
// taken in, the latest counts.
import io
import random
import system { FakeDisk, FakeLog }
import ./app { Request, Save }
import ./files { Document }
import ./helpers { exported, opened }
import ./office { carry_out }
import ./play_file
import ./screens { night_watch }
import ./shop { Timing }

with Log = FakeLog.new(), Fs, Disk, FileInfo, FileControl = FakeDisk.new()

const pairs = [("KING", "GHOST"), ("*", "*"), ("GHOST", "KING"), ("KING", "*")]
const lengths: List<u32?> = [none, 10, 20, 32, 45]
const first_times: List<u32?> = [20, 10, none, none]
const bad_setting = "@pace soon\n"

// The model knows the first role as KING throughout, whichever of these it's called.
const titles = ["KING", "DUKE", "EARL"]

type Edit = strike | time(pair: Size, length: u32?) | rename(title: Size)

// `done`, `undone` and `taken` have the step at which each happened. `seen` is the file as the
// program last read or wrote it, or none if it couldn't be read.
type Model {
  step: Int = 0,
  done: List<(Int, Edit)> = [],
  undone: List<(Int, Edit)> = [],
  taken: List<(Int, Edit)> = [],
  file_times: List<u32?> = first_times,
  seen_times: List<u32?> = first_times,
  seen: Text? = night_watch,
  file_title: Text = "KING",
}

fn Model.times(self) -> List<u32?> {
  var times = first_times
  for (_, change) in (@done + @taken).sorted_by(each => each.0) {
    if change is :time(pair, length) { times[pair] = length }
  }

  times
}

fn Model.is_struck(self) -> Bool { @done.count(each => each.1 is :strike) % 2 == 1 }

fn Model.title(self) -> Text {
  var title = 0
  for (_, change) in @done {
    if change is :rename(chosen) { title = chosen }
  }

  titles[title]
}

// Returns the play that she should have, in which the program has yet to cast GHOST.
fn Model.written(self) -> Text {
  script = night_watch.replace("\nFOOL:", if @is_struck() { "\n~FOOL:" } else { "\nFOOL:" })
  with_times(script.replace("@cast GHOST: Ann\n", ""), @times()).replace("KING", @title())
}

fn with_times(text: Str, times: [u32?]) -> Text {
  var written = ""
  for pair, (from, to) in reverse pairs {
    if times[pair] is some(length) { written.add("@change {from} > {to}: {length}\n") }
  }

  written + text.lines().filter(line => not line.starts_with("@change")).join("\n") + "\n"
}

fn file_text() -> Text { io.read_text("night.play") }

// The program and the model, which take each step together.
type Lockstep { document: Document, model: Model = Model {} }

fn Lockstep.make_edit(edit self, change: Edit) {
  edit editor = @document.app.editor
  match change {
    :strike => editor.toggle_strike(3, :line)
    :rename(title) => {
      editor.rename(@model.title(), titles[title])
      if titles[title] == @model.title() { return }
    }
    :time(pair, length) => {
      if @model.times()[pair] == length { return }
      (from, to) = (
        pairs[pair].0.replace("KING", @model.title()),
        pairs[pair].1.replace("KING", @model.title()),
      )
      editor.apply("Timed", (edit edited) => match length {
        some(seconds) => edited.shop.set(Timing { from, to, seconds })
        none => edited.shop.remove(from, to)
      })
    }
  }

  @model.done.push((@model.step, change))
  @model.undone.clear()
}

fn Lockstep.undo(edit self) {
  expect @document.app.editor.undo() == not @model.done.is_empty()
  if @model.done.pop() is some(last) { @model.undone.push(last) }
}

fn Lockstep.redo(edit self) {
  expect @document.app.editor.redo() == not @model.undone.is_empty()
  if @model.undone.pop() is some(last) { @model.done.push(last) }
}

fn Lockstep.shop_times(edit self, pair: Size, length: u32?) {
  @model.file_times[pair] = length
  io.save(
    "night.play",
    with_times(file_text(), @model.file_times).replace("KING", @model.file_title),
  )
}

// Makes a change in the file, or takes it back.
fn shop_toggles(usual: Str, changed: Str) {
  text = file_text()
  io.save(
    "night.play",
    if text.contains(changed) {
      text.replace(changed, usual)
    } else {
      text.replace(usual, changed)
    },
  )
}

// Has the program do this, checks its news, and returns how many times it should have taken in.
fn Lockstep.ask(edit self, request: Request, is_written: Bool = false) -> Int {
  (before, mine) = (@document.app.editor, @model.times())
  var count = 0, overruled = 0
  if file_text().contains(bad_setting) {
    @model.seen = none
  } else {
    for pair, length in @model.file_times {
      if length == @model.seen_times[pair] { continue }
      @model.taken.push((@model.step, :time(pair, length)))
      count += 1
      if mine[pair] != @model.seen_times[pair] and mine[pair] != length { overruled += 1 }
    }

    (@model.seen_times, @model.seen) = (@model.file_times, file_text())
  }

  carry_out(edit @document, request)
  after = @document.app.editor
  if count == 0 {
    var expected = copy before
    if is_written { expected.mark_saved() }
    expect after == expected
  } else {
    expect after.last_action.starts_with("Took in {count} time")
    expect after.news.value.count(notice => notice.tone is :overruled) == overruled
    is_lost = before.plan.uncast.is_empty() and not after.plan.uncast.is_empty()
    expect after.news.value.any(notice => notice.tone is :conflict) == is_lost
  }

  count
}

fn Lockstep.export(edit self) {
  io.save("plan.txt", "the last one")
  _ = @ask(:export)
  if file_text().contains(bad_setting) {
    expect io.read_text("plan.txt") == "the last one"
    expect @document.app.message.starts_with("Not exported")
  } else {
    expect io.read_text("plan.txt") == exported(opened(@model.written()))
    expect @document.app.message.contains("other changes") == file_text().contains("Boo hoo.")
  }
}

fn Lockstep.save(edit self, request: Save) {
  found = file_text()
  is_asked = (found.contains("Boo hoo.") or found.contains(bad_setting)) and not request.overwrites
  count = @ask(:save(request), is_written: not is_asked)
  expect (@document.app.dialog is some(:overwrite(_))) == is_asked
  expect @document.app.is_finished == (request.then_quits and not is_asked and count == 0)
  @document.app.is_finished = false
  if is_asked {
    expect file_text() == found
  } else {
    expect play_file.parse(file_text()) == opened(@model.written()).play.value
    (@model.file_times, @model.seen_times, @model.seen) =
      (@model.times(), @model.times(), file_text())
    @model.file_title = @model.title()
  }
}

test "whoever does what in whatever order, nobody's work is lost or overlooked" (seed: u64) {
  run_as_written()
  io.save("night.play", night_watch)
  var rng = random.new(seed), both = Lockstep { document: files.open("night.play") }
  for step in 1..=40 {
    both.model.step = step
    (pair, length) = (rng.below(pairs.size), lengths[rng.below(lengths.size)])
    match rng.below(22) {
      0 => both.make_edit(:strike)
      1..=3 => both.make_edit(:time(pair, length))
      4..=6 => both.undo()
      7 | 8 => both.redo()
      9..=12 => both.shop_times(pair, length)
      13 => shop_toggles("Boo.", "Boo hoo.")
      14 => shop_toggles("@actor Ann\n", "{bad_setting}@actor Ann\n")
      15 | 16 => both.export()
      17 | 18 => both.make_edit(:rename(rng.below(titles.size)))
      else => both.save(Save { overwrites: rng.below(4) == 0, then_quits: rng.below(2) == 0 })
    }

    current = both.document.app.editor.play.value
    expect current == opened(both.model.written()).play.value
    expect both.document.is_saved()
      == (both.model.seen is some(text) and play_file.parse(text) == current)
  }
}
