// The play's file is deleted or replaced after the director has saved, and then she quits.
import io
import random
import system { FakeDisk, FakeLog }
import extra/term_ui as ui
import ./files
import ./office { Office, shop_writes }
import ./play { Play }
import ./play_file
import ./screens { dream, night_watch }
import ./shop { Shop }

with Log = FakeLog.new(), Fs, Disk, FileInfo, FileControl = FakeDisk.new()

const question = "Save your changes?"

fn after_saving_a_cut() -> Office {
  var office = Office(dream)
  expect not office.press("Xw").contains("unsaved")
  office
}

test "once an export has found the file gone, the work is unsaved, and quitting can save it" {
  var office = after_saving_a_cut()
  saved = io.read_text("night.play")
  io.remove("night.play")
  expect office.press("e").contains("unsaved") and office.press("q").contains(question)
  _ = office.press("y")
  expect office.document.app.is_finished and io.read_text("night.play") == saved
}

test "once an export or a save has found a bad setting, the work is unsaved, and saving asks first" {
  var office = after_saving_a_cut()
  older = "@change * > MOON: soon\n" + dream
  io.save("night.play", older)
  for keys in each("e", "w\x1b", "e w\x1b").words() {
    expect office.press(keys).contains("unsaved")
  }

  expect office.press("q").contains(question)
  expect office.press("y").contains("Someone else has changed the file")
  expect io.read_text("night.play") == older
}

test "once a save has failed, the work is unsaved if the file has gone or can't be opened" {
  var office = after_saving_a_cut()
  if each(true, false) {
    io.remove("night.play")
    Fs.free_bytes = 0
  } else {
    Fs.denied = ["night.play"]
  }

  screen = office.press("w")
  expect screen.contains("Not saved") and screen.contains("unsaved")
}

test "quitting finds an older copy by itself, and takes nothing in" {
  var office = after_saving_a_cut()
  (before, older) = (office.document.app.editor, "@change * > MOON: 0:16\n" + dream)
  io.save("night.play", older)
  expect office.press("q").contains(question) and office.document.app.editor == before
  if each(true, false) {
    expect office.press("y").contains("Someone else has changed the file")
  } else {
    _ = office.press("n")
    expect office.document.app.is_finished
  }

  expect io.read_text("night.play") == older
}

test "the shop's own change to a time doesn't hold up quitting, and is left as it was written" {
  var office = after_saving_a_cut()
  timed = "@change * > MOON: 0:16\n" + io.read_text("night.play")
  io.save("night.play", timed)
  _ = office.press("q")
  expect office.document.app.is_finished and io.read_text("night.play") == timed
}

test "a time of hers is unsaved unless the shop has written the same" {
  var office = Office()
  _ = office.press("5aKING > GHOST: 0:25\r")
  time = each("0:20", "0:25", "0:28")
  shop_writes("GHOST: 0:20", "GHOST: {time}")
  _ = office.press("q")
  expect office.document.app.is_finished == (time == "0:25")
}

test "if she stays, a time that quitting found in the file is saved, and her earlier one isn't" {
  var office = Office()
  _ = office.press("5aKING > GHOST: 0:25\r1x")
  shop_writes("*: 0:10\n@change KING > GHOST: 0:20", "*: 0:11\n@change KING > GHOST: 0:25")
  expect office.press("q").contains(question) and office.press("\x1b").contains("unsaved")
  expect not office.press("u").contains("unsaved") and office.press("u").contains("unsaved")
}

test "a file that has been put back has her work again" {
  var office = Office()
  io.remove("night.play")
  _ = office.press("e")
  io.save("night.play", night_watch)
  _ = office.press("q")
  expect office.document.app.is_finished
}

fn with_new_play() -> Office {
  var office = Office()
  io.remove("night.play")
  office.document = files.open("night.play")
  office
}

test "an untouched new play quits at once, and writes nothing" {
  var office = with_new_play()
  expect not office.press(each("", "e", "oA: Hi.\reu")).contains("unsaved")
  _ = office.press("q")
  expect office.document.app.is_finished and not Fs.files.has("night.play")
}

test "an empty new play quits at once if someone else makes its file, but doesn't save over that" {
  var office = with_new_play()
  io.save("night.play", "A: Hi.")
  expect office.press("w").contains("Someone else has changed the file")
  _ = office.press("\x1b")
  _ = office.press("q")
  expect office.document.app.is_finished and io.read_text("night.play") == "A: Hi."
}

test "quitting asks about a new play that has been written in or saved, if the file lacks it" {
  var office = with_new_play()
  _ = office.press(each("oA: Hi.\r", "oA: Hi.\rw", "oA: Hi.\rwu"))
  if each(true, false) { io.remove("night.play") } else { io.save("night.play", "B: Bye.") }
  expect office.press("q").contains(question)
}

fn play_in_file() -> Play? {
  play_file.parse(io.read_text("night.play")) catch _ { none }
}

// The file has all that she has, but for times that have changed in it since it was `last_seen`.
fn is_in_file(mine: Play, last_seen: Shop) -> Bool {
  var found = play_in_file() else return false
  theirs = replace(edit found.shop, mine.shop)
  found == mine and (mine.shop.timings() + last_seen.timings()).all(each => {
    time = mine.shop.listed(each.from, each.to)
    time == theirs.listed(each.from, each.to) or time == last_seen.listed(each.from, each.to)
  })
}

// She cuts, pins, limits, renames, sets a time, or undoes one of those.
const edits = ["1x", "1X", "2d", "2a\r", "2rDuke\r", "5aKING > GHOST: 0:25\r", "u"]

test "whatever has become of the file, she's asked just if it lacks some of her work" (seed: u64) {
  var rng = random.new(seed), office = Office(), copies: List<Text> = [night_watch]
  var last_seen = office.document.app.editor.play.shop
  for _ in 0..20 {
    (older, latest) = (copies[rng.below(copies.size)], copies[copies.size - 1])
    match rng.below(12) {
      0..=2 => _ = office.press(edits[rng.below(edits.size)])
      3..=5 => {
        screen = office.press(["e", "w", "w\x0f"][rng.below(3)])
        if play_in_file() is some(found) { last_seen = found.shop }
        if screen.contains("Saved") { copies.push(io.read_text("night.play")) }
        expect screen.contains("unsaved")
          == (play_in_file() != office.document.app.editor.play.value)
      }
      6 => io.remove("night.play")
      7 => io.save("night.play", older)
      8 => io.save("night.play", "@pace soon\n" + latest)
      9 => io.save("night.play", latest.first_bytes(rng.below(latest.size)))
      else => io.save("night.play", latest.replace("GHOST: 0:2", "GHOST: 0:{rng.below(4)}"))
    }

    // She tries quitting at each step, in a session that's then thrown away.
    _ = office.press("\x1b")
    var leaving = Office { document: office.document, session: ui.Session.new((80, 24)) }
    files_before = copy Fs.files
    _ = leaving.press("q")
    editor = office.document.app.editor
    expect leaving.document.app.is_finished == is_in_file(editor.play.value, last_seen)
    expect leaving.document.app.editor == editor and Fs.files == files_before
  }
}
