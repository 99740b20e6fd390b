// The shop edits the play's file while the director has it open.
import io
import system { FakeDisk, FakeLog }
import ./helpers { times }
import ./office { Office, shop_writes }
import ./screens { court, down, night_watch, short_handed }

with Log = FakeLog.new(), Fs, Disk, FileInfo, FileControl = FakeDisk.new()

const strike_line_4 = down.repeat(3) + "x"
const too_tight = "Ann: KING → GHOST: 0:15 short (off 0:30, needs 0:45)"

fn after_cut_and_longer_time() -> Office {
  var office = Office()
  _ = office.press(strike_line_4)
  shop_writes("GHOST: 0:20", "GHOST: 0:45")
  office
}

test "an export goes by the time that the shop has just written" {
  screen = after_cut_and_longer_time().press("e")
  expect io.read_text("plan.txt").contains("UNCAST ROLES\n  GHOST\n    {too_tight}")
  expect screen.contains("Took in 1 time from the file {too_tight}")
  expect screen.contains("Exported to plan.txt") and not screen.contains("other changes")
}

test "a bad setting refuses the export until it's mended" {
  var office = Office()
  _ = office.press("e")
  first = io.read_text("plan.txt")
  shop_writes("GHOST: 0:20", "GHOST: soon")
  expect office.press("e")
    .contains("Not exported: can't read the play's file: line 5: write the time")
  expect io.read_text("plan.txt") == first

  shop_writes("soon", "0:22")
  screen = office.press("e")
  expect io.read_text("plan.txt").contains("0:33   0:22  0:11 to spare")
  expect screen.contains("0:11 to spare") and not screen.contains("unsaved")
}

test "a file that can't be read refuses the export, and nothing is taken in" {
  var office = after_cut_and_longer_time()
  before = office.document.app.editor
  if each(true, false) { Fs.files["night.play"].push(0xff) } else { Fs.denied = ["night.play"] }
  expect office.press("e").contains("Not exported: can't read the play's file: \"night.play\": ")
  expect not Fs.files.has("plan.txt") and office.document.app.editor == before
}

test "a file that's missing takes no time away, and is saved again without asking" {
  var office = Office()
  io.remove("night.play")
  expect office.press("e").contains("Exported")
    and io.read_text("plan.txt").contains("0:13 to spare")
  expect office.press("w").contains("Saved") and io.read_text("night.play") == night_watch
}

test "an emptied file takes the times away for good, and leaves the work unsaved" {
  var office = Office(short_handed)
  expect office.press("w").contains("Saved")
  io.save("night.play", "")
  screen = office.press("e")
  expect screen.contains("Took in 1 time from the file")
  expect screen.contains("Ann: KING → GHOST: not timed by the shop at line 3")
  expect screen.contains("The play's file has other changes.") and screen.contains("unsaved")

  expect not office.press("u5").contains("0:20") and times(office.document.app.editor).is_empty()
  expect office.press("q").contains("Save your changes?")
}

test "the work is unsaved once the file is found to have lost a cut" {
  var office = Office()
  expect not office.press(strike_line_4 + "w").contains("unsaved")
  shop_writes("~FOOL", "FOOL")
  screen = office.press("e")
  expect screen.contains("unsaved") and screen.contains("The play's file has other changes.")
}

test "the work isn't unsaved when the file's settings have only been put in another order" {
  var office = Office()
  shop_writes("@actor Ann\n@actor Ben", "@actor Ben\n\n@actor Ann")
  screen = office.press("e")
  expect not screen.contains("unsaved") and not screen.contains("other changes")
}

const cut_and_longer =
  night_watch.replace("\nFOOL", "\n~FOOL").replace("0:20", "0:45").replace("@cast GHOST: Ann\n", "")

test "a save keeps both my cut and the shop's time, and asks nothing" {
  screen = after_cut_and_longer_time().press(each("w", "ew"))
  expect io.read_text("night.play") == cut_and_longer
  expect screen.contains("Took in 1 time from the file {too_tight}")
  expect screen.contains("Saved night.play") and not screen.contains("unsaved")
}

test "undo and redo go through my cut, and leave the shop's time" {
  var office = after_cut_and_longer_time()
  _ = office.press("ew")
  screen = office.press("u6")
  expect screen.contains("Undone: Struck line 4") and screen.contains("Uncast (1): GHOST")
  expect screen.contains("KING → GHOST: 0:12 short (off 0:33, needs 0:45)")
  expect office.press("u").contains("There's nothing to undo")
  expect office.press("Uw").contains("Saved") and io.read_text("night.play") == cut_and_longer
}

fn times_in_file() -> List<Text> {
  io.read_text("night.play")
    .lines()
    .filter_map(line => line.strip_prefix("@change ").map(time => Text(time)))
}

test "where we disagree the file wins, and the news has both versions" {
  var office = Office()
  _ = office.press("5aKING > GHOST: 0:25\raFOOL > KING: 0:05\r")
  shop_writes("@change * > *: 0:10\n@change KING > GHOST: 0:20", "@change KING > GHOST: 0:28")
  screen = office.press("w")
  expect screen.contains("Took in 2 times from the file") and screen.contains("Saved")
  expect screen.contains("KING > GHOST: you had 0:25, but the file has 0:28")
  expect times_in_file() == ["KING > GHOST: 0:28", "FOOL > KING: 0:05"]
  expect io.read_text("night.play").contains("@cast GHOST: Ann")
  expect not office.press("uu").contains("nothing to undo")
    and times(office.document.app.editor) == ["KING > GHOST: 0:28"]
}

test "a time that only I changed stays mine, and can be undone" {
  var office = Office()
  _ = office.press("5aKING > GHOST: 0:25\r")
  shop_writes("*: 0:10", "*: 0:15")
  expect office.press("e").contains("unsaved") and not office.press("w").contains("unsaved")
  expect times_in_file() == ["* > *: 0:15", "KING > GHOST: 0:25"]
  expect office.press("u").contains("* (any outfit) * (any outfit) 0:15 KING GHOST 0:20")
}

test "of a file whose script has changed, only the times are taken in, and saving asks" {
  var office = after_cut_and_longer_time()
  shop_writes("Boo.", "Boo hoo.")
  screen = office.press("e")
  expect screen.contains("Uncast (1): GHOST") and screen.contains("file has other changes")
  expect io.read_text("plan.txt").contains(too_tight)
  expect office.press("w").contains("Someone else has changed the file")
  expect io.read_text("night.play").contains("Boo hoo.")
  expect office.press("\x0f").contains("Saved") and io.read_text("night.play") == cut_and_longer
}

test "save-and-quit stays open if it takes in a time, even if it has had to ask" {
  var office = after_cut_and_longer_time()
  is_asked = each(false, true)
  if is_asked { shop_writes("Boo.", "Boo hoo.") }
  screen = office.press(if is_asked { "qy\x0f" } else { "qy" })
  expect io.read_text("night.play") == cut_and_longer and not office.document.app.is_finished
  expect screen.contains("Took in 1 time from the file {too_tight}")
  _ = office.press("q")
  expect office.document.app.is_finished
}

test "a time that's written while the question is open is taken in at Ctrl-O" {
  var office = Office()
  shop_writes("Boo.", "Boo hoo.")
  expect office.press(strike_line_4 + "qy").contains("Someone else has changed the file")
  shop_writes("GHOST: 0:20", "GHOST: 0:45")
  expect office.press("\x0f").contains(too_tight) and not office.document.app.is_finished
  expect io.read_text("night.play") == cut_and_longer
}

test "a save over a file that isn't a play asks, and takes nothing in" {
  var office = after_cut_and_longer_time()
  if each(true, false) {
    Fs.files["night.play"].push(0xff)
  } else {
    shop_writes("@pace 60", "@pace 0")
  }

  expect office.press("w").contains("Someone else has changed the file")
  expect office.press("\x0f").contains("Saved")
  expect io.read_text("night.play") == night_watch.replace("\nFOOL", "\n~FOOL")
}

test "a time that a failed save has taken in is told, and is kept by the next" {
  var office = after_cut_and_longer_time()
  Fs.free_bytes = 0
  screen = office.press("w")
  expect screen.contains("Not saved") and screen.contains("unsaved") and screen.contains(too_tight)
  Fs.free_bytes = 1_000_000
  expect office.press("w").contains("Saved") and io.read_text("night.play") == cut_and_longer
}

test "a limit that's added in the file is another change, but a pair that's turned round isn't" {
  var office = Office("@apart KING, JESTER\n" + court)
  expect office.press("").contains("To check (1): JESTER has a limit, but isn't in the script")
  expect office.document.is_saved() and office.document.app.editor.news.value.is_empty()
  shop_writes("KING, JESTER", "JESTER, KING")
  expect office.press("w").contains("Saved")

  shop_writes("@pace", "@apart FOOL, MAID\n@pace")
  expect office.press("e").contains("The play's file has other changes.")
  expect io.read_text("plan.txt").contains("Ben  FOOL, MAID")
  expect office.press("w").contains("Someone else has changed the file")
}

test "my limits outlast a time that's taken in, in what I save and what I undo to" {
  var office = Office("@apart KING, GHOST\n" + court)
  _ = office.press(strike_line_4)
  shop_writes("GHOST: 0:25", "GHOST: 0:01")
  expect office.press("w").contains("Took in 1 time") and office.press("uw").contains("Saved")
  saved = io.read_text("night.play")
  expect saved.contains("@apart GHOST, KING") and saved.contains("@cast GHOST: Cy")
}
