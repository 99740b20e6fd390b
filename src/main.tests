// These tests run the real main on a fake terminal. Time is simulated, so waiting takes no time.
import io
import sockets { FakeSignals }
import system { FakeDisk, FakeEnv, FakeLog, FakeStdin, FakeStdout }
import tasks
import unix { FakeTerminal }
import ./screens

fn disk_with_play() -> FakeDisk {
  var disk = FakeDisk.new()
  disk.files["night.play"] = copy screens.doubled.bytes
  disk
}

with Env = FakeEnv { vars: Map(), arguments: ["night.play"] },
  Fs, Disk, FileInfo, FileControl = disk_with_play(),
  Log = FakeLog.new(),
  Signals = FakeSignals.new(),
  Stdin = FakeStdin { input: [], stays_open: true },
  Stdout, Console = FakeStdout.new(),
  Terminal = FakeTerminal.new()

test "q quits, and the terminal is put back" {
  // If the q were lost, the program would rightly keep running.
  run_as_written()
  Stdin.after(2s, "q")
  expect main() == 0 and Terminal.mode is :normal
  expect Stdout.out.contains("Night")
}

test "Ctrl-C isn't a success" {
  run_as_written()
  Stdin.after(1s, "\x03")
  expect main() == 130
}

test "the terminal is put back after SIGTERM" {
  run_as_written()  // If the signal were lost, the program would rightly keep running.
  Signals.after(1s, :term)
  _ = main()
  expect Terminal.mode is :normal and Signals.exit_signal == :term
}

test "the program says so if there's no terminal" {
  Terminal.attached = false
  expect main() == 1 and Log.lines.any(line => line.contains("can't use the terminal"))
}

fn file_text(name: Str) -> Text { Fs.files[name].utf8_lossy() }

test "a cut is saved, and the plan is exported" {
  run_as_written()
  Stdin.after(1s, "xweq")
  expect main() == 0
  expect file_text("night.play") == screens.doubled.replace("# One", "~# One") + "\n"
  expect file_text("night.play.plan.txt").contains("Ann  KING, GHOST")
}

test "--export names the only file that's made, which lists an actor with no role too" {
  run_as_written()
  Fs.files["night.play"] = copy screens.short_handed.bytes
  Env.arguments = ["night.play", "--export", "crew.txt"]
  Stdin.after(1s, "3aCy\raDi\reqn")
  expect main() == 0 and Fs.files.keys().sorted() == ["crew.txt", "night.play"]
  expect file_text("crew.txt").contains("  Cy   PAGE\n  Di   (no role)\n")
}

test "quitting asks about unsaved work" {
  run_as_written()
  answer = each("y", "n")
  Stdin.after(1s, "xq{answer}")
  expect main() == 0 and file_text("night.play").contains("~# One") == (answer == "y")
  expect Fs.files.size == 1
}

test "an interruption leaves unsaved work in a new file" {
  run_as_written()
  Fs.files["night.play.1.unsaved"] = copy "older".bytes
  Stdin.after(1s, "x")
  if each(true, false) { Stdin.after(2s, "\x03") } else { Signals.after(2s, :hup) }
  expect main() == 130 and file_text("night.play") == screens.doubled
  expect file_text("night.play.1.unsaved") == "older"
  expect file_text("night.play.2.unsaved").contains("~# One")
}

// Runs the program, while someone else replaces the play's file after two seconds, or deletes it.
fn run_while_replaced(text: Text?) -> u8 {
  (exit_code, _) = tasks.all(
    () => main(),
    () => {
      _ = tasks.sleep(2s)
      if text is some(written) { io.save("night.play", written) } else { io.remove("night.play") }
    },
  )

  exit_code
}

test "an interruption leaves work that was saved in a new file, if the play's no longer has it" {
  run_as_written()
  Stdin.after(1s, "Xw")
  if each(true, false) { Stdin.after(3s, "\x03") } else { Signals.after(3s, :term) }
  time: Str? = each(none, "soon", "0:16")
  older = time.map(length => "@change * > GHOST: {length}\n{screens.doubled}")
  expect run_while_replaced(older) == 130
  expect Fs.files.get("night.play")?.utf8_lossy() == older
  kept = file_text("night.play.1.unsaved")
  expect kept.contains("~# One\n~[Enter KING") and not kept.contains("0:16")
}

test "an interruption leaves no new file if the shop has only changed a time" {
  run_as_written()
  Stdin.after(3s, "\x03")
  expect run_while_replaced(screens.doubled.replace("0:03", "0:09")) == 130 and Fs.files.size == 1
}

test "on a full disk save-and-quit stays open, and Ctrl-C then prints the work" {
  run_as_written()
  Fs.free_bytes = 0
  Stdin.after(1s, "xqy")
  Stdin.after(2s, "\x03")
  expect main() == 130 and file_text("night.play") == screens.doubled
  expect Stdout.out.contains("Not saved") and Stdout.out.contains("~# One\n[Enter KING and FOOL]")
}

test "the export never replaces the play" {
  run_as_written()
  Env.arguments = ["night.play", "--export", "./night.play"]
  Stdin.after(1s, "e")
  Stdin.after(2s, "q")
  expect main() == 0 and file_text("night.play") == screens.doubled
}

test "the export doesn't take the place of a new play that hasn't been saved yet" {
  run_as_written()
  Env.arguments = ["new.play", "--export", each("new.play", "./new.play")]
  Stdin.after(1s, "e")
  Stdin.after(2s, "q")
  expect main() == 0 and not Fs.files.has("new.play")
}

test "a file with a bad setting is refused, and left alone" {
  run_as_written()
  Fs.files["night.play"] = copy "@pace 0".bytes
  expect main() == 1 and Log.lines.any(line => line.contains("line 1: the pace is from 1"))
}
