import ./casting
import ./changes
import ./play_file
import ./screens { Desk, doubled, down, procession, short_handed }

test "a cut shows the change that it makes too tight, and undo takes it back" {
  var desk = Desk(doubled)
  expect desk.press("").contains("runs 0:11") and desk.press("").contains("Uncast: none")
  screen = desk.press(down.repeat(4) + "x")
  expect screen.contains("Ann: KING → GHOST: 0:00 to spare") and screen.contains("5~ FOOL: Gone!")

  tight = desk.press(down + "x")
  expect tight.contains("Ann: KING → GHOST: 0:03 short (off 0:00, needs 0:03) at line 4")
  expect tight.contains("Uncast (1): GHOST") and tight.contains("runs 0:07")
  expect desk.press("uu").contains("Uncast: none") and desk.press("u").contains("nothing to undo")
  expect desk.press("UU").contains("Uncast (1): GHOST")
}

test "the wings show who is on and who is changing" {
  screen = Desk(doubled).press(down.repeat(4))
  expect screen.contains("Ann → GHOST") and screen.contains("+0:01") and screen.contains("Ben FOOL")
  expect screen.contains("5┃ FOOL: Gone!")
}

test "a conflict among the pins stays on the screen after other edits" {
  var desk = Desk(doubled.replace("@cast", "@pin"))
  screen = desk.press(down.repeat(4) + "s]X")
  expect screen.contains("Struck lines 10-12")
    and screen.contains("Conflicts (1): Ann: KING → GHOST")
  expect desk.press("[").contains("At 0:00")
}

test "a warning is under its line" {
  expect Desk("PUCK: Hello.").press("").contains("! PUCK speaks without an entrance")
}

test "trimming words from a line retimes the play" {
  var desk = Desk(doubled)
  screen = desk.press("/WHAT was\r\r\x17\x17\r")
  expect desk.lines()[5] == "  What" and screen.contains("KING → GHOST: 0:01 short")
}

test "a struck line stays struck when it's edited" {
  var desk = Desk("~A: one")
  _ = desk.press("\r two\r")
  expect desk.lines() == ["~A: one two"]
}

test "both halves of a struck line stay struck when it's split in two" {
  var desk = Desk("~A: one two")
  _ = desk.press("\r\x1bb\n\r")
  expect desk.lines() == ["~A: one", "~two"]
}

test "whatever a struck line is edited into takes no time, and a live one stays live" (
  choices: List<u8>,
  is_struck: Bool,
) {
  pieces = ["A: la", "la la", "[Pause 9]", "[Enter B]", ""]
  written = choices.first_items(6).map(choice => pieces[choice % pieces.size]) + ["la"]
  mark = if is_struck { "~" } else { "" }
  var desk = Desk("@pace 1\n{mark}A: one\n[Exeunt]")
  screen = desk.press("\r\x15\x1b[200~{written.join(each("\r", "\r\n", "\n"))}\x1b[201~\r")
  expect desk.lines() == written.map(line => "{mark}{line}") + ["[Exeunt]"]
  if is_struck { expect screen.contains("runs 0:00") }
}

test "a script can be typed and pasted from nothing, and deleted again" {
  var desk = Desk("")
  _ = desk.press("xsXd]no[Enter A]\rO# One\r{down}o\x1b[200~A: Hello\rand bye.\x1b[201~\r")
  expect desk.lines() == ["# One", "[Enter A]", "A: Hello", "and bye."] and desk.state.cursor == 3
  expect desk.press("ddddd").contains("The script is empty")
}

test "an answer that's refused can be mended or dropped" {
  var desk = Desk(doubled)
  expect desk.press("P00\r").contains("the pace is from 1 to 1,000")
  expect desk.press("\x7f\r").contains("Set the pace to 600")
  expect desk.press("o@pace 1\r").contains("can't begin with @")
  expect not desk.press("\x1b").contains("Add a line") and desk.lines().size == 12
}

test "a search goes round to the top, and says if there's no match" {
  var desk = Desk(doubled)
  _ = desk.press("/fool:\rnn")
  expect desk.state.cursor == 4 and desk.press("/queen\r").contains("No line has")
}

test "the arrows go from screen to screen, and stop at the first" {
  var desk = Desk(short_handed)
  (right, left) = ("\x1b[C", "\x1b[D")
  for (key, tab) in [(right, Tab.roles), (left, Tab.script), (left, Tab.script)] {
    _ = desk.press(key)
    expect desk.state.tab == tab
  }
}

test "the help opens and closes" {
  var desk = Desk(doubled)
  expect desk.press("?").contains("[Exeunt all but A]")
    and not desk.press("\x1b").contains("Anywhere")
}

type Dimension = Int where 1 <= it <= 100

const phrases = [
  "[Enter KING as X]", "[Exeunt]", "NEW: a b", "* > *: 9", "KING > X: 1", "Cleo", "0", "X",
]

test "whatever keys are pressed, at any size, the play can be saved and every edit undone" (
  choices: List<u8>,
  size: (Dimension, Dimension),
) {
  var desk = Desk(doubled, size)
  original = desk.state.editor.play
  _ = desk.press("")
  for choice in choices.first_items(60) {
    events = desk.session.active_events()
    if desk.state.dialog is some(:prompt(_)) and choice % 2 == 0 {
      desk.session.send_keys("\x15{phrases[choice % phrases.size]}\r")
    } else {
      desk.session.send_event(events[choice % events.size])
    }

    _ = desk.press("")
  }

  current = desk.state.editor.play.value
  expect play_file.parse(play_file.format(current)) == current
  expect desk.exported().contains("UNCAST ROLES")
  while desk.state.editor.undo() {}
  expect desk.state.editor.play == original
}

test "at the spec's size, an ordinary screen can show all partners and all reasons" {
  size = each(4, 12, 16, 20)
  var desk = Desk(procession(size, each("5", "3:00", "9:00")))
  plan = desk.state.editor.plan.value
  roles = desk.read_down("2", 19)
  for role, each in plan.roles {
    partners = casting.positions(19)
      .filter(other => other != role and changes.can_share(plan.backstage, plan.roles, role, other))
    listed = if partners.is_empty() { "no role" } else { wording.role_names(plan, partners) }
    expect roles.contains("{each.name} can share an actor with {listed}.")
  }

  problems = desk.read_down("6", plan.uncast.size * 8)
  for role in plan.uncast {
    expect wording.why_uncast(plan, role).all(reason => problems.contains(reason))
  }
}
