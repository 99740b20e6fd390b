import ./play_file

// Ann has four seconds for a change that takes three.
const doubled = """
  @pace 60
  @actor Ann
  @actor Ben
  @change * > *: 3
  @cast KING: Ann
  @cast GHOST: Ann
  @cast FOOL: Ben

  # One
  [Enter KING and FOOL]
  KING: Good night to you.
  [Exit]
  FOOL: Gone!
  [Thunder]
  What was that?
  [Enter GHOST]
  GHOST: Boo.
  [Exeunt]

  # Two
  [Enter FOOL]
  """

fn opened(text: Str) -> Editor {
  Editor(play_file.parse(text)) catch e { panic("{e}") }
}

fn Editor.notices(self) -> List<Text> { @news.value.map(notice => notice.text) }

fn Editor.struck(self) -> List<Size> {
  List.filled_by(@play.lines.size, at => Size(at)).filter(at => @play.lines[at].is_struck)
}

test "a cut that makes a change too tight says so, and the smallest role is left out" {
  var editor = opened(doubled)
  editor.toggle_strike(6, :speech)
  expect editor.last_action == "Struck lines 5-7"
  expect editor.notices() == [
    "Ann: KING → GHOST: 0:03 short (off 0:00, needs 0:03) at line 4",
    "FOOL is now uncast, and was Ben's",
    "GHOST moves from Ann to Ben",
  ]
  expect editor.plan.conflicts().is_empty() and editor.plan.uncast == [1]
}

test "it says so even when a spare actor can take the role" {
  var editor = opened("@actor Cleo\n" + doubled)
  editor.toggle_strike(6, :line)
  expect editor.news.value.map(notice => notice.tone) == [:conflict, :moved]
  expect editor.plan.uncast.is_empty()
}

test "pinned roles stay with their actor, in conflict" {
  var editor = opened(doubled.replace("@cast", "@pin"))
  editor.toggle_strike(6, :line)
  expect editor.notices() == ["Ann: KING → GHOST: 0:02 short (off 0:01, needs 0:03) at line 4"]
  expect editor.plan.conflicts().size == 1 and editor.plan.uncast.is_empty()
}

test "a cut that only tightens a change gives its margin, and one elsewhere gives no news" {
  var editor = opened(doubled)
  editor.toggle_strike(4, :line)
  expect editor.notices() == ["Ann: KING → GHOST: 0:00 to spare (off 0:03, needs 0:03) at line 4"]
  editor.apply("Added", (edit edited) => edited.replace_lines(3, 3, ["And sweet dreams."]))
  expect editor.notices().is_empty()
}

test "a speech is struck without its directions, and a scene with them" {
  var editor = opened(doubled)
  editor.toggle_strike(4, :speech)
  expect editor.struck() == [4, 6]
  editor.toggle_strike(6, :speech)
  editor.toggle_strike(10, :line)
  expect editor.struck().is_empty()
  editor.toggle_strike(12, :scene)
  expect editor.struck() == [11, 12]
}

test "undo brings back the casting with the lines, and redo takes them away again" {
  var editor = opened("@actor Cleo\n" + doubled)
  original = editor.play
  editor.toggle_strike(6, :line)
  cut = editor.play
  expect editor.undo() and editor.play == original and not editor.undo()
  expect editor.redo() and editor.play == cut and not editor.redo()
}

test "an edit that fails leaves nothing behind" {
  var editor = opened(doubled)
  expect editor.apply("Added", (edit edited) => {
    edited.add_actor("Cleo")
    edited.add_actor("Ann")
  }) fails :actor_exists

  expect editor.play.actors.size == 2 and not editor.undo()
}

test "a longer time that the shop has put in the file is news on opening" {
  expect opened(doubled).notices().is_empty()
  expect opened("@change KING > GHOST: 5\n" + doubled).news.value.map(notice => notice.tone)
    == [:conflict, :uncast]
}

type ScriptLine = Int where 0 <= it < 13

test "each conflict that a cut would give the standing cast is in the news" (
  cuts: List<(ScriptLine, Reach)>,
) {
  var editor = opened("@actor Cleo\n" + doubled)
  for (line, reach) in cuts {
    var frozen = opened(play_file.format(editor.play.value).replace("@cast", "@pin"))
    before = editor.play
    editor.toggle_strike(line, reach)
    if editor.play == before { continue }

    frozen.toggle_strike(line, reach)
    expected = frozen.plan.conflicts().size
    expect editor.news.value.count(notice => notice.tone is :conflict) == expected
    expect editor.plan.conflicts().is_empty()
  }
}

test "a cut that's redone says again what it makes too tight" {
  var editor = opened("@actor Cleo\n" + doubled)
  editor.toggle_strike(6, :line)
  first = editor.notices()
  expect editor.undo() and editor.redo() and editor.notices() == first
}

test "a quick change that recasting brings is in the news" {
  var editor = opened("""
    @actor Ann
    @actor Ben
    @change * > *: 3
    @pin A: Ann
    @cast B: Ann
    @pin C: Ben
    [Enter A]
    [Exit A]
    [Pause 60]
    [Enter B]
    [Exit B]
    [Pause 3]
    [Enter C]
    """)
  editor.toggle_strike(2, :line)
  expect editor.notices() == [
    "Ann: A → B: 0:03 short (off 0:00, needs 0:03) at line 2",
    "B moves from Ann to Ben",
    "Ben: B → C: 0:00 to spare (off 0:03, needs 0:03) at line 5",
  ]
}

// The file had just the time that `doubled` has, and now it has these.
fn Editor.take_in_times(edit self, times: [Str]) -> Bool {
  written = times.map(time => "@change {time}").join("\n")
  @take_in(opened(doubled).play.shop, opened(written).play.shop)
}

fn Editor.set_time(edit self, time: Str) {
  @apply("Timed", (edit edited) => edited.shop.set(shop.parse_timings(time)[0]))
}

fn Editor.times(self) -> List<Text> { @play.shop.timings().map(timing => timing.written()) }

test "a time that's taken in is told, even when a spare actor can take the role" {
  var editor = opened("@actor Cleo\n" + doubled)
  expect editor.take_in_times(["* > *: 3", "KING <> GHOST: 5"])
  expect editor.last_action == "Took in 2 times from the file"
  expect editor.notices() == [
    "Ann: KING → GHOST: 0:01 short (off 0:04, needs 0:05) at line 4",
    "GHOST moves from Ann to Cleo",
  ]
  expect not editor.undo()
}

test "pins are kept when it makes them clash, and that's told before my time that it replaced" {
  var editor = opened(doubled.replace("@cast", "@pin"))
  editor.set_time("* > *: 2")
  expect editor.take_in_times(["* > *: 5"]) and editor.play.pin_of("GHOST") == "Ann"
  expect editor.notices() == [
    "Ann: KING → GHOST: 0:01 short (off 0:04, needs 0:05) at line 4",
    "* > *: you had 0:02, but the file has 0:05",
  ]
}

test "if the file's times are as they were, nothing changes, not even the news" {
  var editor = opened(doubled)
  editor.set_time("* > *: 5")
  before = editor
  expect not editor.take_in_times(["* > *: 3"]) and editor == before
}

test "adding and removing a time are versions of it too" {
  var editor = opened(doubled)
  editor.set_time("* > *: 2")
  editor.set_time("A > B: 1")
  expect editor.take_in_times(["A > B: 2"]) and editor.times() == ["A > B: 0:02"]
  expect editor.notices().has("A > B: you had 0:01, but the file has 0:02")
  expect editor.notices().has("* > *: you had 0:02, but the file has no time")

  editor = opened(doubled)
  editor.apply("Removed", (edit edited) => edited.shop = Shop())
  expect editor.take_in_times(["* > *: 4"])
  expect editor.notices()[0] == "* > *: you had no time, but the file has 0:04"
}

test "a time that we agree on is taken in without remark, and outlasts an undo" {
  var editor = opened(doubled)
  editor.set_time("* > *: 2")
  expect editor.take_in_times(["* > *: 2"]) and editor.notices().is_empty()
  expect editor.undo() and editor.times() == ["* > *: 0:02"]
}

test "what I can redo is kept, with the new times, and a later edit of one can be undone" {
  var editor = opened(doubled)
  editor.set_time("* > *: 1")
  editor.toggle_strike(9, :line)
  expect editor.undo() and editor.undo() and editor.take_in_times(["* > *: 2"])
  expect editor.redo() and editor.redo() and editor.struck() == [9]
  expect editor.times() == ["* > *: 0:02"]

  editor.set_time("* > *: 3")
  expect editor.times() == ["* > *: 0:03"] and editor.undo() and editor.times() == ["* > *: 0:02"]
}
