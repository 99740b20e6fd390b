import ./helpers { notices, opened, parsed, shop_of, times }
import ./play_file

// Ann has four seconds for a change that takes three.
const stormy_night = """
  @pace 60
  @actor Ann
  @actor Ben
  @change * > *: 3
  @cast KING: Ann
  @cast GHOST: Ann
  @cast FOOL: Ben

  # One
  [Enter KING and FOOL]
  KING: Good night to you.
  [Exit]
  FOOL: Gone!
  [Thunder]
  What was that?
  [Enter GHOST]
  GHOST: Boo.
  [Exeunt]

  # Two
  [Enter FOOL]
  """

fn Editor.struck(self) -> List<Size> {
  List.filled_by(@play.lines.size, at => Size(at)).filter(at => @play.lines[at].is_struck)
}

test "a cut that makes a change too tight says so, and the smallest role is left out" {
  var editor = opened(stormy_night)
  editor.toggle_strike(6, :speech)
  expect editor.last_action == "Struck lines 5-7"
  expect notices(editor) == [
    "Ann: KING → GHOST: 0:03 short (off 0:00, needs 0:03) at line 4",
    "FOOL is now uncast, and was Ben's",
    "GHOST moves from Ann to Ben",
  ]
  expect editor.plan.conflicts().is_empty() and editor.plan.uncast == [1]
}

test "a cut that makes a change too tight says so, even when a spare actor can take the role" {
  var editor = opened("@actor Cleo\n" + stormy_night)
  editor.toggle_strike(6, :line)
  expect editor.news.value.map(notice => notice.tone) == [:conflict, :moved]
  expect editor.plan.uncast.is_empty()
}

test "pinned roles stay with their actor when a cut puts them in conflict" {
  var editor = opened(stormy_night.replace("@cast", "@pin"))
  editor.toggle_strike(6, :line)
  expect notices(editor) == ["Ann: KING → GHOST: 0:02 short (off 0:01, needs 0:03) at line 4"]
  expect editor.plan.conflicts().size == 1 and editor.plan.uncast.is_empty()
}

test "a cut that only tightens a change gives its margin, and one elsewhere gives no news" {
  var editor = opened(stormy_night)
  editor.toggle_strike(4, :line)
  expect notices(editor) == ["Ann: KING → GHOST: 0:00 to spare (off 0:03, needs 0:03) at line 4"]
  editor.apply("Added", (edit edited) => edited.replace_lines(3, 3, ["And sweet dreams."]))
  expect notices(editor).is_empty()
}

test "a speech is struck without its directions, and a scene with them" {
  var editor = opened(stormy_night)
  editor.toggle_strike(4, :speech)
  expect editor.struck() == [4, 6]
  editor.toggle_strike(6, :speech)
  editor.toggle_strike(10, :line)
  expect editor.struck().is_empty()
  editor.toggle_strike(12, :scene)
  expect editor.struck() == [11, 12]
}

test "undo brings back the casting with the lines, and redo takes them away again" {
  var editor = opened("@actor Cleo\n" + stormy_night)
  original = editor.play
  editor.toggle_strike(6, :line)
  cut = editor.play
  expect editor.undo() and editor.play == original and not editor.undo()
  expect editor.redo() and editor.play == cut and not editor.redo()
}

test "an edit that fails leaves nothing behind" {
  var editor = opened(stormy_night)
  expect editor.apply("Added", (edit edited) => {
    edited.add_actor("Cleo")
    edited.add_actor("Ann")
  }) fails :actor_exists

  expect editor.play.actors.size == 2 and not editor.undo()
}

test "a longer time that the shop has put in the file is news on opening" {
  expect notices(opened(stormy_night)).is_empty()
  expect opened("@change KING > GHOST: 5\n" + stormy_night).news.value.map(notice => notice.tone)
    == [:conflict, :uncast]
}

type ScriptLine = Int where 0 <= it < 13

test "each conflict that a cut would give the standing cast is in the news" (
  cuts: List<(ScriptLine, Reach)>,
) {
  var editor = opened("@actor Cleo\n" + stormy_night)
  for (line, reach) in cuts {
    var frozen = opened(play_file.format(editor.play.value).replace("@cast", "@pin"))
    before = editor.play
    editor.toggle_strike(line, reach)
    if editor.play == before { continue }

    frozen.toggle_strike(line, reach)
    expected = frozen.plan.conflicts().size
    expect editor.news.value.count(notice => notice.tone is :conflict) == expected
    expect editor.plan.conflicts().is_empty()
  }
}

test "a cut that's redone says again what it makes too tight" {
  var editor = opened("@actor Cleo\n" + stormy_night)
  editor.toggle_strike(6, :line)
  first = notices(editor)
  expect editor.undo() and editor.redo() and notices(editor) == first
}

test "a quick change that recasting brings is in the news" {
  var editor = opened("""
    @actor Ann
    @actor Ben
    @change * > *: 3
    @pin A: Ann
    @cast B: Ann
    @pin C: Ben
    [Enter A]
    [Exit A]
    [Pause 60]
    [Enter B]
    [Exit B]
    [Pause 3]
    [Enter C]
    """)
  editor.toggle_strike(2, :line)
  expect notices(editor) == [
    "Ann: A → B: 0:03 short (off 0:00, needs 0:03) at line 2",
    "B moves from Ann to Ben",
    "Ben: B → C: 0:00 to spare (off 0:03, needs 0:03) at line 5",
  ]
}

// The file had just the time that `stormy_night` has, and now it has these.
fn Editor.take_in_times(edit self, found: [Str]) -> Bool {
  @take_in(parsed(stormy_night).shop, shop_of(found))
}

fn Editor.set_time(edit self, time: Str) {
  @apply("Timed", (edit edited) => edited.shop.set(shop.parse_timings(time)[0]))
}

test "a time that's taken in is told, even when a spare actor can take the role" {
  var editor = opened("@actor Cleo\n" + stormy_night)
  expect editor.take_in_times(["* > *: 3", "KING <> GHOST: 5"])
  expect editor.last_action == "Took in 2 times from the file"
  expect notices(editor) == [
    "Ann: KING → GHOST: 0:01 short (off 0:04, needs 0:05) at line 4",
    "GHOST moves from Ann to Cleo",
  ]
  expect not editor.undo()
}

test "a time that's taken in keeps the pins that it makes clash, and tells of that first" {
  var editor = opened(stormy_night.replace("@cast", "@pin"))
  editor.set_time("* > *: 2")
  expect editor.take_in_times(["* > *: 5"]) and editor.play.pin_of("GHOST") == "Ann"
  expect notices(editor) == [
    "Ann: KING → GHOST: 0:01 short (off 0:04, needs 0:05) at line 4",
    "* > *: you had 0:02, but the file has 0:05",
  ]
}

test "if the file's times are as they were, nothing changes, not even the news" {
  var editor = opened(stormy_night)
  editor.set_time("* > *: 5")
  before = editor
  expect not editor.take_in_times(["* > *: 3"]) and editor == before
}

test "the news has both versions of a time, even if one side has added or removed it" {
  var editor = opened(stormy_night)
  editor.set_time("* > *: 2")
  editor.set_time("A > B: 1")
  expect editor.take_in_times(["A > B: 2"]) and times(editor) == ["A > B: 0:02"]
  expect notices(editor).has("A > B: you had 0:01, but the file has 0:02")
  expect notices(editor).has("* > *: you had 0:02, but the file has no time")

  editor = opened(stormy_night)
  editor.apply("Removed", (edit edited) => edited.shop = Shop())
  expect editor.take_in_times(["* > *: 4"])
  expect notices(editor)[0] == "* > *: you had no time, but the file has 0:04"
}

test "a time that we agree on is taken in without remark, and outlasts an undo" {
  var editor = opened(stormy_night)
  editor.set_time("* > *: 2")
  expect editor.take_in_times(["* > *: 2"]) and notices(editor).is_empty()
  expect editor.undo() and times(editor) == ["* > *: 0:02"]
}

test "taking times in keeps what I can redo, and a later edit of one can be undone" {
  var editor = opened(stormy_night)
  editor.set_time("* > *: 1")
  editor.toggle_strike(9, :line)
  expect editor.undo() and editor.undo() and editor.take_in_times(["* > *: 2"])
  expect editor.redo() and editor.redo() and editor.struck() == [9]
  expect times(editor) == ["* > *: 0:02"]

  editor.set_time("* > *: 3")
  expect times(editor) == ["* > *: 0:03"] and editor.undo() and times(editor) == ["* > *: 0:02"]
}
