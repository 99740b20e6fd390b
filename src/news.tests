import ./editor { Editor }
import ./play_file

fn opened(text: Str) -> Editor {
  Editor(play_file.parse(text.replace("|", "\n"))) catch e { panic("{e}") }
}

fn told(editor: Editor) -> List<Text> {
  editor.news.value.filter(notice => notice.tone is :conflict | :quick).map(notice => notice.text)
}

// Ann makes the same change twice, and is a second short for the later one.
const twice = "@pace 60|@actor Ann|@change * > *: 3|@pin A: Ann|@pin B: Ann|"
  + "[Enter A]|[Exit A]|ALL: one two|three|[Enter B]|[Exit B]|[Pause 60]|"
  + "[Enter A]|[Exit A]|ALL: one two|[Enter B]"

test "a cut is told at its own line, though a later change is just as tight" {
  var editor = opened(twice)
  if each(true, false) {
    editor.toggle_strike(3, :line)
  } else {
    editor.apply("Deleted", (edit edited) => edited.remove_line(3))
  }

  expect told(editor) == ["Ann: A → B: 0:01 short (off 0:02, needs 0:03) at line 2"]
}

test "a cut is told, though the same edit mends a change that was just as tight" {
  var editor = opened(twice)
  editor.apply("Moved a word", (edit edited) => {
    edited.set_struck(3, true)
    edited.replace_lines(9, 10, ["ALL: one two three"])
  })

  expect told(editor) == [
    "Ann: A → B: 0:01 short (off 0:02, needs 0:03) at line 2",
    "Ann: A → B: 0:00 to spare (off 0:03, needs 0:03) at line 9",
  ]
}

test "lines that are added or taken out elsewhere bring no news" {
  var editor = opened(twice)
  at = each(0, 1, 5, 7, 11)
  editor.apply("Added", (edit edited) => edited.replace_lines(at, at, ["# One", "", "[Thunder]"]))
  expect told(editor).is_empty()
  expect editor.undo() and told(editor).is_empty()
}
