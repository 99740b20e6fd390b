// Renaming a role in the editor has to give just what writing the play with that name would.
import ./editor { Editor }
import ./play_file
import ./rehearsal { limited_production, role_count }
import ./report

fn opened(text: Str) -> Editor {
  Editor(play_file.parse(text.replace("|", "\n"))) catch e { panic("{e}") }
}

fn Editor.notices(self) -> List<Text> { @news.value.map(notice => notice.text) }

fn Editor.exported(self) -> Text { report.text(@play.value, @plan.value) }

test "a random play is as if it had been written with the new name, until that's undone" (
  seed: u64,
) {
  // Some outfits have the names of roles, and one of those is the role that's renamed.
  var editor = opened(limited_production(seed).written().replace("O1", "R1").replace("O2", "R2"))
  role = "R{seed % role_count}"
  if not editor.plan.roles.any(each => each.name == role) { return }

  before = editor
  name = each("A NEW ONE", "ZANY")
  expected = opened(play_file.format(before.play.value).replace(role, name))
  editor.rename(role, name.lower_ascii())
  expect editor.last_action == "Renamed {role} to {name}" and editor.notices().is_empty()
  expect editor.play == expected.play and editor.exported() == expected.exported()
  expect editor.plan.cast == before.plan.cast
  expect editor.plan.changes.map(each => each.fit) == before.plan.changes.map(each => each.fit)

  expect editor.undo() and editor.play == before.play and editor.notices().is_empty()
  expect editor.redo() and editor.play == expected.play and editor.notices().is_empty()
}

test "a rename that's refused, or to the same name, leaves the editor as it was" {
  var editor = opened("[Enter KING and FOOL as ROBE]|[Exit DUKE]|KING: Hi.")
  editor.toggle_strike(2, :line)
  expect editor.undo()
  before = editor
  editor.rename("KING", each("King", "FOOL", "ROBE", "DUKE", "ALL")) catch _ {}
  expect editor == before
}

test "a renamed role still stands between two others, so no conflict is made up" {
  var editor = opened(
    "@actor Ann|@change A > B: 0|@change B > C: 0|@pin A: Ann|@pin C: Ann|@cast B: Ann|"
      + "[Enter A]|[Exit A]|[Enter B]|[Exit B]|[Enter C]"
  )
  editor.rename("B", "Z")
  expect editor.notices().is_empty() and editor.plan.roles_of(0).size == 3
}

test "nobody moves, even if the search was cut short and another might do better" {
  var text = "@change * > *: 0|"
  for actor in 0..5 { text.add("@actor Actor {actor}|") }
  for scene in 0..90 {
    present = Set.of([scene, scene * 7 + 1, scene * scene + 3, scene * 11 + 5].map(n => n % 61))
    text.add(
      "{present.keys().map(role => "R{role}").join(", ")}:{" la".repeat(scene + 1)}|[Exeunt]|"
    )
  }

  var editor = opened(text)
  before = editor
  expect Editor(before.play.value).plan.cast != before.plan.cast
  editor.rename("R1", "ZANY")
  expect editor.plan.cast == before.plan.cast and editor.notices().is_empty()
  expect not before.plan.is_fullest and not editor.plan.is_fullest
  expect editor.undo() and editor.play == before.play
}
