// Renaming a role in the editor has to give just what writing the play with that name would.
import ./editor { Editor }
import ./helpers { exported, notices, opened, shop_of }
import ./play_file
import ./rehearsal { any_production, limited_production, role_count }
import ./shop { Shop }

test "a random play is as if it had been written with the new name, until that's undone" (
  seed: u64,
) {
  // Some outfits have the names of roles, and one of those is the role that's renamed.
  var editor = opened(limited_production(seed).written().replace("O1", "R1").replace("O2", "R2"))
  role = "R{seed % role_count}"
  if not editor.plan.roles.any(each => each.name == role) { return }

  before = editor
  name = each("A NEW ONE", "ZANY")
  expected = opened(play_file.format(before.play.value).replace(role, name))
  editor.rename(role, name.lower_ascii())
  expect editor.last_action == "Renamed {role} to {name}" and notices(editor).is_empty()
  expect editor.play == expected.play and exported(editor) == exported(expected)
  expect editor.plan.cast == before.plan.cast
  expect editor.plan.changes.map(each => each.fit) == before.plan.changes.map(each => each.fit)

  expect editor.undo() and editor.play == before.play and notices(editor).is_empty()
  expect editor.redo() and editor.play == expected.play and notices(editor).is_empty()
}

fn Editor.restore_all(edit self) {
  @apply(
    "Restored",
    (edit edited) => for line in 0..edited.lines.size { edited.set_struck(line, false) },
  )
}

test "whatever a role is renamed to, restoring lines gives the changes that it would have" (
  seed: u64,
) {
  // Some entrances give no outfit, so a role may wear its own only in lines that are struck.
  text = any_production(seed).written().replace(" as O0", "").replace(" as O3", "")
  var editor = opened(text), expected = opened(text)
  editor.rename("R{each(0..role_count)}", each("O1", "O4", "ZANY")) catch _ { return }
  editor.restore_all()
  expected.restore_all()
  expect editor.plan.cast == expected.plan.cast
  expect editor.plan.changes.map(each => each.fit) == expected.plan.changes.map(each => each.fit)
}

test "a rename that's refused, or to the same name, leaves the editor as it was" {
  var editor = opened("[Enter KING and FOOL as ROBE]|[Exit DUKE]|KING: Hi.")
  editor.toggle_strike(2, :line)
  expect editor.undo()
  before = editor
  editor.rename("KING", each("King", "FOOL", "ROBE", "DUKE", "ALL")) catch _ {}
  expect editor == before
}

test "a renamed role still stands between two others, so no conflict is made up" {
  var editor = opened(
    "@actor Ann|@change A > B: 0|@change B > C: 0|@pin A: Ann|@pin C: Ann|@cast B: Ann|"
      + "[Enter A]|[Exit A]|[Enter B]|[Exit B]|[Enter C]"
  )
  editor.rename("B", "Z")
  expect notices(editor).is_empty() and editor.plan.roles_of(0).size == 3
}

test "a rename moves nobody, even if the search was cut short and another might do better" {
  var text = "@change * > *: 0|"
  for actor in 0..5 { text.add("@actor Actor {actor}|") }
  for scene in 0..90 {
    present = Set.of([scene, scene * 7 + 1, scene * scene + 3, scene * 11 + 5].map(n => n % 61))
    text.add(
      "{present.keys().map(role => "R{role}").join(", ")}:{" la".repeat(scene + 1)}|[Exeunt]|"
    )
  }

  var editor = opened(text)
  before = editor
  expect Editor(before.play.value).plan.cast != before.plan.cast
  editor.rename("R1", "ZANY")
  expect editor.plan.cast == before.plan.cast and notices(editor).is_empty()
  expect not before.plan.is_fullest and not editor.plan.is_fullest
  expect editor.undo() and editor.play == before.play
}

// Ann has a minute for each change.
const watch =
  "@actor Ann|@change * > *: 10|@change KING > GHOST: 20|@pin KING: Ann|@pin GHOST: Ann|"
    + "[Enter KING and FOOL]|[Exeunt]|[Pause 60]|[Enter GHOST]"

// The file's times were those of `known`, and are now those of `found`, besides `* > *`.
fn Editor.take_in_times(edit self, known: [Str], found: [Str]) {
  expect @take_in(usual_and(known), usual_and(found))
}

fn usual_and(times: [Str]) -> Shop { shop_of(["* > *: 10"] + times) }

fn Editor.has_times(self, times: [Str]) -> Bool { @play.shop == usual_and(times) }

fn with_duke() -> Editor {
  var editor = opened(watch)
  editor.rename("KING", "DUKE") catch e { panic("{e}") }
  editor
}

const first_time = "KING > GHOST: 20"

test "the shop's new time reaches a renamed outfit by either name, and outlasts an undo" {
  var editor = with_duke()
  match each(0..4) {
    0 => editor.take_in_times([first_time], ["KING > GHOST: 70"])
    1 => editor.take_in_times([first_time], ["DUKE > GHOST: 70"])
    2 => editor.take_in_times([first_time], [first_time, "DUKE > GHOST: 70"])
    else => editor.take_in_times([first_time], ["KING > GHOST: 70", "DUKE > GHOST: 65"])
  }

  expect notices(editor) == ["Ann: DUKE → GHOST: 0:10 short (off 1:00, needs 1:10) at line 2"]
  expect editor.has_times(["DUKE > GHOST: 70"])
  expect editor.undo() and editor.has_times(["KING > GHOST: 70"]) and notices(editor).is_empty()
  expect editor.redo() and editor.has_times(["DUKE > GHOST: 70"])
}

test "of a change's two names, the one just written counts, and removing one leaves the other" {
  var editor = with_duke()
  both = [first_time, "DUKE > GHOST: 5"]
  editor.take_in_times([first_time], both)
  expect editor.has_times(["DUKE > GHOST: 5"])
  editor.take_in_times(both, ["DUKE > GHOST: 5"])
  expect editor.has_times(["DUKE > GHOST: 5"])
  editor.take_in_times(["DUKE > GHOST: 5"], [])
  expect editor.has_times([])
}

test "a name that has passed to another role means the outfit that the file has it for" {
  var editor = with_duke()
  editor.rename("FOOL", "KING")
  editor.take_in_times([first_time], ["KING > GHOST: 30", "FOOL > GHOST: 40"])
  expect editor.has_times(["DUKE > GHOST: 30", "KING > GHOST: 40"])

  editor.mark_saved()
  editor.take_in_times(["KING > GHOST: 40"], ["KING > GHOST: 50"])
  expect editor.undo() and editor.undo()
  expect editor.has_times(["KING > GHOST: 30", "FOOL > GHOST: 50"])
}

test "if the shop saves its older copy over mine, its times still reach the outfit" {
  var editor = with_duke()
  editor.mark_saved()
  editor.take_in_times(["DUKE > GHOST: 20"], ["KING > GHOST: 30"])
  expect editor.has_times(["DUKE > GHOST: 30"])
}

test "an old name means itself again once a new role has it" {
  var editor = with_duke()
  editor.mark_saved()
  editor.apply("Added", (edit edited) => edited.replace_lines(0, 0, ["[Enter KING]"]))
  editor.take_in_times([], ["KING > GHOST: 30"])
  expect editor.has_times(["DUKE > GHOST: 20", "KING > GHOST: 30"])
}

test "the name of a role that I've deleted means another's outfit once that one has it" {
  var editor = opened("{watch}|[Enter DUKE]")
  editor.apply("Deleted", (edit edited) => edited.remove_line(4))
  editor.rename("KING", "DUKE")
  editor.take_in_times([first_time], [first_time, "* > DUKE: 30"])
  expect editor.has_times(["DUKE > GHOST: 20", "* > DUKE: 30"])
}

test "a time between an outfit's two names is kept as it's written, so the play still opens" {
  var editor = with_duke()
  editor.take_in_times([first_time], [first_time, "KING > DUKE: 5"])
  expect editor.has_times(["DUKE > GHOST: 20", "KING > DUKE: 5"])
  expect play_file.parse(play_file.format(editor.play.value)) == editor.play.value
}

// In each of these the speech isn't read as that of the role whose name stands for the ?.
const misread_forms = [
  "? (aside): I go.",
  "? (ASIDE): I go.",
  "**?:** I go.",
  "? to the King: I go.",
  "?. I go.",
  "?",
  "PAGE and ?. We go.",
  "Page and ?: We go.",
  "? and a Lord: We go.",
  "? (aside): I go. [Exit]",
  "?. Let them enter.",
  "?: I go [aside.",
  "? [aside: I go.",
]

test "no cut or rename takes away the warning on a misread speaker's name" (
  forms: (u8, u8),
  steps: List<(u8, u8)>,
) {
  roles = ["FOOL", "OLD FOOL", "MRS. O'NEIL", "KING", "PAGE"]
  (first, second) = (roles[forms.0 % 3], roles[forms.1 % 3])

  // Nobody is speaking yet at line 2, and KING is at line 4.
  var editor = opened(
    "[Enter {roles.join(", ")}]|{misread_forms[forms.0 % misread_forms.size].replace("?", first)}|"
      + "KING: Stay.|{misread_forms[forms.1 % misread_forms.size].replace("?", second)}|[Exit]"
  )

  for step, (action, target) in steps.first_items(8) {
    match action % 6 {
      0 | 1 => editor.toggle_strike(target % 5, :line)
      2 => editor.toggle_strike(target % 5, if target < 128 { :speech } else { :scene })
      3 => _ = editor.undo()
      else => {
        role = copy editor.plan.roles[target % editor.plan.roles.size].name
        editor.rename(role, "ZANY {step}") catch _ {}
      }
    }

    // Both lines are still listed, and the names that they have are still their roles'.
    expect [1, 3].all(line => editor.plan.warnings.any(warning => warning.line == line))
    expect [first, second].all(name => editor.plan.roles.any(role => role.name == name))
  }
}
