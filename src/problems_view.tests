import ./rehearsal { any_production }
import ./screens { Desk, doubled, down, procession }

test "an uncast role is listed with what stops each actor, and leads to its entrance" {
  var desk = Desk(doubled)
  expect desk.press("6").contains("Every role is cast")
  screen = desk.press("1{down.repeat(5)}x6")
  expect screen.contains("Uncast: GHOST") and screen.contains("  Ann: KING → GHOST: 0:02 short")
  expect screen.contains("  Ben: FOOL and GHOST: onstage together at line 7")
  expect screen.contains("Last edit: GHOST is now uncast")
  _ = desk.press("\r")
  expect desk.state.tab is :script and desk.state.cursor == 6
}

test "uncast roles are on every screen, and a list too long for that can be scrolled" {
  names = List.filled_by(200, at => "R{at}")
  var desk = Desk("[Enter {names.join(", ")}]")
  expect desk.press("{each(1..=6)}").contains("Uncast (200): R0, R1, ")
  expect desk.press("6\x1b[F").contains("Uncast: R199")
}

test "every uncast role and conflict is counted at the foot, and listed in full" (seed: u64) {
  var desk = Desk(any_production(seed).written(), (120, 90))
  plan = desk.state.editor.plan.value
  screen = desk.press("6")
  names = plan.uncast.map(role => plan.roles[role].name)
  conflicts = plan.conflicts().map(change => wording.actors_sentence(plan, change))
  expect screen.contains(
    if names.is_empty() { "Uncast: none" } else { "Uncast ({names.size}): {names.join(", ")}" }
  )
  expect screen.contains("Conflicts ({conflicts.size}): ") == not conflicts.is_empty()
  expect rows_after(screen, "Uncast: R") == names.map(name => Text(name[1..]))
  expect rows_after(screen, "Conflict: ") == conflicts
}

fn rows_after(screen: Str, label: Str) -> List<Text> {
  screen.lines().filter_map(row => row.cut_text(label).1.map(rest => Text(rest.trim())))
}

test "a conflict leads to the line at which its change begins" {
  var desk = Desk(doubled.replace("@cast", "@pin").replace("*: 0:03", "*: 0:09"))
  expect desk.press("6").contains("Conflict: Ann: KING → GHOST: 0:05 short")
  _ = desk.press("\r")
  expect desk.state.tab is :script and desk.state.cursor == 3
}

test "the last of seven actors' reasons can be scrolled to" {
  expect Desk(procession(13, "9:00")).press("6\x1b[F").contains("Alexandra Okonkwo 6: ")
}
