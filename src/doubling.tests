// A doubling is judged by the changes that its actor really makes.
import ./helpers { cast_list, notices, opened }
import ./screens { Desk, down }
import ./wording

// Nobody has timed KING > GHOST, since the beggar comes between them.
const one_role = """
  @actor Ann
  @change KING > BEGGAR: 5
  @change BEGGAR > GHOST: 5

  [Enter KING]
  KING: Good night.
  [Exit KING]
  [Pause 20]
  [Enter KING as BEGGAR]
  [Exit KING]
  [Pause 20]
  [Enter KING as GHOST]
  [Exit KING]
  """

const three_roles = one_role
  .replace("KING as BEGGAR]\n[Exit KING]", "BEGGAR]\n[Exit BEGGAR]")
  .replace("KING as GHOST]\n[Exit KING]", "GHOST]\n[Exit GHOST]")

test "a role needs no time for a change between its first outfit and its third" {
  plan = opened(each("", "@change * > *: 2:00\n") + one_role).plan.value
  expect plan.actor_name(0) == "Ann" and plan.uncast.is_empty()
  expect plan.changes.all(change => change.is_quick())
  expect plan.changes.map(change => wording.sentence(plan, change)) == [
    "KING → KING as BEGGAR: 0:15 to spare (off 0:20, needs 0:05) at line 3",
    "KING as BEGGAR → KING as GHOST: 0:15 to spare (off 0:20, needs 0:05) at line 6",
  ]
}

test "a role is uncast over the change that really is too tight" {
  plan = opened(one_role.replace("GHOST: 5", "GHOST: 21")).plan.value
  expect plan.uncast == [0]
  expect wording.why_uncast(plan, 0) == [
    "Its own change, KING as BEGGAR → KING as GHOST: 0:01 short (off 0:20, needs 0:21) at line 6",
  ]
}

test "an actor plays three roles, though the first and the last can't be shared alone" {
  var desk = Desk(three_roles)
  expect desk.casting() == "Ann Ann Ann" and desk.press("").contains("Uncast: none")
  expect desk.press("2").contains("KING can share an actor with BEGGAR.")
}

test "cutting the role in between exposes a change, and undo hides it again" {
  var desk = Desk(three_roles)
  screen = desk.press("{down.repeat(4)}x")
  expect screen.contains("Ann: KING → GHOST: not timed by the shop at line 3")
  expect screen.contains("Uncast (1): GHOST") and not screen.contains("Conflicts")
  expect desk.casting() == "Ann - -"
  expect desk.press("u").contains("Uncast: none") and desk.casting() == "Ann Ann Ann"
}

test "pinning the role in between to someone else moves one of the other two" {
  standing = "@actor Ben\n@cast KING: Ann\n@cast BEGGAR: Ann\n@cast GHOST: Ann\n"
  var editor = opened(standing + three_roles)
  expect cast_list(editor) == "Ann Ann Ann" and notices(editor).is_empty()

  editor.apply("Pinned", (edit edited) => edited.pin("BEGGAR", "Ben"))
  expect cast_list(editor) == "Ann Ben Ben" or cast_list(editor) == "Ben Ben Ann"
  expect editor.plan.uncast.is_empty() and editor.plan.conflicts().is_empty()
  expect notices(editor)[0] == "Ann: KING → GHOST: not timed by the shop at line 3"
}

// KING has no time to become GHOST, unless his actor plays BEGGAR in between.
const bridged = one_role.replace("KING as BEGGAR]\n[Exit KING]", "BEGGAR]\n[Exit BEGGAR]")

test "a role is added once the role that comes between its outfits has been" {
  var desk = Desk(bridged)
  expect desk.casting() == "Ann Ann"
  expect desk.press("2").contains("KING can share an actor with BEGGAR.")
}

test "a role's own change isn't held against an actor who wouldn't make it" {
  var desk = Desk("@actor Ben\n@pin BEGGAR: Ann\n" + bridged)
  choices = desk.press("2\r")
  expect choices.contains("Ben: KING → KING as GHOST: not timed") and choices.contains("Ann: free")
  expect not choices.contains("Whoever plays it")

  slow = opened("@actor Ben\n@pin BEGGAR: Ann\n" + bridged.replace("GHOST: 5", "GHOST: 21"))
  expect wording.why_uncast(slow.plan.value, 0) == [
    "Ben: KING → KING as GHOST: not timed by the shop at line 3",
    "Ann: BEGGAR → KING as GHOST: 0:01 short (off 0:20, needs 0:21) at line 6",
  ]
}

test "a conflict among an actor's pins isn't held against another role" {
  pinned = "@pin KING: Ann\n@pin GHOST: Ann\n@change GHOST > OWL: 0\n"
  plan = opened(pinned + three_roles.replace("[Enter BEGGAR]", "") + "\n[Enter OWL]").plan.value
  expect plan.conflicts().size == 1 and plan.uncast.is_empty()
  expect plan.obstacle_for(0, 2) is none
}

test "a conflict among the pins is news when the role that hid it loses its actor" {
  pinned = "@pin KING: Ann\n@pin GHOST: Ann\n@cast BEGGAR: Ann\n"
  var editor = opened(pinned + three_roles)
  expect editor.plan.conflicts().is_empty()

  editor.toggle_strike(3, :line)
  expect notices(editor) == [
    "Ann: KING → BEGGAR: 0:05 short (off 0:00, needs 0:05) at line 3",
    "Ann: KING → GHOST: not timed by the shop at line 3",
    "BEGGAR is now uncast, and was Ann's",
  ]
  expect notices(opened(pinned + three_roles.replace("BEGGAR: 5", "BEGGAR: 21")))[1]
    == notices(editor)[1]
}

test "a role that comes before two pins that enter together is judged as it would be if pinned" {
  timed = each("A", "B")
  written = """
    @actor Ann
    @change X > {timed}: 0
    @pin A: Ann
    @pin B: Ann
    [Enter X]
    [Exit X]
    [Enter A and B]
    """
  proposed = opened(written).plan.value
  pinned = opened("@pin X: Ann\n" + written).plan.value
  expect proposed.conflicts().size == 1 and proposed.uncast.is_empty() == (timed == "A")
  expect (pinned.conflicts().size == 1) == (timed == "A")
}

test "recasting afresh tells of no conflict that neither the old casting nor the new one has" {
  var desk = Desk("@pin KING: Ann\n@pin GHOST: Ann\n@cast BEGGAR: Ann\n" + three_roles)
  expect desk.press("3r").contains("Recast all but the pins")
  expect desk.casting() == "Ann Ann Ann" and desk.notices().is_empty()
}

test "recasting may take the role from between two pins, unless that's pinned too" {
  is_pinned = each(true, false)
  company = "@actor Ben\n@actor Cleo\n"
  pinned =
    "@pin KING: Ann\n@pin GHOST: Ann\n{if is_pinned { "@pin" } else { "@cast" }} BEGGAR: Ann\n"
  var desk = Desk(company + pinned + three_roles)
  _ = desk.press("3r")
  expect desk.state.editor.plan.conflicts().size == if is_pinned { 0 } else { 1 }
}

test "two actors may wear one outfit at once" {
  plan = opened("@actor Ann\n@actor Ben\n[Enter A as GUARD and B as GUARD]").plan.value
  expect plan.uncast.is_empty() and plan.conflicts().is_empty() and wording.doubts(plan).is_empty()
}
