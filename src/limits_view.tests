// The court's roles are KING, QUEEN, FOOL, MAID and GHOST, and its actors are Ann, Ben and Cy.
import ./play_file
import ./screens { Desk, court, down, long_name, procession }

const home = "\x1b[H"

fn with_ann_shortlisted_twice() -> Desk {
  var desk = Desk(court)
  _ = desk.press("2s\r{down}s\r")
  desk
}

test "one actor on two shortlists leaves a role uncast, until another is added" {
  var desk = with_ann_shortlisted_twice()
  expect desk.casting() == "Ann - Ben Ben Ann"
    and desk.notices() == ["QUEEN is now uncast, and was Cy's"]
  problems = desk.press("6")
  expect problems.contains("Ann: QUEEN and KING: onstage together")
  expect ["Ben", "Cy"].all(actor => problems.contains("{actor}: not on the shortlist for QUEEN"))
  expect desk.press("2{home}").contains("KING can share an actor with MAID, GHOST.")

  screen = desk.press("{down}s\r")
  expect screen.contains("Added a limit: Ben on QUEEN's shortlist")
  expect screen.contains("Shortlist: Ann, Ben.") and desk.casting() == "Ann Ben Cy Ben Ann"
}

test "an actor leaves the shortlists with the company, and undo brings her back to both" {
  var desk = with_ann_shortlisted_twice()
  _ = desk.press("s\r")
  before = desk.state.editor.play
  expect desk.press("3d").contains("Not done: nobody else is on the shortlist for KING.")
  expect desk.state.editor.play == before

  expect desk.press("{down}d2").contains("Shortlist: Ann.") and desk.casting() == "Ann - Cy Cy Ann"
  expect desk.press("3aDi\r").contains("Uncast (1): QUEEN")
  expect desk.press("uu2").contains("Shortlist: Ann, Ben.") and desk.state.editor.play == before
  expect desk.casting() == "Ann Ben Cy Ben Ann"
}

test "two roles that are kept apart part, and stay so when saved or recast" {
  var desk = Desk(court)
  screen = desk.press("2a{down.repeat(3)}\r")
  expect desk.casting() == "Ann Cy Ben Ben Cy" and screen.contains("GHOST moves from Ann to Cy")
  expect screen.contains("Kept apart from GHOST.")
  expect screen.contains("KING can share an actor with MAID.")
  expect desk.press("{down.repeat(4)}\r").contains("Ann: GHOST is kept apart from KING")

  editor = desk.state.editor
  expect desk.exported().contains("Kept apart: GHOST and KING")
  var reopened = Desk(play_file.format(editor.play.value))
  expect reopened.state.editor.play == editor.play and reopened.casting() == desk.casting()
  expect reopened.press("3r").contains("Uncast: none")
  expect reopened.state.editor.plan.cast[0] != reopened.state.editor.plan.cast[4]
}

test "a double that a cut makes too tight leaves a role uncast, until it's removed" {
  var desk = Desk(court)
  expect desk.press("2b{down.repeat(3)}\r").contains("Doubled with GHOST.")
  expect desk.casting() == "Ann Cy Ben Ben Ann" and desk.notices().is_empty()

  too_tight = "Ann: KING → GHOST: 0:05 short (off 0:20, needs 0:25)"
  expect desk.press("1{down.repeat(4)}x").contains(too_tight)
  expect desk.casting() == "Ann Cy Ben Ben -"
  problems = desk.press("6")
  expect problems.contains("  {too_tight}")
  for actor in ["Ben", "Cy"] {
    expect problems.contains("{actor}: GHOST is doubled with KING, which Ann has")
  }

  expect desk.press("2x\r").contains("GHOST goes to Cy") and desk.casting() == "Ann Cy Ben Ben Cy"
  expect desk.press("u").contains("Uncast (1): GHOST") and desk.press("U").contains("Uncast: none")
}

test "the roles that have limits are marked, and the selected one's are shown" {
  var desk = Desk("@double KING, OWL\n@double OWL, GHOST\n@shortlist KING: Ann\n" + court)
  screen = desk.press("2")
  expect screen.lines().filter(row => row.contains(" + ")).filter_map(row => row.words().first())
    == ["KING", "GHOST", "OWL"]
  expect screen.contains("Shortlist: Ann. Doubled with OWL. Its chain also has GHOST.")
  expect not desk.press(down).contains("Shortlist")
}

test "roles whose shortlists have nobody in common can't share an actor" {
  lists = "@shortlist KING: Ann\n@shortlist KING: Cy\n@shortlist MAID: Ben\n@shortlist GHOST: Cy\n"
  expect Desk(lists + court).press("2").contains("KING can share an actor with GHOST.")
}

test "the limits on a name that has left the script can be removed, apart from its pin" {
  var desk = Desk("@pin OWL: Cy\n@shortlist OWL: Ann\n@apart OWL, BAT\n" + court)
  expect desk.press("2{down.repeat(5)}").contains("Shortlist: Ann. Kept apart from BAT.")
  expect desk.press("sabx{down}").contains("BAT kept apart from OWL")
  expect desk.press("\rx\r").contains("To check (1): OWL is pinned")
  expect not desk.press("d1").contains("To check") and desk.state.editor.play.limits.is_empty()
}

test "a list of limits offers only what's new, says so if that's nothing, and can be left" {
  var desk = Desk(court)
  expect desk.press("2x").contains("Remove a limit on KING: there's nothing to choose from.")
  expect desk.press("s\rs\rs\rs").contains("nothing to choose from")
  expect desk.press("a\ra\r").contains("Kept apart from QUEEN, FOOL.")
  expect desk.press("b").contains("Double KING with") and not desk.press("\x1b").contains("Double")
}

test "the help has the keys for limits, and all of it fits" {
  screen = Desk(court).press("?")
  expect screen.contains("s  shortlist an actor")
    and screen.contains("[Anything else takes no time]")
}

test "at the spec's size, a role's limits fit above the last of eighteen partners" {
  (first, second) = (long_name(0, 20), long_name(1, 20))
  limit = "@shortlist {first}: Alexandra Okonkwo 6\n@double {first}, {second}\n"
  screen = Desk(limit + procession(20, "5")).press("2")
  expect screen.contains("Shortlist: Alexandra Okonkwo 6. Doubled with {second}.")
  expect screen.contains("{long_name(18, 20)}.") and screen.contains("q quit")
}
