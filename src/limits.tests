// The director limits who plays what. The court's roles are KING, QUEEN, FOOL, MAID and GHOST.
import ./screens { Desk, court, down }
import ./wording

fn desk_with(settings: Str, text: Str = court) -> Desk {
  Desk(settings.replace("|", "\n") + "\n" + text)
}

fn Desk.reasons(self, role: Size) -> List<Text> {
  wording.why_uncast(@state.editor.plan.value, role)
}

test "a chain whose roles meet leaves one of them out" {
  desk = desk_with("@double QUEEN, GHOST|@double GHOST, MAID")
  expect desk.casting() == "Ann Cy Ben Cy -"
  expect desk.reasons(4) == [
    "Ann: GHOST is doubled with QUEEN, which Cy has",
    "Ben: GHOST is doubled with QUEEN, which Cy has",
    "Cy: MAID and GHOST: onstage together at line 9",
  ]
}

test "a role that's cut, or isn't in the script, still links a chain" {
  desk = desk_with("@double QUEEN, OWL|@double OWL, MAID", court + each("", "~[Enter OWL]"))
  expect desk.casting().starts_with("Ann Cy Ben Cy Ann")
}

test "a pinned role that's cut holds no other role back" {
  limit = each("@apart OWL, KING", "@double OWL, QUEEN", "@shortlist OWL: Ben")
  desk = desk_with("@pin OWL: Ann|{limit}", court + "~[Enter OWL]")
  expect desk.casting() == "Ann Cy Ben Ben Ann Ann" and desk.state.editor.news.value.is_empty()
}

test "a proposed role keeps its limits against a pin" {
  expect desk_with("@pin KING: Ann|@apart KING, GHOST").casting() == "Ann Cy Ben Ben Cy"
  expect desk_with("@pin QUEEN: Cy|@double QUEEN, GHOST").casting() == "Ann Cy Ben Ben Cy"
}

test "two roles that are both doubled and kept apart aren't both cast" {
  desk = desk_with("@double KING, GHOST|@apart KING, GHOST")
  expect desk.casting() == "Ann Cy Ben Ben -"
  expect desk.reasons(4)[0] == "Ann: GHOST is kept apart from KING"
}

test "the reason is the shortlist, then a double, then a role kept apart, then the stage" {
  all = "@shortlist GHOST: Ann|@shortlist GHOST: Cy|@double KING, GHOST|@apart FOOL, GHOST|"
    + "@apart QUEEN, GHOST"
  screen = desk_with(all).press("2{down.repeat(4)}\r")
  expect screen.contains("Ann: free") and screen.contains("Ben: not on the shortlist for GHOST")
  expect screen.contains("Cy: GHOST is doubled with KING, which Ann has")
  expect desk_with("@apart FOOL, GHOST")
    .press("2{down.repeat(4)}\r")
    .contains("Ben: GHOST is kept apart from FOOL")
}

test "a role's own change doesn't hide a limit that comes before it" {
  desk = desk_with("@shortlist OWL: Ben", court + "[Pause 60]\n[Enter OWL]\n[Enter OWL as BAT]")
  expect desk.reasons(5) == [
    "Ann: not on the shortlist for OWL",
    "Ben: OWL → OWL as BAT: 0:20 short (off 0:00, needs 0:20) at line 15",
    "Cy: not on the shortlist for OWL",
  ]
}
