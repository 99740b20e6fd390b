// The director limits who plays what. The court's roles are KING, QUEEN, FOOL, MAID and GHOST.
import ./screens { Desk, court, down }
import ./wording

fn desk_with(settings: Str, text: Str = court) -> Desk { Desk("{settings}|{text}") }

fn Desk.reasons(self, role: Size) -> List<Text> {
  wording.why_uncast(@state.editor.plan.value, role)
}

test "a chain whose roles meet leaves one of them out" {
  desk = desk_with("@double QUEEN, GHOST|@double GHOST, MAID")
  expect desk.casting() == "Ann Cy Ben Cy -"
  expect desk.reasons(4) == [
    "Ann: GHOST is doubled with QUEEN, which Cy has",
    "Ben: GHOST is doubled with QUEEN, which Cy has",
    "Cy: MAID and GHOST: onstage together at line 9",
  ]
}

test "a role that's cut, or isn't in the script, still links a chain" {
  desk = desk_with("@double QUEEN, OWL|@double OWL, MAID", court + each("", "~[Enter OWL]"))
  expect desk.casting().starts_with("Ann Cy Ben Cy Ann")
}

test "a pinned role that's cut holds no other role back" {
  limit = each("@apart OWL, KING", "@double OWL, QUEEN", "@shortlist OWL: Ben")
  desk = desk_with("@pin OWL: Ann|{limit}", court + "~[Enter OWL]")
  expect desk.casting() == "Ann Cy Ben Ben Ann Ann" and desk.state.editor.news.value.is_empty()
}

test "a proposed role keeps its limits against a pin" {
  expect desk_with("@pin KING: Ann|@apart KING, GHOST").casting() == "Ann Cy Ben Ben Cy"
  expect desk_with("@pin QUEEN: Cy|@double QUEEN, GHOST").casting() == "Ann Cy Ben Ben Cy"
}

test "two roles that are both doubled and kept apart aren't both cast" {
  desk = desk_with("@double KING, GHOST|@apart KING, GHOST")
  expect desk.casting() == "Ann Cy Ben Ben -"
  expect desk.reasons(4)[0] == "Ann: GHOST is kept apart from KING"
}

test "an actor's reason is the shortlist, then a double, then a role kept apart, then the stage" {
  all = "@shortlist GHOST: Ann|@shortlist GHOST: Cy|@double KING, GHOST|@apart FOOL, GHOST|"
    + "@apart QUEEN, GHOST"
  screen = desk_with(all).press("2{down.repeat(4)}\r")
  expect screen.contains("Ann: free") and screen.contains("Ben: not on the shortlist for GHOST")
  expect screen.contains("Cy: GHOST is doubled with KING, which Ann has")
  expect desk_with("@apart FOOL, GHOST")
    .press("2{down.repeat(4)}\r")
    .contains("Ben: GHOST is kept apart from FOOL")
}

test "a role's own change doesn't hide a limit that comes before it" {
  desk = desk_with("@shortlist OWL: Ben", court + "[Pause 60]\n[Enter OWL]\n[Enter OWL as BAT]")
  expect desk.reasons(5) == [
    "Ann: not on the shortlist for OWL",
    "Ben: OWL → OWL as BAT: 0:20 short (off 0:00, needs 0:20) at line 15",
    "Cy: not on the shortlist for OWL",
  ]
}

const pinned =
  court.replace("@cast KING", "@pin KING").replace("@cast GHOST: Ann", "@pin GHOST: Cy")

const off_shortlist = "KING is pinned to Ann, who isn't on its shortlist"
const split_double = "KING and GHOST are doubled, but pinned to Ann and Cy"

test "pins are kept against limits, and each conflict is shown, and is news when it arises" {
  var desk = desk_with("@double KING, GHOST|@shortlist KING: Ben", pinned)
  expect desk.casting() == "Ann Cy Ben Ben Cy" and desk.notices() == [off_shortlist, split_double]
  expect desk.press("{each(1..=6)}").contains("Conflicts (2): {off_shortlist}")
  problems = desk.press("6")
  expect [off_shortlist, split_double].all(text => problems.contains("Conflict: {text}"))
  expect desk.exported().contains("AMONG THE PINS\n  {off_shortlist}\n  {split_double}\n\n")

  screen = desk.press("1{down.repeat(8)}x{down}x6")
  expect screen.contains("Conflicts (1): {off_shortlist}") and not screen.contains(split_double)
  _ = desk.press("u")
  expect desk.notices().has(split_double) and not desk.notices().has(off_shortlist)
}

test "pins on two actors break a chain, and leave the role between them uncast" {
  desk = desk_with("@double KING, MAID|@double MAID, GHOST", pinned)
  expect desk.notices()[0] == "{split_double} (their chain also has MAID)"
  expect desk.reasons(3) == [
    "Ann: MAID is doubled with GHOST, which Cy has",
    "Ben: MAID is doubled with KING, which Ann has",
    "Cy: MAID is doubled with KING, which Ann has",
  ]
}

test "a pin that breaks a limit is news, and leads to its role" {
  var desk = desk_with("@apart KING, GHOST", pinned)
  screen = desk.press("2{down.repeat(4)}\r\x1b[H\r")
  expect screen.contains("Conflicts (1): KING and GHOST are kept apart, but both pinned to Ann")
  expect desk.notices()[0].starts_with("KING and GHOST are kept apart")
  _ = desk.press("1{down}6\r")
  expect desk.state.tab is :script and desk.state.cursor == 0
}

test "a conflict isn't news again when the roles change places, but is with another actor" {
  var desk = desk_with("@double KING, GHOST", pinned)
  expect desk.press("O~[Enter GHOST]\r").contains("Conflicts (1): GHOST and KING are doubled")
  expect desk.notices().is_empty()
  desk.state.editor.apply("Pinned", (edit edited) => edited.pin("GHOST", "Ben"))
  expect desk.notices().has("GHOST and KING are doubled, but pinned to Ben and Ann")
}
