import ./screens { Desk, doubled, down, long_name, procession }

test "it says which roles one actor can share, as lines are cut" {
  var desk = Desk(doubled)
  expect desk.press("2").contains("KING can share an actor with GHOST.")
  screen = desk.press("1{down.repeat(5)}x2")
  expect screen.contains("KING can share an actor with no role.") and screen.contains("UNCAST")
}

test "a pin moves other roles out of its way, and a second pin conflicts with it" {
  var desk = Desk(doubled)
  choices = desk.press("2\r")
  expect choices.contains("Ann: free") and choices.contains("Ben: KING and FOOL: onstage together")
  expect desk.press("{down}\r").contains("FOOL moves from Ben to Ann")

  screen = desk.press("{down}\r{down}\r")
  expect screen.contains("Conflicts (1): Ben: KING and FOOL: onstage together")
  expect screen.count("Ben*") == 2 and not desk.press("d").contains("Conflicts")
}

test "a pin for a role that has gone is shown, and can be taken out" {
  var desk = Desk("@pin QUEEN: Ann\n" + doubled)
  expect desk.press("2").contains("QUEEN is pinned, but isn't in the script")
  _ = desk.press("{down.repeat(3)}\rd")
  expect not desk.state.editor.play.choices.has("QUEEN")
}

test "with no actors there's nobody to pin" {
  expect Desk("[Enter A]").press("2\r").contains("There are no actors yet")
}

test "pinning warns of a role's own change, and then shows it as a conflict" {
  var desk = Desk("@actor Ann\n@change * > *: 5\n[Enter A]\n[Exit A]\n[Enter A as X]")
  expect desk.press("2\r").contains("Whoever plays it: A → A as X: 0:05 short")
  expect desk.press("\r").contains("Conflicts (1): Ann: A → A as X")
}

test "the last of eighteen partners is shown" {
  expect Desk(procession(13, "5")).press("2").contains("{long_name(18, 13)}.")
}
