import ./screens { Desk, doubled, down }

test "a cut shows the change that it makes too tight, and undo takes it back" {
  var desk = Desk(doubled)
  expect desk.press("").contains("runs 0:11") and desk.press("").contains("Uncast: none")
  screen = desk.press(down.repeat(4) + "x")
  expect screen.contains("Ann: KING → GHOST: 0:00 to spare") and screen.contains("5~ FOOL: Gone!")

  tight = desk.press(down + "x")
  expect tight.contains("Ann: KING → GHOST: 0:03 short (off 0:00, needs 0:03) at line 4")
  expect tight.contains("Uncast (1): GHOST") and tight.contains("runs 0:07")
  expect desk.press("uu").contains("Uncast: none") and desk.press("u").contains("nothing to undo")
  expect desk.press("UU").contains("Uncast (1): GHOST")
}

test "the wings show who is on and who is changing" {
  screen = Desk(doubled).press(down.repeat(4))
  expect screen.contains("Ann → GHOST") and screen.contains("+0:01") and screen.contains("Ben FOOL")
  expect screen.contains("5┃ FOOL: Gone!")
}

test "a conflict among the pins stays on the screen after other edits" {
  var desk = Desk(doubled.replace("@cast", "@pin"))
  screen = desk.press(down.repeat(4) + "s]X")
  expect screen.contains("Struck lines 10-12")
    and screen.contains("Conflicts (1): Ann: KING → GHOST")
  expect desk.press("[").contains("At 0:00")
}

test "a warning is under its line" {
  expect Desk("PUCK: Hello.").press("").contains("! PUCK speaks without an entrance")
}
