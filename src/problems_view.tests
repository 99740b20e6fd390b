import ./screens { Desk, doubled, down }

test "an uncast role is listed with what stops each actor, and leads to its entrance" {
  var desk = Desk(doubled)
  expect desk.press("6").contains("Every role is cast")
  screen = desk.press("1{down.repeat(5)}x6")
  expect screen.contains("Uncast: GHOST") and screen.contains("  Ann: KING → GHOST: 0:02 short")
  expect screen.contains("  Ben: FOOL and GHOST: onstage together at line 7")
  expect screen.contains("Last edit: GHOST is now uncast")
  _ = desk.press("\r")
  expect desk.state.tab is :script and desk.state.cursor == 6
}

test "uncast roles are on every screen, and a list too long for that can be scrolled" {
  names = List.filled_by(200, at => "R{at}")
  var desk = Desk("[Enter {names.join(", ")}]")
  expect desk.press("{each(1..=6)}").contains("Uncast (200): R0, R1, ")
  expect desk.press("6\x1b[F").contains("Uncast: R199")
}
