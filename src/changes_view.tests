import ./screens { Desk, doubled, down }

test "a change is listed with its times, and leads to its line" {
  var desk = Desk(doubled)
  screen = desk.press("4")
  row = screen.lines().filter(line => line.contains("KING → GHOST")).join("")
  expect row.words().list().join(" ") == "0:04 Ann KING → GHOST 0:04 0:03 0:01 to spare"
  _ = desk.press("\r")
  expect desk.state.tab is :script and desk.state.cursor == 3
}

test "a longer time from the shop breaks a doubling, and removing it mends that" {
  var desk = Desk(doubled)
  screen = desk.press("4t5\r")
  expect screen.contains("Ann: KING → GHOST: 0:01 short")
    and screen.contains("Nobody has to change")
  expect desk.press("5{down}d").contains("GHOST goes to Ann")
}
