import ./screens { Desk, down, short_handed }

test "the margin marks just the lines of a conflict, from the exit to the entrance" {
  rows = Desk(short_handed).press("").lines()
  marked = rows.filter_map(row => row.words().first()?.strip_suffix("!"))
  expect marked == ["3", "4", "5", "6", "7"]
}

// Returns the words in each row of the panel beside the script.
fn wings_on(screen: Str) -> List<Text> {
  rows = screen.lines().filter_map(row => row.split_text("│").get(1))
  rows.filter(row => not row.is_blank()).map(row => row.words().list().join(" "))
}

test "the wings have where each actor is, and an uncast role only while it's on" {
  var desk = Desk(short_handed)
  start = desk.press("")
  expect start.contains("At 0:00") and wings_on(start) == ["Ann KING", "Ben FOOL", "? PAGE"]
  pause = desk.press(down.repeat(5))
  expect pause.contains("At 0:05") and wings_on(pause) == ["Ann → GHOST -0:07", "Ben off"]
}

test "the wings are there at 78 columns, and not at 77" {
  expect Desk(short_handed, (78, 24)).press("").contains("At 0:00")
  expect not Desk(short_handed, (77, 24)).press("").contains("At 0:00")
}

test "striking a scene cuts its roles, and restoring it restores an earlier cut too" {
  var desk = Desk(short_handed)
  expect desk.press("{down.repeat(3)}x").contains("Ann: KING → GHOST: 0:10 short")
  struck = desk.press("X")
  expect struck.contains("Struck lines 1-9") and struck.contains("runs 0:00")
  expect desk.press("2").contains("KING needs no actor.")

  restored = desk.press("1X")
  expect restored.contains("Restored lines 1-9") and desk.lines()[3] == "FOOL: Who goes there?"
  expect restored.contains("Conflicts (1): Ann: KING → GHOST: 0:07 short")
}
