import ./screens { Desk, doubled, short_handed }

test "editing a timing replaces it, even if its outfits change" {
  var desk = Desk(doubled)
  screen = desk.press("5\r\x15king <> gost: 2\r")
  timings = desk.state.editor.play.shop.timings()
  expect timings.map(each => each.written()) == ["KING > GOST: 0:02", "GOST > KING: 0:02"]
  expect screen.contains("GOST (not worn)") and screen.contains("not timed by the shop")
  expect desk.press("aking > ghost\r").contains("write a change as FROM > TO: TIME")
}

test "the Shop screen asks for * > * until it has one, which leaves a pair's own time in force" {
  hint = "Only the changes listed are allowed. To cover the rest, add * > *: TIME."
  var desk = Desk(short_handed)
  expect desk.press("5").contains(hint)
  screen = desk.press("a* > *: 0:30\r")
  expect not screen.contains("Only the changes listed")
  expect screen.contains("Conflicts (1): Ann: KING → GHOST: 0:07 short")
  expect desk.press("U").contains("There's nothing to redo.")
}
