import ./screens { Desk, doubled }

test "editing a timing replaces it, even if its outfits change" {
  var desk = Desk(doubled)
  screen = desk.press("5\r\x15king <> gost: 2\r")
  timings = desk.state.editor.play.shop.timings()
  expect timings.map(each => each.written()) == ["KING > GOST: 0:02", "GOST > KING: 0:02"]
  expect screen.contains("GOST (not worn)") and screen.contains("not timed by the shop")
  expect desk.press("aking > ghost\r").contains("write a change as FROM > TO: TIME")
}
