import ./screens { Desk, doubled, down }

test "a new actor takes what's uncast, and other roles only when it's all recast" {
  var desk = Desk(doubled)
  expect desk.press("3").contains("Ann  KING  GHOST")
  expect desk.press("aCleo\r").contains("Cleo  no role")
  expect not desk.press("r").contains("no role")
  expect Desk("[Enter A]").press("3aCleo\r").contains("A goes to Cleo")
}

test "removing an actor lists the roles that are left uncast" {
  screen = Desk(doubled).press("3{down}d")
  expect screen.contains("Removed Ben") and screen.contains("Uncast (1): FOOL")
}

test "an actor with a pin can't be removed, and a name can't be used twice" {
  var desk = Desk(doubled.replace("@cast KING", "@pin KING"))
  expect desk.press("3d").contains("unpin them first")
  expect desk.press("aben\r").contains("in the company already")
}
