import ./play_file
import ./screens { Desk, doubled, down, long_name, procession, short_handed }

test "the Roles screen says which roles one actor can share, as lines are cut" {
  var desk = Desk(doubled)
  expect desk.press("2").contains("KING can share an actor with GHOST.")
  screen = desk.press("1{down.repeat(5)}x2")
  expect screen.contains("KING can share an actor with no role.") and screen.contains("UNCAST")
}

test "a pin moves other roles out of its way, and a second pin conflicts with it" {
  var desk = Desk(doubled)
  choices = desk.press("2\r")
  expect choices.contains("Ann: free") and choices.contains("Ben: KING and FOOL: onstage together")
  expect desk.press("{down}\r").contains("FOOL moves from Ben to Ann")

  screen = desk.press("{down}\r{down}\r")
  expect screen.contains("Conflicts (1): Ben: KING and FOOL: onstage together")
  expect screen.count("Ben*") == 2 and not desk.press("d").contains("Conflicts")
}

test "a pin for a role that has gone is shown, and can be taken out" {
  var desk = Desk("@pin QUEEN: Ann\n" + doubled)
  expect desk.press("2").contains("QUEEN is pinned, but isn't in the script")
  _ = desk.press("{down.repeat(3)}\rd")
  expect not desk.state.editor.play.choices.has("QUEEN")
}

// Returns the first cell of a role's bar, and the one after its last.
fn bar_of(screen: Str, role: Str) -> (Size, Size) {
  row = screen.lines().first_where(each => each.starts_with(role)) else panic("it has a row")
  cells = row.char_list().filter(cell => cell is '▆' | '·')
  (some(first), some(last)) =
    (cells.find('▆'), cells.find_last_where(cell => cell == '▆')) else panic("it's in the play")
  (first, last + 1)
}

test "each role's bar shows when it's onstage" {
  screen = Desk(short_handed).press("2")
  (king, fool) = (bar_of(screen, "KING"), bar_of(screen, "FOOL"))
  expect king.0 == 0 and king.1 < fool.1
  expect bar_of(screen, "PAGE") == fool and bar_of(screen, "GHOST").0 > fool.1
}

test "with no actors there's nobody to pin" {
  expect Desk("[Enter A]").press("2\r").contains("There are no actors yet")
}

test "pinning warns of a role's own change, and then shows it as a conflict" {
  var desk = Desk("@actor Ann\n@change * > *: 5\n[Enter A]\n[Exit A]\n[Enter A as X]")
  expect desk.press("2\r").contains("Whoever plays it: A → A as X: 0:05 short")
  expect desk.press("\r").contains("Conflicts (1): Ann: A → A as X")
}

test "the last of eighteen partners is shown" {
  expect Desk(procession(13, "5")).press("2").contains("{long_name(18, 13)}.")
}

// Its roles are KING, OLD KING, FOOL, MAID and PAGE.
const retiring = """
  @pace 60
  @actor Ann
  @actor Ben
  @actor Cy
  @change * > *: 0:20
  @shortlist KING: Ann
  @apart FOOL, KING
  @double KING, MAID
  @pin KING: Ann
  @cast OLD KING: Ben
  @cast FOOL: Cy
  @cast MAID: Ann

  # The KING retires
  [Enter King, OLD KING and FOOL; the KING yawns]
  KING: Good night, FOOL.
  KING and FOOL: Good night, old KING.
  ~KING: Bar the door.
  [Exeunt all but KING]
  [Exit KING]
  [Pause 0:20]
  [Enter MAID]
  MAID: The KING is dead!
  ~[Enter PAGE]
  [Exeunt]
  """

test "renaming changes the role's name in the script, and nothing else there" {
  var desk = Desk(retiring)
  before = desk.lines()
  expect desk.press("2r").contains("Rename KING")
  screen = desk.press("queen mab\r")
  expect screen.contains("Renamed KING to QUEEN MAB") and desk.state.editor.news.value.is_empty()
  expect screen.contains("runs 0:31") and desk.casting() == "Ann Ben Cy Ann -"
  expect desk.state.editor.play.pin_of("QUEEN MAB") == "Ann" and desk.state.dialog is none

  lines = desk.lines()
  expect lines[0] == before[0] and lines[7..] == before[7..]
  expect lines[1..7] == [
    "[Enter QUEEN MAB, OLD KING and FOOL; the KING yawns]",
    "QUEEN MAB: Good night, FOOL.",
    "QUEEN MAB and FOOL: Good night, old KING.",
    "~QUEEN MAB: Bar the door.",
    "[Exeunt all but QUEEN MAB]",
    "[Exit QUEEN MAB]",
  ]
}

test "a role's new name is saved with its pin and its limits, and exported" {
  var desk = Desk(retiring)
  _ = desk.press("2rqueen mab\r")
  saved = play_file.format(desk.state.editor.play.value)
  expect saved.lines().filter(line => line.starts_with("@")).last_items(7) == [
    "@shortlist QUEEN MAB: Ann",
    "@apart FOOL, QUEEN MAB",
    "@double MAID, QUEEN MAB",
    "@pin QUEEN MAB: Ann",
    "@cast OLD KING: Ben",
    "@cast FOOL: Cy",
    "@cast MAID: Ann",
  ]

  var reopened = Desk(saved)
  expect reopened.is_saved() and not reopened.press("").contains("To check")
  expect reopened.exported().contains("7  Ann    QUEEN MAB → MAID  0:20   0:20  0:00 to spare")
}

test "one undo takes back all of a rename, and redo repeats it" {
  var desk = Desk(retiring)
  original = desk.state.editor.play
  _ = desk.press("2rqueen mab\r")
  renamed = desk.state.editor.play
  expect desk.press("u").contains("Undone: Renamed KING to QUEEN MAB")
  expect desk.state.editor.play == original and desk.is_saved()
  expect desk.lines()[1].starts_with("[Enter King,") and desk.state.editor.news.value.is_empty()
  expect desk.press("U").contains("Redone") and desk.state.editor.play == renamed
}

test "a renamed role keeps its actor without a pin, and one that's cut can be renamed" {
  var desk = Desk(retiring)
  expect desk.press("2{down.repeat(2)}rZany\r").contains("Kept apart from KING.")
  play = desk.state.editor.play
  expect play.actor_of("ZANY") == "Cy" and play.pin_of("ZANY") is none
  expect desk.lines()[2..4] == ["KING: Good night, FOOL.", "KING and ZANY: Good night, old KING."]

  screen = desk.press("{down.repeat(2)}rBoy\r")
  expect desk.lines()[10] == "~[Enter BOY]"
  expect screen.lines().any(row => row.contains("BOY") and row.contains("cut from the play"))
}

test "a name that's refused is given a reason, and the question stays open" {
  var desk = Desk("@pin JESTER: Cy\n" + retiring)
  _ = desk.press("2r")
  for (names, reason) in [
    ("fool|PAGE|JESTER", "the Roles screen has that name already"),
    ("|ALL|TOM AND JERRY|TOM, JERRY|KING: LEAR|#1 KING", "wouldn't read that as one role's name"),
  ] {
    for name in names.split('|') {
      desk.state.complaint = ""
      screen = desk.press("\x15{name}\r")
      expect screen.contains("Rename KING") and screen.contains(reason)
    }
  }

  expect not desk.press("\x15king\r").contains("Rename") and desk.is_saved()
  expect desk.press("u").contains("nothing to undo")
  expect desk.press("{down.repeat(5)}r").contains("JESTER isn't in the script, so it can't be")
  expect desk.state.dialog is none
}

test "a limit that the pin breaks is still the one conflict, under the new name" {
  var desk = Desk(retiring.replace("@shortlist KING: Ann", "@shortlist KING: Ben"))
  screen = desk.press("2rDuke\r")
  expect screen.contains("Conflicts (1): DUKE is pinned to Ann, who isn't on its shortlist")
  expect desk.state.editor.play.actor_of("DUKE") == "Ann"
}

test "renaming is in the help and the line of keys" {
  expect Desk(retiring).press("?").contains("r  rename")
  screen = Desk(retiring).press("2")
  expect ["r rename", "? help", "q quit"].all(key => screen.contains(key))
}

const wall = """
  @pace 60
  @actor Ann
  @change * > WALL: 2:00

  ~[Enter SNOUT]
  ~[Exit SNOUT]
  [Pause 0:10]
  [Enter SNOUT as WALL]
  SNOUT: I am a wall.
  [Exit]
  """

test "a role can't take its other outfit's name, even if it doesn't wear its own" {
  var desk = Desk(each(wall, wall.replace("~[Enter SNOUT]\n~[Exit SNOUT]\n", "")))
  before = desk.state.editor
  expect desk.press("2rwall\r").contains("another outfit has that name")
  expect desk.state.editor == before
}

test "a renamed role has its own change again once its entrance is restored" {
  screen = Desk(wall).press("2rTom\r1x{down}x6")
  expect screen.contains("Uncast: TOM")
  expect screen.contains("Its own change, TOM → TOM as WALL: 1:50 short")
}
