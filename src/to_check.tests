// What may make the plan wrong has to be listed to check, on the screen and in the export.
import ./play_file
import ./screens { Desk, down }
import ./wording

// Returns what's listed to check, having seen that the screen and the export have it.
fn Desk.to_check(edit self) -> List<Text> {
  listed = wording.doubts(@state.editor.plan.value).map(doubt => doubt.text)
  exported = @exported()
  expect listed.all(text => exported.contains(text))
  expect @press("").contains(if listed.is_empty() { "Uncast" } else { "To check ({listed.size})" })
  listed
}

fn Desk.lists_only_line(edit self, number: Size) -> Bool {
  @to_check() is [only] and only.starts_with("Line {number}: ")
}

const crown = """
  @pace 60
  @actor Ann
  @actor Ben
  @change * > *: 0:20
  @pin KING: Ann
  @cast FOOL: Ann

  [Enter FOOL]
  FOOL: Good morrow.
  [Exit]
  [Pause 1:00]
  [Enter KING]
  KING: Carry my crown, fool.
  [Exeunt]
  """

test "an entrance is listed if it has a name that's nowhere in capitals, until it's struck" {
  entrance = each(
    "[Enter KING, followed by FOOL]",
    "[Enter KING and FOOL (asleep)]",
    "[Enter KING, with FOOL]",
    "[Enter KING, then FOOL]",
    "[Enter KING, reading]",
  )
  expect Desk(crown.replace("[Enter KING]", entrance)).lists_only_line(5)
  expect Desk(crown.replace("[Enter KING]", "~{entrance}\n[Enter KING]")).to_check().is_empty()
}

test "an entrance isn't listed if each of its roles is written in capitals somewhere" {
  entrance = each(
    "[Enter King and Fool]",
    "[Enter KING and OLD FOOL]",
    "[Enter KING; followed by his dog]",
    "[Enter KING as a beggar]",
  )
  expect Desk(crown.replace("[Enter KING]", entrance)).to_check().is_empty()
}

test "an entrance in a heading or in a line of capitals is listed, until it's struck" {
  line = each("FLOURISH. ENTER FOOL.", "(THE FOOL ENTERS)", "# Scene 2. Enter FOOL", "ENTER FOOL:")
  expect Desk(crown.replace("[Exeunt]", "{line}\n[Exeunt]")).lists_only_line(7)
  expect Desk(crown.replace("[Exeunt]", "~{line}\n[Exeunt]")).to_check().is_empty()
}

test "a heading or a speech isn't listed unless it says \"enter\" and names a role in capitals" {
  line = each(
    "# Scene 2. The FOOL",
    "KING: Enter, fool.",
    "KING: ENTER!",
    "# Enter Fool",
    "# ENTER FOOLISHNESS",
    "# The FOOL at the CENTER",
  )
  expect Desk(crown.replace("[Exeunt]", "{line}\n[Exeunt]")).to_check().is_empty()
}

fn parting(speech: Str) -> Desk {
  Desk("""
    @pace 60
    @actor Ann
    @actor Ben
    @change * > *: 0:20
    @pin FOOL: Ben

    [Enter KING and FOOL]
    KING: Stay here.
    {speech}
    [Exit]
    [Pause 1:00]
    [Enter MAID]
    MAID: Good night, my king.
    [Exeunt]
    """)
}

test "a misread speech is still listed once it's struck, saved and reopened" {
  var desk = parting(each("FOOL (aside): I go.", "Fool: I go."))
  before = desk.to_check()
  expect desk.lists_only_line(3)
  _ = desk.press(each("{down}{down}x", "{down}s", "X"))
  expect desk.state.editor.play.lines[2].is_struck and desk.to_check() == before

  var reopened = Desk(play_file.format(desk.state.editor.play.value))
  expect reopened.to_check() == before
}

test "a misread speaker's role can't be renamed until the line is corrected, but another can" {
  var desk = parting(each("", "~") + each("FOOL (aside): I go.", "Fool: I go."))
  before = desk.state.editor
  expect desk.press("2{down}rZany\r").contains("Rename FOOL")
  expect desk.state.complaint.contains("line 3") and desk.state.editor == before

  _ = desk.press("\x1b")
  expect desk.press("\x1b[HrDuke\r").contains("Renamed KING to DUKE") and desk.lists_only_line(3)
  _ = desk.press("1{down}{down}\r\x15FOOL: I go.\r")
  expect desk.press("2{down}rZany\r").contains("Renamed FOOL to ZANY")
  expect desk.to_check().is_empty()
}

test "a rename that's refused for a misread speaker gives the first such line" {
  var desk = parting("Fools, all.\n~Fool: I go.\nFOOL. At once.")
  _ = desk.press("2{down}rZany\r")
  expect desk.state.complaint.contains("line 4")
}

test "a name that's only spoken, or is part of a longer one, doesn't stop a rename" {
  speech = each(
    "Fool: Good night, KING.",
    "FOOL (to the KING): I go.",
    "[Enter KING LEAR]\nKING LEAR. I go.",
  )
  expect parting(speech).press("2rDuke\r").contains("Renamed KING to DUKE")
}

const haunting = """
  @pace 60
  @actor Ann
  @change * > *: 0:20
  @change KING > GHOST: 5:00

  [Enter KING]
  KING: Good night.
  [Exit]
  [Pause 1:00]
  [Enter GHOST as SHEET]
  GHOST: Boo.
  [Exit]
  """

const not_worn = "The shop has a time for GHOST, which nobody in the script wears"

test "a time for a role's own outfit is listed if it always wears another, and isn't used" {
  var desk = Desk(haunting)
  expect desk.to_check() == [not_worn] and desk.casting() == "Ann Ann"
  expect desk.press("5").contains("GHOST (not worn)") and desk.press("4").contains("0:40 to spare")
  _ = desk.press("1{down.repeat(4)}x{down}x{down}x")
  expect desk.to_check() == [not_worn]
}

test "a time for a role's own outfit isn't listed if it wears that, even in lines that are struck" {
  var desk = Desk(haunting.replace(" as SHEET", ""))
  expect desk.to_check().is_empty() and desk.casting() == "Ann -"
  expect desk.press("6").contains("4:00 short")
  _ = desk.press("1{down.repeat(4)}x{down}x{down}x")
  expect desk.state.editor.plan.roles[1].is_cut() and desk.to_check().is_empty()
}

test "a time for a role's own outfit isn't listed once a cut leaves the role wearing that" {
  var desk = Desk(haunting + "\n[Enter GHOST]")
  expect desk.to_check() == [not_worn]
  _ = desk.press("{down.repeat(4)}x{down}x{down}x")
  expect desk.to_check().is_empty()
}
