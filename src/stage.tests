import ./helpers { cues_of }

fn stage_of(lines: [Str]) -> Stage { Stage(cues_of(lines)) }

// Describes each role as its name, and then the outfit and the lines of each appearance.
fn described(stage: Stage) -> List<Text> {
  stage.roles.map(role => {
    role.name + role.appearances.map(each => " {each.outfit}:{each.enters}-{each.exits}").join("")
  })
}

test "a role is on from its entrance to its exit, or else to the end" {
  stage = stage_of(["[Enter A and B]", "A: Go away.", "[Exit B]", "# Scene 2", "[Enter B]"])
  expect described(stage) == ["A A:0-5", "B B:0-2 B:4-5"]
  expect stage.roles[0].words == 2 and stage.warnings.is_empty()
}

test "Exeunt clears the stage, but for those who stay" {
  stage = stage_of(["[Enter A, B, C]", "[Exeunt all but B]", "[Exeunt]"])
  expect described(stage) == ["A A:0-1", "B B:0-2", "C C:0-1"]
}

test "a role keeps its outfit until another is named" {
  stage = stage_of(["[Enter A]", "[Exit A]", "[Enter A as X]", "[Exit A]", "[Enter A]"])
  expect described(stage) == ["A A:0-1 X:2-3 X:4-5"]
}

test "a struck entrance or exit doesn't happen, and a role can be cut altogether" {
  stage = stage_of(["[Enter A]", "~[Enter B]", "B:", "~Hello.", "~[Exit A]"])
  expect described(stage) == ["A A:0-5", "B"]
  expect stage.roles[1].is_cut() and stage.roles[1].words == 0
}

test "whoever speaks is onstage, even with no entrance" {
  stage = stage_of(["~[Enter A]", "A: Hello.", "[Exit]"])
  expect described(stage) == ["A A:1-2"]
  expect stage.warnings.map(warning => warning.line) == [1]
}

test "marks that don't add up are warned of, unless they're struck" {
  stage =
    stage_of(["[Enter A]", "[Enter A]", "[Exit Z]", "[Exeunt all but A, Z]", "[Enter", "~[Enter"])
  expect described(stage) == ["A A:0-6"]
  expect stage.warnings.map(warning => warning.line) == [1, 2, 3, 4]
}

test "a new outfit with no exit is a change with no time" {
  expect described(stage_of(["[Enter A]", "[Enter A as X]"])) == ["A A:0-1 X:1-2"]
}

type Name = a | b | c
type Step = enter(Name) | disguise(Name) | exit(Name) | speak(Name) | exeunt | leave(Name)

test "who is on at each line agrees with a plain set of names" (steps: List<(Step, Bool)>) {
  var lines = List<Text>(), present = Set<Text>(), expected = List<Set<Text>>()
  for (step, is_struck) in steps {
    var after = copy present
    text = match step {
      :enter(who) => {
        after.add(who.name)
        "[Enter {who.name}]"
      }
      :disguise(who) => {
        after.add(who.name)
        "[Enter {who.name} as ghost]"
      }
      :exit(who) => {
        after.swap_remove(who.name)
        "[Exit {who.name}]"
      }
      :speak(who) => {
        after.add(who.name)
        "{who.name.upper_ascii()}: Hello."
      }
      :exeunt => {
        after.clear()
        "[Exeunt]"
      }
      :leave(who) => {
        after.retain(name => name == who.name)
        "[Exeunt all but {who.name}]"
      }
    }

    if not is_struck { present = after }
    lines.push(if is_struck { "~{text}" } else { text })
    expected.push(present)
  }

  stage = stage_of(lines.map(line => line[..]))
  for line, names in expected {
    found = stage.roles.filter(role => role.appearance_at(line) is not none)
    expect Set.of(found.map(role => role.name.lower_ascii())) == names
  }
}

test "a speaker's name that can't be read is warned of, since [Exit] then means someone else" {
  stage = stage_of(["[Enter KING and FOOL]", "KING: Good night.", "FOOL (aside): I go.", "[Exit]"])
  expect stage.warnings.map(warning => warning.line) == [2]
}

test "however an edition names a speaker, the words are hers or the line is warned of" {
  (name, written) = each(
    ("FOOL", "FOOL"),
    ("FOOL", "Fool"),
    ("MCDUFF", "McDUFF"),
    ("2ND WITCH", "2nd Witch"),
    ("MRS. O'NEIL", "MRS. O'NEIL"),
    ("MRS. O'NEIL", "Mrs. O'Neil"),
    ("ÉLISE", "Élise"),
  )
  var forms: List<Str> = ["?:", "  ? :", "? (aside):", "? [aside]:", "**?:**", "? and Page:"]

  // In capitals, it can be told from a word of the speech without a colon straight after it.
  if written == name {
    forms.extend(["? (ASIDE):", "? to the King:", "?.", "?;", "_?._"])
  }

  line = "{forms[each(0..forms.size)].replace("?", written)} I go."
  stage = stage_of(["[Enter KING, PAGE, {name}]", "KING: Good night.", line])
  expect stage.roles[2].words == 2 or stage.warnings.any(warning => warning.line == 2)
}

test "a line of verse isn't taken for a speaker's name" {
  line = each("Fool, be still: I go.", "A word: I go.", "Fool.", "I go. FOOL, be still.", ": .")
  expect stage_of(["[Enter KING, FOOL]", "KING: Good night.", line]).warnings.is_empty()
}

test "an entrance that isn't followed is warned of, since its actor would look free" {
  stage = stage_of(["[Enter KING]", "[Exit KING]", "[Flourish--enter KING]"])
  expect stage.warnings.map(warning => warning.line) == [2]
}

test "however an edition marks an entrance, the role comes on or the line is warned of" {
  entrance = each(
    "Enter KING",
    "Enter the KING",
    "Re-enter KING",
    "Reenter KING",
    "KING enters",
    "KING reenters",
    "Enter PAGE. Enter KING",
    "Enter PAGE, enter KING",
    "Enter all",
    "Enter both",
    "Enter all but PAGE",
  )
  form = each(
    "[?]",
    "[_?._]",
    "[Flourish. ?]",
    "[Flourish--?]",
    "[Flourish—?]",
    "[Pause 5; ?]",
    "FOOL: Hark! [?]",
    "# Scene 2 [?]",
  )
  expect is_followed_or_warned_of(form.replace("?", entrance))
}

test "an entrance with no brackets that names a role in capitals is followed or warned of" {
  entrance = each("Enter KING", "Enter the KING", "Re-enter KING", "Reenter KING", "KING enters")
  form = each("?", "(?)", "Flourish. ?.", "FOOL: Hark! (?)", "FOOL: Hark! ?")
  expect is_followed_or_warned_of(form.replace("?", entrance))
}

fn is_followed_or_warned_of(line: Str) -> Bool {
  stage = stage_of(["[Enter KING and FOOL]", "[Exit KING]", "FOOL: Who's there?", line])
  stage.roles[0].appearance_at(3) is not none or stage.warnings.any(warning => warning.line == 3)
}

test "a word of a speech or a title isn't taken for an entrance" {
  line = each("I enter, O King.", "FOOL: WE EXIT SINGING!", "# Enter the KING", "[Enter ALLAN]")
  expect stage_of(["[Enter FOOL]", "FOOL: Hark!", line]).warnings.is_empty()
}

// A name that's wholly in capitals is taken at its word, so none of these just adds to one.
const padding = [
  "followed by", "with", "(asleep)", "slowly.", "— then", "and", "& then", ",", "too;",
]

fn padded(choices: [u8]) -> Text {
  choices.first_items(3).map(choice => " {padding[choice % padding.size]}").join("") + " "
}

test "whatever words are around them, \"enter\" and a role's name bring it on or are warned of" (
  before: List<u8>,
  after: List<u8>,
) {
  name = each("KING", "MRS. O'NEIL", "ÉLISE")

  // What follows a semicolon in brackets is description.
  named = padded(before).replace(";", ",") + name + padded(after)
  entrance = each("Enter{named}", "Re-enter PAGE,{named}", "Flourish.{named}enters")
  line = each(
    "[{entrance}]",
    "# Scene 2. {entrance}",
    "Hark! {entrance}",
    "HARK! {entrance.upper_ascii()}",
    "FOOL: HARK! ({entrance.upper_ascii()})",
  )

  // The role may not have been named yet.
  stage = stage_of(["[Enter FOOL]", "FOOL: Who's there?", line, "[Exeunt]", "~[Enter {name}]"])
  expect stage.roles.any(role => role.name == name and role.appearance_at(2) is not none)
    or stage.warnings.any(warning => warning.line == 2)
}

type Mention = speaker | entrance | disguise | outfit | exit | staying | aside

test "an entrance is doubted just if no speaker, entrance or exit has its name in capitals" (
  mentions: List<(Mention, u8, Bool)>,
) {
  spellings = ["KING", "King", "OLD KING", "old KING", "OLD  KING", "ÉLISE", "éLISE", "王"]
  var lines = List<Text>(), in_capitals = Set<Text>(), entrances = List<(Size, Text)>()
  for line, (mention, choice, is_struck) in mentions.first_items(8) {
    written = spellings[choice % spellings.size]
    name = script.name_of(written) else panic("it's a name")
    text = match mention {
      :speaker => "{name}: Hello."
      :entrance => "[Enter PAGE and {written}.]"
      :disguise => "[enter {written} as a ghost; asleep]"
      :outfit => "[Enter PAGE as {written}]"
      :exit => "[Exeunt Page, {written}]"
      :staying => "[Exeunt all but {written}]"
      :aside => "[{written} snores]"
    }

    lines.push(if is_struck { "~{text}" } else { text })
    is_capitals = written is not "King" | "old KING" | "éLISE"
    if mention is :speaker or (is_capitals and mention is not :outfit | :aside) {
      in_capitals.add(name)
    }

    if mention is :entrance | :disguise and not is_struck { entrances.push((line, name)) }
  }

  doubted = stage_of(lines.map(line => line[..])).warnings
    .filter(warning => warning.text.contains("a role of its own"))
  expect doubted.map(warning => warning.line)
    == entrances.filter(((_, name)) => not in_capitals.has(name)).map(((line, _)) => line)
}
