import ./helpers { cues_of }

fn last_cue(text: Str) -> Cue {
  cues_of(text.lines()).last() else panic("there are no lines")
}

fn meaning_of(text: Str) -> Meaning { last_cue(text).meaning }

test "a speech has its speakers and a count of its words" {
  expect meaning_of("PUCK: How now, spirit!") == :speech(["PUCK"], 3, true)
  expect meaning_of("SNUG and FIRST  FAIRY: Ready.") == :speech(["SNUG", "FIRST FAIRY"], 1, true)
  expect meaning_of("ALL: Hail!") == :speech([], 1, true)
  expect meaning_of("ÉLISE:") == :speech(["ÉLISE"], 0, true)
}

test "asides and lone punctuation aren't words" {
  expect meaning_of("PUCK [aside: softly]: I go — I go [he bows] .") == :speech(["PUCK"], 4, true)
}

test "a speech goes on past a colon, a direction and a struck first line" {
  expect meaning_of("~PUCK: I go.\n[Thunder]\n\nTo be: or not") == :speech(["PUCK"], 4, false)
}

test "a heading ends a speech" {
  expect meaning_of("## Act 2") == :heading("Act 2")
  expect meaning_of("PUCK: I go.\n# Act 2\nThe wood") == :unreadable
}

test "an entrance names roles in any case, and may name outfits" {
  entrances = [Entrance { role: "PUCK" }, Entrance { role: "BOTTOM", outfit: "AN ASS" }]
  expect meaning_of("[Enter Puck, and BOTTOM as an ass; singing]") == :enter(entrances)
  expect meaning_of("  [re-enter PUCK & bottom AS AN ASS.]") == :enter(entrances)
}

test "an exit names roles, or means the last speaker or everyone" {
  expect meaning_of("[Exeunt SNUG and SNOUT]") == :exit(["SNUG", "SNOUT"])
  expect meaning_of("PUCK: I go.\n[Exit.]") == :exit(["PUCK"])
  expect meaning_of(each("[Exeunt]", "[Exeunt all]")) == :exit_all_but([])
  expect meaning_of("[Exeunt all {each("but", "except")} Bottom]") == :exit_all_but(["BOTTOM"])
}

test "a pause takes time only if it gives one" {
  expect meaning_of("[Pause 15:00; the interval]") == :pause(900)
  expect last_cue(each("[Pause]", "[Thunder]", "[A] [B]")) == Cue { meaning: :direction }
}

test "a line that can't be read says so" {
  cue = last_cue(
    each("[Enter]", "[Enter PUCK", "[Exit]", "[Pause a while]", "[Enter A, A]", "[Enter A: B]")
  )
  expect cue.meaning is :unreadable and cue.warning() is not none
}

test "an entrance or an exit that's buried in another line is doubted" {
  text = each("[Flourish. Enter KING]", "PUCK: I go. [Exit]", "[They exit]", "[Exit A; enter B]")
  expect last_cue(text).warning() is not none
  expect last_cue("PUCK: Enter, and then exit.").warning() is none
}

test "a direction with no brackets is doubted" {
  expect last_cue("PUCK: I go.\n{each("Enter Oberon", "(Exit PUCK)", "Exeunt.")}").warning()
    is not none
  expect last_cue("PUCK: I go.\nEnter the wood at dusk.").warning() is none
}

test "a tilde strikes a line" {
  expect Line.parse("~  I go.") == Line { text: "  I go.", is_struck: true }
  expect Line.parse("I go ~ ") == Line { text: "I go ~" }
  expect Line.parse("\t~") == Line { text: "", is_struck: true }
}

test "a line reads back as it's written, struck or not" (written: Text, is_struck: Bool) {
  line = Line { ..Line.parse(written), is_struck }
  expect Line.parse(line.written()) == line
}

test "any lines can be read" (lines: List<Line>) { expect read(lines).size == lines.size }

test "an entrance or an exit can be read with any names" (names: Text) {
  line = Line.parse("[{each("Enter", "Enter A as", "Exit", "Exeunt all but")} {names}]")
  expect read([line]).size == 1
}

// Renames a role in the last line, which comes after a speech of KING's.
fn renamed_in(text: Str, was: Str = "KING") -> Text {
  respelled(text, meaning_of("KING: Go.\n{text}"), Renaming { was, now: "MAB" })
}

test "a name is replaced in any case and spacing, and the rest of its line is kept" {
  expect renamed_in("  KING  and FOOL : The KING!") == "  MAB  and FOOL : The KING!"
  expect renamed_in("[ re-enter  king,Fool & OLD KING; the KING ]")
    == "[ re-enter  MAB,Fool & OLD KING; the KING ]"
  expect renamed_in("[Exeunt Old\u{a0} King, and KING.]", "OLD KING") == "[Exeunt MAB, and KING.]"
  expect renamed_in("[Exeunt all except King, KING]") == "[Exeunt all except MAB, MAB]"
  expect renamed_in("[Enter Strauß and e\u{301}lise]", "ÉLISE") == "[Enter Strauß and MAB]"
}

test "a rename leaves alone a line that doesn't name the role" {
  text = each(
    "# KING",
    "  and the KING, too",
    "King: no",
    "[KING snores]",
    "[Exit]",
    "[Exeunt]",
    "[Exit KING LEAR]",
    "[Enter KING'S MAN; KING]",
    "FOOL [to KING]: KING: no",
    "[Enter KING",
  )
  expect renamed_in(text) == text
}

test "a rename keeps an aside, wherever it is in a speaker's name" {
  expect renamed_in("[KING: up] KING [to KING]: Go. [KING]")
    == "[KING: up] MAB [to KING]: Go. [KING]"
  expect renamed_in("OLD [very] KING: Go.", "OLD KING") == "MAB[very]: Go."
}

test "the role's own outfit is renamed with it" {
  text = "[Enter KING as King, FOOL as KING and MAID as OLD KING]"
  expect renamed_in(text) == "[Enter MAB as MAB, FOOL as MAB and MAID as OLD KING]"
}

test "a role that was made by a slip is told from the words of a direction" {
  expect renamed_in("[Enter all]", "ALL") == "[Enter MAB]"
  expect renamed_in("[Exeunt all but All]", "ALL") == "[Exeunt all but MAB]"
  expect renamed_in("ALL: Hail!", "ALL") == "ALL: Hail!"
  expect renamed_in("[Enter Enter]", "ENTER") == "[Enter MAB]"
  expect renamed_in("[Enter FOOL,and KING]", "AND KING") == "[Enter FOOL,MAB]"
}

test "a role's name has to be read as one, wherever it stands" {
  expect role_name_of("  queen   Mab ") == "QUEEN MAB"
  name = each("A", "2ND LORD", "MR. FORD", "ÉLISE", "KING (OLD)", "ANDY", "NO. #1", "R&B")
  expect role_name_of(name) == name
  expect role_name_of(
    each(
      "",
      " ",
      "all",
      "BOTH",
      "TOM AND JERRY",
      "TOM & JERRY",
      "TOM, JERRY",
      "TOM,",
      "KING: LEAR",
      "#1 KING",
      "~KING",
      "@KING",
      "KING; OLD",
      "MR.",
      "12",
      "TOM AS JERRY",
      "AS TOM",
      "TOM AS",
      "AND TOM",
      "TOM AND",
      "ALL BUT TOM",
      "ALL EXCEPT",
      "KING [OLD]",
      "*",
      "A > B",
    )
  ) is none
}

const fragments = [
  "KING",
  "king",
  "OLD",
  "é",
  "ß",
  "and",
  "AND",
  "&",
  "as",
  "all",
  "but",
  ",",
  ";",
  ".",
  ":",
  "[x]",
  "]",
  "[",
  "\u{a0}",
]

test "whatever a line has, it means the same with the new name" (choices: List<(u8, Bool)>) {
  middle = choices.first_items(9)
    .map(
      ((choice, is_spaced)) => fragments[choice % fragments.size] + if is_spaced { " " } else { "" }
    )
    .join("")
  text =
    each("{middle}KING: la", "[Enter {middle}]", "[Exit KING {middle}]", "[Exit all but {middle}]")
  renaming = Renaming { was: each("KING", "OLD KING", "ALL"), now: "QUEEN MAB" }
  meaning = meaning_of(text)
  expect meaning_of(respelled(text, meaning, renaming)) == meaning.renamed(renaming)
}
