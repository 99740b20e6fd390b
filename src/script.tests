fn cues_of(text: Str) -> List<Cue> { read(text.lines().map(line => Line.parse(line))) }

fn last_cue(text: Str) -> Cue { cues_of(text).last() else panic("there are no lines") }

fn meaning_of(text: Str) -> Meaning { last_cue(text).meaning }

test "a speech has its speakers and a count of its words" {
  expect meaning_of("PUCK: How now, spirit!") == :speech(["PUCK"], 3, true)
  expect meaning_of("SNUG and FIRST  FAIRY: Ready.") == :speech(["SNUG", "FIRST FAIRY"], 1, true)
  expect meaning_of("ALL: Hail!") == :speech([], 1, true)
  expect meaning_of("ÉLISE:") == :speech(["ÉLISE"], 0, true)
}

test "asides and lone punctuation aren't words" {
  expect meaning_of("PUCK [aside: softly]: I go — I go [he bows] .") == :speech(["PUCK"], 4, true)
}

test "a speech goes on past a colon, a direction and a struck first line" {
  expect meaning_of("~PUCK: I go.\n[Thunder]\n\nTo be: or not") == :speech(["PUCK"], 4, false)
}

test "a heading ends a speech" {
  expect meaning_of("## Act 2") == :heading("Act 2")
  expect meaning_of("PUCK: I go.\n# Act 2\nThe wood") == :unreadable
}

test "an entrance names roles in any case, and may name outfits" {
  entrances = [Entrance { role: "PUCK" }, Entrance { role: "BOTTOM", outfit: "AN ASS" }]
  expect meaning_of("[Enter Puck, and BOTTOM as an ass; singing]") == :enter(entrances)
  expect meaning_of("  [re-enter PUCK & bottom AS AN ASS.]") == :enter(entrances)
}

test "an exit names roles, or means the last speaker or everyone" {
  expect meaning_of("[Exeunt SNUG and SNOUT]") == :exit(["SNUG", "SNOUT"])
  expect meaning_of("PUCK: I go.\n[Exit.]") == :exit(["PUCK"])
  expect meaning_of(each("[Exeunt]", "[Exeunt all]")) == :exit_all_but([])
  expect meaning_of("[Exeunt all {each("but", "except")} Bottom]") == :exit_all_but(["BOTTOM"])
}

test "a pause takes time only if it gives one" {
  expect meaning_of("[Pause 15:00; the interval]") == :pause(900)
  expect last_cue(each("[Pause]", "[Thunder]", "[A] [B]")) == Cue { meaning: :direction }
}

test "a line that can't be read says so" {
  cue = last_cue(
    each("[Enter]", "[Enter PUCK", "[Exit]", "[Pause a while]", "[Enter A, A]", "[Enter A: B]")
  )
  expect cue.meaning is :unreadable and cue.doubt is not none
}

test "an entrance or an exit that's buried in another line is doubted" {
  text = each("[Flourish. Enter KING]", "PUCK: I go. [Exit]", "[They exit]", "[Exit A; enter B]")
  expect last_cue(text).doubt is not none
  expect last_cue("PUCK: Enter, and then exit.").doubt is none
}

test "a direction with no brackets is doubted" {
  expect last_cue("PUCK: I go.\n{each("Enter Oberon", "(Exit PUCK)", "Exeunt.")}").doubt is not none
  expect last_cue("PUCK: I go.\nEnter the wood at dusk.").doubt is none
}

test "a tilde strikes a line" {
  expect Line.parse("~  I go.") == Line { text: "  I go.", is_struck: true }
  expect Line.parse("I go ~ ") == Line { text: "I go ~" }
  expect Line.parse("\t~") == Line { text: "", is_struck: true }
}

test "a line reads back as it's written, struck or not" (written: Text, is_struck: Bool) {
  line = Line { ..Line.parse(written), is_struck }
  expect Line.parse(line.written()) == line
}

test "any lines can be read" (lines: List<Line>) { expect read(lines).size == lines.size }
