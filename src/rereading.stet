// The doubts that turn on which roles the whole script has, so that they need a second reading.
part of script

// The names in the script, struck lines included. `in_capitals` has those that a speaker, an
// entrance or an exit writes wholly in capitals.
type Roster {
  roles: Set<Text> = Set(),
  entering: Set<Text> = Set(),
  in_capitals: Set<Text> = Set(),
}

fn Roster.new(lines: [Line], cues: [Cue]) -> Roster {
  var roster = Roster {}
  for at, cue in cues {
    match cue.meaning {
      :speech(speakers, _, true) => {
        roster.roles.extend(speakers)
        roster.in_capitals.extend(speakers)
      }
      :enter(entrances) => {
        names = entrances.map(entrance => entrance.role)
        roster.roles.extend(names)
        roster.entering.extend(names)
        roster.note_spelling(names, lines[at].text, cue.meaning)
      }
      :exit(names) | :exit_all_but(names) =>
        roster.note_spelling(names, lines[at].text, cue.meaning)
      else => {}
    }
  }

  roster
}

// The script is read after every cut, so most lines aren't searched for their names.
fn Roster.note_spelling(edit self, names: [Text], text: Str, meaning: Meaning) {
  if names.all(name => @in_capitals.has(name)) { return }
  @in_capitals.extend(roles_written_in_capitals(text, meaning))
}

// As in "FOOL (ASIDE): I go", which is read as the speech of a new role.
fn Roster.speaker_with_aside(self, meaning: Meaning) -> MissedSpeaker? {
  :speech(speakers, _, true) = meaning else return none
  names = speakers.flat_map(speaker => {
    (role, some(_)) = speaker.cut('(') else return List<Text>()
    is_missed = @roles.has(role.trim()) and not @entering.has(speaker)
    if is_missed { [unpunctuated(role), unpunctuated(speaker)] } else { [] }
  })

  missed_speaker(names, "this is taken for a role of its own: put the speaker's aside in [ ]")
}

fn Roster.doubt_about(self, text: Str, meaning: Meaning) -> Text? {
  match meaning {
    // As in [Enter KING, followed by FOOL].
    :enter(entrances) => {
      doubted = try entrances.first_where(entrance => not @in_capitals.has(entrance.role))
      taken_for_role(doubted.role) + ", in capitals"
    }
    :heading(title) if @looks_like_entrance(title) => moves_nobody

    // The first reading has doubted any such line that isn't all capitals.
    :speech(_, _, opens) if text.contains("ENTER") => {
      spoken = split_asides(text).0

      // The speaker's own name doesn't make an entrance of "KING: ENTER!".
      is_doubted = if opens and spoken.cut(':') is (label, some(rest)) {
        @looks_like_entrance(label) or @looks_like_entrance(rest)
      } else {
        @looks_like_entrance(spoken)
      }

      if is_doubted { timed_as_speech } else { none }
    }
    else => none
  }
}

// Capitals alone don't pick out a name in a title, or in a line that's all capitals, so it has to
// be a role's.
fn Roster.looks_like_entrance(self, text: Str) -> Bool {
  if not has_word(text, entering_words) { return false }
  words = " {unpunctuated(unicode.nfc(text))} "
  @roles.any(role => words.contains(" {unpunctuated(role)} "))
}
