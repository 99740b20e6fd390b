// Points out the lines that may not have been read as their author meant, since an entrance that
// goes unnoticed could put an actor onstage twice. Nothing here changes what a line means.
part of script

// If the line seems to begin a speech but isn't read as it, `missed_speakers` has their
// unpunctuated names. The next [Exit] goes by the last speaker, struck or not, so it would take the
// wrong role off.
pub data LineDoubt { text: Text, missed_speakers: List<Text> = [] }

// Of a struck line, only its speaker still matters.
pub fn Cue.warning(self) -> Text? {
  try @doubts.first_where(doubt => not @is_struck or not doubt.missed_speakers.is_empty())?.text
}

pub fn Cue.misses_speaker(self, role: Str) -> Bool {
  @doubts.any(doubt => doubt.missed_speakers.has(unpunctuated(role)))
}

const moves_nobody = "this moves nobody: give [Enter …] or [Exit …] a line of its own"
const timed_as_speech = "this is timed as speech: if it's a direction, put it in [ ]"
const nobody_speaking = "nobody is speaking: begin a speech with NAME:"
const unmatched_brackets = "its brackets don't match"
const aside_in_name = "this is taken for a role of its own: put the speaker's aside in [ ]"

const continues_speech =
  "this continues the last speech: to begin one, write just NAME: in capitals"

// Returns the doubts about line `at`, with the one to show first.
fn doubts_about(
  text: Str,
  form: Form,
  meaning: Meaning,
  roster: Roster,
  at: Size,
) -> List<LineDoubt> {
  var doubts = List<LineDoubt>()
  if doubt_about_reading(text, form, meaning, roster, at) is some(why) {
    doubts.push(LineDoubt { text: why })
  }

  if doubt_about_speaker(form, meaning, roster, at) is some(doubt) { doubts.push(doubt) }
  doubts
}

// Returns why the line can't be read, or how it may have the wrong roles come or go.
fn doubt_about_reading(text: Str, form: Form, meaning: Meaning, roster: Roster, at: Size) -> Text? {
  match form {
    :blank => none
    :unmatched(_) => unmatched_brackets
    :heading(title) if has_movement(split_asides(title).1) or has_entrance(title, roster) =>
      moves_nobody
    :heading(_) => none
    :direction(direction) => match meaning {
      :unreadable => "can't read this {direction.verb.lower_ascii()} direction"
      :direction => if has_movement(direction.whole) { moves_nobody } else { none }
      _ if has_movement("{direction.rest} {direction.description}") => moves_nobody
      :enter(entrances) => doubt_about_entrants(entrances, roster, at)
      else => none
    }
    :words(spoken, asides) => match meaning {
      :unreadable => nobody_speaking
      _ if has_movement(asides) => moves_nobody
      :speech(_, _, opens) if seems_a_direction(text, spoken, opens, roster) => timed_as_speech
      else => none
    }
  }
}

// [Enter all], [Enter the KING] and [Enter KING, followed by FOOL] would each bring on a new role,
// in place of those that are meant.
fn doubt_about_entrants(entrances: [Entrance], roster: Roster, at: Size) -> Text? {
  advice = "is taken for a role of its own: give just the names of those who enter"
  for Entrance { role, .. } in entrances {
    (first, rest) = role.cut(' ')
    if is_group(first) or (first == "THE" and roster.has_earlier(rest else "", at)) {
      return "{role} {advice}"
    }
  }

  doubted = try entrances.first_where(entrance => not roster.in_capitals.has(entrance.role))
  "{doubted.role} {advice}, in capitals"
}

type Movement = entrance | exit

table movement_of(word_in_capitals: Str) -> Movement? {
  "ENTER" or "ENTERS"       => :entrance
  "REENTER" or "REENTERS"   => :entrance
  "RE-ENTER" or "RE-ENTERS" => :entrance
  "EXIT" or "EXITS"         => :exit
  "EXEUNT"                  => :exit
  else                      => none
}

fn movements_in(text: Str) -> List<Movement> {
  shouted = text.upper_ascii()
  unicode.split_where(shouted, c => c is not 'A'..='Z').filter_map(word => movement_of(word))
}

// In square brackets, this is enough to doubt a line. Anywhere else it takes more.
fn has_movement(text: Str) -> Bool { not movements_in(text).is_empty() }

// Capitals alone don't pick out a name in a title, or in a line that's all capitals, so it has to
// be a role's.
fn has_entrance(text: Str, roster: Roster) -> Bool {
  movements_in(text).has(:entrance) and roster.is_named_in(text)
}

// A direction with no square brackets can't be told for sure from words that are spoken.
fn seems_a_direction(text: Str, spoken: Str, opens: Bool, roster: Roster) -> Bool {
  // The speaker's own name doesn't make an entrance of "KING: ENTER!".
  (label, words) = if opens and spoken.cut(':') is (name, some(rest)) {
    (name, rest)
  } else {
    ("", spoken)
  }

  // These are for "Enter Hamlet", "Hark! (KING enters)" and "FLOURISH. ENTER FOOL."
  (not opens and begins_with_movement(words))
    or (has_movement(words) and has_word_picked_out(words))
    or (text.contains("ENTER") and (has_entrance(label, roster) or has_entrance(words, roster)))
}

// "Enter the wood at dusk" doesn't count, since it goes on in lower case.
fn begins_with_movement(spoken: Str) -> Bool {
  words = unicode
    .split_where(spoken, c => not (unicode.is_letter(c) or c == '-'))
    .filter(word => not word.is_empty())
  first = words.first() else return false
  movement_of(first.upper_ascii()) is not none
    and not (words.get(1)?.char_list().first() is some(initial) and unicode.is_lower(initial))
}

// A word is in capitals, though the whole text isn't.
fn has_word_picked_out(text: Str) -> Bool {
  unicode.upper(text) != text
    and plain_words(text)
      .any(word => word.char_count() > 1 and word.char_list().all(c => unicode.is_upper(c)))
}

fn doubt_about_speaker(form: Form, meaning: Meaning, roster: Roster, at: Size) -> LineDoubt? {
  (text, missed_speakers) = match form {
    :blank | :heading(_) | :direction(_) => return none

    // The open bracket may have swallowed a speaker's colon.
    :unmatched(spoken) => (unmatched_brackets, speakers_meant("{spoken}:", roster, at))
    :words(spoken, _) => match meaning {
      :speech(speakers, _, true) => (aside_in_name, speakers_with_asides(speakers, roster))
      :speech(_, _, false) => (continues_speech, speakers_meant(spoken, roster, at))
      :unreadable => (nobody_speaking, speakers_meant(spoken, roster, at))
      else => return none
    }
  }

  if missed_speakers.is_empty() { none } else { LineDoubt { text, missed_speakers } }
}

// As in "FOOL (ASIDE): I go", which is read as the speech of a new role.
fn speakers_with_asides(speakers: [Text], roster: Roster) -> List<Text> {
  speakers.flat_map(speaker => {
    (role, some(_)) = speaker.cut('(') else return List<Text>()
    is_missed = roster.roles.has(role.trim()) and not roster.entering.has(speaker)
    if is_missed { [unpunctuated(role), unpunctuated(speaker)] } else { [] }
  })
}

// Returns the earlier roles whose speech this seems to begin, if there are any.
fn speakers_meant(spoken: Str, roster: Roster, at: Size) -> List<Text> {
  var names = List<Text>()
  if opening_speaker(spoken, roster, at) is some(name) { names.push(name) }
  if names.is_empty() and not has_roles_as_label(spoken, roster, at) { return names }

  // Several may speak together, as in "KING and FOOL. We go".
  for item in label_items(spoken.cut(':').0) {
    name = roster.earlier_role_at_start(item, at) else break
    names.push_unique(name)
    if name != unpunctuated(item) { break }
  }

  names
}

// As in "FOOL. I go". A name of one letter doesn't count, since A and I are words too.
fn opening_speaker(spoken: Str, roster: Roster, at: Size) -> Text? {
  opening = unicode.split_prefix_where(spoken, c => not unicode.is_lower(c)).0
  if opening.size < 2 { return none }
  name = try roster.earlier_role_at_start(opening, at)
  if name.char_count() > 1 { name } else { none }
}

// As in "Fool (aside): I go".
fn has_roles_as_label(spoken: Str, roster: Roster, at: Size) -> Bool {
  (label, some(_)) = spoken.cut(':') else return false
  names = label_items(label)
  not names.is_empty() and names.all(name => roster.has_earlier(name, at))
}

fn label_items(label: Str) -> List<Text> { split_list(capitals(label.cut('(').0)) }
