// The lines of a script, and what each one means.
part locating, rereading, respelling

import unicode
import ./presence
import ./renaming { Renaming }
import ./seconds { Seconds }

// `text` is the line as it was written, without the mark that strikes it.
pub data Line { text: Text, is_struck: Bool = false }

// A role that comes on. If no outfit is named, it wears the one that it wore last.
pub data Entrance { role: Text, outfit: Text? = none }

// No line names a role twice.
pub type Names = List<Text>
  where every later in 0..it.size {
    every earlier in 0..later { it[earlier] != it[later] }
  }

pub type Entrances = List<Entrance>
  where every later in 0..it.size {
    every earlier in 0..later { it[earlier].role != it[later].role }
  }

pub type Meaning =
  | blank
  | heading(Text)
  // Words that are spoken. `opens` is true on the line that names the speakers. The list of
  // speakers is empty for ALL and BOTH.
  | speech(speakers: Names, words: Size, opens: Bool)
  | enter(Entrances)
  | exit(List<Text>)
  | exit_all_but(List<Text>)
  | pause(Seconds)
  // A stage direction that moves nobody and takes no time.
  | direction
  | unreadable

// A line that has been read. `doubt` says why it may not have been read as its author meant.
pub data Cue {
  meaning: Meaning,
  is_struck: Bool = false,
  doubt: Text? = none,
  missed: MissedSpeaker? = none,
}

// A line that seems to begin a speech, but isn't read as that of the roles with these unpunctuated
// names. The next [Exit] goes by the last speaker, struck or not, so it would take the wrong role
// off.
pub data MissedSpeaker { names: List<Text>, doubt: Text }

// Of a struck line, only its speaker still matters.
pub fn Cue.warning(self) -> Text? {
  if not @is_struck and @doubt is some(doubt) { return doubt }
  try @missed?.doubt
}

pub fn Cue.misses_speaker(self, role: Str) -> Bool {
  @missed is some(missed) and missed.names.has(unpunctuated(role))
}

const margin = ascii_set(" \t~")
const reserved = ascii_set(":<>*[]")

const entering_words = ["ENTER", "ENTERS", "REENTER", "REENTERS"]

const movement_words = [
  "ENTER", "ENTERS", "RE-ENTER", "RE-ENTERS", "REENTER", "REENTERS", "EXIT", "EXITS", "EXEUNT",
]

const continues_speech =
  "this continues the last speech: to begin one, write just NAME: in capitals"

const moves_nobody = "this moves nobody: give [Enter …] or [Exit …] a line of its own"
const timed_as_speech = "this is timed as speech: if it's a direction, put it in [ ]"

// A line may end with LF, CRLF or a lone CR.
pub fn with_lf_endings(text: Str) -> Text { text.replace("\r\n", "\n").replace("\r", "\n") }

// Reads a line as a file has it, where a ~ at the start strikes it.
pub fn Line.parse(written: Str) -> Line {
  start = written.skip(0, margin)
  text = written[..start].replace("~", "") + written[start..]
  Line { text: text.trim_end(), is_struck: written[..start].has('~') }
}

pub fn Line.written(self) -> Text {
  if @is_struck { "~{@text}" } else { @text }
}

// Returns the one spelling by which a role or an outfit is known, or none if it can't be a name.
pub fn name_of(written: Str) -> Text? {
  name = capitals(written)
  if name.is_empty() or name.find_in(reserved) is not none { none } else { name }
}

// Returns a cue for each line. Striking the line that names a speaker leaves the rest of the
// speech with that speaker.
pub fn read(lines: [Line]) -> List<Cue> {
  claim result.size == lines.size
  claim every at in 0..lines.size { result[at].is_struck == lines[at].is_struck }

  var cues = List<Cue>(), speakers: Names? = none, known = Set<Text>()
  for line in lines {
    cue = read_line(unicode.trim(line.text), speakers, known)
    if cue.meaning is :speech(names, _, true) {
      speakers = names
      for name in names { known.add(unpunctuated(name)) }
    }

    if cue.meaning is :enter(entrances) {
      known.extend(entrances.map(each => unpunctuated(each.role)))
    }

    if cue.meaning is :heading(_) { speakers = none }
    cues.push(Cue { ..cue, is_struck: line.is_struck })
  }

  roster = Roster(lines, cues)
  for at, line in lines {
    if roster.speaker_with_aside(cues[at].meaning) is some(missed) { cues[at].missed = missed }
    if cues[at].doubt is none {
      cues[at].doubt = roster.doubt_about(line.text, cues[at].meaning)
    }
  }

  cues
}

// `known` has the unpunctuated name of each role that an earlier line has named.
fn read_line(text: Str, speakers: Names?, known: Set<Text>) -> Cue {
  if text.is_empty() { return Cue { meaning: :blank } }
  if text.starts_with("#") {
    title = text.trim_start_chars("#").trim()
    return Cue { meaning: :heading(title), doubt: buried_movement(split_asides(title).1) }
  }

  if text.count("[") != text.count("]") {
    // The open bracket may have swallowed a speaker's colon.
    return unreadable("its brackets don't match", speakers_meant("{split_asides(text).0}:", known))
  }

  if text.strip_prefix("[")?.strip_suffix("]") is some(inside) and not inside.has('[') {
    return read_direction(inside, speakers, known)
  }

  (spoken, asides) = split_asides(text)
  doubt = buried_movement(asides)
  if spoken.is_blank() { return Cue { meaning: :direction, doubt } }
  if spoken.cut(':') is (label, some(rest)) and read_speakers(label) is some(names) {
    return Cue {
      meaning: :speech(names, count_words(rest), true),
      doubt: doubt else spoken_movement(rest),
    }
  }

  meant = speakers_meant(spoken, known)
  names = speakers else return unreadable("nobody is speaking: begin a speech with NAME:", meant)
  Cue {
    meaning: :speech(names, count_words(spoken), false),
    doubt: doubt else unbracketed_movement(spoken) else spoken_movement(spoken),
    missed: missed_speaker(meant, continues_speech),
  }
}

fn unreadable(why: Str, meant: [Text] = []) -> Cue {
  Cue { meaning: :unreadable, doubt: why, missed: missed_speaker(meant, why) }
}

// Returns what's outside square brackets, and what's inside them.
fn split_asides(text: Str) -> (Text, Text) {
  var spoken = "", asides = "", depth = 0
  for char in text.chars {
    match char {
      '[' => {
        depth += 1
        asides.push(' ')
      }
      ']' => depth -= 1
      _ if depth > 0 => asides.push_char(char)
      else => spoken.push_char(char)
    }
  }

  (spoken, asides)
}

fn count_words(text: Str) -> Size {
  unicode.words(text).count(word => word.char_list().any(c => unicode.is_letter(c) or c.is_digit()))
}

// A label is in capitals, so that a colon in the middle of a speech doesn't begin another.
fn read_speakers(label: Str) -> Names? {
  letters = label.replace(" and ", " ").char_list().filter(c => unicode.is_letter(c))
  if letters.is_empty() or letters.any(c => unicode.is_lower(c)) { return none }
  if is_group(label.trim()) { [] } else { read_names(label) }
}

fn is_in_capitals(text: Str) -> Bool { not text.char_list().any(c => unicode.is_lower(c)) }

fn is_group(word: Str) -> Bool { word is "ALL" | "BOTH" }

// What follows a semicolon is only description, as in [Enter HAMLET; reading].
fn read_direction(inside: Str, speakers: Names?, known: Set<Text>) -> Cue {
  (order, description) = inside.cut(';')
  whole = capitals(order.trim().trim_suffix("."))
  (verb, after_verb) = whole.cut(' ')
  rest = after_verb else ""
  meaning: Meaning? = match verb {
    "ENTER" | "RE-ENTER" => read_entrances(rest).map(entrances => Meaning.enter(entrances))
    "EXIT" if rest.is_empty() => last_speakers_exit(speakers)
    "EXIT" | "EXEUNT" => read_exit(rest)
    "PAUSE" if rest.is_empty() => :direction
    "PAUSE" => seconds.parse(rest).map(length => Meaning.pause(length))
    else => return Cue { meaning: :direction, doubt: buried_movement(inside) }
  }

  understood = meaning else return unreadable("can't read this {verb.lower_ascii()} direction")
  Cue {
    meaning: understood,
    doubt: buried_movement("{rest} {description else ""}") else mistaken_role(understood, known),
  }
}

fn read_entrances(text: Str) -> Entrances? {
  var entrances = List<Entrance>()
  for item in split_list(text) {
    (role, outfit) = item.cut_text(" AS ")
    var entrance = Entrance { role: try name_of(role) }
    if outfit is some(named) { entrance.outfit = try name_of(named) }
    if entrances.any(earlier => earlier.role == entrance.role) { return none }
    entrances.push(entrance)
  }

  if entrances.is_empty() { none } else { entrances }
}

fn last_speakers_exit(speakers: Names?) -> Meaning? {
  names = try speakers
  if names.is_empty() { none } else { :exit(names) }
}

fn read_exit(text: Str) -> Meaning? {
  if text is "" | "ALL" { return :exit_all_but([]) }
  staying = text.strip_prefix("ALL BUT ") else text.strip_prefix("ALL EXCEPT ")
  if staying is some(names) {
    :exit_all_but(try read_names(names))
  } else {
    :exit(try read_names(text))
  }
}

fn read_names(text: Str) -> Names? {
  var names = List<Text>()
  for item in split_list(capitals(text)) { names.push_unique(try name_of(item)) }
  if names.is_empty() { none } else { names }
}

// Splits "A, B AND C".
fn split_list(text: Str) -> List<Text> {
  joined = text.replace(" AND ", ",").replace(" & ", ",")
  joined.split(',').filter(item => not item.is_blank()).map(item => Text(item))
}

fn capitals(text: Str) -> Text { unicode.words(unicode.nfc(unicode.upper(text))).join(" ") }

// An entrance that goes unnoticed could put an actor onstage twice, so it's pointed out.
fn buried_movement(direction: Str) -> Text? {
  if has_word(direction, movement_words) { moves_nobody } else { none }
}

fn has_word(text: Str, words: [Str]) -> Bool {
  shouted = text.upper_ascii()
  unicode.split_where(shouted, c => c is not 'A'..='Z').any(word => words.has(word))
}

// [Enter all] and [Enter the KING] would each bring on a new role, in place of those that are
// meant.
fn mistaken_role(meaning: Meaning, known: Set<Text>) -> Text? {
  :enter(entrances) = meaning else return none
  mistaken = try entrances.first_where(entrance => {
    (first, rest) = entrance.role.cut(' ')
    is_group(first) or (first == "THE" and known.has(unpunctuated(rest else "")))
  })

  taken_for_role(mistaken.role)
}

fn taken_for_role(name: Str) -> Text {
  "{name} is taken for a role of its own: give just the names of those who enter"
}

// Many editions print "Enter HAMLET" with no brackets. It can't be told for sure from a line of a
// speech, so it's pointed out too.
fn unbracketed_movement(spoken: Str) -> Text? {
  words = unicode
    .split_where(spoken, c => not (unicode.is_letter(c) or c == '-'))
    .filter(word => not word.is_empty())
  first = try words.first()
  if not movement_words.has(first.upper_ascii()) { return none }
  if words.get(1)?.char_list().first() is some(initial) and unicode.is_lower(initial) {
    return none
  }

  timed_as_speech
}

// In the middle of a line, what gives one away is a name in capitals, as in "Hark! (KING enters)".
fn spoken_movement(spoken: Str) -> Text? {
  if not has_word(spoken, movement_words) or unicode.upper(spoken) == spoken { return none }
  has_name = plain_words(spoken)
    .any(word => word.char_count() > 1 and word.char_list().all(c => unicode.is_upper(c)))
  if has_name { timed_as_speech } else { none }
}

fn missed_speaker(names: [Text], doubt: Str) -> MissedSpeaker? {
  if names.is_empty() { none } else { MissedSpeaker { names, doubt } }
}

// Returns the unpunctuated names of the roles whose speech this seems to begin, if there are any.
fn speakers_meant(spoken: Str, known: Set<Text>) -> List<Text> {
  var names = List<Text>()
  if opening_speaker(spoken, known) is some(name) { names.push(name) }
  if names.is_empty() and not has_role_as_label(spoken, known) { return names }

  // Several may speak together, as in "KING and FOOL. We go".
  for item in label_items(spoken.cut(':').0) {
    name = role_at_start(item, known) else break
    names.push_unique(name)
    if name != unpunctuated(item) { break }
  }

  names
}

// As in "Fool (aside): I go".
fn has_role_as_label(spoken: Str, known: Set<Text>) -> Bool {
  (label, some(_)) = spoken.cut(':') else return false
  names = label_items(label)
  not names.is_empty() and names.all(name => known.has(unpunctuated(name)))
}

fn label_items(label: Str) -> List<Text> { split_list(capitals(label.cut('(').0)) }

// As in "FOOL. I go". A name of one letter doesn't count, since A and I are words too.
fn opening_speaker(spoken: Str, known: Set<Text>) -> Text? {
  opening = unicode.split_prefix_where(spoken, c => not unicode.is_lower(c)).0
  if opening.size < 2 { return none }
  name = try role_at_start(opening, known)
  if name.char_count() > 1 { name } else { none }
}

// Returns the longest name that the text's first words make.
fn role_at_start(text: Str, known: Set<Text>) -> Text? {
  opening = unpunctuated(text) + " "
  var longest: Text? = none
  for name in known {
    is_first = opening.starts_with(name) and opening.get(name.size) == ' '
    if is_first and name.size > (longest?.size else 0) { longest = name }
  }

  longest
}

fn unpunctuated(name: Str) -> Text { plain_words(name).join(" ") }

fn plain_words(text: Str) -> List<Str> {
  unicode
    .split_where(text, c => not (unicode.is_letter(c) or c.is_digit()))
    .filter(word => not word.is_empty())
}
