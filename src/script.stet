// The lines of a script, and what each one means.
part doubts, locating, respelling, roster

import unicode
import ./presence
import ./renaming { Renaming }
import ./seconds { Seconds }

// `text` is the line as it was written, without the mark that strikes it.
pub data Line { text: Text, is_struck: Bool = false }

// A role that comes on. If no outfit is named, it wears the one that it wore last.
pub data Entrance { role: Text, outfit: Text? = none }

// No line names a role twice.
pub type Names = List<Text>
  where every later in 0..it.size {
    every earlier in 0..later { it[earlier] != it[later] }
  }

pub type Entrances = List<Entrance>
  where every later in 0..it.size {
    every earlier in 0..later { it[earlier].role != it[later].role }
  }

pub type Meaning =
  | blank
  | heading(Text)
  // Words that are spoken. `opens` is true on the line that names the speakers. The list of
  // speakers is empty for ALL and BOTH.
  | speech(speakers: Names, words: Size, opens: Bool)
  | enter(Entrances)
  | exit(List<Text>)
  | exit_all_but(List<Text>)
  | pause(Seconds)
  // A stage direction that moves nobody and takes no time.
  | direction
  | unreadable

// A line that has been read.
pub data Cue { meaning: Meaning, is_struck: Bool = false, doubts: List<LineDoubt> = [] }

// A line's parts, going by its punctuation alone.
type Form =
  | blank
  | heading(title: Text)
  // The whole line is in square brackets.
  | direction(Direction)
  // What's outside square brackets, and what's inside them.
  | words(spoken: Text, asides: Text)
  // Its square brackets don't match, and this is outside them.
  | unmatched(spoken: Text)

// In [Enter HAMLET; reading], `verb` is ENTER and `rest` is HAMLET. What follows the semicolon is
// only description.
data Direction { whole: Text, verb: Text, rest: Text, description: Text }

const margin = ascii_set(" \t~")
const reserved = ascii_set(":<>*[]")

// A line may end with LF, CRLF or a lone CR.
pub fn with_lf_endings(text: Str) -> Text { text.replace("\r\n", "\n").replace("\r", "\n") }

// Reads a line as a file has it, where a ~ at the start strikes it.
pub fn Line.parse(written: Str) -> Line {
  start = written.skip(0, margin)
  text = written[..start].replace("~", "") + written[start..]
  Line { text: text.trim_end(), is_struck: written[..start].has('~') }
}

pub fn Line.written(self) -> Text {
  if @is_struck { "~{@text}" } else { @text }
}

// Returns the one spelling by which a role or an outfit is known, or none if it can't be a name.
pub fn name_of(written: Str) -> Text? {
  name = capitals(written)
  if name.is_empty() or name.find_in(reserved) is not none { none } else { name }
}

// Returns a cue for each line. Striking the line that names a speaker leaves the rest of the
// speech with that speaker.
pub fn read(lines: [Line]) -> List<Cue> {
  claim result.size == lines.size
  claim every at in 0..lines.size { result[at].is_struck == lines[at].is_struck }

  forms = lines.map(line => form_of(unicode.trim(line.text)))
  var cues = List<Cue>(), speakers: Names? = none
  for at, line in lines {
    meaning = read_line(forms[at], speakers)
    if meaning is :speech(names, _, true) { speakers = names }
    if meaning is :heading(_) { speakers = none }
    cues.push(Cue { meaning, is_struck: line.is_struck })
  }

  roster = Roster(lines, cues)
  for at, line in lines {
    cues[at].doubts = doubts_about(line.text, forms[at], cues[at].meaning, roster, at)
  }

  cues
}

fn form_of(text: Str) -> Form {
  if text.is_empty() { return :blank }
  if text.starts_with("#") { return :heading(text.trim_start_chars("#").trim()) }
  if text.count("[") != text.count("]") { return :unmatched(split_asides(text).0) }
  if text.strip_prefix("[")?.strip_suffix("]") is some(inside) and not inside.has('[') {
    return :direction(split_direction(inside))
  }

  (spoken, asides) = split_asides(text)
  :words(spoken, asides)
}

fn split_direction(whole: Str) -> Direction {
  (order, description) = whole.cut(';')
  shouted = capitals(order.trim().trim_suffix("."))
  (verb, rest) = shouted.cut(' ')
  Direction { whole, verb, rest: rest else "", description: description else "" }
}

// Returns what's outside square brackets, and what's inside them.
fn split_asides(text: Str) -> (Text, Text) {
  var spoken = "", asides = "", depth = 0
  for char in text.chars {
    match char {
      '[' => {
        depth += 1
        asides.push(' ')
      }
      ']' => depth -= 1
      _ if depth > 0 => asides.push_char(char)
      else => spoken.push_char(char)
    }
  }

  (spoken, asides)
}

// `speakers` are those who spoke last, if anyone has since the last heading.
fn read_line(form: Form, speakers: Names?) -> Meaning {
  match form {
    :blank => :blank
    :heading(title) => :heading(title)
    :direction(direction) => read_direction(direction, speakers) else :unreadable
    :words(spoken, _) => read_words(spoken, speakers) else :unreadable
    :unmatched(_) => :unreadable
  }
}

fn read_words(spoken: Str, speakers: Names?) -> Meaning? {
  if spoken.is_blank() { return :direction }
  if spoken.cut(':') is (label, some(rest)) and read_speakers(label) is some(names) {
    return :speech(names, count_words(rest), true)
  }

  :speech(try speakers, count_words(spoken), false)
}

fn count_words(text: Str) -> Size {
  unicode.words(text).count(word => word.char_list().any(c => unicode.is_letter(c) or c.is_digit()))
}

// A label is in capitals, so that a colon in the middle of a speech doesn't begin another.
fn read_speakers(label: Str) -> Names? {
  letters = label.replace(" and ", " ").char_list().filter(c => unicode.is_letter(c))
  if letters.is_empty() or letters.any(c => unicode.is_lower(c)) { return none }
  if is_group(label.trim()) { [] } else { read_names(label) }
}

fn is_group(word: Str) -> Bool { word is "ALL" | "BOTH" }

fn read_direction(direction: Direction, speakers: Names?) -> Meaning? {
  rest = direction.rest
  match direction.verb {
    "ENTER" | "RE-ENTER" => :enter(try read_entrances(rest))
    "EXIT" if rest.is_empty() => last_speakers_exit(speakers)
    "EXIT" | "EXEUNT" => read_exit(rest)
    "PAUSE" if not rest.is_empty() => :pause(try seconds.parse(rest))
    else => :direction
  }
}

fn read_entrances(text: Str) -> Entrances? {
  var entrances = List<Entrance>()
  for item in split_list(text) {
    (role, outfit) = item.cut_text(" AS ")
    var entrance = Entrance { role: try name_of(role) }
    if outfit is some(named) { entrance.outfit = try name_of(named) }
    if entrances.any(earlier => earlier.role == entrance.role) { return none }
    entrances.push(entrance)
  }

  if entrances.is_empty() { none } else { entrances }
}

fn last_speakers_exit(speakers: Names?) -> Meaning? {
  names = try speakers
  if names.is_empty() { none } else { :exit(names) }
}

fn read_exit(text: Str) -> Meaning? {
  if text is "" | "ALL" { return :exit_all_but([]) }
  staying = text.strip_prefix("ALL BUT ") else text.strip_prefix("ALL EXCEPT ")
  if staying is some(names) {
    :exit_all_but(try read_names(names))
  } else {
    :exit(try read_names(text))
  }
}

fn read_names(text: Str) -> Names? {
  var names = List<Text>()
  for item in split_list(capitals(text)) { names.push_unique(try name_of(item)) }
  if names.is_empty() { none } else { names }
}

// Splits "A, B AND C".
fn split_list(text: Str) -> List<Text> {
  joined = text.replace(" AND ", ",").replace(" & ", ",")
  joined.split(',').filter(item => not item.is_blank()).map(item => Text(item))
}

fn capitals(text: Str) -> Text { unicode.words(unicode.nfc(unicode.upper(text))).join(" ") }
