// The names that a script has, struck lines included. Its doubts go by these.
part of script

// `in_capitals` has the names that a speaker, an entrance or an exit writes wholly in capitals.
// `first_lines` has the line that first names each role, by its unpunctuated name.
type Roster {
  roles: Set<Text> = Set(),
  entering: Set<Text> = Set(),
  in_capitals: Set<Text> = Set(),
  first_lines: Map<Text, Size> = Map(),
}

fn Roster.new(lines: [Line], cues: [Cue]) -> Roster {
  var roster = Roster {}
  for at, cue in cues {
    match cue.meaning {
      :speech(speakers, _, true) => {
        roster.note_roles(speakers, at)
        roster.in_capitals.extend(speakers)
      }
      :enter(entrances) => {
        names = entrances.map(entrance => entrance.role)
        roster.note_roles(names, at)
        roster.entering.extend(names)
        roster.note_spelling(names, lines[at].text, cue.meaning)
      }
      :exit(names) | :exit_all_but(names) =>
        roster.note_spelling(names, lines[at].text, cue.meaning)
      else => {}
    }
  }

  roster
}

fn Roster.note_roles(edit self, names: [Text], at: Size) {
  for name in names {
    if @roles.add(name) { _ = @first_lines.get_or_insert(unpunctuated(name), at) }
  }
}

// The script is read after every cut, so most lines aren't searched for their names.
fn Roster.note_spelling(edit self, names: [Text], text: Str, meaning: Meaning) {
  if names.all(name => @in_capitals.has(name)) { return }
  @in_capitals.extend(roles_written_in_capitals(text, meaning))
}

// Says whether a line before `at` has a role of this name, whatever its punctuation.
fn Roster.has_earlier(self, name: Str, at: Size) -> Bool {
  @first_lines.get(unpunctuated(name)) is some(first) and first < at
}

// Of the roles that come before line `at`, returns the longest unpunctuated name that the text's
// first words make.
fn Roster.earlier_role_at_start(self, text: Str, at: Size) -> Text? {
  opening = unpunctuated(text) + " "
  var longest: Text? = none
  for name, first in @first_lines {
    is_first = first < at and opening.starts_with(name) and opening.get(name.size) == ' '
    if is_first and name.size > (longest?.size else 0) { longest = name }
  }

  longest
}

// Says whether the text has any role's name in capitals, wherever in the script that role is.
fn Roster.is_named_in(self, text: Str) -> Bool {
  words = " {unpunctuated(unicode.nfc(text))} "
  @first_lines.any((name, _) => words.contains(" {name} "))
}

fn unpunctuated(name: Str) -> Text { plain_words(name).join(" ") }

fn plain_words(text: Str) -> List<Str> {
  unicode
    .split_where(text, c => not (unicode.is_letter(c) or c.is_digit()))
    .filter(word => not word.is_empty())
}
