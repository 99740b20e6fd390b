// Finds the names in a line, and changes a role's while keeping the rest as it was written.
part of script

// A name or a word that a line is read as having.
data Term { name: Text, kind: Kind }

type Kind = word | role | outfit

// The bytes `from..to` of what's read.
data Span { from: Size, to: Size }

// Returns the name in capitals, or none if there's any place where it wouldn't be read as one role.
pub fn role_name_of(written: Str) -> Text? {
  name = try name_of(written)
  other = if name == "A" { "B" } else { "A" }
  trials: List<(Text, Meaning)> = [
    ("{name}:", :speech([name], 0, true)),
    ("[Exit {name}]", :exit([name])),
    ("[Exit {name} and {other}]", :exit([name, other])),
    (
      "[Enter {other}, {name} as {name}]",
      :enter([Entrance { role: other }, Entrance { role: name, outfit: name }]),
    ),
  ]

  is_read = trials.all(((text, meaning)) => read([Line.parse(text)])[0].meaning == meaning)
  if is_read and not name.starts_with("@") { name } else { none }
}

// Returns what a line should mean once the role has been renamed.
pub fn Meaning.renamed(self, renaming: Renaming) -> Meaning {
  claim every name: Text, is_struck: Bool {
    presence.acts_alike(
      Cue { meaning: self, is_struck },
      name,
      Cue { meaning: result, is_struck },
      renaming.role(name),
    )
  }

  match self {
    :speech(speakers, words, opens) =>
      :speech(speakers.map(name => renaming.role(name)), words, opens)
    :enter(entrances) => :enter(entrances.map(entrance => Entrance {
      role: renaming.role(entrance.role),
      outfit: entrance.outfit.map(outfit => renaming.outfit(outfit)),
    }))
    :exit(names) => :exit(names.map(name => renaming.role(name)))
    :exit_all_but(names) => :exit_all_but(names.map(name => renaming.role(name)))
    :blank | :heading(_) | :pause(_) | :direction | :unreadable => self
  }
}

// Returns the text of a line that has this meaning, with the new name in place of the old.
pub fn respelled(text: Str, meaning: Meaning, renaming: Renaming) -> Text {
  match meaning {
    :speech(speakers, _, true) if speakers.has(renaming.was) => {
      label = split_asides(text).0.cut(':').0
      respell(text, locate(label, listed(capitals(label))), renaming)
    }
    :enter(_) | :exit(_) | :exit_all_but(_) => {
      (indent, inside) = open_direction(text)
      "{indent}[{respell(inside, locate_in_direction(inside, meaning), renaming)}"
    }
    else => text
  }
}

fn respell(text: Str, terms: [(Term, Span)], renaming: Renaming) -> Text {
  replaced = terms.filter(((term, _)) => term.kind is not :word and term.name == renaming.was)
  replace_spans(text, replaced.map(((_, span)) => span), renaming.now)
}

// Returns the roles whose names an entrance or an exit writes wholly in capitals.
fn roles_in_capitals(text: Str, meaning: Meaning) -> List<Text> {
  inside = open_direction(text).1
  locate_in_direction(inside, meaning)
    .filter(((term, span)) => term.kind is :role and is_in_capitals(inside[span.from..span.to]))
    .map(((term, _)) => term.name)
}

// Returns what comes before the bracket, and what comes after it.
fn open_direction(text: Str) -> (Str, Str) {
  (indent, some(inside)) = text.cut('[') else panic("a direction is in brackets")
  (indent, inside)
}

fn locate_in_direction(inside: Str, meaning: Meaning) -> List<(Term, Span)> {
  if meaning is :exit_all_but([]) { return [] }
  order = inside.cut(']').0.cut(';').0.trim_end().trim_suffix(".")
  whole = capitals(order)
  words = whole.split(' ').list()
  verb_size = if meaning is :exit_all_but(_) { 3 } else { 1 }
  verb = Term { name: words[..verb_size].join(" "), kind: :word }
  names = if meaning is :enter(entrances) {
    entering(entrances)
  } else {
    listed(words[verb_size..].join(" "))
  }

  locate(order, [verb] + names)
}

// Unlike the line's meaning, this has a name as often as it's written.
fn listed(names: Str) -> List<Term> {
  split_list(names).map(item => Term { name: capitals(item), kind: :role })
}

fn entering(entrances: [Entrance]) -> List<Term> {
  var terms = List<Term>()
  for Entrance { role, outfit } in entrances {
    terms.push(Term { name: role, kind: :role })
    if outfit is some(name) {
      terms.push(Term { name: "AS", kind: :word })
      terms.push(Term { name, kind: :outfit })
    }
  }

  terms
}

// Finds each term in turn, in any case and spacing.
fn locate(text: Str, terms: [Term]) -> List<(Term, Span)> {
  places = word_spans(text)
  words = places.map(place => capitals(text[place.from..place.to]))
  var found = List<(Term, Span)>(), at = 0
  for term in terms {
    wanted = term.name.split(' ').map(word => Text(word))

    // Only "and" or "&" comes between two terms.
    while words[at..at + wanted.size] != wanted { at += 1 }
    found.push((term, Span { from: places[at].from, to: places[at + wanted.size - 1].to }))
    at += wanted.size
  }

  found
}

fn word_spans(text: Str) -> List<Span> {
  var spans = List<Span>(), from: Size = 0
  for (at, char) in unicode.char_indices("{text} ") {
    if not (char.is_space() or char == ',') { continue }
    if at > from { spans.push(Span { from, to: at }) }
    from = at + char.utf8_size()
  }

  spans
}

// The spans count only what's outside square brackets, so an aside is kept even within a name.
fn replace_spans(text: Str, spans: [Span], now: Str) -> Text {
  var replaced = "", depth = 0, at = 0, next = 0
  for char in text.chars {
    if char == '[' { depth += 1 }
    if char == ']' { depth -= 1 }
    if depth > 0 or char is '[' | ']' {
      replaced.push_char(char)
      continue
    }

    if spans.get(next) is some(span) and at >= span.from {
      if at == span.from { replaced.add(now) }
      if at + char.utf8_size() == span.to { next += 1 }
    } else {
      replaced.push_char(char)
    }

    at += char.utf8_size()
  }

  replaced
}
