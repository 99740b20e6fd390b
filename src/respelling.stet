// Changes a role's name in a line, and keeps the rest of it as it was written.
part of script

// A name or a word that a line is read as having, and whether it's to be replaced.
data Term { name: Text, is_replaced: Bool = false }

// The bytes `from..to` of what's read.
data Span { from: Size, to: Size }

// Returns the name in capitals, or none if there's any place where it wouldn't be read as one role.
pub fn role_name_of(written: Str) -> Text? {
  name = try name_of(written)
  other = if name == "A" { "B" } else { "A" }
  trials: List<(Text, Meaning)> = [
    ("{name}:", :speech([name], 0, true)),
    ("[Exit {name}]", :exit([name])),
    ("[Exit {name} and {other}]", :exit([name, other])),
    (
      "[Enter {other}, {name} as {name}]",
      :enter([Entrance { role: other }, Entrance { role: name, outfit: name }]),
    ),
  ]

  is_read = trials.all(((text, meaning)) => read([Line.parse(text)])[0].meaning == meaning)
  if is_read and not name.starts_with("@") { name } else { none }
}

// Returns what a line should mean once the role has been renamed.
pub fn Meaning.renamed(self, renaming: Renaming) -> Meaning {
  claim every name: Text, is_struck: Bool {
    presence.acts_alike(
      Cue { meaning: self, is_struck },
      name,
      Cue { meaning: result, is_struck },
      renaming.role(name),
    )
  }

  match self {
    :speech(speakers, words, opens) =>
      :speech(speakers.map(name => renaming.role(name)), words, opens)
    :enter(entrances) => :enter(entrances.map(entrance => Entrance {
      role: renaming.role(entrance.role),
      outfit: entrance.outfit.map(outfit => renaming.outfit(outfit)),
    }))
    :exit(names) => :exit(names.map(name => renaming.role(name)))
    :exit_all_but(names) => :exit_all_but(names.map(name => renaming.role(name)))
    :blank | :heading(_) | :pause(_) | :direction | :unreadable => self
  }
}

// Returns the text of a line that has this meaning, with the new name in place of the old.
pub fn respelled(text: Str, meaning: Meaning, renaming: Renaming) -> Text {
  match meaning {
    :speech(speakers, _, true) if speakers.has(renaming.was) => {
      label = split_asides(text).0.cut(':').0
      replace_spans(text, spans_of(label, listed(capitals(label), renaming)), renaming.now)
    }
    :enter(entrances) => in_direction(text, 1, renaming.now, _ => entering(entrances, renaming))
    :exit(names) | :exit_all_but(names) if names.has(renaming.was) => {
      verb_size = if meaning is :exit(_) { 1 } else { 3 }
      in_direction(text, verb_size, renaming.now, rest => listed(rest, renaming))
    }
    else => text
  }
}

// Unlike the line's meaning, this has a name as often as it's written.
fn listed(names: Str, renaming: Renaming) -> List<Term> {
  split_list(names).map(item => {
    name = capitals(item)
    Term { name, is_replaced: name == renaming.was }
  })
}

fn entering(entrances: [Entrance], renaming: Renaming) -> List<Term> {
  var terms = List<Term>()
  for Entrance { role, outfit } in entrances {
    terms.push(Term { name: role, is_replaced: role == renaming.was })
    if outfit is some(name) {
      terms.push(Term { name: "AS" })
      terms.push(Term { name, is_replaced: renaming.has_outfit and name == renaming.was })
    }
  }

  terms
}

// The first `verb_size` words aren't names, and `terms_in` is given the rest of them, in capitals.
fn in_direction(text: Str, verb_size: Size, now: Str, terms_in: fn(Str) -> List<Term>) -> Text {
  (indent, some(inside)) = text.cut('[') else panic("a direction is in brackets")
  order = inside.cut(']').0.cut(';').0.trim_end().trim_suffix(".")
  whole = capitals(order)
  words = whole.split(' ').list()
  verb = Term { name: words[..verb_size].join(" ") }
  spans = spans_of(order, [verb] + terms_in(words[verb_size..].join(" ")))
  "{indent}[{replace_spans(inside, spans, now)}"
}

// Finds each term in turn, in any case and spacing, and returns those that are to be replaced.
fn spans_of(text: Str, terms: [Term]) -> List<Span> {
  places = word_spans(text)
  words = places.map(place => capitals(text[place.from..place.to]))
  var spans = List<Span>(), at = 0
  for term in terms {
    wanted = term.name.split(' ').map(word => Text(word))

    // Only "and" or "&" comes between two terms.
    while words[at..at + wanted.size] != wanted { at += 1 }
    if term.is_replaced {
      spans.push(Span { from: places[at].from, to: places[at + wanted.size - 1].to })
    }

    at += wanted.size
  }

  spans
}

fn word_spans(text: Str) -> List<Span> {
  var spans = List<Span>(), from: Size = 0
  for (at, char) in unicode.char_indices("{text} ") {
    if not (char.is_space() or char == ',') { continue }
    if at > from { spans.push(Span { from, to: at }) }
    from = at + char.utf8_size()
  }

  spans
}

// The spans count only what's outside square brackets, so an aside is kept even within a name.
fn replace_spans(text: Str, spans: [Span], now: Str) -> Text {
  var replaced = "", depth = 0, at = 0, next = 0
  for char in text.chars {
    if char == '[' { depth += 1 }
    if char == ']' { depth -= 1 }
    if depth > 0 or char is '[' | ']' {
      replaced.push_char(char)
      continue
    }

    if spans.get(next) is some(span) and at >= span.from {
      if at == span.from { replaced.add(now) }
      if at + char.utf8_size() == span.to { next += 1 }
    } else {
      replaced.push_char(char)
    }

    at += char.utf8_size()
  }

  replaced
}
