// Changes a role's name in a line, and keeps the rest as it was written.
part of script

// Returns the name in capitals, or none if there's any place where it wouldn't be read as one role.
pub fn role_name_of(written: Str) -> Text? {
  name = try name_of(written)
  other = if name == "A" { "B" } else { "A" }
  trials: List<(Text, Meaning)> = [
    ("{name}:", :speech([name], 0, true)),
    ("[Exit {name}]", :exit([name])),
    ("[Exit {name} and {other}]", :exit([name, other])),
    (
      "[Enter {other}, {name} as {name}]",
      :enter([Entrance { role: other }, Entrance { role: name, outfit: name }]),
    ),
  ]

  is_read = trials.all(((text, meaning)) => read([Line.parse(text)])[0].meaning == meaning)
  if is_read and not name.starts_with("@") { name } else { none }
}

// Returns what a line should mean once the role has been renamed.
pub fn Meaning.renamed(self, renaming: Renaming) -> Meaning {
  claim every name: Text, is_struck: Bool {
    presence.acts_alike(
      Cue { meaning: self, is_struck },
      name,
      Cue { meaning: result, is_struck },
      renaming.apply(name),
    )
  }

  match self {
    :speech(speakers, words, opens) =>
      :speech(speakers.map(name => renaming.apply(name)), words, opens)
    :enter(entrances) => :enter(entrances.map(entrance => Entrance {
      role: renaming.apply(entrance.role),
      outfit: entrance.outfit.map(outfit => renaming.apply(outfit)),
    }))
    :exit(names) => :exit(names.map(name => renaming.apply(name)))
    :exit_all_but(names) => :exit_all_but(names.map(name => renaming.apply(name)))
    :blank | :heading(_) | :pause(_) | :direction | :unreadable => self
  }
}

// Returns the text of a line that has this meaning, with the new name in place of the old.
pub fn respelled(text: Str, meaning: Meaning, renaming: Renaming) -> Text {
  match meaning {
    :speech(speakers, _, true) if speakers.has(renaming.was) => {
      label = split_asides(text).0.cut(':').0
      respell(text, locate(label, listed(capitals(label))), renaming)
    }
    :enter(_) | :exit(_) | :exit_all_but(_) => {
      (indent, inside) = open_direction(text)
      "{indent}[{respell(inside, locate_in_direction(inside, meaning), renaming)}"
    }
    else => text
  }
}

fn respell(text: Str, terms: [(Term, Span)], renaming: Renaming) -> Text {
  replaced = terms.filter(((term, _)) => term.kind is not :word and term.name == renaming.was)
  replace_spans(text, replaced.map(((_, span)) => span), renaming.now)
}

// The spans count only what's outside square brackets, so an aside is kept even within a name.
fn replace_spans(text: Str, spans: [Span], now: Str) -> Text {
  var replaced = "", depth = 0, at = 0, next = 0
  for char in text.chars {
    if char == '[' { depth += 1 }
    if char == ']' { depth -= 1 }
    if depth > 0 or char is '[' | ']' {
      replaced.push_char(char)
      continue
    }

    if spans.get(next) is some(span) and at >= span.from {
      if at == span.from { replaced.add(now) }
      if at + char.utf8_size() == span.to { next += 1 }
    } else {
      replaced.push_char(char)
    }

    at += char.utf8_size()
  }

  replaced
}
