// Finds where a line has each of its names, in whatever case and spacing they were written.
part of script

// A name or a word that a line is read as having.
data Term { name: Text, kind: Kind }

type Kind = word | role | outfit

// The bytes `from..to` of what's read.
data Span { from: Size, to: Size }

// Returns the roles whose names an entrance or an exit writes wholly in capitals.
fn roles_written_in_capitals(text: Str, meaning: Meaning) -> List<Text> {
  inside = open_direction(text).1
  locate_in_direction(inside, meaning)
    .filter(((term, span)) => term.kind is :role and is_in_capitals(inside[span.from..span.to]))
    .map(((term, _)) => term.name)
}

fn is_in_capitals(text: Str) -> Bool { not text.char_list().any(c => unicode.is_lower(c)) }

// Returns what comes before the bracket, and what comes after it.
fn open_direction(text: Str) -> (Str, Str) {
  (indent, some(inside)) = text.cut('[') else panic("a direction is in brackets")
  (indent, inside)
}

fn locate_in_direction(inside: Str, meaning: Meaning) -> List<(Term, Span)> {
  if meaning is :exit_all_but([]) { return [] }
  order = inside.cut(']').0.cut(';').0.trim_end().trim_suffix(".")
  whole = capitals(order)
  words = whole.split(' ').list()
  verb_size = if meaning is :exit_all_but(_) { 3 } else { 1 }
  verb = Term { name: words[..verb_size].join(" "), kind: :word }
  names = if meaning is :enter(entrances) {
    entering(entrances)
  } else {
    listed(words[verb_size..].join(" "))
  }

  locate(order, [verb] + names)
}

// Unlike the line's meaning, this has a name as often as it's written.
fn listed(names: Str) -> List<Term> {
  split_list(names).map(item => Term { name: capitals(item), kind: :role })
}

fn entering(entrances: [Entrance]) -> List<Term> {
  var terms = List<Term>()
  for Entrance { role, outfit } in entrances {
    terms.push(Term { name: role, kind: :role })
    if outfit is some(name) {
      terms.push(Term { name: "AS", kind: :word })
      terms.push(Term { name, kind: :outfit })
    }
  }

  terms
}

// Finds each term in turn, in any case and spacing.
fn locate(text: Str, terms: [Term]) -> List<(Term, Span)> {
  places = word_spans(text)
  words = places.map(place => capitals(text[place.from..place.to]))
  var found = List<(Term, Span)>(), at = 0
  for term in terms {
    wanted = term.name.split(' ').map(word => Text(word))

    // Only "and" or "&" comes between two terms.
    while words[at..at + wanted.size] != wanted { at += 1 }
    found.push((term, Span { from: places[at].from, to: places[at + wanted.size - 1].to }))
    at += wanted.size
  }

  found
}

fn word_spans(text: Str) -> List<Span> {
  var spans = List<Span>(), from: Size = 0
  for (at, char) in unicode.char_indices("{text} ") {
    if not (char.is_space() or char == ',') { continue }
    if at > from { spans.push(Span { from, to: at }) }
    from = at + char.utf8_size()
  }

  spans
}
