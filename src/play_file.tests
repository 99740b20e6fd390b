const tidy = """
  @title The Wood
  @pace 120
  @actor Ann
  @actor Ben
  @change * > *: 0:30
  @change PUCK > SNUG: 1:05
  @pin PUCK: Ann
  @cast SNUG: Ben

  [Enter PUCK]
  ~PUCK: I go,
    I go.

  """

test "a tidy file is written just as it was read" { expect format(parse(tidy)) == tidy }

test "settings may come in any order and any case, with Windows line ends" {
  parsed = parse("\u{feff}@pin puck: ann\r\nPUCK: Hello.\r\n  @actor Ann\r\n@cast Puck: Ann\r\n")
  expect format(parsed) == "@pace 150\n@actor Ann\n@pin PUCK: Ann\n\nPUCK: Hello.\n"
}

table Ending | mark: Str {
  lf         | "\n"
  crlf       | "\r\n"
  cr         | "\r"
}

// A blank line is given a space, since a CR and then an LF would be one ending.
fn with_endings(text: Str, endings: [Ending]) -> Text {
  var written = ""
  for at, line in text.lines() {
    written.add("{line.pad_end(1)}{(endings.get(at) else Ending.lf).mark}")
  }

  written
}

test "however each line ends, it's the same play, and a bad line has the same number" (
  endings: [Ending; 13],
) {
  expect format(parse(with_endings(tidy, endings))) == tidy
  expect parse(with_endings(tidy + "@pace 0", endings)) fails BadLine { number: 13, .. }
}

test "a proposal lapses if its actor has gone" {
  expect parse("@cast PUCK: Ann").choices.is_empty()
}

test "a bad setting refuses the file, and its line is named" {
  bad = each(
    "@pace 0",
    "@pace fast",
    "@actor ann",
    "@change A > B",
    "@change A <> B: 20",
    "@pin PUCK",
    "@pin PUCK: Ben",
    "@pin SNUG: Cleo",
    "@pins SNUG: Ann",
    "@shortlist SNUG: Zoe",
    "@shortlist SNUG",
    "@apart SNUG, snug",
    "@double SNUG, SNUG",
    "@apart SNUG",
    "@apart SNUG,",
    "@double SNUG, PUCK, MOTH",
    "~@pace 100",
  )
  text = "@actor Ann\n@actor Ben\n@pin PUCK: Ann\n@change B > A: 10\n{bad}\n"
  expect parse(text) fails BadLine { number: 5, .. }
}

test "a second pace doesn't quietly replace the first" {
  expect parse("@pace 200\n@actor Ann\n@pace 150\n") fails BadLine { number: 3, .. }
}

test "a file opens with all of its settings, unless two of them disagree" (
  picks: List<(u8, Bool)>,
) {
  subjects = [
    ("@title One", "@title Two"),
    ("@pace 150", "@pace 200"),
    ("@pin A: Ann", "@pin A: Ben"),
    ("@change A > B: 0:05", "@change A > B: 0:10"),
  ]
  settings = picks.first_items(5).map(((subject, is_first)) => {
    (first, second) = subjects[subject % subjects.size]
    if is_first { first } else { second }
  })

  text = "@actor Ann\n@actor Ben\n" + settings.join("\n")
  if subjects.any(((first, second)) => settings.has(first) and settings.has(second)) {
    expect parse(text) fails BadLine { .. }
  } else {
    expect settings.all(setting => format(parse(text)).contains(setting))
  }
}

test "a file's times, and the order and spacing of its settings, aren't other changes" {
  (settings, some(lines)) = tidy.cut_text("\n\n") else panic("it has both")
  reordered = settings.lines().reversed()
  changed = each(
    tidy.replace("0:30", "0:31"),
    tidy + "\n@change A <> B: 5\n\n",
    tidy.replace("\n\n", "\n\n\n"),
    tidy.replace("@", "  @").replace("SNUG: ", "SNUG  :"),
    reordered.join("\n\n") + "\n" + lines,
    lines + "\n" + reordered.join("\r\n"),
  )
  expect not differ_beyond_times(parse(changed), parse(tidy))
}

test "a change to the script, or to any setting but a time, counts as another change" {
  (was, now) = each(
    ("Wood", "Forest"),
    ("120", "121"),
    ("@actor Ben", "@actor Ben\n@actor Cleo"),
    ("@pin", "@cast"),
    ("SNUG: Ben", "SNUG: Ann"),
    ("@cast SNUG: Ben\n", ""),
    ("~", ""),
    ("  I go.", "I go."),
    ("PUCK]\n", "PUCK]\n\n"),
    ("I go.\n", "I go.\n~\n"),
  )
  expect differ_beyond_times(parse(tidy.replace(was, now)), parse(tidy))
}

const limited = tidy.replace(
  "@pin",
  "@shortlist PUCK: Ann\n@shortlist PUCK: Ben\n@apart PUCK, SNUG\n@double MOTH, SNUG\n@pin",
)

test "limits are saved with the play, each once" {
  expect format(parse(limited)) == limited
  expect format(parse(limited + "@shortlist puck: BEN\n@apart Snug,Puck\n@double MOTH, SNUG"))
    == limited
}

test "the order of the limits, or of a pair, isn't a change" {
  (was, now) = each(
    ("PUCK: Ann\n@shortlist PUCK: Ben", "PUCK: Ben\n@shortlist PUCK: Ann"),
    ("PUCK, SNUG", "SNUG, PUCK"),
    ("@double MOTH, SNUG", "@double SNUG, MOTH\n@apart SNUG, PUCK"),
  )
  expect not differ_beyond_times(parse(limited.replace(was, now)), parse(limited))
}

test "a limit that's added, altered or removed counts as a change to the file" {
  (was, now) =
    each(("@pin", "@apart A, B\n@pin"), ("@apart", "@double"), ("@shortlist PUCK: Ben\n", ""))
  expect differ_beyond_times(parse(limited.replace(was, now)), parse(limited))
}

type Step =
  | line(Text, Bool)
  | actor(Text)
  | pin(Text)
  | propose(Text)
  | time(Text, Text, u32)
  | shortlist(Text)
  | pair(Text, Text, is_apart: Bool)

test "any play that the editor can make reads back the same" (steps: List<Step>, pace: Pace) {
  var made = Play()
  made.pace = pace
  made.add_actor("Ann")
  for step in steps {
    take_step(edit made, step) catch _ {}  // A step that's refused changes nothing.
  }

  expect parse(format(made)) == made
}

fn take_step(edit made: Play, step: Step) {
  last = made.actors.size - 1
  match step {
    :line(text, is_struck) => {
      made.replace_lines(0, 0, [text])
      made.set_struck(0, is_struck)
    }
    :actor(name) => made.add_actor(name)
    :pin(role) => made.pin(script.name_of(role) else return, made.actors[last])
    :propose(role) => made.propose(script.name_of(role) else return, last)
    :time(from, to, length) => for timing in shop.parse_timings("{from} <> {to}: {length}") {
      made.shop.set(timing)
    }
    :shortlist(role) =>
      made.add_limit(:shortlist(script.name_of(role) else return, made.actors[last]))

    // The editor pairs the roles that a script has.
    :pair(first, second, is_apart) => {
      cues = script.read([script.Line.parse("[Enter A{first}, B{second}]")])
      :enter([one, other, ..]) = cues[0].meaning else return
      made.add_limit(
        if is_apart { :apart(other.role, one.role) } else { :double(one.role, other.role) }
      )
    }
  }
}
