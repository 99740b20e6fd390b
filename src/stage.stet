// Follows the entrances and exits, to find when each role is onstage and what it wears.
import ./script { Cue, Entrance }

// One stretch onstage, from the line of its entrance up to the line of its exit.
pub data Appearance { outfit: Text, enters: Size, exits: Size }

// A role's appearances are in order. It has none if it has been cut from the play.
pub data Role { name: Text, words: Size = 0, appearances: List<Appearance> = [] }

pub data Warning { line: Size, text: Text }

// The roles are in the order in which the script names them, struck lines included, so striking a
// line doesn't reorder them.
pub data Stage { roles: List<Role>, warnings: List<Warning> }

pub fn Role.is_cut(self) -> Bool { @appearances.is_empty() }

pub fn Role.appearance_at(self, line: Size) -> read Appearance? {
  @appearances.first_where(each => each.enters <= line < each.exits)
}

// Until it exits, a role's last appearance runs to `end`, which is the line after the last.
type Walk { roles: Map<Text, Role> = Map(), warnings: List<Warning> = [], end: Size }

// Where the marks are wrong, this keeps a role onstage for longer, which is the safer mistake.
pub fn Stage.new(cues: [Cue]) -> Stage {
  var walk = Walk { end: cues.size }
  for line, cue in cues {
    for name in roles_named(cue) { _ = walk.roles.get_or_insert(name, Role { name }) }
    if not cue.is_struck { walk.play(line, cue) }
  }

  Stage { roles: walk.roles.values(), warnings: walk.warnings }
}

fn roles_named(cue: Cue) -> List<Text> {
  match cue.meaning {
    :speech(speakers, _, _) => speakers
    :enter(entrances) => entrances.map(entrance => entrance.role)
    else => []
  }
}

fn Walk.play(edit self, line: Size, cue: Cue) {
  if cue.doubt is some(doubt) { @warn(line, doubt) }
  match cue.meaning {
    :speech(speakers, words, _) => for name in speakers { @speak(line, name, words) }
    :enter(entrances) => for entrance in entrances { @enter(line, entrance) }
    :exit(names) => for name in names { @exit(line, name) }
    :exit_all_but(staying) => @exit_all_but(line, staying)
    :blank | :heading(_) | :pause(_) | :direction | :unreadable => {}
  }
}

fn Walk.speak(edit self, line: Size, name: Str, words: Size) {
  // A name on a line of its own may be all that's left of a speech that has been struck.
  if words == 0 { return }

  if not @is_on(name) {
    @warn(line, "{name} speaks without an entrance, and is taken to enter here")
    @enter(line, Entrance { role: name })
  }

  @roles[name].words += words
}

fn Walk.enter(edit self, line: Size, entrance: Entrance) {
  name = entrance.role
  last_outfit = @roles[name].appearances.last()?.outfit else name
  outfit = entrance.outfit else last_outfit
  if @is_on(name) {
    @warn(line, "{name} enters, but is already onstage")
    if outfit == last_outfit { return }

    // This leaves no time for the change, so it will show as too tight.
    @exit(line, name)
  }

  @roles[name].appearances.push(Appearance { outfit, enters: line, exits: @end })
}

fn Walk.exit(edit self, line: Size, name: Str) {
  if not @is_on(name) { return @warn(line, "{name} exits, but isn't onstage") }
  edit appearances = @roles[name].appearances
  appearances[appearances.size - 1].exits = line
}

fn Walk.exit_all_but(edit self, line: Size, staying: [Text]) {
  for name in staying {
    if not @is_on(name) { @warn(line, "{name} stays, but isn't onstage") }
  }

  for name in @roles.keys() {
    if @is_on(name) and not staying.has(name) { @exit(line, name) }
  }
}

fn Walk.is_on(self, name: Str) -> Bool { @roles.get(name)?.appearances.last()?.exits == @end }

fn Walk.warn(edit self, line: Size, text: Str) { @warnings.push(Warning { line, text }) }
