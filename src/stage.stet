// Follows the entrances and exits, to find when each role is onstage and what it wears.
part proofs/stage

import ./presence
import ./script { Cue, Entrance }

// One stretch onstage, from the line of its entrance up to the line of its exit.
pub data Appearance { outfit: Text, enters: Size, exits: Size }

// A role's appearances are in order. It has none if it has been cut from the play.
pub data Role { name: Text, words: Size = 0, appearances: List<Appearance> = [] }

pub data Warning { line: Size, text: Text }

// The roles are in the order in which the script names them, struck lines included, so striking a
// line doesn't reorder them.
pub data Stage { roles: List<Role>, warnings: List<Warning> }

pub fn Role.is_cut(self) -> Bool { @appearances.is_empty() }

// What it costs to leave the role uncast. A silent role is worth casting too.
pub fn Role.weight(self) -> Int { @words + 1 }

pub fn Role.appearance_at(self, line: Size) -> read Appearance? {
  @appearances.first_where(each => each.enters <= line < each.exits)
}

// Until it exits, a role's last appearance runs to `end`, which is the line after the last.
type Walk { roles: Map<Text, Role> = Map(), warnings: List<Warning> = [], end: Size }

// Where the marks are wrong, this keeps a role onstage for longer, which is the safer mistake.
pub fn Stage.new(cues: [Cue]) -> Stage {
  claim every role in result.roles { presence.follows_script(role, cues) }

  // Each name in the script is one role, and there are no others.
  claim every name: Text {
    result.roles.any(role => role.name == name) == cues.any(cue => presence.names(cue, name))
  }

  claim every later in 0..result.roles.size {
    every earlier in 0..later { result.roles[earlier].name != result.roles[later].name }
  }

  var walk = Walk { end: cues.size }
  for line, cue in cues {
    invariant every name: Text {
      walk.roles.has(name) == cues[..line].any(each => presence.names(each, name))
    }

    invariant every name: Text { is_walked(role_in(walk, name), name, cues, line) }

    spec before = walk
    walk.meet(cue)
    if cue.warning() is some(text) { walk.warn(line, text) }
    if not cue.is_struck { walk.play(line, cue) }
    prove every name: Text { is_walked(role_in(walk, name), name, cues, line + 1) } by {
      walks_on(role_in(before, name), role_in(walk, name), name, cues, line)
    }
  }

  Stage { roles: walk.roles.values(), warnings: walk.warnings }
}

pub fn outfits_worn(roles: [Role]) -> Set<Text> {
  claim every outfit: Text {
    result.has(outfit) == roles.any(role => role.appearances.any(each => each.outfit == outfit))
  }

  Set.of(roles.flat_map(role => role.appearances.map(each => each.outfit)))
}

// Returns the outfits that would be worn if every line were restored.
pub fn outfits_worn_uncut(cues: [Cue]) -> Set<Text> {
  claim every outfit: Text {
    result.has(outfit) == presence.is_worn(presence.uncut(cues), outfit)
  }

  roles = Stage(cues.map(cue => Cue { ..cue, is_struck: false })).roles
  proof presence.wear_the_scripts_outfits(roles, presence.uncut(cues))
  outfits_worn(roles)
}

// Returns each role's own outfit, even if it never wears that, and each that an entrance gives,
// struck lines included.
pub fn outfits_named(cues: [Cue]) -> Set<Text> {
  var outfits = Set<Text>()
  for cue in cues {
    if cue.meaning is :speech(speakers, _, true) { outfits.extend(speakers) }
    if cue.meaning is :enter(entrances) {
      outfits.extend(entrances.flat_map(each => [each.role, each.outfit else each.role]))
    }
  }

  outfits
}

// Adds the roles that this line is the first to name.
fn Walk.meet(edit self, cue: Cue) {
  claim @end == old @end
  claim every name: Text {
    @roles.has(name) == ((old @roles).has(name) or presence.names(cue, name))
  }

  claim every name: Text { role_in(self, name) == role_in(old self, name) }

  for name in roles_named(cue) { _ = @roles.get_or_insert(name, Role { name }) }
}

fn roles_named(cue: Cue) -> List<Text> {
  claim every name: Text { result.has(name) == presence.names(cue, name) }

  match cue.meaning {
    :speech(speakers, _, _) => speakers
    :enter(entrances) => entrances.map(entrance => entrance.role)
    else => []
  }
}

fn Walk.play(edit self, line: Size, cue: Cue) {
  proved require not cue.is_struck and line < @end
  claim has_same_names(old self, self)
  claim every name: Text {
    takes_cue(role_in(old self, name), role_in(self, name), name, cue, line, @end)
  }

  match cue.meaning {
    :speech(speakers, words, _) => for at, name in speakers {
      invariant has_same_names(old self, self)
      invariant every each: Text {
        if speakers[..at].has(each) {
          takes_cue(role_in(old self, each), role_in(self, each), each, cue, line, @end)
        } else {
          role_in(self, each) == role_in(old self, each)
        }
      }

      @speak(line, name, words)
    }
    :enter(entrances) => for at, entrance in entrances {
      invariant has_same_names(old self, self)
      invariant every each: Text {
        if entrances[..at].any(done => done.role == each) {
          takes_cue(role_in(old self, each), role_in(self, each), each, cue, line, @end)
        } else {
          role_in(self, each) == role_in(old self, each)
        }
      }

      @enter(line, entrance)
    }
    :exit(names) => for at, name in names {
      invariant every each: Text {
        if names[..at].has(each) {
          has_left(role_in(old self, each), role_in(self, each), line, @end)
        } else {
          role_in(self, each) == role_in(old self, each)
        }
      }

      @exit(line, name)
    }
    :exit_all_but(staying) => @exit_all_but(line, staying)
    :blank | :heading(_) | :pause(_) | :direction | :unreadable => {}
  }
}

fn Walk.speak(edit self, line: Size, name: Str, words: Size) {
  claim changes_only(old self, self, name)
  claim role_in(self, name).words == role_in(old self, name).words + words
  claim role_in(self, name).appearances
    == if words == 0 {
      role_in(old self, name).appearances
    } else {
      after_entrance(role_in(old self, name), name, none, line, @end)
    }

  // A name on a line of its own may be all that's left of a speech that has been struck.
  if words == 0 { return }

  if not @is_on(name) {
    @warn(line, "{name} speaks without an entrance, and is taken to enter here")
    @enter(line, Entrance { role: name })
  }

  @roles[name].words += words
}

fn Walk.enter(edit self, line: Size, entrance: Entrance) {
  claim changes_only(old self, self, entrance.role)
  claim role_in(self, entrance.role).words == role_in(old self, entrance.role).words
  claim role_in(self, entrance.role).appearances
    == after_entrance(role_in(old self, entrance.role), entrance.role, entrance.outfit, line, @end)

  name = entrance.role
  last_outfit = @roles[name].appearances.last()?.outfit else name
  outfit = entrance.outfit else last_outfit
  if @is_on(name) {
    @warn(line, "{name} enters, but is already onstage")
    if outfit == last_outfit { return }

    // This leaves no time for the change, so it will show as too tight.
    @exit(line, name)
  }

  @roles[name].appearances.push(Appearance { outfit, enters: line, exits: @end })
}

fn Walk.exit(edit self, line: Size, name: Str) {
  claim changes_only(old self, self, name)
  claim has_left(role_in(old self, name), role_in(self, name), line, @end)

  if not @is_on(name) { return @warn(line, "{name} exits, but isn't onstage") }
  edit appearances = @roles[name].appearances
  appearances[appearances.size - 1].exits = line
}

fn Walk.exit_all_but(edit self, line: Size, staying: [Text]) {
  claim has_same_names(old self, self)
  claim every name: Text {
    if staying.has(name) {
      role_in(self, name) == role_in(old self, name)
    } else {
      has_left(role_in(old self, name), role_in(self, name), line, @end)
    }
  }

  for name in staying {
    if not @is_on(name) { @warn(line, "{name} stays, but isn't onstage") }
  }

  names = @roles.keys()
  for at, name in names {
    invariant every each: Text {
      if names[..at].has(each) and not staying.has(each) {
        has_left(role_in(old self, each), role_in(self, each), line, @end)
      } else {
        role_in(self, each) == role_in(old self, each)
      }
    }

    if @is_on(name) and not staying.has(name) { @exit(line, name) }
  }
}

fn Walk.is_on(self, name: Str) -> Bool { @roles.get(name)?.appearances.last()?.exits == @end }

fn Walk.warn(edit self, line: Size, text: Str) { @warnings.push(Warning { line, text }) }
