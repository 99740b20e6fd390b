// What the script says of a role, line by line. Only claims use this, to check the stage against
// it.
import ./renaming { Renaming }
import ./script { Cue }
import ./stage { Appearance, Role }

// A struck line still names its roles.
pub spec fn names(cue: Cue, name: Text) -> Bool {
  match cue.meaning {
    :speech(speakers, _, _) => speakers.has(name)
    :enter(entrances) => entrances.any(entrance => entrance.role == name)
    else => false
  }
}

pub spec fn words_in(cue: Cue, name: Text) -> Int {
  if not cue.is_struck and cue.meaning is :speech(speakers, words, _) and speakers.has(name) {
    words
  } else {
    0
  }
}

pub spec fn brings_on(cue: Cue, name: Text) -> Bool {
  words_in(cue, name) > 0 or (not cue.is_struck and cue.meaning is :enter(_) and names(cue, name))
}

pub spec fn takes_off(cue: Cue, name: Text) -> Bool {
  not cue.is_struck and match cue.meaning {
    :exit(leaving) => leaving.has(name)
    :exit_all_but(staying) => not staying.has(name)
    else => false
  }
}

pub spec fn outfit_given(cue: Cue, name: Text) -> Text? {
  :enter(entrances) = cue.meaning else return none
  if cue.is_struck { return none }
  at = entrances.find_where(entrance => entrance.role == name) else return none
  entrances[at].outfit
}

// Under its new name, each role says as many words at each line, and comes and goes at the same.
pub spec fn plays_alike(before: [Cue], renaming: Renaming, after: [Cue]) -> Bool {
  after.size == before.size and every line in 0..before.size {
    every name: Text {
      acts_alike(before[line], name, after[line], renaming.apply(name))
    }
  }
}

pub spec fn acts_alike(before: Cue, was: Text, after: Cue, now: Text) -> Bool {
  names(after, now) == names(before, was)
    and words_in(after, now) == words_in(before, was)
    and brings_on(after, now) == brings_on(before, was)
    and takes_off(after, now) == takes_off(before, was)
}

// The role is on once this line has been played.
pub spec fn is_onstage(cues: [Cue], name: Text, line: Int) -> Bool {
  if not (0 <= line < cues.size) { return false }
  brings_on(cues[line], name)
    or (is_onstage(cues, name, line - 1) and not takes_off(cues[line], name))
}

// The last outfit that the role has been given by this line, or else the one of its own name.
pub spec fn outfit_at(cues: [Cue], name: Text, line: Int) -> Text {
  if not (0 <= line < cues.size) { return name }
  outfit_given(cues[line], name) else outfit_at(cues, name, line - 1)
}

// Each appearance lasts a line at least, and ends before the next, or as that changes its outfit.
pub spec fn are_in_order(appearances: [Appearance]) -> Bool {
  every later in 0..appearances.size {
    appearances[later].enters < appearances[later].exits and every earlier in 0..later {
      appearances[earlier].exits < appearances[later].enters
        or (appearances[earlier].exits == appearances[later].enters
          and appearances[earlier].outfit != appearances[later].outfit)
    }
  }
}

// At this line, the role has an appearance just if the script has it on, and in the script's
// outfit.
pub spec fn is_right_at(role: Role, cues: [Cue], line: Int) -> Bool {
  is_onstage(cues, role.name, line)
      == role.appearances.any(each => each.enters <= line < each.exits)
    and every each in role.appearances {
      if each.enters <= line < each.exits { each.outfit == outfit_at(cues, role.name, line) }
    }
}

// This leaves only one list of appearances, and one count of words, for a name.
pub spec fn follows_script(role: Role, cues: [Cue]) -> Bool {
  role.words == cues.sum(cue => words_in(cue, role.name))
    and are_in_order(role.appearances)
    and role.appearances.all(each => each.exits <= cues.size)
    and every line in 0..cues.size { is_right_at(role, cues, line) }
}

// Nobody who enters or speaks goes without an actor by being taken for cut, and struck lines keep
// nobody in the play.
pub proof fn is_cut_only_if_all_struck(role: Role, cues: [Cue]) {
  require follows_script(role, cues)
  claim role.appearances.is_empty() == not cues.any(cue => brings_on(cue, role.name))
}

// Someone is onstage in this outfit at some line.
pub spec fn is_worn(cues: [Cue], outfit: Text) -> Bool {
  opaque
  any name: Text {
    any line in 0..cues.size {
      is_onstage(cues, name, line) and outfit_at(cues, name, line) == outfit
    }
  }
}

// The script with every struck line restored.
pub spec fn uncut(cues: [Cue]) -> [Cue] { cues.map(cue => Cue { ..cue, is_struck: false }) }

// These are all of the script's roles.
pub spec fn are_roles_of(roles: [Role], cues: [Cue]) -> Bool {
  every role in roles { follows_script(role, cues) } and every name: Text {
    roles.any(role => role.name == name) == cues.any(cue => names(cue, name))
  }
}

// The roles' appearances have just the outfits that the script has someone wear.
pub proof fn wear_the_scripts_outfits(roles: [Role], cues: [Cue]) {
  require are_roles_of(roles, cues)
  claim every outfit: Text {
    roles.any(role => role.appearances.any(each => each.outfit == outfit)) == is_worn(cues, outfit)
  }

  prove every role in roles {
    every each in role.appearances {
      is_onstage(cues, role.name, each.enters)
        and outfit_at(cues, role.name, each.enters) == each.outfit
    }
  }
}
