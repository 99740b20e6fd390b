// Gives roles to actors. A search may wish for any casting, but only this module grants one.
import ./changes { is_next, track }
import ./sharing { Backstage, leaves_time }
import ./stage { Role }

// An actor's position in the company.
pub type Actor = Size

pub spec fn keeps_pins(pins: [Actor?], cast: [Actor?]) -> Bool {
  cast.size == pins.size and every role in 0..pins.size {
    if pins[role] is not none { cast[role] == pins[role] }
  }
}

// Includes any role that has been cut.
pub fn roles_of(cast: [Actor?], actor: Actor) -> List<Size> {
  claim every role: Size {
    result.has(role) == (role < cast.size and cast[role] == actor)
  }

  List.filled_by(cast.size, role => Size(role)).filter(role => cast[role] == actor)
}

// Returns the casting with just this role changed.
pub fn recast(cast: [Actor?], role: Size, actor: Actor) -> List<Actor?> {
  var changed = copy cast
  changed[role] = actor
  changed
}

// Says whether one actor can get through the play in these roles. None of them meet, and each
// change from one appearance to her next is timed and fits, except where both ends are pinned.
pub fn works(backstage: Backstage, roles: [Role], pins: [Actor?], played: [Size]) -> Bool {
  spec turns = track(roles, played)
  claim result == every first in 0..turns.size {
    every second in 0..turns.size {
      if is_next(turns, first, second) {
        leaves_time(backstage, turns[first].appearance, turns[second].appearance)
          or (pins[turns[first].role] is not none and pins[turns[second].role] is not none)
      }
    }
  }

  changes.along(backstage, track(roles, played)).all(change => {
    not change.is_conflict()
      or (pins[change.from.role] is not none and pins[change.to.role] is not none)
  })
}

// Returns each role's actor. The pins come first, then each actor's wishes if they work as a whole,
// and then any role that's left goes to the first actor who can add it to hers.
pub fn settle(
  backstage: Backstage,
  roles: [Role],
  actor_count: Size,
  pins: [Actor?],
  wishes: [Actor?],
) -> List<Actor?> {
  require pins.size == roles.size and wishes.size == roles.size
  claim keeps_pins(pins, result)
  claim every actor in 0..actor_count { works(backstage, roles, pins, roles_of(result, actor)) }

  // A role is left uncast only if no actor could add it to hers.
  claim every role in 0..roles.size {
    if result[role] is none and not roles[role].is_cut() {
      every actor in 0..actor_count {
        not works(backstage, roles, pins, roles_of(recast(result, role, actor), actor))
      }
    }
  }

  var cast = copy pins
  for actor in 0..actor_count {
    wished: List<Actor?> = List.filled_by(roles.size, role => {
      is_granted = wishes[role] == actor and cast[role] is none and not roles[role].is_cut()
      if is_granted { actor } else { cast[role] }
    })

    if works(backstage, roles, pins, roles_of(wished, actor)) { cast = wished }
  }

  // A role that's added may come between two others, and so make room for one that was refused.
  while with_one_more(backstage, roles, actor_count, pins, cast) is some(fuller) { cast = fuller }
  cast
}

fn with_one_more(
  backstage: Backstage,
  roles: [Role],
  actor_count: Size,
  pins: [Actor?],
  cast: [Actor?],
) -> List<Actor?>? {
  for role in 0..roles.size {
    if cast[role] is not none or roles[role].is_cut() { continue }
    for actor in 0..actor_count {
      fuller = recast(cast, role, actor)
      if works(backstage, roles, pins, roles_of(fuller, actor)) { return fuller }
    }
  }

  none
}
