// Gives roles to actors. A search may wish for any casting, but only this module grants one.
import ./sharing { Backstage, is_playable, is_shareable }
import ./stage { Role }

// An actor's position in the company.
pub type Actor = Size

// Each role that the program has cast, and the director hasn't pinned, has time for its own changes
// and can be shared with every other role of its actor.
pub spec fn is_safe(backstage: Backstage, roles: [Role], pins: [Actor?], cast: [Actor?]) -> Bool {
  pins.size == roles.size and cast.size == roles.size and every role in 0..roles.size {
    if pins[role] is none and cast[role] is not none {
      is_playable(backstage, roles[role]) and every other in 0..roles.size {
        if other != role and cast[other] == cast[role] {
          is_shareable(backstage, roles[role], roles[other])
        }
      }
    }
  }
}

pub spec fn keeps_pins(pins: [Actor?], cast: [Actor?]) -> Bool {
  cast.size == pins.size and every role in 0..pins.size {
    if pins[role] is not none { cast[role] == pins[role] }
  }
}

// The actor has some role that can't be shared with this one.
pub spec fn is_busy(
  backstage: Backstage,
  roles: [Role],
  cast: [Actor?],
  actor: Int,
  role: Role,
) -> Bool {
  cast.size == roles.size and any other in 0..roles.size {
    cast[other] is some(taken)
      and taken == actor
      and not is_shareable(backstage, role, roles[other])
  }
}

// Returns each role's actor. The pins come first, then each wish that's safe, and then any role
// that's left goes to the first actor who is free for it.
pub fn settle(
  backstage: Backstage,
  roles: [Role],
  actor_count: Size,
  pins: [Actor?],
  wishes: [Actor?],
) -> List<Actor?> {
  require pins.size == roles.size and wishes.size == roles.size
  claim keeps_pins(pins, result)
  claim is_safe(backstage, roles, pins, result)

  // A role that could be played is left uncast only if no actor is free for it.
  claim every role in 0..roles.size {
    if result[role] is none and not roles[role].is_cut() and is_playable(backstage, roles[role]) {
      every actor in 0..actor_count { is_busy(backstage, roles, result, actor, roles[role]) }
    }
  }

  var cast = copy pins
  for role, wish in wishes {
    invariant keeps_pins(pins, cast) and is_safe(backstage, roles, pins, cast)

    if wish is some(actor) and is_open(backstage, roles[role], cast[role]) {
      if is_free(backstage, roles, cast, actor, roles[role]) { cast[role] = actor }
    }
  }

  for role in 0..roles.size {
    invariant keeps_pins(pins, cast) and is_safe(backstage, roles, pins, cast)
    invariant every done in 0..role {
      if cast[done] is none and not roles[done].is_cut() and is_playable(backstage, roles[done]) {
        every actor in 0..actor_count { is_busy(backstage, roles, cast, actor, roles[done]) }
      }
    }

    if is_open(backstage, roles[role], cast[role]) {
      cast[role] = first_free(backstage, roles, cast, actor_count, roles[role])
    }
  }

  cast
}

fn is_open(backstage: Backstage, role: Role, actor: Actor?) -> Bool {
  actor is none and not role.is_cut() and backstage.can_play(role)
}

fn first_free(
  backstage: Backstage,
  roles: [Role],
  cast: [Actor?],
  actor_count: Size,
  role: Role,
) -> Actor? {
  require cast.size == roles.size
  claim if result is some(actor) { not is_busy(backstage, roles, cast, actor, role) }
  claim if result is none {
    every actor in 0..actor_count { is_busy(backstage, roles, cast, actor, role) }
  }

  for actor in 0..actor_count {
    if is_free(backstage, roles, cast, actor, role) { return actor }
  }

  none
}

fn is_free(backstage: Backstage, roles: [Role], cast: [Actor?], actor: Actor, role: Role) -> Bool {
  require cast.size == roles.size
  claim result == not is_busy(backstage, roles, cast, actor, role)

  for other, taken in cast {
    if taken == actor and not backstage.can_share(role, roles[other]) { return false }
  }

  true
}
