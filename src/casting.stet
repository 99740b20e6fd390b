// Gives roles to actors. A search may wish for any casting, but only this module grants one.
import ./changes { Turn, is_next, track }
import ./constraints { Constraint, are_kept, keeps_limits }
import ./sharing { Backstage, leaves_time }
import ./stage { Role }

// An actor's position in the company.
pub type Actor = Size

// The rule: an actor's turns don't meet, and each change from one to her next is timed and fits,
// except where both ends are pinned.
pub spec fn is_playable(backstage: Backstage, pins: [Actor?], turns: [Turn]) -> Bool {
  every first in 0..turns.size {
    every second in 0..turns.size {
      if is_next(turns, first, second) {
        leaves_time(backstage, turns[first].appearance, turns[second].appearance)
          or (is_pinned(pins, turns[first].role) and is_pinned(pins, turns[second].role))
      }
    }
  }
}

spec fn is_pinned(pins: [Actor?], role: Size) -> Bool {
  role < pins.size and pins[role] is not none
}

pub spec fn can_play(
  backstage: Backstage,
  roles: [Role],
  pins: [Actor?],
  cast: [Actor?],
  actor: Actor,
) -> Bool {
  opaque
  if track(roles, roles_of(cast, actor)) returns turns { is_playable(backstage, pins, turns) }
}

pub spec fn is_safe(backstage: Backstage, roles: [Role], pins: [Actor?], cast: [Actor?]) -> Bool {
  every actor: Actor { can_play(backstage, roles, pins, cast, actor) }
}

pub spec fn never_meet(role: Role, other: Role) -> Bool {
  every a in role.appearances {
    every b in other.appearances {
      every line: Int {
        not (a.enters <= line < a.exits and b.enters <= line < b.exits)
      }
    }
  }
}

pub spec fn keeps_pins(pins: [Actor?], cast: [Actor?]) -> Bool {
  cast.size == pins.size and every role in 0..pins.size {
    if pins[role] is not none { cast[role] == pins[role] }
  }
}

// The actor could simply add the role to hers, within the limits and the shop's times.
pub spec fn can_add(
  backstage: Backstage,
  roles: [Role],
  limits: [Constraint],
  pins: [Actor?],
  cast: [Actor?],
  role: Size,
  actor: Actor,
) -> Bool {
  role < cast.size
    and keeps_limits(limits, pins, recast(cast, role, actor))
    and can_play(backstage, roles, pins, recast(cast, role, actor), actor)
}

// The casting is safe, keeps the pins and the limits, and leaves a role uncast only if no actor
// could add it to hers.
pub spec fn is_settled(
  backstage: Backstage,
  roles: [Role],
  limits: [Constraint],
  actor_count: Size,
  pins: [Actor?],
  cast: [Actor?],
) -> Bool {
  pins.size == roles.size
    and keeps_pins(pins, cast)
    and is_safe(backstage, roles, pins, cast)
    and keeps_limits(limits, pins, cast)
    and every role in 0..roles.size {
      match cast[role] {
        some(actor) => pins[role] is not none or actor < actor_count
        none => roles[role].appearances.is_empty() or every actor in 0..actor_count {
          not can_add(backstage, roles, limits, pins, cast, role, actor)
        }
      }
    }
}

// Returns the casting that's wished for, under the pins, and without the roles that have been cut.
pub fn as_wished(roles: [Role], pins: [Actor?], wishes: [Actor?]) -> List<Actor?> {
  require pins.size == roles.size and wishes.size == roles.size
  claim never panics
  claim terminates
  claim result.size == roles.size and every role in 0..roles.size {
    result[role]
      == if pins[role] is not none or roles[role].appearances.is_empty() {
        pins[role]
      } else {
        wishes[role]
      }
  }

  List.filled_by(roles.size, role => if pins[role] is none and not roles[role].is_cut() {
    wishes[role]
  } else {
    pins[role]
  })
}

// The actor still has all the roles that she had.
pub spec fn keeps_roles(before: [Actor?], after: [Actor?], actor: Actor) -> Bool {
  after.size == before.size and every role in 0..before.size {
    if before[role] == actor { after[role] == actor }
  }
}

// Returns each role's actor. The pins come first, then each actor's wishes if they work as a whole,
// and then any role that's left goes to the first actor who can add it to hers.
fn settle(
  backstage: Backstage,
  roles: [Role],
  limits: [Constraint],
  actor_count: Size,
  pins: [Actor?],
  wishes: [Actor?],
) -> List<Actor?> {
  require pins.size == roles.size and wishes.size == roles.size
  claim is_settled(backstage, roles, limits, actor_count, pins, result)

  // If the wishes keep the limits, an actor who can play all that's wished for her gets it.
  claim every actor in 0..actor_count {
    if keeps_limits(limits, pins, as_wished(roles, pins, wishes))
        and can_play(backstage, roles, pins, as_wished(roles, pins, wishes), actor) {
      keeps_roles(as_wished(roles, pins, wishes), result, actor)
    }
  }

  wanted = as_wished(roles, pins, wishes)
  var cast = copy pins
  for actor in 0..actor_count {
    invariant keeps_pins(pins, cast) and is_safe(backstage, roles, pins, cast)
    invariant keeps_limits(limits, pins, cast)
    invariant every role in 0..roles.size {
      cast[role] == pins[role]
        or (cast[role] == wanted[role] and cast[role] is some(done) and done < actor)
    }

    invariant every done in 0..actor {
      if keeps_limits(limits, pins, wanted) and can_play(backstage, roles, pins, wanted, done) {
        keeps_roles(wanted, cast, done)
      }
    }

    wished: List<Actor?> =
      List.filled_by(roles.size, role => if wanted[role] == actor { actor } else { cast[role] })
    proof has_same_track(backstage, roles, pins, wanted, wished, actor)
    if are_kept(limits, pins, wished) and works(backstage, roles, pins, wished, actor) {
      proof stays_safe(backstage, roles, pins, cast, wished, actor)
      cast = wished
    }
  }

  // A role that's added may come between two others, and so make room for one that was refused.
  loop {
    invariant keeps_pins(pins, cast) and is_safe(backstage, roles, pins, cast)
    invariant keeps_limits(limits, pins, cast)
    invariant every role in 0..roles.size {
      if pins[role] is none and cast[role] is some(actor) { actor < actor_count }
    }

    invariant every done in 0..actor_count {
      if keeps_limits(limits, pins, wanted) and can_play(backstage, roles, pins, wanted, done) {
        keeps_roles(wanted, cast, done)
      }
    }

    (role, actor) =
      find_addition(backstage, roles, limits, actor_count, pins, cast) else return cast
    fuller = recast(cast, role, actor)
    proof stays_safe(backstage, roles, pins, cast, fuller, actor)
    cast = fuller
  }
}

// A role that's in the play and has no actor counts as its words and one more.
pub spec fn left_out(roles: [Role], cast: [Actor?]) -> Int {
  range_list(0, roles.size)
    .sum(role => if cast.get(role) is some(none) and not roles[role].appearances.is_empty() {
      roles[role].words + 1
    } else {
      0
    })
}

// The rule: a standing casting that works and keeps the limits is kept, unless more is cast.
pub spec fn is_steady(
  backstage: Backstage,
  roles: [Role],
  limits: [Constraint],
  actor_count: Size,
  pins: [Actor?],
  standing: [Actor?],
  cast: [Actor?],
) -> Bool {
  if keeps_limits(limits, pins, standing)
      and every actor in 0..actor_count { can_play(backstage, roles, pins, standing, actor) } {
    left_out(roles, cast) < left_out(roles, standing)
      or every actor in 0..actor_count { keeps_roles(standing, cast, actor) }
  }
}

// Settles the search's wishes, unless they'd break up the previous casting for nothing.
pub fn grant(
  backstage: Backstage,
  roles: [Role],
  limits: [Constraint],
  actor_count: Size,
  pins: [Actor?],
  previous: [Actor?],
  wishes: [Actor?],
) -> List<Actor?> {
  require pins.size == roles.size and previous.size == roles.size and wishes.size == roles.size
  claim is_settled(backstage, roles, limits, actor_count, pins, result)
  claim is_steady(
    backstage,
    roles,
    limits,
    actor_count,
    pins,
    as_wished(roles, pins, previous),
    result,
  )

  cast = settle(backstage, roles, limits, actor_count, pins, wishes)
  standing = as_wished(roles, pins, previous)
  moves_none =
    positions(roles.size).all(role => standing[role] is none or cast[role] == standing[role])
  if moves_none or weight_left_out(roles, cast) < weight_left_out(roles, standing) { return cast }
  if not are_kept(limits, pins, standing) { return cast }
  for actor in 0..actor_count {
    if not works(backstage, roles, pins, standing, actor) { return cast }
  }

  settle(backstage, roles, limits, actor_count, pins, previous)
}

fn weight_left_out(roles: [Role], cast: [Actor?]) -> Int {
  require cast.size == roles.size
  claim result == left_out(roles, cast)

  var weight = 0
  for at, role in roles {
    if cast[at] is none and not role.is_cut() { weight += role.weight() }
  }

  weight
}

// Returns an uncast role, and an actor who can simply add it to hers.
fn find_addition(
  backstage: Backstage,
  roles: [Role],
  limits: [Constraint],
  actor_count: Size,
  pins: [Actor?],
  cast: [Actor?],
) -> (Size, Actor)? {
  require cast.size == roles.size
  claim if result is some((role, actor)) {
    role < roles.size
      and actor < actor_count
      and cast[role] is none
      and can_add(backstage, roles, limits, pins, cast, role, actor)
  }

  claim if result is none {
    every role in 0..roles.size {
      if cast[role] is none and not roles[role].is_cut() {
        every actor in 0..actor_count {
          not can_add(backstage, roles, limits, pins, cast, role, actor)
        }
      }
    }
  }

  for role in 0..roles.size {
    invariant every done in 0..role {
      if cast[done] is none and not roles[done].is_cut() {
        every actor in 0..actor_count {
          not can_add(backstage, roles, limits, pins, cast, done, actor)
        }
      }
    }

    if cast[role] is not none or roles[role].is_cut() { continue }
    for actor in 0..actor_count {
      invariant every tried in 0..actor {
        not can_add(backstage, roles, limits, pins, cast, role, tried)
      }

      fuller = recast(cast, role, actor)
      if are_kept(limits, pins, fuller) and works(backstage, roles, pins, fuller, actor) {
        return (role, actor)
      }
    }
  }

  none
}

fn works(
  backstage: Backstage,
  roles: [Role],
  pins: [Actor?],
  cast: [Actor?],
  actor: Actor,
) -> Bool {
  claim result == can_play(backstage, roles, pins, cast, actor)

  changes.along(backstage, track(roles, roles_of(cast, actor))).all(change => {
    not change.is_conflict()
      or (pins[change.from.role] is not none and pins[change.to.role] is not none)
  })
}

// Includes any role that has been cut.
pub fn roles_of(cast: [Actor?], actor: Actor) -> List<Size> {
  claim identical(result, positions(cast.size).filter(role => cast[role] == actor))
  claim never panics
  claim terminates
  claim changes.has_no_repeats(result)
  claim every role: Size {
    result.has(role) == (role < cast.size and cast[role] == actor)
  }

  positions(cast.size).filter(role => cast[role] == actor)
}

pub fn positions(count: Size) -> List<Size> { List.filled_by(count, at => Size(at)) }

pub fn recast(cast: [Actor?], role: Size, actor: Actor) -> List<Actor?> {
  require role < cast.size
  claim never panics
  claim terminates
  claim result.size == cast.size and every at in 0..cast.size {
    result[at] == if at == role { some(actor) } else { cast[at] }
  }

  var changed = copy cast
  changed[role] = actor
  changed
}

// Whether an actor can play her roles doesn't depend on who has the others.
proof fn has_same_track(
  backstage: Backstage,
  roles: [Role],
  pins: [Actor?],
  cast: [Actor?],
  other: [Actor?],
  actor: Actor,
) {
  require cast.size == other.size
    and every role in 0..cast.size { (cast[role] == actor) == (other[role] == actor) }
  claim can_play(backstage, roles, pins, cast, actor)
    == can_play(backstage, roles, pins, other, actor)

  filter_same(positions(cast.size), role => cast[role] == actor, role => other[role] == actor)
}

// Giving one actor some uncast roles leaves everyone else's track as it was.
proof fn stays_safe(
  backstage: Backstage,
  roles: [Role],
  pins: [Actor?],
  before: [Actor?],
  after: [Actor?],
  actor: Actor,
) {
  require before.size == after.size and is_safe(backstage, roles, pins, before)
  require every role in 0..after.size {
    after[role] == before[role] or (before[role] is none and after[role] == actor)
  }

  require can_play(backstage, roles, pins, after, actor)
  claim is_safe(backstage, roles, pins, after)

  prove every other: Actor {
    if other != actor { identical(roles_of(after, other), roles_of(before, other)) }
  } by {
    // The same test picks out her roles before and after.
    filter_same(positions(after.size), role => after[role] == other, role => before[role] == other)
  }
}

// Two roles that are on together are next to each other in a track, and so it isn't playable.
pub proof fn keeps_apart(
  backstage: Backstage,
  roles: [Role],
  pins: [Actor?],
  cast: [Actor?],
  role: Size,
  other: Size,
) {
  require cast.size == roles.size and role < roles.size and other < roles.size
  require is_safe(backstage, roles, pins, cast)
  require if cast[role] is some(actor) { track(roles, roles_of(cast, actor)) returns _ }
  claim if role != other and cast[role] is not none and cast[role] == cast[other] {
    (is_pinned(pins, role) and is_pinned(pins, other)) or never_meet(roles[role], roles[other])
  }

  actor = cast[role] else return
  turns = track(roles, roles_of(cast, actor))
  prove can_play(backstage, roles, pins, cast, actor)
  prove every second in 0..turns.size {
    every first in 0..second {
      if turns[second].appearance.enters < turns[first].appearance.exits {
        is_next(turns, first, second)
          and is_pinned(pins, turns[first].role)
          and is_pinned(pins, turns[second].role)
      }
    }
  }
}
