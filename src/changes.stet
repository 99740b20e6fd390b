// Follows an actor through the play, and lists the changes that she has to make.
import ./casting { Actor, roles_of }
import ./presence
import ./sharing { Backstage, Fit, leaves_time }
import ./stage { Appearance, Role }

// A change is quick if it has less than this many seconds to spare.
pub const quick_margin = 30

// An appearance, and the position of its role.
pub data Turn { role: Size, appearance: Appearance }

// Two turns of one actor, of which `from` doesn't enter later than `to`.
pub data Change { from: Turn, to: Turn, fit: Fit }

pub fn Change.is_conflict(self) -> Bool { not @fit.is_in_time() }

// A conflict counts as quick too.
pub fn Change.is_quick(self) -> Bool {
  if @fit is :in_time(offstage, needed) { offstage - needed < quick_margin } else { true }
}

pub spec fn has_no_repeats<T: Exact>(items: [T]) -> Bool { items.all_distinct(item => item) }

spec fn are_in_order(roles: [Role]) -> Bool {
  every role in roles { presence.are_in_order(role.appearances) }
}

// Returns all the turns of an actor who plays these roles, in the order of their entrances.
pub fn track(roles: [Role], played: [Size]) -> List<Turn> {
  claim every role in played {
    every appearance in roles[role].appearances {
      any turn in result { turn.role == role and turn.appearance == appearance }
    }
  }

  claim every turn in result {
    turn.role < roles.size
      and played.has(turn.role)
      and roles[turn.role].appearances.has(turn.appearance)
  }

  claim result.size == played.sum(role => roles[role].appearances.size)
  claim every later in 0..result.size {
    every earlier in 0..later {
      result[earlier].appearance.enters <= result[later].appearance.enters
    }
  }

  claim if has_no_repeats(played) and are_in_order(roles) { has_no_repeats(result) }

  var turns = List<Turn>()
  for role in played {
    turns.append(roles[role].appearances.map(appearance => Turn { role, appearance }))
  }

  turns.sorted_by(turn => turn.appearance.enters)
}

// The second turn either enters while the first is on, or is the next to enter after it's off.
pub spec fn is_next(turns: [Turn], first: Int, second: Int) -> Bool {
  0 <= first < second < turns.size and every between in first + 1..second {
    turns[between].appearance.enters < turns[first].appearance.exits
  }
}

// She has to change, or else has a conflict. Coming back in the same outfit is neither.
spec fn is_change(backstage: Backstage, turns: [Turn], first: Int, second: Int) -> Bool {
  is_next(turns, first, second)
    and (turns[first].appearance.outfit != turns[second].appearance.outfit
      or not leaves_time(backstage, turns[first].appearance, turns[second].appearance))
}

// The change is from this turn to its next, and is a conflict just if that leaves too little time.
spec fn is_made_after(backstage: Backstage, turns: [Turn], first: Int, change: Change) -> Bool {
  any second in 0..turns.size {
    is_change(backstage, turns, first, second)
      and change.from == turns[first]
      and change.to == turns[second]
      and change.fit == backstage.fit(change.from.appearance, change.to.appearance)
      and change.is_conflict()
        != leaves_time(backstage, change.from.appearance, change.to.appearance)
  }
}

spec fn is_made(backstage: Backstage, turns: [Turn], change: Change) -> Bool {
  any first in 0..turns.size { is_made_after(backstage, turns, first, change) }
}

// Returns the changes along a track, with a conflict for each two turns that are on together.
pub fn along(backstage: Backstage, turns: [Turn]) -> List<Change> {
  // No conflict is left out.
  claim every first in 0..turns.size {
    every second in 0..turns.size {
      if is_next(turns, first, second)
          and not leaves_time(backstage, turns[first].appearance, turns[second].appearance) {
        any change in result {
          change.from == turns[first] and change.to == turns[second] and change.is_conflict()
        }
      }
    }
  }

  // Nor is a change that she has time for, since someone still has to dress it.
  claim every first in 0..turns.size {
    every second in 0..turns.size {
      if is_change(backstage, turns, first, second) {
        any change in result { change.from == turns[first] and change.to == turns[second] }
      }
    }
  }

  // No change is made up, or listed twice.
  claim every change in result { is_made(backstage, turns, change) }
  claim if has_no_repeats(turns) { has_no_repeats(result) }

  var changes = List<Change>()
  for first in 0..turns.size {
    invariant every change in changes { turns[..first].has(change.from) }
    invariant if has_no_repeats(turns) { has_no_repeats(changes) }

    changes.append(after(backstage, turns, first))
  }

  changes
}

fn after(backstage: Backstage, turns: [Turn], first: Size) -> List<Change> {
  require first < turns.size
  claim every second in 0..turns.size {
    if is_change(backstage, turns, first, second) {
      any change in result {
        change.from == turns[first]
          and change.to == turns[second]
          and change.is_conflict()
            != leaves_time(backstage, turns[first].appearance, turns[second].appearance)
      }
    }
  }

  claim every change in result { is_made_after(backstage, turns, first, change) }
  claim if has_no_repeats(turns) { has_no_repeats(result) }

  var changes = List<Change>()
  for second in first + 1..turns.size {
    invariant every change in changes { turns[..second].has(change.to) }
    invariant if has_no_repeats(turns) { has_no_repeats(changes) }

    change = between(backstage, turns[first], turns[second])
    if change.is_conflict() or change.from.appearance.outfit != change.to.appearance.outfit {
      changes.push(change)
    }

    if turns[second].appearance.enters >= turns[first].appearance.exits { break }
  }

  changes
}

fn between(backstage: Backstage, from: Turn, to: Turn) -> Change {
  Change { from, to, fit: backstage.fit(from.appearance, to.appearance) }
}

// One of the first `actor_count` actors has both roles, and makes this change between them.
pub spec fn is_made_by_cast(
  backstage: Backstage,
  roles: [Role],
  cast: [Actor?],
  actor_count: Int,
  change: Change,
) -> Bool {
  cast.get(change.from.role) is some(some(actor))
    and actor < actor_count
    and cast.get(change.to.role) is some(some(other))
    and other == actor
    and track(roles, roles_of(cast, actor)) returns _
    and if track(roles, roles_of(cast, actor)) returns turns { is_made(backstage, turns, change) }
}

// Returns the changes of the whole company, in running order.
pub fn for_cast(
  backstage: Backstage,
  roles: [Role],
  cast: [Actor?],
  actor_count: Size,
) -> List<Change> {
  require cast.size == roles.size
  claim every actor in 0..actor_count {
    every change in along(backstage, track(roles, roles_of(cast, actor))) { result.has(change) }
  }

  claim every actor in 0..actor_count { track(roles, roles_of(cast, actor)) returns _ }

  // Each is a change that an actor makes, and is there once, in its place.
  claim every change in result { is_made_by_cast(backstage, roles, cast, actor_count, change) }
  claim if are_in_order(roles) { has_no_repeats(result) }

  claim every later in 0..result.size {
    every earlier in 0..later {
      result[earlier].from.appearance.exits <= result[later].from.appearance.exits
    }
  }

  var changes = List<Change>()
  for actor in 0..actor_count {
    invariant every change in changes { is_made_by_cast(backstage, roles, cast, actor, change) }
    invariant if are_in_order(roles) { has_no_repeats(changes) }

    changes.append(along(backstage, track(roles, roles_of(cast, actor))))
  }

  changes.sorted_by(change => change.from.appearance.exits)
}

// Returns the conflicts that this role would have, if one actor played all of these.
pub fn conflicts_of(
  backstage: Backstage,
  roles: [Role],
  played: [Size],
  role: Size,
) -> List<Change> {
  along(backstage, track(roles, played))
    .filter(change => change.is_conflict() and (change.from.role == role or change.to.role == role))
}

// Says whether one actor could play just these two roles.
pub fn can_share(backstage: Backstage, roles: [Role], role: Size, other: Size) -> Bool {
  not along(backstage, track(roles, [role, other])).any(change => change.is_conflict())
}
