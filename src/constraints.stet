// What the limits ask of one plan's casting, by the positions of its roles and actors.
import ./casting { Actor }
import ./limits { Chains, Limit }
import ./stage { Role }

// There's a `double` for each two roles of a chain. Of two roles, the script's earlier comes first.
pub type Constraint = barred(role: Size, actor: Actor) | double(Size, Size) | apart(Size, Size)

pub spec fn breaks(cast: [Actor?], constraint: Constraint) -> Bool {
  match constraint {
    :barred(role, actor) => cast.get(role) is some(some(hers)) and hers == actor
    :double(role, other) =>
      cast.get(role) is some(some(hers)) and cast.get(other) is some(some(his)) and hers != his
    :apart(role, other) =>
      cast.get(role) is some(some(hers)) and cast.get(other) is some(some(his)) and hers == his
  }
}

// The rule: a casting breaks only what its pins break by themselves.
pub spec fn keeps_limits(constraints: [Constraint], pins: [Actor?], cast: [Actor?]) -> Bool {
  every constraint in constraints { not breaks(cast, constraint) or breaks(pins, constraint) }
}

pub fn are_kept(constraints: [Constraint], pins: [Actor?], cast: [Actor?]) -> Bool {
  claim result == keeps_limits(constraints, pins, cast)

  constraints.all(constraint => not constraint.is_broken_by(cast) or constraint.is_broken_by(pins))
}

pub fn Constraint.is_broken_by(self, cast: [Actor?]) -> Bool {
  claim result == breaks(cast, self)

  match self {
    :barred(role, actor) => cast[role] == actor
    :double(role, other) =>
      cast[role] is not none and cast[other] is not none and cast[role] != cast[other]
    :apart(role, other) => cast[role] is not none and cast[role] == cast[other]
  }
}

pub fn Constraint.roles(self) -> List<Size> {
  match self {
    :barred(role, _) => [role]
    :double(role, other) | :apart(role, other) => [role, other]
  }
}

// A role that's cut, or isn't in the script, has no constraint, though it still links a chain.
pub spec fn is_called_for(
  all: Set<Limit>,
  roles: [Role],
  actors: [Text],
  constraint: Constraint,
) -> Bool {
  match constraint {
    :barred(role, actor) => is_played(roles, role)
      and actor < actors.size
      and limits.is_barred(all, roles[role].name, actors[actor])
    :double(role, other) => role < other
      and is_played(roles, role)
      and is_played(roles, other)
      and limits.is_chained(all.keys(), roles[role].name, roles[other].name)
    :apart(role, other) => role < other
      and is_played(roles, role)
      and is_played(roles, other)
      and (all.has(:apart(roles[role].name, roles[other].name))
        or all.has(:apart(roles[other].name, roles[role].name)))
  }
}

spec fn is_played(roles: [Role], role: Size) -> Bool {
  role < roles.size and not roles[role].appearances.is_empty()
}

spec fn are_chains_of(all: Set<Limit>, chains: Chains) -> Bool {
  every role: Text, other: Text {
    chains.links(role, other) == limits.is_chained(all.keys(), role, other)
  }
}

spec fn first_role(constraint: Constraint) -> Size {
  match constraint {
    :barred(role, _) | :double(role, _) | :apart(role, _) => role
  }
}

pub fn for_roles(
  all: Set<Limit>,
  chains: Chains,
  roles: [Role],
  actors: [Text],
) -> List<Constraint> {
  proved require are_chains_of(all, chains)
  proved require every later in 0..roles.size {
    every earlier in 0..later { roles[earlier].name != roles[later].name }
  }

  claim every constraint: Constraint {
    result.has(constraint) == is_called_for(all, roles, actors, constraint)
  }

  var found = List<Constraint>()
  if all.is_empty() { return found }

  for role in 0..roles.size {
    invariant every constraint: Constraint {
      found.has(constraint)
        == (first_role(constraint) < role and is_called_for(all, roles, actors, constraint))
    }

    if roles[role].is_cut() { continue }
    found.append(bars(all, roles, actors, role))
    found.append(pairs(all, chains, roles, role))
  }

  found
}

fn bars(all: Set<Limit>, roles: [Role], actors: [Text], role: Size) -> List<Constraint> {
  require role < roles.size
  claim every constraint: Constraint {
    result.has(constraint)
      == (constraint is :barred(each, actor)
        and each == role
        and actor < actors.size
        and limits.is_barred(all, roles[role].name, actors[actor]))
  }

  shortlist = limits.shortlist_of(all, roles[role].name)
  if shortlist.is_empty() { return [] }

  var found = List<Constraint>()
  for actor in 0..actors.size {
    invariant every constraint: Constraint {
      found.has(constraint)
        == (constraint is :barred(each, done)
          and each == role
          and done < actor
          and not shortlist.has(actors[done]))
    }

    if not shortlist.has(actors[actor]) { found.push(:barred(role, actor)) }
  }

  found
}

// Returns the role's constraints with those that come after it.
fn pairs(all: Set<Limit>, chains: Chains, roles: [Role], role: Size) -> List<Constraint> {
  proved require are_chains_of(all, chains) and is_played(roles, role)
  claim every constraint: Constraint {
    result.has(constraint)
      == (constraint is :double(first, _) | :apart(first, _)
        and first == role
        and is_called_for(all, roles, [], constraint))
  }

  var found = List<Constraint>()
  for other in role + 1..roles.size {
    invariant every constraint: Constraint {
      found.has(constraint)
        == (constraint is :double(first, second) | :apart(first, second)
          and first == role
          and second < other
          and is_called_for(all, roles, [], constraint))
    }

    if roles[other].is_cut() { continue }
    if chains.links(roles[role].name, roles[other].name) { found.push(:double(role, other)) }
    if limits.are_apart(all, roles[role].name, roles[other].name) {
      found.push(:apart(role, other))
    }
  }

  found
}
