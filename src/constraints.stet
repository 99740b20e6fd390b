// What the limits ask of one plan's casting, by the positions of its roles and actors.
import ./casting { Actor, positions }
import ./limits { Chains, Limit }
import ./stage { Role }

// There's a `double` for each two roles of a chain. Of two roles, the script's earlier comes first.
pub type Constraint = barred(role: Size, actor: Actor) | double(Size, Size) | apart(Size, Size)

pub spec fn breaks(cast: [Actor?], constraint: Constraint) -> Bool {
  match constraint {
    :barred(role, actor) => cast.get(role) is some(some(hers)) and hers == actor
    :double(role, other) =>
      cast.get(role) is some(some(hers)) and cast.get(other) is some(some(his)) and hers != his
    :apart(role, other) =>
      cast.get(role) is some(some(hers)) and cast.get(other) is some(some(his)) and hers == his
  }
}

// The rule: a casting breaks only what its pins break by themselves.
pub spec fn keeps_limits(constraints: [Constraint], pins: [Actor?], cast: [Actor?]) -> Bool {
  every constraint in constraints { not breaks(cast, constraint) or breaks(pins, constraint) }
}

pub fn are_kept(constraints: [Constraint], pins: [Actor?], cast: [Actor?]) -> Bool {
  claim result == keeps_limits(constraints, pins, cast)

  constraints.all(constraint => not constraint.is_broken_by(cast) or constraint.is_broken_by(pins))
}

pub fn Constraint.is_broken_by(self, cast: [Actor?]) -> Bool {
  claim result == breaks(cast, self)

  match self {
    :barred(role, actor) => cast[role] == actor
    :double(role, other) =>
      cast[role] is not none and cast[other] is not none and cast[role] != cast[other]
    :apart(role, other) => cast[role] is not none and cast[role] == cast[other]
  }
}

pub fn Constraint.roles(self) -> List<Size> {
  match self {
    :barred(role, _) => [role]
    :double(role, other) | :apart(role, other) => [role, other]
  }
}

// A role that's cut, or isn't in the script, has no constraint, though it still links a chain.
pub fn for_roles(
  all: Set<Limit>,
  chains: Chains,
  roles: [Role],
  actors: [Text],
) -> List<Constraint> {
  var found = List<Constraint>()
  if all.is_empty() { return found }

  for role in 0..roles.size {
    if roles[role].is_cut() { continue }
    found.append(bars(all, roles, actors, role))
    found.append(pairs(all, chains, roles, role))
  }

  found
}

fn bars(all: Set<Limit>, roles: [Role], actors: [Text], role: Size) -> List<Constraint> {
  shortlist = limits.shortlist_of(all, roles[role].name)
  if shortlist.is_empty() { return [] }
  positions(actors.size)
    .filter(actor => not shortlist.has(actors[actor]))
    .map(actor => Constraint.barred(role, actor))
}

// Returns the role's constraints with those that come after it.
fn pairs(all: Set<Limit>, chains: Chains, roles: [Role], role: Size) -> List<Constraint> {
  var found = List<Constraint>()
  for other in role + 1..roles.size {
    if roles[other].is_cut() { continue }
    if chains.links(roles[role].name, roles[other].name) { found.push(:double(role, other)) }
    if limits.are_apart(all, roles[role].name, roles[other].name) {
      found.push(:apart(role, other))
    }
  }

  found
}
