// Works out which roles can't go together, so that the search needn't follow anyone's track.
import ./casting { Actor }
import ./changes { Turn }
import ./sharing { Backstage }
import ./stage { Role }

// An actor with both roles would have a change that she can't make, unless she also plays one of
// the bridges, which come on in between. For a role's own change, both roles are the same.
pub data Gap { from: Size, to: Size, bridges: List<Size> }

// `clash[a][b]` is true if no actor can have both roles, whatever else she plays, and so
// `clash[a][a]` is if nobody can play that one. Roles work together if they have no clash, and no
// gap without a bridge.
pub data Clashes { clash: List<List<Bool>>, gaps: List<Gap> = [] }

pub fn Clashes.new(backstage: Backstage, roles: [Role], pins: [Actor?]) -> Clashes {
  var found = Clashes { clash: List.filled(roles.size, List.filled(roles.size, false)) }
  turns = changes.track(roles, casting.positions(roles.size))
  for at, from in turns {
    for to in turns[at + 1..] {
      if to.appearance.enters >= from.appearance.exits { break }
      if not are_pinned(pins, from, to) { found.forbid(from.role, to.role) }
    }
  }

  for from in turns {
    first = turns.partition_point(to => to.appearance.enters < from.appearance.exits)
    found.add_gaps(backstage, pins, from, turns[first..])
  }

  found.narrow()
  found
}

fn are_pinned(pins: [Actor?], from: Turn, to: Turn) -> Bool {
  pins[from.role] is not none and pins[to.role] is not none
}

// Her next turn is the first of these that's hers, so only each role's first one matters.
fn Clashes.add_gaps(edit self, backstage: Backstage, pins: [Actor?], from: Turn, later: [Turn]) {
  var is_seen = copy @clash[from.role], bridges = List<Size>()
  for to in later {
    if is_seen[to.role] { continue }
    is_seen[to.role] = true
    if are_pinned(pins, from, to) or backstage.fit(from.appearance, to.appearance).is_in_time() {
      bridges.push(to.role)
    } else {
      @add(from.role, to.role, bridges)
    }

    if to.role == from.role { break }
  }
}

fn Clashes.add(edit self, from: Size, to: Size, bridges: [Size]) {
  if @clash[from][to] { return }
  usable =
    bridges.filter(role => not (@clash[from][role] or @clash[to][role] or @clash[role][role]))
  if usable.is_empty() { @forbid(from, to) } else { @gaps.push(Gap { from, to, bridges: usable }) }
}

// A gap that nothing can bridge is a clash, which may in turn rule out another gap's bridges.
fn Clashes.narrow(edit self) {
  @gaps = Set.of(@gaps).keys()
  loop {
    gaps = @gaps.take()
    for gap in gaps { @add(gap.from, gap.to, gap.bridges) }
    if @gaps.size == gaps.size { return }
  }
}

fn Clashes.forbid(edit self, role: Size, other: Size) {
  @clash[role][other] = true
  @clash[other][role] = true
}
