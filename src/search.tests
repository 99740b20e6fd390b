import random

const plenty = 10_000_000

fn parts_of(weights: [Weight], edges: [(Size, Size)]) -> List<Part> {
  var parts = weights.map(weight => Part { is_open: true, weight, clashes: [] })
  for (a, b) in edges {
    parts[a].clashes.push(b)
    parts[b].clashes.push(a)
  }

  parts
}

fn add_gap(edit parts: [Part], gap: Gap) {
  parts[gap.from].gaps.push(gap)
  parts[gap.to].gaps.push(gap)
}

test "the search finds a full casting that taking the largest roles first would miss" {
  found = find(parts_of([9, 1, 1, 8], [(0, 1), (1, 2), (2, 3)]), 2, plenty)
  expect found == Found { cast: [1, 0, 1, 0], is_fullest: true, is_steadiest: true }
    or found == Found { cast: [0, 1, 0, 1], is_fullest: true, is_steadiest: true }
}

test "the search leaves out two small roles and not the lead" {
  expect find(parts_of([100, 5, 5], [(0, 1), (0, 2)]), 1, plenty).cast == [0, none, none]
}

test "the search casts two roles that each need the other" {
  var parts = parts_of([1, 1], [])
  add_gap(edit parts, Gap { from: 0, to: 0, bridges: [1] })
  add_gap(edit parts, Gap { from: 1, to: 1, bridges: [0] })
  expect find(parts, 2, plenty).cast == [0, 0]
}

test "a standing casting that works is kept, however few the steps" {
  var parts = parts_of([3, 1, 2], [])
  add_gap(edit parts, Gap { from: 0, to: 2, bridges: [1] })
  for edit each in parts { each.previous = 1 }
  expect find(parts, 2, 1) == Found { cast: [1, 1, 1], is_fullest: true, is_steadiest: true }
}

test "the search spreads the roles over the company" {
  expect find(parts_of([3, 2, 1], []), 3, plenty).cast == [0, 1, 2]
}

test "the search says so when it runs out of steps" {
  found = find(parts_of([3, 2, 1], [(0, 1), (1, 2), (0, 2)]), 2, 1)
  expect found == Found { cast: [0, 1, none], is_fullest: false, is_steadiest: true }
}

test "the search says so when it has cast every role, but may have moved too many" {
  var parts = parts_of([3, 2, 1], [(0, 1), (0, 2)])
  for edit each in parts { each.previous = 0 }
  expect find(parts, 2, 1) == Found { cast: [0, 1, 1], is_fullest: true, is_steadiest: false }
  expect find(parts, 2, plenty) == Found { cast: [1, 0, 0], is_fullest: true, is_steadiest: true }
}

test "an actor with no role doesn't stand for one who is on other shortlists" {
  var parts = parts_of([9, 1], [(0, 1)])
  parts[1].barred = [1]
  expect find(parts, 2, plenty).cast == [1, 0]
}

test "a double is left out sooner than go to another actor" {
  var parts = parts_of([9, 1], [(0, 1)])
  (parts[0].doubles, parts[1].doubles) = ([1], [0])
  expect find(parts, 2, each(1, plenty)).cast == [0, none]
}

// Returns what a casting leaves out and how many roles it moves, or none if it isn't allowed.
fn judged(parts: [Part], cast: [Actor?]) -> (Int, Int)? {
  var left_out = 0, moved = 0
  for role, each in parts {
    if not each.is_open {
      if cast[role] != each.pin { return none }
      continue
    }

    if cast[role] is none {
      left_out += each.weight
    } else {
      if each.clashes.any(other => cast[other] == cast[role]) { return none }
      if each.barred.any(actor => cast[role] == actor) { return none }
      if each.doubles.any(other => cast[other] is not none and cast[other] != cast[role]) {
        return none
      }

      for gap in each.gaps {
        is_bridged = gap.bridges.any(bridge => cast[bridge] == cast[role])
        if cast[gap.from] == cast[gap.to] and not is_bridged { return none }
      }
    }

    if each.previous is not none and cast[role] != each.previous { moved += 1 }
  }

  (left_out, moved)
}

fn best_of_all(parts: [Part], actor_count: Size) -> (Int, Int)? {
  var costs = List<(Int, Int)>()
  for number in 0..(actor_count + 1).pow(parts.size) {
    cast = List.filled_by(parts.size, role => {
      Actor.of(number / (actor_count + 1).pow(role) % (actor_count + 1) - 1)
    })

    if judged(parts, cast) is some(cost) { costs.push(cost) }
  }

  costs.sorted().first()
}

fn limit_at_random(edit parts: [Part], actor_count: Size, edit rng: random.Rng) {
  chains = List.filled_by(parts.size, _ => rng.below(parts.size))
  for role, edit each in parts {
    for other, chain in chains {
      if other != role and chain == chains[role] { each.doubles.push(other) }
    }

    for actor in 0..actor_count {
      if rng.below(4) == 0 { each.barred.push(actor) }
    }
  }
}

test "the search does as well as trying every casting" (seed: u64) {
  var rng = random.new(seed), edges = List<(Size, Size)>()
  has_gaps = each(false, true)
  (role_count, actor_count) = (rng.below(7), rng.below(4))
  for a in 0..role_count {
    for b in 0..a {
      if rng.below(5) < if has_gaps { 1 } else { 3 } { edges.push((a, b)) }
    }
  }

  var parts = parts_of(List.filled_by(role_count, _ => 1 + rng.below(4)), edges)
  for _ in 0..if has_gaps { role_count } else { 0 } {
    bridges = Set.of(List.filled_by(2, _ => Size(rng.below(role_count)))).keys()
    add_gap(edit parts, Gap { from: rng.below(role_count), to: rng.below(role_count), bridges })
  }

  for edit each in parts {
    actor = Actor.of(rng.below(actor_count + 1) - 1)
    if rng.below(6) == 0 {
      (each.is_open, each.pin) = (false, actor)
    } else {
      each.previous = actor
    }
  }

  if each(false, true) { limit_at_random(edit parts, actor_count, edit rng) }
  found = find(parts, actor_count, plenty)
  expect found.is_fullest and found.is_steadiest
  expect judged(parts, found.cast) == best_of_all(parts, actor_count)
}
