// Looks for the casting that leaves out the least, and among those, moves the fewest roles. This is
// graph coloring, by branch and bound, except that some roles go together only with a third. It
// only wishes, so a slip here can't make a casting unsafe.
import ./casting { Actor }
import ./clashes { Gap }

pub type Weight = Int where it >= 1

// The program casts an open role. It leaves a fixed one with `pin`, which may be nobody.
pub data Part {
  is_open: Bool,
  pin: Actor? = none,
  previous: Actor? = none,
  // What it costs to leave this role uncast.
  weight: Weight,
  // The roles that can't have the same actor.
  clashes: List<Size>,
  // The gaps that have this role at either end.
  gaps: List<Gap> = [],
  // The actors who aren't on its shortlist, if it has one.
  barred: List<Actor> = [],
  // The roles that can't have a different actor.
  doubles: List<Size> = [],
}

// `is_fullest` is false if the search ran out of steps before it could rule out a fuller casting,
// and `is_steadiest` is if it did before it could rule out one with fewer moves.
pub data Found { cast: List<Actor?>, is_fullest: Bool, is_steadiest: Bool }

type Goal = fullest | steadiest

// The weight of the roles that are left out, and the number that lose their previous actor.
type Cost = (Int, Int)

// An actor has both ends of a gap, so she has to be given one of its bridges.
data Need { actor: Actor, bridges: [Size] }

type Search {
  actor_count: Size,
  cast: List<Actor?>,
  // The open roles that haven't been decided yet.
  waiting: List<Size>,
  // For each role and actor, how many things keep them apart, such as roles of hers that clash.
  blockers: List<List<Int>>,
  // For each role, how many actors have no such blocker.
  choices: List<Int>,
  loads: List<Int>,
  is_easy: List<Bool>,
  best: List<Actor?> = [],
  best_cost: Cost = (0, 0),
  steps_left: Int = 0,
}

// Each of the two goals gets `max_steps`, where a step is a look at one role, actor or gap.
pub fn find(parts: [Part], actor_count: Size, max_steps: Int) -> Found {
  var search = Search(parts, actor_count)
  search.start_from_previous(parts)

  search.steps_left = max_steps
  search.explore(parts, :fullest, (0, 0), [])
  is_fullest = search.steps_left > 0 or search.best_cost.0 == 0

  search.steps_left = max_steps
  search.explore(parts, :steadiest, (0, 0), [])
  is_steadiest = search.steps_left > 0 or search.best_cost.1 == 0
  Found { cast: search.best, is_fullest, is_steadiest }
}

fn Search.new(parts: [Part], actor_count: Size) -> Search {
  var search = Search {
    actor_count,
    cast: List.filled(parts.size, none),
    waiting: [],
    is_easy: easy_roles(parts, actor_count),
    blockers: List.filled(parts.size, List.filled(actor_count, 0)),
    choices: List.filled(parts.size, actor_count),
    loads: List.filled(actor_count, 0),
  }

  for role, each in parts {
    if each.is_open { search.waiting.push(role) }
    for actor in each.barred { search.block(role, actor) }
    if each.pin is some(actor) { search.give(parts, role, actor) }
  }

  search
}

// A role is easy if it has no double, and its clashes can't use up the actors that it's open to,
// not counting those with easier roles.
fn easy_roles(parts: [Part], actor_count: Size) -> List<Bool> {
  var is_easy = List.filled(parts.size, false)
  loop {
    next = parts.map(each => {
      each.doubles.is_empty()
        and each.clashes.count(other => not is_easy[other]) < actor_count - each.barred.size
    })

    if next == is_easy { return is_easy }
    is_easy = next
  }
}

// The casting to beat keeps what it can of the previous one, and then fills in the largest roles
// first. So a search that's cut short is never worse than that.
fn Search.start_from_previous(edit self, parts: [Part]) {
  var draft = copy self
  largest_first = @waiting.sorted_by(role => -parts[role].weight)
  for role in largest_first {
    if parts[role].previous is some(actor) and draft.is_free(role, actor) {
      draft.give(parts, role, actor)
    }
  }

  // Dropping a role may open a gap that it bridged.
  while largest_first.last_where(role => draft.has_open_gap(parts, role)) is some(role) {
    draft.take_back(parts, role, draft.cast[role] else panic("an open gap has an actor"))
  }

  for role in largest_first {
    if draft.cast[role] is none { draft.fit_in(parts, role) }
    @best_cost = plus(@best_cost, parts[role], draft.cast[role])
  }

  @best = draft.cast
}

// Gives the role to the first actor who can simply add it to hers, if there is one.
fn Search.fit_in(edit self, parts: [Part], role: Size) {
  for actor in @candidates(parts, role, :fullest) {
    @give(parts, role, actor)
    if not @has_open_gap(parts, role) { return }
    @take_back(parts, role, actor)
  }
}

fn Search.has_open_gap(self, parts: [Part], role: Size) -> Bool {
  @cast[role] is some(actor) and parts[role].gaps.any(gap => @is_open(gap, actor))
}

fn Search.is_open(self, gap: Gap, actor: Actor) -> Bool {
  @cast[gap.from] == actor and @cast[gap.to] == actor and not @plays_any(actor, gap.bridges)
}

fn Search.plays_any(self, actor: Actor, roles: [Size]) -> Bool {
  roles.any(role => @cast[role] == actor)
}

fn plus(cost: Cost, each: Part, actor: Actor?) -> Cost {
  left_out = if actor is none { each.weight } else { 0 }
  moved = if each.previous is not none and actor != each.previous { 1 } else { 0 }
  (cost.0 + left_out, cost.1 + moved)
}

fn Search.explore(edit self, parts: [Part], goal: Goal, cost: Cost, needs: [Need]) {
  @steps_left -= @waiting.size + @actor_count + needs.sum(need => need.bridges.size)
  if @steps_left <= 0 or not @can_improve(parts, goal, cost) { return }

  // The need or the role with the fewest choices goes next, so that dead ends show early. Easy
  // roles wait, or each way to cast them would be tried against the same dead end. Of the others,
  // those with limits go first, since actors aren't alike while one with a shortlist is waiting.
  if needs.min_by(need => need.bridges.count(role => @can_take(need.actor, role))) is some(need) {
    return @explore_bridges(parts, goal, cost, needs, need)
  }

  next = @waiting.find_min_by(
    role => (
      @is_easy[role],
      parts[role].barred.is_empty() and parts[role].doubles.is_empty(),
      @choices[role],
      -parts[role].clashes.size,
      -parts[role].weight,
    )
  )
  at = next else {
    (@best, @best_cost) = (@cast, cost)
    return
  }

  role = @waiting.remove(at)
  for actor in @candidates(parts, role, goal) {
    @explore_with(parts, goal, cost, needs, role, actor)
  }

  @explore(parts, goal, plus(cost, parts[role], none), [])
  @waiting.insert(at, role)
}

// Tries each way to meet one of the needs. A bridge that has been tried is then kept from that
// actor, so that no casting is tried twice.
fn Search.explore_bridges(
  edit self,
  parts: [Part],
  goal: Goal,
  cost: Cost,
  needs: [Need],
  need: Need,
) {
  var bridges = need.bridges.filter(role => @can_take(need.actor, role))
  bridges.sort_by(role => (parts[role].previous != need.actor, -parts[role].weight))
  for role in bridges {
    at = @waiting.find(role) else panic("only a waiting role can be taken")
    @waiting.remove(at)
    @explore_with(parts, goal, cost, needs, role, need.actor)
    @waiting.insert(at, role)
    @block(role, need.actor)
  }

  for role in bridges { @unblock(role, need.actor) }
}

// Goes on with the role given to this actor, which may meet some of her needs and add others.
fn Search.explore_with(
  edit self,
  parts: [Part],
  goal: Goal,
  cost: Cost,
  needs: [Need],
  role: Size,
  actor: Actor,
) {
  @give(parts, role, actor)
  var unmet = needs.filter(need => not @plays_any(need.actor, need.bridges))
  for gap in parts[role].gaps {
    if @is_open(gap, actor) { unmet.push(Need { actor, bridges: gap.bridges }) }
  }

  @steps_left -= parts[role].gaps.size + parts[role].doubles.size * @actor_count
  @explore(parts, goal, plus(cost, parts[role], actor), unmet)
  @take_back(parts, role, actor)
}

// Adds the costs that the waiting roles can no longer avoid, and compares that with the best.
fn Search.can_improve(self, parts: [Part], goal: Goal, cost: Cost) -> Bool {
  var left_out = cost.0, moved = cost.1
  for role in @waiting {
    if @choices[role] == 0 { left_out += parts[role].weight }
    if parts[role].previous is some(actor) and not @is_free(role, actor) { moved += 1 }
  }

  match goal {
    :fullest => left_out < @best_cost.0
    :steadiest => left_out <= @best_cost.0 and moved < @best_cost.1
  }
}

// Returns the actors to try: the role's previous one, and then those who have the least to do.
fn Search.candidates(self, parts: [Part], role: Size, goal: Goal) -> List<Actor> {
  var actors = List<Actor>()
  for actor in 0..@actor_count {
    if @is_free(role, actor) { actors.push(actor) }
  }

  actors.sort_by(actor => (parts[role].previous != actor, @loads[actor]))

  // Actors who have no role yet are alike if they're free for the same waiting roles, unless moves
  // count, so one stands for them all.
  if goal is :fullest {
    var seen = Set<List<Bool>>()
    actors.retain(actor => {
      @loads[actor] > 0 or seen.add(@waiting.map(other => @is_free(other, actor)))
    })
  }

  actors
}

fn Search.is_free(self, role: Size, actor: Actor) -> Bool { @blockers[role][actor] == 0 }

fn Search.can_take(self, actor: Actor, role: Size) -> Bool {
  @is_free(role, actor) and @waiting.has(role)
}

fn Search.give(edit self, parts: [Part], role: Size, actor: Actor) {
  @cast[role] = actor
  @loads[actor] += parts[role].weight
  for other in parts[role].clashes { @block(other, actor) }
  for other in parts[role].doubles {
    for rival in 0..@actor_count {
      if rival != actor { @block(other, rival) }
    }
  }
}

fn Search.take_back(edit self, parts: [Part], role: Size, actor: Actor) {
  @cast[role] = none
  @loads[actor] -= parts[role].weight
  for other in parts[role].clashes { @unblock(other, actor) }
  for other in parts[role].doubles {
    for rival in 0..@actor_count {
      if rival != actor { @unblock(other, rival) }
    }
  }
}

fn Search.block(edit self, role: Size, actor: Actor) {
  if @blockers[role][actor] == 0 { @choices[role] -= 1 }
  @blockers[role][actor] += 1
}

fn Search.unblock(edit self, role: Size, actor: Actor) {
  @blockers[role][actor] -= 1
  if @blockers[role][actor] == 0 { @choices[role] += 1 }
}
