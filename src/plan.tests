import random
import ./helpers { parsed }
import ./play_file
import ./rehearsal {
  Miss, Production, Timed, any_production, breach_of, cast_of, company_size, limited_production,
  miss_of, numbers_of, role_count, timed_of,
}
import ./wording

fn plan_of(text: Str) -> Plan { Plan(parsed(text)) }

fn casting_of(plan: Plan) -> List<Text> {
  List.filled_by(plan.roles.size, at => "{plan.roles[at].name}={plan.actor_name(at) else "?"}")
}

const one_actor = "@pace 60|@actor Ann|@change * > *: 3|"

test "striking the words between two roles stops them being shared" {
  before = plan_of(one_actor + "[Enter A]|A: Bye.|[Exit]|ALL: one two|three|[Enter B]")
  after = plan_of(one_actor + "[Enter A]|A: Bye.|[Exit]|ALL: one two|~three|[Enter B]")
  expect casting_of(before) == ["A=Ann", "B=Ann"] and before.uncast.is_empty()
  expect casting_of(after) == ["A=Ann", "B=?"] and after.uncast == [1]
}

test "pins that clash are both kept, and the conflict is listed" {
  plan = plan_of(one_actor + "@actor Ben|@pin A: Ann|@pin B: Ann|[Enter A, B]")
  expect casting_of(plan) == ["A=Ann", "B=Ann"]
    and plan.conflicts().map(each => each.fit) == [:together]
}

test "a role that has no time for its own change is left uncast, and a cut one isn't" {
  plan = plan_of(one_actor + "[Enter A]|[Exit A]|[Enter A as X]|~[Enter B]")
  expect casting_of(plan) == ["A=?", "B=?"] and plan.uncast == [0]
}

test "a casting that still works is left as it is" {
  plan = plan_of(
    one_actor + "@actor Ben|@cast A: Ben|@cast B: Ben|[Enter A]|[Exit A]|[Pause 3]|[Enter B]"
  )
  expect casting_of(plan) == ["A=Ben", "B=Ben"]
}

test "the obstacle to sharing is a meeting if there is one" {
  plan = plan_of(
    one_actor
      + "@pin A: Ann|[Enter A]|[Exit A]|[Enter B]|[Enter A]|[Exeunt]|[Pause 3]|"
      + "[Enter C]|[Exit C]|[Enter C as X]|[Exit C]|[Pause 3]|[Enter D]"
  )
  expect plan.obstacle_for(0, 1)?.fit == :together
  expect plan.obstacle_for(0, 3) is none and plan.own_obstacle(0) is none
  expect plan.own_obstacle(2)?.fit == :too_tight(0, 3)
}

test "an empty play has an empty plan, and with no actors every role is uncast" {
  expect plan_of("").roles.is_empty() and plan_of("[Enter A, B]").uncast == [0, 1]
}

fn with_or_without_limits(seed: u64) -> Production {
  if each(false, true) { limited_production(seed) } else { any_production(seed) }
}

test "in rehearsal, only pinned roles miss entrances, and just those are shown" (seed: u64) {
  production = with_or_without_limits(seed)
  plan = plan_of(production.written())
  numbers = numbers_of(plan)

  var missed = List<Miss>()
  for actor in 0..company_size {
    missed.append(production.rehearse(plan.roles_of(actor).map(role => numbers[role])))
  }

  expect missed.all(miss => production.is_excused(miss))
  shown = plan.conflicts().map(change => miss_of(numbers, change))
  expect shown.sorted_by(miss => (miss.line, miss.from))
    == missed.sorted_by(miss => (miss.line, miss.from))

  for role, number in numbers {
    is_played = production.events.any(((event, is_struck)) => {
      not is_struck and event is :enter(entering, _) and entering == number
    })

    expect plan.uncast.has(role) == (is_played and plan.cast[role] is none)
    if production.pins[number] is some(actor) { expect plan.actor_name(role) == "Actor {actor}" }
  }
}

test "the company's changes are just those of the rehearsal, with its times" (seed: u64) {
  production = any_production(seed)
  plan = plan_of(production.written())
  numbers = numbers_of(plan)

  var made = List<Timed>()
  for actor in 0..company_size {
    made.append(production.time_changes(plan.roles_of(actor).map(role => numbers[role])))
  }

  listed = plan.changes.map(change => timed_of(numbers, change))
  expect listed.sorted_by(timed => (timed.line, timed.from))
    == made.sorted_by(timed => (timed.line, timed.from))
}

// Returns what a casting leaves out and how many roles it moves, or none if it drops a pin,
// breaks a limit that the pins don't, or fails in rehearsal.
fn Production.cost_of(self, cast: [Size?]) -> (Int, Int)? {
  if @breaches(cast) != @breaches(@pins) { return none }
  for actor in 0..company_size {
    roles = List.filled_by(role_count, role => Size(role)).filter(role => cast[role] == actor)
    if not @rehearse(roles).all(miss => @is_excused(miss)) { return none }
  }

  var weights = List.filled(role_count, 0), left_out = 0, moved = 0
  for (event, is_struck) in @events {
    if is_struck { continue }
    if event is :enter(role, _) { weights[role] = max(weights[role], 1) }
    if event is :words(some(role), count) { weights[role] += count }
  }

  for role, weight in weights {
    if weight == 0 { continue }
    if @pins[role] is not none {
      if cast[role] != @pins[role] { return none }
    } else {
      if cast[role] is none { left_out += weight }
      if @standing.get(role) is some(some(had)) and cast[role] != had { moved += 1 }
    }
  }

  (left_out, moved)
}

test "no casting that gets through rehearsal is fuller, or as full with fewer moves" (seed: u64) {
  production = with_or_without_limits(seed)
  plan = plan_of(production.written())
  cast = cast_of(plan)
  options = company_size + 1
  every_casting = List.filled_by(options.pow(role_count), number => {
    List.filled_by(role_count, role => Size.of(number / options.pow(role) % options - 1))
  })

  best = every_casting.filter_map(other => production.cost_of(other)).sorted().first()
  expect plan.is_fullest and production.cost_of(cast) == best
}

test "an actor is said to be free for a role, or else misses that entrance in rehearsal" (
  seed: u64,
) {
  production = any_production(seed)
  plan = plan_of(production.written())
  numbers = numbers_of(plan)
  for role, number in numbers {
    for actor in 0..company_size {
      missed = production.rehearse(plan.roles_of(actor).map(other => numbers[other]) + [number])
        .filter(miss => miss.from == number or miss.to == number)
      match plan.obstacle_for(actor, role) {
        some(obstacle) => expect missed.has(miss_of(numbers, obstacle))
        none => expect missed.is_empty()
      }
    }
  }
}

test "the limits that are shown as broken are just those that the pins break" (seed: u64) {
  production = limited_production(seed)
  plan = plan_of(production.written())
  shown = plan.breaches().map(broken => breach_of(numbers_of(plan), broken))
  expected = production.breaches(production.pins)
  expect shown.size == expected.size and Set.of(shown) == Set.of(expected)
}

test "an actor's reason is the first limit that she'd break, or else what it is with none" (
  seed: u64,
) {
  production = limited_production(seed)
  plan = plan_of(production.written())
  for role, number in numbers_of(plan) {
    for actor in 0..company_size {
      var tried = cast_of(plan), splits = List<Text>(), shares = List<Text>()
      tried[number] = actor
      breaches = production.breaches(tried)
      for other in 0..role_count {
        (low, high) = (min(number, other), max(number, other))
        if breaches.has(:split(low, high)) {
          splits.push("R{number} is doubled with R{other}, which Actor {1 - actor} has")
        }

        if breaches.has(:shared(low, high)) { shares.push("R{number} is kept apart from R{other}") }
      }

      reason = wording.reason_against(plan, actor, role)
      if breaches.has(:unlisted(number)) {
        expect reason == "not on the shortlist for R{number}"
      } else if not splits.is_empty() {
        expect splits.any(text => reason == text)
      } else if not shares.is_empty() {
        expect shares.any(text => reason == text)
      } else {
        expect reason == plan.obstacle_for(actor, role).map(each => wording.sentence(plan, each))
      }

      if plan.uncast.has(role) { expect reason is not none }
    }
  }
}

test "two roles are said to share an actor just if one gets through both in rehearsal" (seed: u64) {
  production = any_production(seed)
  plan = plan_of(production.written())
  numbers = numbers_of(plan)
  for role, number in numbers {
    for other in 0..role {
      expect changes.can_share(plan.backstage, plan.roles, role, other)
        == production.rehearse([number, numbers[other]]).is_empty()
    }
  }
}

test "a plan that's saved is the plan that's opened next time" (seed: u64) {
  var source = play_file.parse(with_or_without_limits(seed).written())
  plan = Plan(source)
  plan.record_in(edit source)
  expect Plan(play_file.parse(play_file.format(source))).cast == plan.cast
}

fn nineteen_parts(seed: u64, is_all_timed: Bool, limit_count: Size = 0) -> Plan {
  var rng = random.new(seed), text = ""
  if is_all_timed {
    text.add("@change * > *: 1:00|")
  } else {
    percent_timed = rng.below(100)
    for pair in 0..19 * 19 {
      (from, to) = (pair / 19, pair % 19)
      if from != to and rng.below(100) < percent_timed {
        text.add("@change R{from} > R{to}: {rng.below(90)}|")
      }
    }
  }

  for actor in 0..7 { text.add("@actor Actor {actor}|") }
  for _ in 0..5 + rng.below(20) {
    present = Set.of(List.filled_by(2 + rng.below(6), _ => "R{rng.below(19)}")).keys()
    text.add("[Enter {present.join(", ")}]|")
    for name in present { text.add("{name}:{" la".repeat(1 + rng.below(20))}|") }
    text.add("[Exeunt]|[Pause {rng.below(200)}]|")
  }

  for _ in 0..limit_count {
    listed = rng.below(19)
    for _ in 0..1 + rng.below(3) { text.add("@shortlist R{listed}: Actor {rng.below(7)}|") }
    role = rng.below(19)
    keyword = if rng.below(2) == 0 { "@apart" } else { "@double" }
    text.add("{keyword} R{role}, R{(role + 1 + rng.below(18)) % 19}|")
  }

  plan_of(text)
}

test "at nineteen parts and seven actors, the search always runs to its end" (seed: u64) {
  expect nineteen_parts(seed, each(true, false)).is_fullest
}

test "the search ends when one scene has more roles than there are actors, and the rest are easy" {
  expect nineteen_parts(each(6244, 6317, 16200, 15683654935560477011), true).is_fullest
}

// With many shortlists it's cut short in about one such play in a hundred, so these are fixed.
test "the search runs to its end in fixed plays of nineteen parts with a few limits of each kind" {
  expect nineteen_parts(u64(each(0..25)), each(true, false), each(2, 5)).is_fullest
}
