import random
import ./play_file

fn plan_of(text: Str) -> Plan {
  Plan(play_file.parse(text.replace("|", "\n"))) catch e { panic("{e}") }
}

fn casting_of(plan: Plan) -> List<Text> {
  List.filled_by(plan.roles.size, at => "{plan.roles[at].name}={plan.actor_name(at) else "?"}")
}

const one_actor = "@pace 60|@actor Ann|@change * > *: 3|"

test "striking the words between two roles stops them being shared" {
  before = plan_of(one_actor + "[Enter A]|A: Bye.|[Exit]|ALL: one two|three|[Enter B]")
  after = plan_of(one_actor + "[Enter A]|A: Bye.|[Exit]|ALL: one two|~three|[Enter B]")
  expect casting_of(before) == ["A=Ann", "B=Ann"] and before.uncast.is_empty()
  expect casting_of(after) == ["A=Ann", "B=?"] and after.uncast == [1]
}

test "pins that clash are both kept, and the conflict is listed" {
  plan = plan_of(one_actor + "@actor Ben|@pin A: Ann|@pin B: Ann|[Enter A, B]")
  expect casting_of(plan) == ["A=Ann", "B=Ann"]
    and plan.conflicts().map(each => each.fit) == [:together]
}

test "a role that has no time for its own change is left uncast, and a cut one isn't" {
  plan = plan_of(one_actor + "[Enter A]|[Exit A]|[Enter A as X]|~[Enter B]")
  expect casting_of(plan) == ["A=?", "B=?"] and plan.uncast == [0]
}

test "a casting that still works is left as it is" {
  plan = plan_of(
    one_actor + "@actor Ben|@cast A: Ben|@cast B: Ben|[Enter A]|[Exit A]|[Pause 3]|[Enter B]"
  )
  expect casting_of(plan) == ["A=Ben", "B=Ben"]
}

test "the obstacle to sharing is a meeting if there is one" {
  plan = plan_of(
    one_actor
      + "@pin A: Ann|[Enter A]|[Exit A]|[Enter B]|[Enter A]|[Exeunt]|[Pause 3]|"
      + "[Enter C]|[Exit C]|[Enter C as X]|[Exit C]|[Pause 3]|[Enter D]"
  )
  expect plan.obstacle_for(0, 1)?.fit == :together
  expect plan.obstacle_for(0, 3) is none and plan.own_obstacle(0) is none
  expect plan.own_obstacle(2)?.fit == :too_tight(0, 3)
}

test "an empty play has an empty plan, and with no actors every role is uncast" {
  expect plan_of("").roles.is_empty() and plan_of("[Enter A, B]").uncast == [0, 1]
}

// A rehearsal is a model that's written from the spec. It plays the script line by line, with a
// stopwatch for each actor, and shares no code with the program.
type Event =
  | enter(role: Size, outfit: Size)
  | exit(Size)
  | words(speaker: Size?, count: Size)
  | pause(Size)

data Production {
  events: List<(Event, Bool)>,
  pace: Int,
  times: List<List<Size?>>,
  pins: List<Size?>,
  standing: List<Size?> = [],
}

// An entrance that an actor couldn't make, at this line, because of her appearance as `from`.
data Miss { from: Size, to: Size, line: Size }

const role_count = 5
const outfit_count = 3
const company_size = 2

fn random_production(edit rng: random.Rng) -> Production {
  var events = List<(Event, Bool)>(), is_on = List.filled(role_count, false)
  for _ in 0..rng.below(40) {
    (role, is_struck) = (rng.below(role_count), rng.below(6) == 0)
    event: Event = match rng.below(5) {
      _ if is_on[role] => :exit(role)
      0 => :enter(role, rng.below(outfit_count))
      1 => :pause(rng.below(4))
      else => :words(none, rng.below(8))
    }

    if not is_struck and event is :enter(_, _) | :exit(_) { is_on[role] = not is_on[role] }
    events.push((event, is_struck))
  }

  times =
    List.filled_by(outfit_count, _ => List.filled_by(outfit_count, _ => Size.of(rng.below(9) - 1)))
  pins = List.filled_by(role_count, _ => Size.of(rng.below(company_size + 5) - 5))
  Production { events, pace: 50 + rng.below(100), times, pins }
}

// Here the roles seldom meet, and the shop has timed only some changes, so whether a doubling works
// mostly turns on what the actor wears in between.
fn random_procession(edit rng: random.Rng) -> Production {
  wardrobe = 6
  var events = List<(Event, Bool)>()
  for _ in 0..4 + rng.below(9) {
    is_struck = rng.below(8) == 0
    present = Set.of(List.filled_by(1 + rng.below(8) / 7, _ => rng.below(role_count))).keys()
    for role in present {
      events.push((:enter(role, rng.below(wardrobe)), is_struck))
      events.push((:words(role, rng.below(3)), is_struck))
    }

    for role in present { events.push((:exit(role), is_struck)) }
    events.push((:pause(rng.below(6)), false))
  }

  times =
    List.filled_by(wardrobe, _ => { List.filled_by(wardrobe, _ => Size.of(rng.below(6) - 2)) })

  pins = List.filled_by(role_count, _ => Size.of(rng.below(company_size + 9) - 9))
  standing = List.filled_by(role_count, _ => Size.of(rng.below(company_size + 1) - 1))
  Production { events, pace: 60, times, pins, standing }
}

fn any_production(seed: u64) -> Production {
  var rng = random.new(seed)
  if each(true, false) { random_production(edit rng) } else { random_procession(edit rng) }
}

fn Production.written(self) -> Text {
  var text = "@pace {@pace}|"
  for actor in 0..company_size { text.add("@actor Actor {actor}|") }
  for from, row in @times {
    for to, time in row {
      if from != to and time is some(seconds) { text.add("@change O{from} > O{to}: {seconds}|") }
    }
  }

  for role, pin in @pins {
    if pin is some(actor) { text.add("@pin R{role}: Actor {actor}|") }
  }

  for role, had in @standing {
    if had is some(actor) { text.add("@cast R{role}: Actor {actor}|") }
  }

  for (event, is_struck) in @events {
    text.add(if is_struck { "~" } else { "" })
    text.add(match event {
      :enter(role, outfit) => "[Enter R{role} as O{outfit}]|"
      :exit(role) => "[Exit R{role}]|"
      :words(none, count) => "ALL:{" la".repeat(count)}|"
      :words(some(role), count) => "R{role}:{" la".repeat(count)}|"
      :pause(seconds) => "[Pause {seconds}]|"
    })
  }

  text
}

// Returns each entrance that one actor, playing these roles, couldn't make.
fn Production.rehearse(self, roles: [Size]) -> List<Miss> {
  var missed = List<Miss>(), onstage = List<(Size, Size)>()

  // The turns that have ended since the last entrance, with the words and seconds since each.
  var resting = List<(Size, Size, Int, Int)>()
  for line, (event, is_struck) in @events {
    if is_struck { continue }
    match event {
      :words(_, count) => for edit rest in resting { rest.2 += count }
      :pause(seconds) => for edit rest in resting { rest.3 += seconds }
      :exit(role) => if onstage.find_where(each => each.0 == role) is some(at) {
        resting.push((role, onstage.remove(at).1, 0, 0))
      }
      :enter(role, outfit) => if roles.has(role) {
        for (other, _) in onstage { missed.push(Miss { from: other, to: role, line }) }
        for (other, worn, words, seconds) in resting.take() {
          is_ready = worn == outfit
            or (@times[worn][outfit] is some(needed) and words * 60 >= (needed - seconds) * @pace)
          if not is_ready { missed.push(Miss { from: other, to: role, line }) }
        }

        onstage.push((role, outfit))
      }
    }
  }

  missed
}

fn Production.is_excused(self, miss: Miss) -> Bool {
  @pins[miss.from] is not none and @pins[miss.to] is not none
}

// Returns the model's number for each of the plan's roles.
fn numbers_of(plan: Plan) -> List<Size> {
  plan.roles.map(role => Size(role.name[1..].to_int() else panic("it's R and a number")))
}

fn miss_of(numbers: [Size], change: Change) -> Miss {
  (from, to) = (numbers[change.from.role], numbers[change.to.role])
  Miss { from, to, line: change.to.appearance.enters }
}

test "in rehearsal, only pinned roles miss entrances, and just those are shown" (seed: u64) {
  production = any_production(seed)
  plan = plan_of(production.written())
  numbers = numbers_of(plan)

  var missed = List<Miss>()
  for actor in 0..company_size {
    missed.append(production.rehearse(plan.roles_of(actor).map(role => numbers[role])))
  }

  expect missed.all(miss => production.is_excused(miss))
  shown = plan.conflicts().map(change => miss_of(numbers, change))
  expect shown.sorted_by(miss => (miss.line, miss.from))
    == missed.sorted_by(miss => (miss.line, miss.from))

  for role, number in numbers {
    is_played = production.events.any(((event, is_struck)) => {
      not is_struck and event is :enter(entering, _) and entering == number
    })

    expect plan.uncast.has(role) == (is_played and plan.cast[role] is none)
    if production.pins[number] is some(actor) { expect plan.actor_name(role) == "Actor {actor}" }
  }
}

// Returns what a casting leaves out and how many roles it moves, or none if it drops a pin or fails
// in rehearsal.
fn Production.cost_of(self, cast: [Size?]) -> (Int, Int)? {
  for actor in 0..company_size {
    roles = List.filled_by(role_count, role => Size(role)).filter(role => cast[role] == actor)
    if not @rehearse(roles).all(miss => @is_excused(miss)) { return none }
  }

  var weights = List.filled(role_count, 0), left_out = 0, moved = 0
  for (event, is_struck) in @events {
    if is_struck { continue }
    if event is :enter(role, _) { weights[role] = max(weights[role], 1) }
    if event is :words(some(role), count) { weights[role] += count }
  }

  for role, weight in weights {
    if weight == 0 { continue }
    if @pins[role] is not none {
      if cast[role] != @pins[role] { return none }
    } else {
      if cast[role] is none { left_out += weight }
      if @standing.get(role) is some(some(had)) and cast[role] != had { moved += 1 }
    }
  }

  (left_out, moved)
}

test "no casting that gets through rehearsal is fuller, or as full with fewer moves" (seed: u64) {
  production = any_production(seed)
  plan = plan_of(production.written())
  var cast: List<Size?> = List.filled(role_count, none)
  for role, number in numbers_of(plan) { cast[number] = plan.cast[role] }

  options = company_size + 1
  every_casting = List.filled_by(options.pow(role_count), number => {
    List.filled_by(role_count, role => Size.of(number / options.pow(role) % options - 1))
  })

  best = every_casting.filter_map(other => production.cost_of(other)).sorted().first()
  expect plan.is_fullest and production.cost_of(cast) == best
}

test "an actor is said to be free for a role, or else misses that entrance in rehearsal" (
  seed: u64,
) {
  production = any_production(seed)
  plan = plan_of(production.written())
  numbers = numbers_of(plan)
  for role, number in numbers {
    for actor in 0..company_size {
      missed = production.rehearse(plan.roles_of(actor).map(other => numbers[other]) + [number])
        .filter(miss => miss.from == number or miss.to == number)
      match plan.obstacle_for(actor, role) {
        some(obstacle) => expect missed.has(miss_of(numbers, obstacle))
        none => expect missed.is_empty()
      }
    }
  }
}

test "a plan that's saved is the plan that's opened next time" (seed: u64) {
  var source = play_file.parse(any_production(seed).written().replace("|", "\n"))
  plan = Plan(source)
  plan.record_in(edit source)
  expect Plan(play_file.parse(play_file.format(source))).cast == plan.cast
}

fn nineteen_parts(seed: u64, is_all_timed: Bool) -> Plan {
  var rng = random.new(seed), text = ""
  if is_all_timed {
    text.add("@change * > *: 1:00|")
  } else {
    percent_timed = rng.below(100)
    for pair in 0..19 * 19 {
      (from, to) = (pair / 19, pair % 19)
      if from != to and rng.below(100) < percent_timed {
        text.add("@change R{from} > R{to}: {rng.below(90)}|")
      }
    }
  }

  for actor in 0..7 { text.add("@actor Actor {actor}|") }
  for _ in 0..5 + rng.below(20) {
    present = Set.of(List.filled_by(2 + rng.below(6), _ => "R{rng.below(19)}")).keys()
    text.add("[Enter {present.join(", ")}]|")
    for name in present { text.add("{name}:{" la".repeat(1 + rng.below(20))}|") }
    text.add("[Exeunt]|[Pause {rng.below(200)}]|")
  }

  plan_of(text)
}

test "at nineteen parts and seven actors, the search always runs to its end" (seed: u64) {
  expect nineteen_parts(seed, each(true, false)).is_fullest
}

test "it does so when a scene has more roles than there are actors, and the rest are easy" {
  expect nineteen_parts(each(6244, 6317, 16200, 15683654935560477011), true).is_fullest
}
