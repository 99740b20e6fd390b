import random
import ./play_file

fn plan_of(text: Str) -> Plan {
  Plan(play_file.parse(text.replace("|", "\n"))) catch e { panic("{e}") }
}

fn casting_of(plan: Plan) -> List<Text> {
  List.filled_by(plan.roles.size, at => "{plan.roles[at].name}={plan.actor_name(at) else "?"}")
}

const one_actor = "@pace 60|@actor Ann|@change * > *: 3|"

test "striking the words between two roles stops them being shared" {
  before = plan_of(one_actor + "[Enter A]|A: Bye.|[Exit]|ALL: one two|three|[Enter B]")
  after = plan_of(one_actor + "[Enter A]|A: Bye.|[Exit]|ALL: one two|~three|[Enter B]")
  expect casting_of(before) == ["A=Ann", "B=Ann"] and before.uncast.is_empty()
  expect casting_of(after) == ["A=Ann", "B=?"] and after.uncast == [1]
}

test "pins that clash are both kept, and the conflict is listed" {
  plan = plan_of(one_actor + "@actor Ben|@pin A: Ann|@pin B: Ann|[Enter A, B]")
  expect casting_of(plan) == ["A=Ann", "B=Ann"]
    and plan.conflicts().map(each => each.fit) == [:together]
}

test "a role that has no time for its own change is left uncast, and a cut one isn't" {
  plan = plan_of(one_actor + "[Enter A]|[Exit A]|[Enter A as X]|~[Enter B]")
  expect casting_of(plan) == ["A=?", "B=?"] and plan.uncast == [0]
}

test "a casting that still works is left as it is" {
  plan = plan_of(
    one_actor + "@actor Ben|@cast A: Ben|@cast B: Ben|[Enter A]|[Exit A]|[Pause 3]|[Enter B]"
  )
  expect casting_of(plan) == ["A=Ben", "B=Ben"]
}

test "an empty play has an empty plan, and with no actors every role is uncast" {
  expect plan_of("").roles.is_empty() and plan_of("[Enter A, B]").uncast == [0, 1]
}

// A rehearsal is a model that's written from the spec. It plays the script line by line, with a
// stopwatch for each actor, and shares no code with the program.
type Event = enter(role: Size, outfit: Size) | exit(Size) | words(Size) | pause(Size)

data Production {
  events: List<(Event, Bool)>,
  pace: Int,
  times: List<List<Size?>>,
  pins: List<Size?>,
}

const role_count = 5
const outfit_count = 3
const company_size = 2

fn random_production(edit rng: random.Rng) -> Production {
  var events = List<(Event, Bool)>(), is_on = List.filled(role_count, false)
  for _ in 0..rng.below(40) {
    (role, is_struck) = (rng.below(role_count), rng.below(6) == 0)
    event: Event = match rng.below(5) {
      _ if is_on[role] => :exit(role)
      0 => :enter(role, rng.below(outfit_count))
      1 => :pause(rng.below(4))
      else => :words(rng.below(8))
    }

    if not is_struck and event is :enter(_, _) | :exit(_) { is_on[role] = not is_on[role] }
    events.push((event, is_struck))
  }

  times =
    List.filled_by(outfit_count, _ => List.filled_by(outfit_count, _ => Size.of(rng.below(9) - 1)))
  pins = List.filled_by(role_count, _ => Size.of(rng.below(company_size + 5) - 5))
  Production { events, pace: 50 + rng.below(100), times, pins }
}

fn Production.written(self) -> Text {
  var text = "@pace {@pace}|"
  for actor in 0..company_size { text.add("@actor Actor {actor}|") }
  for from, row in @times {
    for to, time in row {
      if from != to and time is some(seconds) { text.add("@change O{from} > O{to}: {seconds}|") }
    }
  }

  for role, pin in @pins {
    if pin is some(actor) { text.add("@pin R{role}: Actor {actor}|") }
  }

  for (event, is_struck) in @events {
    text.add(if is_struck { "~" } else { "" })
    text.add(match event {
      :enter(role, outfit) => "[Enter R{role} as O{outfit}]|"
      :exit(role) => "[Exit R{role}]|"
      :words(count) => "ALL:{" la".repeat(count)}|"
      :pause(seconds) => "[Pause {seconds}]|"
    })
  }

  text
}

// Returns the roles of each entrance that one actor, playing these roles, couldn't make.
fn Production.rehearse(self, roles: [Size]) -> List<(Size, Size)> {
  var missed = List<(Size, Size)>(), onstage = List<(Size, Size)>()

  // The turns that have ended since the last entrance, with the words and seconds since each.
  var resting = List<(Size, Size, Int, Int)>()
  for (event, is_struck) in @events {
    if is_struck { continue }
    match event {
      :words(count) => for edit rest in resting { rest.2 += count }
      :pause(seconds) => for edit rest in resting { rest.3 += seconds }
      :exit(role) => if onstage.find_where(each => each.0 == role) is some(at) {
        resting.push((role, onstage.remove(at).1, 0, 0))
      }
      :enter(role, outfit) => if roles.has(role) {
        for (other, _) in onstage { missed.push((other, role)) }
        for (other, worn, words, seconds) in resting.take() {
          is_ready = worn == outfit
            or (@times[worn][outfit] is some(needed) and words * 60 >= (needed - seconds) * @pace)
          if not is_ready { missed.push((other, role)) }
        }

        onstage.push((role, outfit))
      }
    }
  }

  missed
}

test "in rehearsal, only pinned roles miss entrances, and just those are shown" (seed: u64) {
  var rng = random.new(seed)
  production = random_production(edit rng)
  plan = plan_of(production.written())
  numbers = plan.roles.map(role => Size(role.name[1..].to_int() else panic("it's R and a number")))

  var missed = List<(Size, Size)>()
  for actor in 0..company_size {
    missed.append(production.rehearse(plan.roles_of(actor).map(role => numbers[role])))
  }

  expect missed.all(((a, b)) => production.pins[a] is not none and production.pins[b] is not none)
  shown = plan.conflicts().map(change => (numbers[change.from.role], numbers[change.to.role]))
  expect shown.sorted() == missed.sorted()

  for role, number in numbers {
    is_played = production.events.any(((event, is_struck)) => {
      not is_struck and event is :enter(entering, _) and entering == number
    })

    expect plan.uncast.has(role) == (is_played and plan.cast[role] is none)
    if production.pins[number] is some(actor) { expect plan.actor_name(role) == "Actor {actor}" }
  }
}

test "a plan that's saved is the plan that's opened next time" (seed: u64) {
  var rng = random.new(seed)
  var source = play_file.parse(random_production(edit rng).written().replace("|", "\n"))
  plan = Plan(source)
  plan.record_in(edit source)
  expect Plan(play_file.parse(play_file.format(source))).cast == plan.cast
}

test "at nineteen parts and seven actors, the search always runs to its end" (seed: u64) {
  var rng = random.new(seed), text = "@change * > *: 1:00|"
  for actor in 0..7 { text.add("@actor Actor {actor}|") }
  for _ in 0..5 + rng.below(20) {
    present = Set.of(List.filled_by(2 + rng.below(6), _ => "R{rng.below(19)}")).keys()
    text.add("[Enter {present.join(", ")}]|")
    for name in present { text.add("{name}:{" la".repeat(1 + rng.below(20))}|") }
    text.add("[Exeunt]|[Pause {rng.below(200)}]|")
  }

  expect plan_of(text).is_fullest
}
