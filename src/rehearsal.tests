// A rehearsal is a model that's written from the spec. It plays the script line by line, with a
// stopwatch for each actor, and shares no code with the program.
import random
import ./changes { Change }
import ./constraints { Constraint }
import ./plan { Plan }

pub type Event =
  | enter(role: Size, outfit: Size)
  | exit(Size)
  | words(speaker: Size?, count: Size)
  | pause(Size)

pub data Production {
  events: List<(Event, Bool)>,
  pace: Int,
  times: List<List<Size?>>,
  pins: List<Size?>,
  standing: List<Size?> = [],
  broad_times: List<BroadTime> = [],
  // Each of these is a role and an actor, or two roles.
  shortlisted: List<(Size, Size)> = [],
  apart: List<(Size, Size)> = [],
  doubled: List<(Size, Size)> = [],
}

// A role whose actor isn't on its shortlist, or two roles against a limit, the lower number first.
pub type Breach = unlisted(Size) | shared(Size, Size) | split(Size, Size)

// A time that has `*` in place of one outfit, or both.
pub data BroadTime { from: Size?, to: Size?, seconds: Size }

// An entrance that an actor couldn't make, at this line, because of her appearance as `from`.
pub data Miss { from: Size, to: Size, line: Size }

// A change or a meeting, as the stopwatch has it. `offstage` is none for a meeting, and `needed` is
// none if the shop hasn't said.
pub data Timed {
  from: Size,
  to: Size,
  line: Size,
  offstage: Int? = none,
  needed: Int? = none,
  is_missed: Bool,
}

pub const role_count = 5
const outfit_count = 3
pub const company_size = 2

fn random_production(edit rng: random.Rng) -> Production {
  var events = List<(Event, Bool)>(), is_on = List.filled(role_count, false)
  for _ in 0..rng.below(40) {
    (role, is_struck) = (rng.below(role_count), rng.below(6) == 0)
    event: Event = match rng.below(5) {
      _ if is_on[role] => :exit(role)
      0 => :enter(role, rng.below(outfit_count))
      1 => :pause(rng.below(4))
      else => :words(none, rng.below(8))
    }

    if not is_struck and event is :enter(_, _) | :exit(_) { is_on[role] = not is_on[role] }
    events.push((event, is_struck))
  }

  times =
    List.filled_by(outfit_count, _ => List.filled_by(outfit_count, _ => Size.of(rng.below(9) - 1)))
  pins = List.filled_by(role_count, _ => Size.of(rng.below(company_size + 5) - 5))
  Production { events, pace: 50 + rng.below(100), times, pins }
}

// Here the roles seldom meet, and the shop has timed only some changes, so whether a doubling works
// mostly turns on what the actor wears in between.
fn random_procession(edit rng: random.Rng) -> Production {
  wardrobe = 6
  var events = List<(Event, Bool)>()
  for _ in 0..4 + rng.below(9) {
    is_struck = rng.below(8) == 0
    present = Set.of(List.filled_by(1 + rng.below(8) / 7, _ => rng.below(role_count))).keys()
    for role in present {
      events.push((:enter(role, rng.below(wardrobe)), is_struck))
      events.push((:words(role, rng.below(3)), is_struck))
    }

    for role in present { events.push((:exit(role), is_struck)) }
    events.push((:pause(rng.below(6)), false))
  }

  times =
    List.filled_by(wardrobe, _ => { List.filled_by(wardrobe, _ => Size.of(rng.below(6) - 2)) })

  pins = List.filled_by(role_count, _ => Size.of(rng.below(company_size + 9) - 9))
  standing = List.filled_by(role_count, _ => Size.of(rng.below(company_size + 1) - 1))
  Production { events, pace: 60, times, pins, standing }
}

// Here each role has one outfit, so the same change comes round again and again.
pub fn random_round(edit rng: random.Rng) -> Production {
  var production = random_procession(edit rng)
  production.events.clear()
  for _ in 0..4 + rng.below(8) {
    role = rng.below(3)
    production.events.append([(:enter(role, role), false), (:exit(role), false)])
    for _ in 0..rng.below(4) { production.events.push((:words(none, 1), rng.below(6) == 0)) }
  }

  production.broad_times = [BroadTime { from: none, to: none, seconds: 2 }]
  production.pins = List.filled_by(role_count, _ => Size.of(rng.below(3) - 2))
  production
}

fn with_broad_times(take production: Production, edit rng: random.Rng) -> Production {
  outfits = List.filled_by(production.times.size + 1, at => Size.of(at - 1))
  for from in outfits {
    for to in outfits {
      if (from is none or to is none) and rng.below(2) == 0 {
        production.broad_times.push(BroadTime { from, to, seconds: rng.below(6) })
      }
    }
  }

  production
}

pub fn any_production(seed: u64) -> Production {
  var rng = random.new(seed)
  match each(0..3) {
    0 => random_production(edit rng)
    1 => random_procession(edit rng)
    else => with_broad_times(random_procession(edit rng), edit rng)
  }
}

// Its limits may be repeated, and may name one role more than the script can have.
pub fn limited_production(seed: u64) -> Production {
  var production = any_production(seed), rng = random.new(~seed)
  for _ in 0..1 + rng.below(6) {
    role = rng.below(role_count + 1)
    other = (role + 1 + rng.below(role_count)) % (role_count + 1)
    match rng.below(3) {
      0 => production.shortlisted.push((role, rng.below(company_size)))
      1 => production.apart.push((role, other))
      else => production.doubled.push((role, other))
    }
  }

  production
}

pub fn Production.written(self) -> Text {
  var text = "@pace {@pace}\n"
  for actor in 0..company_size { text.add("@actor Actor {actor}\n") }
  for from, row in @times {
    for to, time in row {
      if from != to and time is some(seconds) { text.add("@change O{from} > O{to}: {seconds}\n") }
    }
  }

  for time in @broad_times {
    (from, to) = (time.from.map(at => "O{at}") else "*", time.to.map(at => "O{at}") else "*")
    text.add("@change {from} > {to}: {time.seconds}\n")
  }

  for (role, actor) in @shortlisted { text.add("@shortlist R{role}: Actor {actor}\n") }
  for (role, other) in @apart { text.add("@apart R{role}, R{other}\n") }
  for (role, other) in @doubled { text.add("@double R{role}, R{other}\n") }
  for role, pin in @pins {
    if pin is some(actor) { text.add("@pin R{role}: Actor {actor}\n") }
  }

  for role, had in @standing {
    if had is some(actor) { text.add("@cast R{role}: Actor {actor}\n") }
  }

  for (event, is_struck) in @events {
    text.add(if is_struck { "~" } else { "" })
    text.add(match event {
      :enter(role, outfit) => "[Enter R{role} as O{outfit}]\n"
      :exit(role) => "[Exit R{role}]\n"
      :words(none, count) => "ALL:{" la".repeat(count)}\n"
      :words(some(role), count) => "R{role}:{" la".repeat(count)}\n"
      :pause(seconds) => "[Pause {seconds}]\n"
    })
  }

  text
}

// Of the times that cover a change, those that name the most outfits count, and of those the
// longest.
fn Production.time_for(self, worn: Size, outfit: Size) -> Size? {
  covering =
    @broad_times.filter(time => (time.from else worn) == worn and (time.to else outfit) == outfit)
  @times[worn][outfit]
    else covering.max_by(
      time => (time.from is not none or time.to is not none, time.seconds)
    )?.seconds
}

// Returns each entrance that one actor, playing these roles, couldn't make.
pub fn Production.rehearse(self, roles: [Size]) -> List<Miss> {
  @time_changes(roles)
    .filter(timed => timed.is_missed)
    .map(timed => Miss { from: timed.from, to: timed.to, line: timed.line })
}

// Returns all the changes and meetings of one actor who plays these roles.
pub fn Production.time_changes(self, roles: [Size]) -> List<Timed> {
  var found = List<Timed>(), onstage = List<(Size, Size)>()

  // The turns that have ended since the last entrance, with the words and seconds since each.
  var resting = List<(Size, Size, Int, Int)>()
  for line, (event, is_struck) in @events {
    if is_struck { continue }
    match event {
      :words(_, count) => for edit rest in resting { rest.2 += count }
      :pause(seconds) => for edit rest in resting { rest.3 += seconds }
      :exit(role) => if onstage.find_where(each => each.0 == role) is some(at) {
        resting.push((role, onstage.remove(at).1, 0, 0))
      }
      :enter(role, outfit) => if roles.has(role) {
        for (other, _) in onstage {
          found.push(Timed { from: other, to: role, line, is_missed: true })
        }

        for (other, worn, words, seconds) in resting.take() {
          if worn == outfit { continue }
          needed = @time_for(worn, outfit)
          is_ready = needed is some(time) and words * 60 >= (time - seconds) * @pace
          offstage = seconds + words * 60 / @pace
          found.push(Timed {
            from: other,
            to: role,
            line,
            offstage,
            needed,
            is_missed: not is_ready,
          })
        }

        onstage.push((role, outfit))
      }
    }
  }

  found
}

pub fn Production.is_excused(self, miss: Miss) -> Bool {
  @pins[miss.from] is not none and @pins[miss.to] is not none
}

fn Production.is_played(self, role: Size) -> Bool {
  @events.any(((event, is_struck)) => not is_struck and event is :enter(who, _) and who == role)
}

fn Production.chain_from(self, role: Size) -> Set<Size> {
  var reached = Set.of([role])
  for _ in @doubled {
    for (one, other) in @doubled {
      if reached.has(one) or reached.has(other) { reached.extend([one, other]) }
    }
  }

  reached
}

// Returns the limits that are broken if the roles have these actors.
pub fn Production.breaches(self, cast: [Size?]) -> List<Breach> {
  var found = List<Breach>(), played = List<(Size, Size)>()
  for role, given in cast {
    if given is some(actor) and @is_played(role) { played.push((role, actor)) }
  }

  for at, (role, actor) in played {
    if @shortlisted.any(entry => entry.0 == role) and not @shortlisted.has((role, actor)) {
      found.push(:unlisted(role))
    }

    for (other, his) in played[at + 1..] {
      if his == actor and (@apart.has((role, other)) or @apart.has((other, role))) {
        found.push(:shared(role, other))
      }

      if his != actor and @chain_from(role).has(other) { found.push(:split(role, other)) }
    }
  }

  found
}

// Returns the actor of each of the model's roles.
pub fn cast_of(plan: Plan) -> List<Size?> {
  var cast: List<Size?> = List.filled(role_count, none)
  for role, number in numbers_of(plan) { cast[number] = plan.cast[role] }
  cast
}

// Returns the model's number for each of the plan's roles.
pub fn numbers_of(plan: Plan) -> List<Size> {
  plan.roles.map(role => Size(role.name[1..].to_int() else panic("it's R and a number")))
}

pub fn miss_of(numbers: [Size], change: Change) -> Miss {
  (from, to) = (numbers[change.from.role], numbers[change.to.role])
  Miss { from, to, line: change.to.appearance.enters }
}

pub fn breach_of(numbers: [Size], broken: Constraint) -> Breach {
  named = broken.roles().map(role => numbers[role]).sorted()
  match broken {
    :barred(_, _) => :unlisted(named[0])
    :apart(_, _) => :shared(named[0], named[1])
    :double(_, _) => :split(named[0], named[1])
  }
}

pub fn timed_of(numbers: [Size], change: Change) -> Timed {
  Miss { from, to, line } = miss_of(numbers, change)
  timed = Timed { from, to, line, is_missed: change.is_conflict() }
  match change.fit {
    :together => timed
    :untimed(offstage) => Timed { ..timed, offstage }
    :too_tight(offstage, needed) | :in_time(offstage, needed) => Timed { ..timed, offstage, needed }
  }
}
