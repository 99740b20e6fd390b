// Puts a plan's facts into words, for both the screen and the export.
import ./casting { Actor, positions }
import ./changes { Change, Turn }
import ./constraints { Constraint }
import ./limits { Limit }
import ./plan { Plan }
import ./seconds

// Returns a role, and its outfit if that has another name.
pub fn turn(plan: Plan, each: Turn) -> Text {
  name = plan.roles[each.role].name
  if each.appearance.outfit == name { name } else { "{name} as {each.appearance.outfit}" }
}

pub fn from_and_to(plan: Plan, change: Change) -> Text {
  joint = if change.fit is :together { "and" } else { "→" }
  "{turn(plan, change.from)} {joint} {turn(plan, change.to)}"
}

pub fn verdict(change: Change) -> Text {
  match change.fit {
    :together => "onstage together"
    :untimed(_) => "not timed by the shop"
    :too_tight(offstage, needed) => "{seconds.show(needed - offstage)} short"
    :in_time(offstage, needed) => "{seconds.show(offstage - needed)} to spare"
  }
}

// Returns the time that the actor is off, and the time that the shop needs.
pub fn times(change: Change) -> (Text, Text) {
  match change.fit {
    :together => ("-", "-")
    :untimed(offstage) => (seconds.show(offstage), "?")
    :too_tight(offstage, needed) | :in_time(offstage, needed) =>
      (seconds.show(offstage), seconds.show(needed))
  }
}

// Returns the line at which a change begins, or at which two roles meet.
pub fn line_of(change: Change) -> Size {
  if change.fit is :together { change.to.appearance.enters } else { change.from.appearance.exits }
}

pub fn sentence(plan: Plan, change: Change) -> Text {
  (offstage, needed) = times(change)
  detail = if change.fit is :together | :untimed(_) {
    ""
  } else {
    " (off {offstage}, needs {needed})"
  }

  "{from_and_to(plan, change)}: {verdict(change)}{detail} at line {line_of(change) + 1}"
}

// Returns the sentence for a change that's in the plan, after its actor's name.
pub fn actors_sentence(plan: Plan, change: Change) -> Text {
  "{actor_of(plan, change)}: {sentence(plan, change)}"
}

pub fn actor_of(plan: Plan, change: Change) -> Text {
  plan.actor_name(change.from.role) else panic("a change in the plan has an actor")
}

pub fn limit_label(limit: Limit) -> Text {
  match limit {
    :shortlist(role, actor) => "{actor} on {role}'s shortlist"
    :apart(role, other) => "{role} kept apart from {other}"
    :double(role, other) => "{role} doubled with {other}"
  }
}

// Returns a sentence for each kind of limit that this name has.
pub fn limits_on(plan: Plan, name: Str) -> Text {
  var actors = List<Text>(), apart = List<Text>(), doubles = List<Text>()
  for limit in plan.limits {
    if not limit.is_on(name) { continue }
    match limit {
      :shortlist(_, actor) => actors.push(actor)
      :apart(role, other) => apart.push(if role == name { other } else { role })
      :double(role, other) => doubles.push(if role == name { other } else { role })
    }
  }

  chained = plan.chains.members(name).filter(other => other != name and not doubles.has(other))
  sentences = [
    listing("Shortlist:", actors),
    listing("Kept apart from", apart),
    listing("Doubled with", doubles),
    listing("Its chain also has", chained),
  ].join("")
  sentences.trim_end()
}

fn listing(opening: Str, names: [Text]) -> Text {
  if names.is_empty() { "" } else { "{opening} {names.join(", ")}. " }
}

// Returns a line for each role's shortlist, and then one for each pair.
pub fn all_limits(plan: Plan) -> List<Text> {
  var shortlists = Map<Text, List<Text>>(), pairs = List<Text>()
  for limit in plan.limits {
    match limit {
      :shortlist(role, actor) => shortlists.get_or_insert(role, []).push(actor)
      :apart(role, other) => pairs.push("Kept apart: {role} and {other}")
      :double(role, other) => pairs.push("Doubled: {role} and {other}")
    }
  }

  shortlists.map((role, actors) => "Shortlist for {role}: {actors.join(", ")}") + pairs
}

// Returns the sentence for a limit that the pins break.
pub fn breach(plan: Plan, broken: Constraint) -> Text {
  names = broken.roles().map(role => plan.roles[role].name)
  match broken {
    :barred(role, _) => "{names[0]} is pinned to {holder(plan, role)}, who isn't on its shortlist"
    :apart(role, _) =>
      "{names[0]} and {names[1]} are kept apart, but both pinned to {holder(plan, role)}"
    :double(role, other) =>
      "{names[0]} and {names[1]} are doubled, but pinned to {holder(plan, role)} and "
        + "{holder(plan, other)}{rest_of_chain(plan, names[0], names[1])}"
  }
}

fn rest_of_chain(plan: Plan, role: Str, other: Str) -> Text {
  if plan.limits.has(Limit.double(role, other).in_order()) { return "" }
  rest = plan.chains.members(role).filter(name => name != role and name != other)
  " (their chain also has {rest.join(", ")})"
}

// Returns the heading that a line comes under.
pub fn scene_at(plan: Plan, line: Size) -> Text {
  for cue in reverse plan.cues[..line + 1] {
    if cue.meaning is :heading(title) and not cue.is_struck { return title }
  }

  ""
}

pub fn role_names(plan: Plan, roles: [Size]) -> Text {
  roles.map(role => plan.roles[role].name).join(", ")
}

// Returns what stands between a role and each of the actors.
pub fn why_uncast(plan: Plan, role: Size) -> List<Text> {
  if why_nobody(plan, role) is some(reason) { return [reason] }
  List.filled_by(plan.actors.size, actor => why_not(plan, actor, role))
}

// Returns the reason for an uncast role, if it's the same for the whole company.
pub fn why_nobody(plan: Plan, role: Size) -> Text? {
  if plan.own_obstacle(role) is some(own)
      and positions(plan.actors.size).all(actor => plan.limit_against(actor, role) is none) {
    return "Its own change, {sentence(plan, own)}"
  }

  if plan.actors.is_empty() { "There are no actors in the company." } else { none }
}

pub fn why_not(plan: Plan, actor: Actor, role: Size) -> Text {
  reason = reason_against(plan, actor, role) else panic("a role is uncast only if nobody is free")
  "{plan.actors[actor]}: {reason}"
}

// Returns the first thing that stops the actor adding this role to hers, or none if she's free.
pub fn reason_against(plan: Plan, actor: Actor, role: Size) -> Text? {
  name = plan.roles[role].name
  match plan.limit_against(actor, role) {
    some(:barred(_, _)) => "not on the shortlist for {name}"
    some(:double(first, second)) => {
      other = if first == role { second } else { first }
      "{name} is doubled with {plan.roles[other].name}, which {holder(plan, other)} has"
    }
    some(:apart(first, second)) =>
      "{name} is kept apart from {plan.roles[if first == role { second } else { first }].name}"
    none => sentence(plan, try plan.obstacle_for(actor, role))
  }
}

// Returns the actor of a role that's on one side of a broken limit.
pub fn holder(plan: Plan, role: Size) -> Text {
  plan.actor_name(role) else panic("a role that breaks a limit has an actor")
}

// Something that may make the plan wrong, and the line to look at, if it's in the script.
pub data Doubt { text: Text, line: Size? = none }

pub fn doubts(plan: Plan) -> List<Doubt> {
  var found =
    plan.warnings.map(each => Doubt { text: "Line {each.line + 1}: {each.text}", line: each.line })
  for role in plan.stray_pins {
    found.push(Doubt { text: "{role} is pinned, but isn't in the script" })
  }

  for role in plan.stray_limits {
    found.push(Doubt { text: "{role} has a limit, but isn't in the script" })
  }

  for outfit in plan.stray_outfits {
    found.push(Doubt { text: "The shop has a time for {outfit}, which nobody in the script wears" })
  }

  if not plan.is_fullest {
    found.push(Doubt { text: "The search was cut short, so a fuller casting may exist" })
  } else if not plan.is_steadiest {
    found.push(Doubt { text: "The search was cut short, so a casting with fewer moves may exist" })
  }

  found
}
