// Says what an edit has done to the casting. Recasting may get round a change that a cut has made
// too tight, and the director still has to hear of it.
import ./casting { Actor }
import ./changes { Change, Turn }
import ./plan { Plan }
import ./script { Cue }
import ./sharing { Fit }
import ./wording

// The most pressing comes first.
pub type Tone = conflict | uncast | moved | quick

pub data Notice { tone: Tone, text: Text }

// The rule: each conflict is told, unless it was listed before the edit.
pub spec fn tells_conflicts(before: Plan, after: Plan, notices: [Notice]) -> Bool {
  every change in at_stake(after) {
    if change.is_conflict() and not was_listed(before, after, change) {
      is_told(after, change, notices)
    }
  }
}

pub spec fn tells_all_conflicts(plan: Plan, notices: [Notice]) -> Bool {
  every change in at_stake(plan) {
    if change.is_conflict() { is_told(plan, change, notices) }
  }
}

// The changes that the actors would have if nobody were recast, and those that they do have.
spec fn at_stake(plan: Plan) -> [Change] {
  changes.for_cast(plan.backstage, plan.roles, plan.previous, plan.actors.size) + plan.changes
}

spec fn is_told(plan: Plan, change: Change, notices: [Notice]) -> Bool {
  any notice in notices {
    notice.tone is :conflict and notice.text == sentence(plan, change)
  }
}

// The same actor had it with the same times, at the same line, or as many lines on as were added.
spec fn was_listed(before: Plan, after: Plan, change: Change) -> Bool {
  any earlier in before.changes {
    earlier.fit == change.fit
      and is_same_turn(before, earlier.from, after, change.from)
      and is_same_turn(before, earlier.to, after, change.to)
      and before.name_of(before.cast.get(earlier.from.role) else none)
        == after.name_of(after.previous.get(change.from.role) else none)
      and (wording.line_of(change) == wording.line_of(earlier)
        or wording.line_of(change) == wording.line_of(earlier) + after.cues.size - before.cues.size)
  }
}

spec fn is_same_turn(before: Plan, earlier: Turn, after: Plan, turn: Turn) -> Bool {
  before.roles.get(earlier.role)?.name == after.roles.get(turn.role)?.name
    and earlier.appearance.outfit == turn.appearance.outfit
}

pub fn between(before: Plan, after: Plan) -> List<Notice> {
  claim tells_conflicts(before, after, result)

  // The screen has room for only the first few, so nothing comes before a conflict.
  claim every later in 0..result.size {
    every earlier in 0..later {
      if result[later].tone is :conflict { result[earlier].tone is :conflict }
    }
  }

  notices =
    notices_of(after, strained(before, after, changes_to_judge(after))) + moves(before, after)
  notices.sorted_by(notice => Int(notice.tone))
}

// Returns what has stopped working since the file was saved, as when the shop has edited it.
pub fn on_opening(plan: Plan) -> List<Notice> {
  claim tells_all_conflicts(plan, result)

  broken = changes_to_judge(plan).filter(change => change.is_conflict())
  var notices = notices_of(plan, broken)
  for role, actor in plan.previous {
    if actor is some(at) and move_notice(plan, role, plan.actors[at]) is some(notice) {
      notices.push(notice)
    }
  }

  notices
}

// The changes that the actors would have in the edited play, if nobody were recast, and any
// conflict between two pins that recasting has exposed, by taking away the role between them.
fn changes_to_judge(plan: Plan) -> List<Change> {
  claim every change in at_stake(plan) {
    if change.is_conflict() { result.has(change) }
  }

  standing = changes.for_cast(plan.backstage, plan.roles, plan.previous, plan.actors.size)
  standing + plan.conflicts().filter(change => not standing.has(change))
}

// A change as the director knows it. This goes by names, since an edit may renumber the roles.
data Listing { actor: Text, from: (Text, Text), to: (Text, Text), fit: Fit, line: Size }

// Returns each quick or impossible change that wasn't there before, with the times that it has now.
fn strained(before: Plan, after: Plan, judged: [Change]) -> List<Change> {
  claim every change in judged {
    if change.is_conflict() and not was_listed(before, after, change) { result.has(change) }
  }

  untouched = shared_start(before.cues, after.cues)
  added = after.cues.size - before.cues.size
  var known = Set<Listing>()
  for change in before.changes {
    invariant every each in known {
      any earlier in before.changes {
        describes(each, before, before.cast, earlier)
          and (each.line == wording.line_of(earlier)
            or each.line == wording.line_of(earlier) + added)
      }
    }

    was = listing(before, before.cast, change)
    if moved_to(was.line, untouched, added) is some(line) { known.add(Listing { ..was, line }) }
  }

  var found = List<Change>()
  for at, change in judged {
    invariant every each in judged[..at] {
      if each.is_conflict() and not was_listed(before, after, each) { found.has(each) }
    }

    if change.is_quick() and not known.has(listing(after, after.previous, change)) {
      found.push(change)
    }
  }

  found
}

// Returns how many lines come before the first that differs.
fn shared_start(before: [Cue], after: [Cue]) -> Size {
  shorter = min(before.size, after.size)
  for line in 0..shorter {
    if before[line] != after[line] { return line }
  }

  shorter
}

// Returns where a line is once some have been added at `at`, or none if it's among those removed.
fn moved_to(line: Size, at: Size, added: Int) -> Size? {
  if line < at { line } else if line + added >= at { line + added } else { none }
}

spec fn describes(each: Listing, plan: Plan, cast: [Actor?], change: Change) -> Bool {
  plan.name_of(cast.get(change.from.role) else none) == each.actor
    and plan.roles.get(change.from.role)?.name == each.from.0
    and plan.roles.get(change.to.role)?.name == each.to.0
    and change.from.appearance.outfit == each.from.1
    and change.to.appearance.outfit == each.to.1
    and change.fit == each.fit
}

fn listing(plan: Plan, cast: [Actor?], change: Change) -> Listing {
  claim describes(result, plan, cast, change) and result.line == wording.line_of(change)

  Listing {
    actor: actor_in(plan, cast, change),
    from: role_and_outfit(plan, change.from),
    to: role_and_outfit(plan, change.to),
    fit: change.fit,
    line: wording.line_of(change),
  }
}

fn role_and_outfit(plan: Plan, turn: Turn) -> (Text, Text) {
  (plan.roles[turn.role].name, turn.appearance.outfit)
}

fn actor_in(plan: Plan, cast: [Actor?], change: Change) -> Text {
  plan.actors[cast[change.from.role] else panic("the change comes from this casting")]
}

fn notices_of(plan: Plan, listed: [Change]) -> List<Notice> {
  claim every change in listed {
    if change.is_conflict() { is_told(plan, change, result) }
  }

  listed.map(change => notice_of(plan, change))
}

fn notice_of(plan: Plan, change: Change) -> Notice {
  Notice {
    tone: if change.is_conflict() { :conflict } else { :quick },
    text: sentence(plan, change),
  }
}

fn sentence(plan: Plan, change: Change) -> Text {
  "{actor_in(plan, plan.previous, change)}: {wording.sentence(plan, change)}"
}

fn moves(before: Plan, after: Plan) -> List<Notice> {
  var had = Map<Text, Text?>(), notices = List<Notice>()
  for at, role in before.roles { had[role.name] = before.actor_name(at) }
  for at, role in after.roles {
    if move_notice(after, at, had.get(role.name) else none) is some(notice) { notices.push(notice) }
  }

  notices
}

fn move_notice(plan: Plan, role: Size, had: Text?) -> Notice? {
  name = plan.roles[role].name
  if plan.roles[role].is_cut() { return none }
  match (had, plan.actor_name(role)) {
    (some(was), some(now)) if was != now => Notice {
      tone: :moved,
      text: "{name} moves from {was} to {now}",
    }
    (some(was), none) => Notice { tone: :uncast, text: "{name} is now uncast, and was {was}'s" }
    (none, some(now)) => Notice { tone: :moved, text: "{name} goes to {now}" }
    else => none
  }
}
