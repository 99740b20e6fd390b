// Says what an edit has done to the casting. Recasting may get round a change that a cut has made
// too tight, and the director still has to hear of it.
import ./casting { Actor }
import ./changes { Change, Turn }
import ./plan { Plan }
import ./script { Cue }
import ./sharing { Fit }
import ./wording

// The most pressing comes first.
pub type Tone = conflict | uncast | moved | quick

pub data Notice { tone: Tone, text: Text }

pub fn between(before: Plan, after: Plan) -> List<Notice> {
  notices = strained(before, after).map(change => notice_of(after, change)) + moves(before, after)
  notices.sorted_by(notice => Int(notice.tone))
}

// Returns what has stopped working since the file was saved, as when the shop has edited it.
pub fn on_opening(plan: Plan) -> List<Notice> {
  broken = changes_to_judge(plan).filter(change => change.is_conflict())
  var notices = broken.map(change => notice_of(plan, change))
  for role, actor in plan.previous {
    if actor is some(at) and move_notice(plan, role, plan.actors[at]) is some(notice) {
      notices.push(notice)
    }
  }

  notices
}

// The changes that the actors would have in the edited play, if nobody were recast, and any
// conflict between two pins that recasting has exposed, by taking away the role between them.
fn changes_to_judge(plan: Plan) -> List<Change> {
  standing = changes.for_cast(plan.backstage, plan.roles, plan.previous, plan.actors.size)
  standing + plan.conflicts().filter(change => not standing.has(change))
}

// A change as the director knows it. This goes by names, since an edit may renumber the roles.
data Listing { actor: Text, from: (Text, Text), to: (Text, Text), fit: Fit, line: Size }

// Returns each quick or impossible change that wasn't there before, with the times that it has now.
fn strained(before: Plan, after: Plan) -> List<Change> {
  untouched = shared_start(before.cues, after.cues)
  added = after.cues.size - before.cues.size
  var known = Set<Listing>()
  for change in before.changes {
    was = listing(before, before.cast, change)
    if moved_to(was.line, untouched, added) is some(line) { known.add(Listing { ..was, line }) }
  }

  changes_to_judge(after)
    .filter(change => change.is_quick() and not known.has(listing(after, after.previous, change)))
}

// Returns how many lines come before the first that differs.
fn shared_start(before: [Cue], after: [Cue]) -> Size {
  shorter = min(before.size, after.size)
  for line in 0..shorter {
    if before[line] != after[line] { return line }
  }

  shorter
}

// Returns where a line is once some have been added at `at`, or none if it's among those removed.
fn moved_to(line: Size, at: Size, added: Int) -> Size? {
  if line < at { line } else if line + added >= at { line + added } else { none }
}

fn listing(plan: Plan, cast: [Actor?], change: Change) -> Listing {
  Listing {
    actor: actor_in(plan, cast, change),
    from: role_and_outfit(plan, change.from),
    to: role_and_outfit(plan, change.to),
    fit: change.fit,
    line: wording.line_of(change),
  }
}

fn role_and_outfit(plan: Plan, turn: Turn) -> (Text, Text) {
  (plan.roles[turn.role].name, turn.appearance.outfit)
}

fn actor_in(plan: Plan, cast: [Actor?], change: Change) -> Text {
  plan.actors[cast[change.from.role] else panic("the change comes from this casting")]
}

fn notice_of(plan: Plan, change: Change) -> Notice {
  Notice {
    tone: if change.is_conflict() { :conflict } else { :quick },
    text: "{actor_in(plan, plan.previous, change)}: {wording.sentence(plan, change)}",
  }
}

fn moves(before: Plan, after: Plan) -> List<Notice> {
  var had = Map<Text, Text?>(), notices = List<Notice>()
  for at, role in before.roles { had[role.name] = before.actor_name(at) }
  for at, role in after.roles {
    if move_notice(after, at, had.get(role.name) else none) is some(notice) { notices.push(notice) }
  }

  notices
}

fn move_notice(plan: Plan, role: Size, had: Text?) -> Notice? {
  name = plan.roles[role].name
  if plan.roles[role].is_cut() { return none }
  match (had, plan.actor_name(role)) {
    (some(was), some(now)) if was != now => Notice {
      tone: :moved,
      text: "{name} moves from {was} to {now}",
    }
    (some(was), none) => Notice { tone: :uncast, text: "{name} is now uncast, and was {was}'s" }
    (none, some(now)) => Notice { tone: :moved, text: "{name} goes to {now}" }
    else => none
  }
}
