// Says what an edit has done to the casting. Recasting may get round a change that a cut has made
// too tight, and the director still has to hear of it.
import ./casting { Actor }
import ./changes { Change, Turn }
import ./constraints { Constraint, breaks }
import ./merging { Revision }
import ./plan { Plan }
import ./play { Play }
import ./renaming { Renaming, name_after }
import ./script { Cue }
import ./seconds { Seconds }
import ./sharing { Fit }
import ./shop { Shop }
import ./wording

// The most pressing comes first.
pub type Tone = conflict | overruled | uncast | moved | quick

pub data Notice { tone: Tone, text: Text }

// The rule: each conflict that the actors have is told, and so is each that they'd have if they
// kept the roles of the play as it was, unless it was listed before the edit. The same goes for
// each limit that's broken. A role that the edit renamed is still the same role.
pub spec fn tells_conflicts(
  was: Play,
  before: Plan,
  renaming: Renaming?,
  after: Plan,
  notices: [Notice],
) -> Bool {
  tells_new(before, renaming, after, after.casting_from(was, renaming), notices)
    and tells_new(before, renaming, after, after.cast, notices)
    and tells_new_breaches(before, renaming, after, notices)
    and has_conflicts_first(notices)
}

pub spec fn tells_all_conflicts(plan: Plan, notices: [Notice]) -> Bool {
  tells_all(plan, plan.previous, notices)
    and tells_all(plan, plan.cast, notices)
    and tells_all_breaches(plan, notices)
    and has_conflicts_first(notices)
}

spec fn tells_new(
  before: Plan,
  renaming: Renaming?,
  after: Plan,
  cast: [Actor?],
  notices: [Notice],
) -> Bool {
  every change in changes_of(after, cast) {
    if change.is_conflict() and not was_listed(before, renaming, after, cast, change) {
      is_told(after, cast, change, notices)
    }
  }
}

spec fn tells_all(plan: Plan, cast: [Actor?], notices: [Notice]) -> Bool {
  every change in changes_of(plan, cast) {
    if change.is_conflict() { is_told(plan, cast, change, notices) }
  }
}

spec fn tells_new_breaches(
  before: Plan,
  renaming: Renaming?,
  after: Plan,
  notices: [Notice],
) -> Bool {
  every constraint in after.constraints {
    if breaks(after.cast, constraint) {
      notices.has(breach_notice(after, constraint)) or any earlier in before.constraints {
        breaks(before.cast, earlier)
          and parties(before, earlier, renaming) == parties(after, constraint)
      }
    }
  }
}

spec fn tells_all_breaches(plan: Plan, notices: [Notice]) -> Bool {
  every constraint in plan.constraints {
    if breaks(plan.cast, constraint) { notices.has(breach_notice(plan, constraint)) }
  }
}

// The screen has room for only the first few.
spec fn has_conflicts_first(notices: [Notice]) -> Bool {
  every later in 0..notices.size {
    every earlier in 0..later {
      if notices[later].tone is :conflict { notices[earlier].tone is :conflict }
    }
  }
}

spec fn is_told(plan: Plan, cast: [Actor?], change: Change, notices: [Notice]) -> Bool {
  notices.has(Notice { tone: :conflict, text: sentence(plan, cast, change) })
}

// The same actor had it with the same times, at the same line, or as many lines on as were added.
spec fn was_listed(
  before: Plan,
  renaming: Renaming?,
  after: Plan,
  cast: [Actor?],
  change: Change,
) -> Bool {
  any earlier in before.changes {
    earlier.fit == change.fit
      and is_same_turn(before, earlier.from, renaming, after, change.from)
      and is_same_turn(before, earlier.to, renaming, after, change.to)
      and before.name_of(before.cast.get(earlier.from.role) else none)
        == after.name_of(cast.get(change.from.role) else none)
      and (wording.line_of(change) == wording.line_of(earlier)
        or wording.line_of(change) == wording.line_of(earlier) + after.cues.size - before.cues.size)
  }
}

spec fn is_same_turn(
  before: Plan,
  earlier: Turn,
  renaming: Renaming?,
  after: Plan,
  turn: Turn,
) -> Bool {
  before.roles.get(earlier.role).map(role => name_after(renaming, role.name))
      == after.roles.get(turn.role)?.name
    and name_after(renaming, earlier.appearance.outfit) == turn.appearance.outfit
}

// `before` is the plan of the play as it was. Undoing, redoing and recasting each bring a casting
// of their own, so `after.previous` needn't be the one that the director was looking at.
pub fn between(was: Play, before: Plan, renaming: Renaming?, after: Plan) -> List<Notice> {
  claim tells_conflicts(was, before, renaming, after, result)

  standing = after.casting_from(was, renaming)
  broken = strained(before, renaming, after, standing).filter(change => change.is_conflict())
  notices = notices_of(after, standing, broken)
    + notices_of(after, after.cast, strained(before, renaming, after, after.cast))
    + new_breaches(before, renaming, after)
    + moves(before, renaming, after)

  // Each kind is there before they're put in order, which loses none. These keep the proof quick.
  prove tells_new(before, renaming, after, standing, notices)
  prove tells_new(before, renaming, after, after.cast, notices)
  prove tells_new_breaches(before, renaming, after, notices)
  in_order(notices)
}

// Returns what has stopped working since the file was saved, as when the shop has edited it.
pub fn on_opening(plan: Plan) -> List<Notice> {
  claim tells_all_conflicts(plan, result)

  in_order(
    all_conflicts(plan, plan.previous)
      + all_conflicts(plan, plan.cast)
      + all_breaches(plan)
      + moves_on_opening(plan)
  )
}

fn moves_on_opening(plan: Plan) -> List<Notice> {
  var notices = List<Notice>()
  for role, actor in plan.previous {
    if actor is some(at) and move_notice(plan, role, plan.actors[at]) is some(notice) {
      notices.push(notice)
    }
  }

  notices
}

// Adds a notice for each time that the director had changed too, and to something else.
pub fn with_overruled(notices: [Notice], mine: Shop, revisions: [Revision]) -> List<Notice> {
  claim every notice in notices { result.has(notice) }
  claim has_conflicts_first(result)

  in_order(notices + revisions.filter_map(revision => overruled_notice(mine, revision)))
}

fn overruled_notice(mine: Shop, revision: Revision) -> Notice? {
  Revision { from, to, was, now } = revision
  had = mine.listed(from, to)
  if had == was or had == now { return none }
  Notice {
    tone: :overruled,
    text: "{from} > {to}: you had {time_or_none(had)}, but the file has {time_or_none(now)}",
  }
}

fn time_or_none(time: Seconds?) -> Text { time.map(length => seconds.show(length)) else "no time" }

fn all_conflicts(plan: Plan, cast: [Actor?]) -> List<Notice> {
  claim tells_all(plan, cast, result)

  notices_of(plan, cast, changes_of(plan, cast).filter(change => change.is_conflict()))
}

fn all_breaches(plan: Plan) -> List<Notice> {
  claim tells_all_breaches(plan, result)

  plan.breaches().map(broken => breach_notice(plan, broken))
}

fn new_breaches(before: Plan, renaming: Renaming?, after: Plan) -> List<Notice> {
  claim tells_new_breaches(before, renaming, after, result)

  known = broken_parties(before, renaming)
  breaches = after.breaches()
  var notices = List<Notice>()
  for at, broken in breaches {
    invariant every each in breaches[..at] {
      known.has(parties(after, each)) or notices.has(breach_notice(after, each))
    }

    if not known.has(parties(after, broken)) { notices.push(breach_notice(after, broken)) }
  }

  notices
}

fn broken_parties(plan: Plan, renaming: Renaming?) -> Set<List<(Text, Text)>> {
  claim every each in result {
    any constraint in plan.constraints {
      breaks(plan.cast, constraint) and parties(plan, constraint, renaming) == each
    }
  }

  Set.of(plan.breaches().map(broken => parties(plan, broken, renaming)))
}

// Returns the roles and their actors, by name, since an edit may renumber them. That tells the kind
// of limit too: two roles of one actor are kept apart, and those of two actors are doubled.
fn parties(plan: Plan, broken: Constraint, renaming: Renaming? = none) -> List<(Text, Text)> {
  broken.roles()
    .map(role => (name_after(renaming, plan.roles[role].name), wording.holder(plan, role)))
    .sorted()
}

fn breach_notice(plan: Plan, broken: Constraint) -> Notice {
  Notice { tone: :conflict, text: wording.breach(plan, broken) }
}

// A conflict that both castings have is told once.
fn in_order(notices: [Notice]) -> List<Notice> {
  claim every notice in notices { result.has(notice) }
  claim has_conflicts_first(result)

  Set.of(notices).keys().sorted_by(notice => Int(notice.tone))
}

fn changes_of(plan: Plan, cast: [Actor?]) -> List<Change> {
  changes.for_cast(plan.backstage, plan.roles, cast, plan.actors.size)
}

// A change as the director knows it. This goes by names, since an edit may renumber the roles.
data Listing { actor: Text, from: (Text, Text), to: (Text, Text), fit: Fit, line: Size }

// Returns each quick or impossible change of this casting that wasn't there before, with its times.
fn strained(before: Plan, renaming: Renaming?, after: Plan, cast: [Actor?]) -> List<Change> {
  claim every change in changes_of(after, cast) {
    if change.is_conflict() and not was_listed(before, renaming, after, cast, change) {
      result.has(change)
    }
  }

  untouched = shared_start(before.cues, after.cues)
  added = after.cues.size - before.cues.size
  var known = Set<Listing>()
  for change in before.changes {
    invariant every each in known {
      any earlier in before.changes {
        describes(each, before, before.cast, earlier, renaming)
          and (each.line == wording.line_of(earlier)
            or each.line == wording.line_of(earlier) + added)
      }
    }

    was = listing(before, before.cast, change, renaming)
    if moved_to(was.line, untouched, added) is some(line) { known.add(Listing { ..was, line }) }
  }

  judged = changes_of(after, cast)
  var found = List<Change>()
  for at, change in judged {
    invariant every each in judged[..at] {
      if each.is_conflict() and not was_listed(before, renaming, after, cast, each) {
        found.has(each)
      }
    }

    if change.is_quick() and not known.has(listing(after, cast, change)) { found.push(change) }
  }

  found
}

// Returns how many lines come before the first that differs.
fn shared_start(before: [Cue], after: [Cue]) -> Size {
  shorter = min(before.size, after.size)
  for line in 0..shorter {
    if before[line] != after[line] { return line }
  }

  shorter
}

// Returns where a line is once some have been added at `at`, or none if it's among those removed.
fn moved_to(line: Size, at: Size, added: Int) -> Size? {
  if line < at { line } else if line + added >= at { line + added } else { none }
}

spec fn describes(
  each: Listing,
  plan: Plan,
  cast: [Actor?],
  change: Change,
  renaming: Renaming?,
) -> Bool {
  plan.name_of(cast.get(change.from.role) else none) == each.actor
    and plan.roles.get(change.from.role).map(role => name_after(renaming, role.name)) == each.from.0
    and plan.roles.get(change.to.role).map(role => name_after(renaming, role.name)) == each.to.0
    and name_after(renaming, change.from.appearance.outfit) == each.from.1
    and name_after(renaming, change.to.appearance.outfit) == each.to.1
    and change.fit == each.fit
}

fn listing(plan: Plan, cast: [Actor?], change: Change, renaming: Renaming? = none) -> Listing {
  claim describes(result, plan, cast, change, renaming) and result.line == wording.line_of(change)

  Listing {
    actor: actor_in(plan, cast, change),
    from: role_and_outfit(plan, change.from, renaming),
    to: role_and_outfit(plan, change.to, renaming),
    fit: change.fit,
    line: wording.line_of(change),
  }
}

fn role_and_outfit(plan: Plan, turn: Turn, renaming: Renaming?) -> (Text, Text) {
  (name_after(renaming, plan.roles[turn.role].name), name_after(renaming, turn.appearance.outfit))
}

fn actor_in(plan: Plan, cast: [Actor?], change: Change) -> Text {
  plan.actors[cast[change.from.role] else panic("the change comes from this casting")]
}

fn notices_of(plan: Plan, cast: [Actor?], listed: [Change]) -> List<Notice> {
  claim every change in listed {
    if change.is_conflict() { is_told(plan, cast, change, result) }
  }

  listed.map(change => notice_of(plan, cast, change))
}

fn notice_of(plan: Plan, cast: [Actor?], change: Change) -> Notice {
  Notice {
    tone: if change.is_conflict() { :conflict } else { :quick },
    text: sentence(plan, cast, change),
  }
}

fn sentence(plan: Plan, cast: [Actor?], change: Change) -> Text {
  "{actor_in(plan, cast, change)}: {wording.sentence(plan, change)}"
}

fn moves(before: Plan, renaming: Renaming?, after: Plan) -> List<Notice> {
  var had = Map<Text, Text?>(), notices = List<Notice>()
  for at, role in before.roles { had[name_after(renaming, role.name)] = before.actor_name(at) }
  for at, role in after.roles {
    if move_notice(after, at, had.get(role.name) else none) is some(notice) { notices.push(notice) }
  }

  notices
}

fn move_notice(plan: Plan, role: Size, had: Text?) -> Notice? {
  name = plan.roles[role].name
  if plan.roles[role].is_cut() { return none }
  match (had, plan.actor_name(role)) {
    (some(was), some(now)) if was != now => Notice {
      tone: :moved,
      text: "{name} moves from {was} to {now}",
    }
    (some(was), none) => Notice { tone: :uncast, text: "{name} is now uncast, and was {was}'s" }
    (none, some(now)) => Notice { tone: :moved, text: "{name} goes to {now}" }
    else => none
  }
}
