// All that the director keeps: the script, the company, the shop's times, the limits and the
// casting.
import system
import unicode
import ./clock { Pace }
import ./limits { Limit }
import ./presence
import ./renaming { Renaming }
import ./script { Cue, Line }
import ./shop { Shop }
import ./stage { Stage }

// Who has a role. Unless it's pinned, this is only the program's last proposal, which is kept so
// that the next one can stay close to it.
pub data Choice { actor: Text, is_pinned: Bool }

// The lines are frozen so that the versions that are kept for undo share them. `choices` is keyed
// by a role's name, and may hold a pin for a role that has left the script. `limits` may name such
// a role too.
pub type Play {
  pub title: Text = "",
  pub pace: Pace = 150,
  pub shop: Shop = Shop(),
  pub readonly lines: List<Frozen<Line>> = [],
  pub readonly actors: List<Text> = [],
  pub readonly choices: Map<Text, Choice> = Map(),
  pub readonly limits: Set<Limit> = Set(),
}
  // No role belongs to someone who has left the company.
  claim every _, choice in @choices { @actors.has(choice.actor) }

  // Nor is she on a shortlist.
  claim every limit in @limits {
    if limit is :shortlist(_, actor) { @actors.has(actor) }
  }

pub table Refusal    | message: LogLine {
  bad_actor_name     | "an actor needs a name, with no colon in it"
  actor_exists       | "that actor is in the company already"
  no_such_actor      | "that actor isn't in the company"
  actor_has_pins     | "that actor has pinned roles, so unpin them first"
  looks_like_setting | "a line of the script can't begin with @"
  paired_with_itself | "a role can't be paired with itself"
  no_such_role       | "that name isn't in the script"
  bad_role_name      | "the script wouldn't read that as one role's name"
  role_exists        | "the Roles screen has that name already"
  outfit_exists      | "another outfit has that name, and the role's own would be taken for it"
}

pub Refusal is Shown {
  fn text(self) -> LogLine { @message }
}

// Without the actor, these roles would have no shortlist, and so be open to all.
pub data OnlyChoice { roles: List<Text> }

pub OnlyChoice is Shown {
  fn text(self) -> LogLine {
    "nobody else is on the shortlist for {system.unquoted_line(@roles.join(", "))}"
  }
}

// This line has the new name already, as an exit may, so it would come to mean the renamed role.
pub data ClashingExit { line: Size }

pub ClashingExit is Shown {
  fn text(self) -> LogLine {
    "that name would change who comes or goes at line {@line + 1}"
  }
}

// This line has the role's name, but isn't read as its speech, so a rename would leave it behind.
pub data MisreadSpeaker { line: Size }

pub MisreadSpeaker is Shown {
  fn text(self) -> LogLine {
    "line {@line + 1} has this role's name but isn't read as its speech, so correct that first"
  }
}

pub fn Play.new() -> Play { Play {} }

pub fn Play.equals_but_for_times(self, other: Play) -> Bool {
  claim result == (Play { ..self, shop: other.shop } == other)

  @title == other.title
    and @pace == other.pace
    and @lines == other.lines
    and @actors == other.actors
    and @choices == other.choices
    and @limits == other.limits
}

pub fn Play.cues(self) -> List<Cue> { script.read(@lines.map(line => line.value)) }

// Replaces the lines in `from..to` with these, which are split at any line breaks.
pub fn Play.replace_lines(edit self, from: Size, to: Size, written: [Str]) {
  claim if fails { identical(self, old self) }

  lines = written.flat_map(each => {
    script.with_lf_endings(each).split('\n').map(line => Frozen.of(Line.parse(line)))
  })

  if lines.any(line => line.text.trim_start().starts_with("@")) { fail Refusal.looks_like_setting }
  @lines.replace_range(from, to, lines)
}

pub fn Play.remove_line(edit self, at: Size) { @lines.remove(at) }

pub fn Play.set_struck(edit self, at: Size, is_struck: Bool) {
  claim identical(self, Play { ..old self, lines: @lines })
  claim @lines.size == (old @lines).size and every line in 0..@lines.size {
    @lines[line].text == (old @lines)[line].text
      and @lines[line].is_struck
        == if line == at { is_struck } else { (old @lines)[line].is_struck }
  }

  @lines[at].edit_value(line => line.is_struck = is_struck)
}

// Works out how the role would take the name that was typed. Returns none if it has that already.
pub fn Play.renaming_to(self, was: Str, written: Str) -> Renaming? {
  cues = @cues()
  Stage { roles, .. } = Stage(cues)
  if not roles.any(each => each.name == was) { fail Refusal.no_such_role }
  if script.name_of(written) == was { return none }
  if cues.find_where(cue => cue.misses_speaker(was)) is some(line) { fail MisreadSpeaker { line } }

  now = script.role_name_of(written) else fail Refusal.bad_role_name
  if roles.any(each => each.name == now)
      or @pin_of(now) is not none
      or @limits.any(limit => limit.is_on(now)) {
    fail Refusal.role_exists
  }

  // If two outfits had one name, each would get the other's times, and none between them. A role
  // that doesn't wear its own now may do so after the next edit.
  if stage.outfits_named(cues).has(now) or @shop.outfits().has(now) { fail Refusal.outfit_exists }
  Renaming { was, now }
}

// Under the new names, the two have the same lines, pins, limits and times.
pub spec fn is_renamed(before: Play, renaming: Renaming, after: Play) -> Bool {
  after.title == before.title
    and after.pace == before.pace
    and after.actors == before.actors
    and after.lines.size == before.lines.size
    and every line in 0..before.lines.size {
      after.lines[line].is_struck == before.lines[line].is_struck
    }
    and presence.plays_alike(before.cues(), renaming, after.cues())
    and every role: Text { after.pin_of(renaming.apply(role)) == before.pin_of(role) }
    and limits.are_renamed(before.limits, renaming, after.limits)
    and every from: Text, to: Text {
      after.shop.listed(renaming.apply(from), renaming.apply(to)) == before.shop.listed(from, to)
    }
}

// Returns the play with the new name in its script, its casting, its limits and its shop's times.
pub fn Play.renamed(self, renaming: Renaming) -> Play {
  claim if succeeds { is_renamed(self, renaming, result) }
  claim if succeeds {
    every role: Text { result.actor_of(renaming.apply(role)) == @actor_of(role) }
  }

  before = @cues()
  lines = List.filled_by(@lines.size, at => respelled(@lines[at], before[at], renaming))
  renamed = Play {
    ..self,
    lines,
    shop: @shop.renamed(renaming),
    choices: Map.of(@choices.entry_list(), entry => (renaming.apply(entry.key), entry.value)),
    limits: limits.renamed(@limits, renaming),
  }

  after = renamed.cues()
  for line, cue in after {
    invariant presence.plays_alike(before[..line], renaming, after[..line])

    if cue.meaning != before[line].meaning.renamed(renaming) { fail ClashingExit { line } }
  }

  renamed
}

// A line that doesn't change is still shared with the earlier versions.
fn respelled(line: Frozen<Line>, cue: Cue, renaming: Renaming) -> Frozen<Line> {
  text = script.respelled(line.text, cue.meaning, renaming)
  if text == line.text { line } else { Frozen.of(Line { text, is_struck: line.is_struck }) }
}

// Returns the company's spelling of a name.
pub fn Play.find_actor(self, written: Str) -> Text? {
  key = unicode.name_key(one_line(written))
  try @actors.first_where(actor => unicode.name_key(actor) == key)
}

pub fn Play.add_actor(edit self, written: Str) {
  name = one_line(written)
  if name.is_empty() or name.has(':') { fail Refusal.bad_actor_name }
  if @find_actor(name) is not none { fail Refusal.actor_exists }
  @actors.push(name)
}

pub fn Play.remove_actor(edit self, name: Str) {
  claim has_same_pins(old self, self)

  // She comes off each shortlist, no other limit is lost, and no role is thrown open to all.
  claim if succeeds {
    every limit: Limit {
      @limits.has(limit)
        == ((old @limits).has(limit) and not (limit is :shortlist(_, actor) and actor == name))
    }
  }

  claim every role: Text, actor: Text {
    if limits.is_barred(old @limits, role, actor) { limits.is_barred(@limits, role, actor) }
  }

  roles = limits.only_for(@limits, name)
  if not roles.is_empty() { fail OnlyChoice { roles } }
  if @choices.any((_, choice) => choice.is_pinned and choice.actor == name) {
    fail Refusal.actor_has_pins
  }

  @choices.retain((_, choice) => choice.actor != name)
  @limits.retain(limit => not (limit is :shortlist(_, actor) and actor == name))
  @actors.retain(actor => actor != name)
}

pub fn Play.add_limit(edit self, limit: Limit) {
  match limit {
    :shortlist(_, actor) => if not @actors.has(actor) { fail Refusal.no_such_actor }
    :apart(role, other) | :double(role, other) => if role == other {
      fail Refusal.paired_with_itself
    }
  }

  @limits.add(limit.in_order())
}

pub fn Play.remove_limit(edit self, limit: Limit) {
  @limits.retain(each => each != limit.in_order())
}

pub fn Play.pin_of(self, role: Str) -> Text? {
  choice = try @choices.get(role)
  if choice.is_pinned { choice.actor } else { none }
}

pub spec fn has_same_pins(before: Play, after: Play) -> Bool {
  every role: Text { after.pin_of(role) == before.pin_of(role) }
}

// The two differ at most in what the program has proposed.
pub spec fn has_same_work(before: Play, after: Play) -> Bool {
  identical(after.shop, before.shop) and has_same_work_but_times(before, after)
}

pub spec fn has_same_work_but_times(before: Play, after: Play) -> Bool {
  after.title == before.title
    and after.pace == before.pace
    and identical(after.lines, before.lines)
    and after.actors == before.actors
    and identical(after.limits, before.limits)
    and has_same_pins(before, after)
}

// Returns the actor who has the role, whether or not it's pinned.
pub fn Play.actor_of(self, role: Str) -> Text? { try @choices.get(role)?.actor }

pub fn Play.pin(edit self, role: Str, actor: Str) {
  claim if succeeds { @pin_of(role) == actor }

  if not @actors.has(actor) { fail Refusal.no_such_actor }
  @choices[role] = Choice { actor, is_pinned: true }
}

// The role stays with its actor, as a proposal.
pub fn Play.unpin(edit self, role: Str) {
  if edit @choices.get(role) is some(choice) { choice.is_pinned = false }
}

// Records who the program proposes for a role, unless it's pinned.
pub fn Play.propose(edit self, role: Str, actor: Size?) {
  claim has_same_work(old self, self)
  claim if @pin_of(role) is none {
    @actor_of(role) == if actor is some(at) { @actors.get(at) } else { none }
  }

  claim every other: Text {
    other == role or @actor_of(other) == (old self).actor_of(other)
  }

  if @pin_of(role) is not none { return }
  if actor is some(at) {
    @choices[role] = Choice { actor: @actors[at], is_pinned: false }
  } else if @choices.has(role) {
    @choices.retain((name, _) => name != role)
  }
}

// Forgets the proposals for all roles but these.
pub fn Play.keep_proposals(edit self, roles: Set<Text>) {
  claim has_same_work(old self, self)

  @choices.retain((role, choice) => choice.is_pinned or roles.has(role))
}

fn one_line(text: Str) -> Text { unicode.words(text).join(" ") }
