// Works out all that follows from a play: its timing, its casting and its changes.
import ./casting { Actor, as_wished, can_add, is_safe, is_steady, never_meet, recast }
import ./changes { Change }
import ./clashes { Clashes }
import ./clock { Clock }
import ./constraints { Constraint, breaks, keeps_limits }
import ./limits { Chains, Limit }
import ./play { Play }
import ./presence
import ./renaming { Renaming, name_after }
import ./script { Cue }
import ./search { Found, Part }
import ./sharing { Backstage }
import ./stage { Role, Stage, Warning }

// This keeps a search to some tens of milliseconds, so that a cut shows at once.
const max_search_steps = 2_000_000

// `pins`, `previous` and `cast` have an entry for each role. `previous` is the casting that the
// play came with, pins included, which may no longer work.
pub type Plan {
  pub readonly cues: List<Cue>,
  pub readonly warnings: List<Warning>,
  pub readonly backstage: Backstage,
  pub readonly roles: List<Role>,
  pub readonly actors: List<Text>,
  pub readonly limits: Set<Limit>,
  pub readonly chains: Chains,
  pub readonly constraints: List<Constraint>,
  pub readonly pins: List<Actor?>,
  pub readonly previous: List<Actor?>,
  pub readonly cast: List<Actor?>,
  pub readonly uncast: List<Size>,
  pub readonly changes: List<Change>,
  pub readonly is_fullest: Bool,
  pub readonly is_steadiest: Bool,
  // Names in the pins and the limits that the script doesn't have, and outfits that the shop has
  // timed but nobody wears. They may be misspelled.
  pub readonly stray_pins: List<Text>,
  pub readonly stray_limits: List<Text>,
  pub readonly stray_outfits: List<Text>,
}
  claim @pins.size == @roles.size and @previous.size == @roles.size and @cast.size == @roles.size
  claim @cast.all(each => if each is some(actor) { actor < @actors.size } else { true })

  // The roles are the script's, each once, with its entrances, exits, outfits and words.
  claim every role in @roles { presence.follows_script(role, @cues) }
  claim every name: Text {
    @roles.any(role => role.name == name) == @cues.any(cue => presence.names(cue, name))
  }

  claim every later in 0..@roles.size {
    every earlier in 0..later { @roles[earlier].name != @roles[later].name }
  }

  // Each actor can make every change that she has, unless the director pinned both ends of it.
  claim is_safe(@backstage, @roles, @pins, @cast)

  // Nobody has to be two people at one line, unless the director pinned both.
  claim every role in 0..@roles.size {
    every other in 0..@roles.size {
      if role != other and @cast[role] is not none and @cast[role] == @cast[other] {
        (@pins[role] is not none and @pins[other] is not none)
          or never_meet(@roles[role], @roles[other])
      }
    }
  }

  // The same in the script's own terms, without going by the roles' appearances.
  claim every role in 0..@roles.size {
    every other in 0..@roles.size {
      every line in 0..@cues.size {
        if role != other
            and @cast[role] is not none
            and @cast[role] == @cast[other]
            and presence.is_onstage(@cues, @roles[role].name, line)
            and presence.is_onstage(@cues, @roles[other].name, line) {
          @pins[role] is not none and @pins[other] is not none
        }
      }
    }
  }

  // The casting breaks no limit that the pins don't break by themselves.
  claim keeps_limits(@constraints, @pins, @cast)
  claim every constraint: Constraint {
    @constraints.has(constraint) == constraints.is_called_for(@limits, @roles, @actors, constraint)
  }

  // The same in the director's own terms. Nobody is proposed for a role that she was left off.
  claim every role in 0..@roles.size {
    if @pins[role] is none and @cast[role] is some(actor) and not @roles[role].is_cut() {
      not limits.is_barred(@limits, @roles[role].name, @actors[actor])
    }
  }

  // Unless she pinned both, two roles that she kept apart have two actors, and a chain's have one.
  claim every other in 0..@roles.size {
    every role in 0..other {
      if has_actor(@roles, @cast, role)
          and has_actor(@roles, @cast, other)
          and (@pins[role] is none or @pins[other] is none) {
        if @cast[role] == @cast[other] {
          not limits.are_apart(@limits, @roles[role].name, @roles[other].name)
        } else {
          not limits.is_chained(@limits.keys(), @roles[role].name, @roles[other].name)
        }
      }
    }
  }

  // The list of uncast roles has each role that's in the play and has no actor.
  claim every role in 0..@roles.size {
    @uncast.has(role) == (@cast[role] is none and not @roles[role].appearances.is_empty())
  }

  // A role is left uncast only if no actor could add it to hers.
  claim every role in 0..@roles.size {
    if @cast[role] is none and not @roles[role].appearances.is_empty() {
      every actor in 0..@actors.size {
        not can_add(@backstage, @roles, @constraints, @pins, @cast, role, actor)
      }
    }
  }

  // If the casting that the play came with works, it's kept, unless more is cast.
  claim is_steady(
    @backstage,
    @roles,
    @constraints,
    @actors.size,
    @pins,
    as_wished(@roles, @pins, @previous),
    @cast,
  )

  // The changes, and so the conflicts, are those of this casting.
  claim @changes == changes.for_cast(@backstage, @roles, @cast, @actors.size)
  claim every change in @changes {
    changes.is_made_by_cast(@backstage, @roles, @cast, @actors.size, change)
  }
  claim changes.has_no_repeats(@changes)

spec fn has_actor(roles: [Role], cast: [Actor?], role: Size) -> Bool {
  cast.get(role) is some(some(_)) and role < roles.size and not roles[role].appearances.is_empty()
}

// The plan's pins are the director's, and each is kept.
pub spec fn Plan.has_pins_of(self, source: Play) -> Bool {
  every role in 0..@roles.size {
    match source.pin_of(@roles[role].name) {
      some(name) => @pins[role] == @cast[role] and @name_of(@cast[role]) == name
      none => @pins[role] is none
    }
  }
}

// The play has this casting, for all the roles that are still in it.
pub spec fn Plan.is_recorded_in(self, target: Play) -> Bool {
  every role in 0..@roles.size {
    @roles[role].appearances.is_empty()
      or target.actor_of(@roles[role].name) == @name_of(@cast[role])
  }
}

// The plan starts from the casting that this play has.
pub spec fn Plan.starts_from(self, source: Play) -> Bool {
  every role in 0..@roles.size {
    (@previous[role] is none) == (source.actor_of(@roles[role].name) is none)
      and @name_of(@previous[role]) == source.actor_of(@roles[role].name)
  }
}

pub spec fn Plan.name_of(self, actor: Actor?) -> Text? { try @actors.get(try actor) }

// `settled` takes the place of a search, if the play differs only in a name from one that had it.
pub fn Plan.new(source: Play, settled: Found? = none) -> Plan {
  claim result.has_pins_of(source) and result.starts_from(source)

  // It goes by the play's company and limits, the shop's times and the clock of the script as it's
  // cut.
  claim result.actors == source.actors and identical(result.limits, source.limits)
  claim identical(result.backstage.shop, source.shop)
  claim result.backstage.clock == Clock(result.cues, source.pace)
  claim result.cues == source.cues()
  claim result.cues.size == source.lines.size
  claim every line in 0..source.lines.size {
    result.cues[line].is_struck == source.lines[line].is_struck
  }

  cues = source.cues()
  Stage { roles, warnings } = Stage(cues)
  backstage = Backstage { clock: Clock(cues, source.pace), shop: source.shop }
  pins = roles.map(role => position_of(source.actors, source.pin_of(role.name)))
  previous = roles.map(role => position_of(source.actors, source.actor_of(role.name)))

  actor_count = source.actors.size
  chains = Chains(source.limits.keys())
  asked = constraints.for_roles(source.limits, chains, roles, source.actors)
  found = settled
    else search.find(parts(backstage, roles, asked, pins, previous), actor_count, max_search_steps)
  cast = casting.grant(backstage, roles, asked, actor_count, pins, previous, found.cast)
  all_changes = changes.for_cast(backstage, roles, cast, actor_count)
  prove every role in 0..roles.size {
    every other in 0..roles.size {
      if role != other and cast[role] is not none and cast[role] == cast[other] {
        (pins[role] is not none and pins[other] is not none)
          or never_meet(roles[role], roles[other])
      }
    }
  } by {
    casting.keeps_apart(backstage, roles, pins, cast, role, other)
  }

  prove every role in 0..roles.size {
    if pins[role] is none and cast[role] is some(actor) { not asked.has(:barred(role, actor)) }
  }

  prove every other in 0..roles.size {
    every role in 0..other {
      if has_actor(roles, cast, role)
          and has_actor(roles, cast, other)
          and (pins[role] is none or pins[other] is none) {
        if cast[role] == cast[other] {
          not asked.has(:apart(role, other))
        } else {
          not asked.has(:double(role, other))
        }
      }
    }
  }

  Plan {
    uncast: uncast_roles(roles, cast),
    changes: all_changes,
    actors: source.actors,
    limits: source.limits,
    constraints: asked,
    is_fullest: found.is_fullest,
    is_steadiest: found.is_steadiest,
    stray_pins: stray_pins(source, roles),
    stray_limits: stray_limits(source, roles),
    stray_outfits: stray_outfits(source, cues, roles),
    chains,
    cues,
    warnings,
    backstage,
    roles,
    pins,
    previous,
    cast,
  }
}

pub fn Plan.settled(self) -> Found {
  Found { cast: @cast, is_fullest: @is_fullest, is_steadiest: true }
}

fn position_of(actors: [Text], name: Text?) -> Actor? { try actors.find(try name) }

fn parts(
  backstage: Backstage,
  roles: [Role],
  asked: [Constraint],
  pins: [Actor?],
  previous: [Actor?],
) -> List<Part> {
  Clashes { clash, gaps } = Clashes(backstage, roles, pins)
  var all = List<Part>()
  for at, role in roles {
    clashes = casting.positions(roles.size).filter(other => clash[at][other])
    weight = role.weight()
    is_open = pins[at] is none and not role.is_cut() and not clash[at][at]
    all.push(Part { is_open, pin: pins[at], previous: previous[at], weight, clashes })
  }

  for gap in gaps {
    all[gap.from].gaps.push(gap)
    if gap.to != gap.from { all[gap.to].gaps.push(gap) }
  }

  for constraint in asked {
    match constraint {
      :barred(role, actor) => all[role].barred.push(actor)
      :double(role, other) => {
        all[role].doubles.push(other)
        all[other].doubles.push(role)
      }
      :apart(role, other) => if not clash[role][other] {
        all[role].clashes.push(other)
        all[other].clashes.push(role)
      }
    }
  }

  all
}

fn uncast_roles(roles: [Role], cast: [Actor?]) -> List<Size> {
  claim every role in 0..roles.size {
    result.has(role) == (cast[role] is none and not roles[role].appearances.is_empty())
  }

  var uncast = List<Size>()
  for at, role in roles {
    if cast[at] is none and not role.is_cut() { uncast.push(at) }
  }

  uncast
}

fn stray_pins(source: Play, roles: [Role]) -> List<Text> {
  pinned = source.choices.filter((_, choice) => choice.is_pinned).keys()
  pinned.filter(name => not roles.any(role => role.name == name))
}

fn stray_limits(source: Play, roles: [Role]) -> List<Text> {
  named = Set.of(source.limits.keys().flat_map(limit => limit.roles()))
  named.difference(Set.of(roles.map(role => role.name))).keys()
}

fn stray_outfits(source: Play, cues: [Cue], roles: [Role]) -> List<Text> {
  proved require presence.are_roles_of(roles, cues)

  // An outfit that the shop has timed is listed just if nobody wears it, with the cuts or without.
  claim every outfit: Text {
    result.has(outfit)
      == (source.shop.has_timed(outfit)
        and not presence.is_worn(cues, outfit)
        and not presence.is_worn(presence.uncut(cues), outfit))
  }

  worn = stage.outfits_worn(roles)
  unworn = source.shop.outfits().keys().filter(outfit => not worn.has(outfit))
  proof presence.wear_the_scripts_outfits(roles, cues)

  // Mostly all are worn, and the script needn't be followed a second time.
  if unworn.is_empty() { return [] }
  worn_uncut = stage.outfits_worn_uncut(cues)
  unworn.filter(outfit => not worn_uncut.has(outfit))
}

// Stores this casting in the play, for the next plan to start from. A role that's cut keeps its
// last actor, in case it's restored.
pub fn Plan.record_in(self, edit target: Play) {
  claim play.has_same_work(old target, target)
  claim if @actors == target.actors and @has_pins_of(old target) { @is_recorded_in(target) }

  target.keep_proposals(Set.of(@roles.map(role => role.name)))
  for at, role in @roles {
    if not role.is_cut() { target.propose(role.name, @cast[at]) }
  }
}

// Returns the casting in which, apart from this plan's pins, each role has the actor that it has in
// another version of the play, if she's in this one's company.
pub fn Plan.casting_from(self, other: Play, renaming: Renaming?) -> List<Actor?> {
  claim result.size == @roles.size and every role in 0..@roles.size {
    if @pins[role] is not none {
      result[role] == @pins[role]
    } else if other.actor_of(name_after(renaming, @roles[role].name)) is some(name)
        and @actors.has(name) {
      @name_of(result[role]) == name
    } else {
      result[role] is none
    }
  }

  List.filled_by(
    @roles.size,
    role => @pins[role]
      else position_of(@actors, other.actor_of(name_after(renaming, @roles[role].name))),
  )
}

pub fn Plan.actor_name(self, role: Size) -> Text? { @actors[try @cast[role]] }

pub fn Plan.conflicts(self) -> List<Change> { @changes.filter(change => change.is_conflict()) }

// Returns the limits that the casting breaks, which are conflicts too.
pub fn Plan.breaches(self) -> List<Constraint> {
  claim every constraint in @constraints { result.has(constraint) == breaks(@cast, constraint) }
  claim every constraint in result { @constraints.has(constraint) and breaks(@pins, constraint) }

  @constraints.filter(constraint => constraint.is_broken_by(@cast))
}

// Returns the actor's roles that are still in the play.
pub fn Plan.roles_of(self, actor: Actor) -> List<Size> {
  casting.roles_of(@cast, actor).filter(role => not @roles[role].is_cut())
}

// Returns a change within the role that it can't make alone, and that no actor would be spared by
// her other roles.
pub fn Plan.own_obstacle(self, role: Size) -> Change? {
  var own = changes.conflicts_of(@backstage, @roles, [role], role)
  for actor in 0..@actors.size {
    if own.is_empty() { break }
    conflicts = @conflicts_for(actor, role)
    own.retain(change => conflicts.has(change))
  }

  try own.first()
}

// Returns a limit that the actor would break by taking this role as well as her others. A shortlist
// comes first, and then a double.
pub fn Plan.limit_against(self, actor: Actor, role: Size) -> Constraint? {
  tried = recast(@cast, role, actor)
  broken = @constraints.filter(each => each.is_broken_by(tried) and each.roles().has(role))
  try broken.min_by(each => (each is not :barred(_, _), each is not :double(_, _)))
}

// Returns why the actor couldn't take this role as well as her others. A meeting onstage comes
// before a tight change, since no costume can mend it.
pub fn Plan.obstacle_for(self, actor: Actor, role: Size) -> Change? {
  conflicts = @conflicts_for(actor, role)
  try conflicts.min_by(change => change.fit is not :together)
}

fn Plan.conflicts_for(self, actor: Actor, role: Size) -> List<Change> {
  // The role goes first, so that it's named first if it enters with another.
  played = [role] + @roles_of(actor).filter(other => other != role)
  changes.conflicts_of(@backstage, @roles, played, role)
}
