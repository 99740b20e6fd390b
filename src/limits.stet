// The director's limits on who plays what. They go by names, so they outlast any edit of the
// script.
import ./renaming { Renaming }

pub type Limit = shortlist(role: Text, actor: Text) | apart(Text, Text) | double(Text, Text)

// A pair is the same either way round, so it's kept in alphabetical order.
pub fn Limit.in_order(self) -> Limit {
  match self {
    :apart(role, other) if other < role => :apart(other, role)
    :double(role, other) if other < role => :double(other, role)
    else => self
  }
}

fn Limit.renamed(self, renaming: Renaming) -> Limit {
  match self {
    :shortlist(role, actor) => :shortlist(renaming.apply(role), actor)
    :apart(role, other) => Limit.apart(renaming.apply(role), renaming.apply(other)).in_order()
    :double(role, other) => Limit.double(renaming.apply(role), renaming.apply(other)).in_order()
  }
}

pub fn Limit.written(self) -> Text {
  match self {
    :shortlist(role, actor) => "@shortlist {role}: {actor}"
    :apart(role, other) => "@apart {role}, {other}"
    :double(role, other) => "@double {role}, {other}"
  }
}

pub fn Limit.roles(self) -> List<Text> {
  match self {
    :shortlist(role, _) => [role]
    :apart(role, other) | :double(role, other) => [role, other]
  }
}

pub fn Limit.is_on(self, name: Str) -> Bool {
  match self {
    :shortlist(role, _) => role == name
    :apart(role, other) | :double(role, other) => role == name or other == name
  }
}

// The role has a shortlist, and she isn't on it.
pub spec fn is_barred(limits: Set<Limit>, role: Text, actor: Text) -> Bool {
  not limits.has(:shortlist(role, actor))
    and any other: Text { limits.has(:shortlist(role, other)) }
}

// The two are one role, or a run of doubles leads from one to the other, with or without the last.
pub spec fn is_chained(limits: [Limit], role: Text, other: Text) -> Bool {
  last = limits.last() else return role == other
  earlier = limits[..limits.size - 1]
  is_chained(earlier, role, other)
    or (last is :double(one, two)
      and ((is_chained(earlier, role, one) and is_chained(earlier, two, other))
        or (is_chained(earlier, role, two) and is_chained(earlier, one, other))))
}

// It's empty for a role that's open to all.
pub fn shortlist_of(limits: Set<Limit>, role: Str) -> List<Text> {
  claim every actor: Text { result.has(actor) == limits.has(:shortlist(role, actor)) }

  var actors = List<Text>()
  for limit in limits {
    invariant every actor: Text {
      actors.has(actor)
        == (limits.has(:shortlist(role, actor)) and not _rest.has(:shortlist(role, actor)))
    }

    if limit is :shortlist(listed, actor) and listed == role { actors.push(actor) }
  }

  actors
}

// Returns the roles whose shortlists have this actor and nobody else.
pub fn only_for(limits: Set<Limit>, actor: Str) -> List<Text> {
  claim every role: Text {
    if limits.has(:shortlist(role, actor)) and not result.has(role) {
      any other: Text { other != actor and limits.has(:shortlist(role, other)) }
    }
  }

  var roles = List<Text>()
  for limit in limits {
    invariant every role: Text {
      if limits.has(:shortlist(role, actor))
          and not _rest.has(:shortlist(role, actor))
          and not roles.has(role) {
        any other: Text { other != actor and limits.has(:shortlist(role, other)) }
      }
    }

    if limit is :shortlist(role, listed)
        and listed == actor
        and shortlist_of(limits, role).all(each => each == actor) {
      roles.push(role)
    }
  }

  roles
}

pub fn are_apart(limits: Set<Limit>, role: Str, other: Str) -> Bool {
  limits.has(:apart(role, other)) or limits.has(:apart(other, role))
}

// Each role has the same shortlist under its new name, and each two have the same limits.
pub spec fn are_renamed(before: Set<Limit>, renaming: Renaming, after: Set<Limit>) -> Bool {
  every role: Text, actor: Text {
    after.has(:shortlist(renaming.apply(role), actor)) == before.has(:shortlist(role, actor))
  }
    and every role: Text, other: Text {
      are_apart(after, renaming.apply(role), renaming.apply(other))
          == are_apart(before, role, other)
        and are_doubled(after, renaming.apply(role), renaming.apply(other))
          == are_doubled(before, role, other)
    }
}

spec fn are_doubled(limits: Set<Limit>, role: Text, other: Text) -> Bool {
  limits.has(:double(role, other)) or limits.has(:double(other, role))
}

pub fn renamed(limits: Set<Limit>, renaming: Renaming) -> Set<Limit> {
  claim are_renamed(limits, renaming, result)

  Set.of(limits.keys().map(limit => limit.renamed(renaming)))
}

// Says whether the limits let one actor have both roles, going by just those two.
pub fn let_share(limits: Set<Limit>, role: Str, other: Str) -> Bool {
  (hers, his) = (shortlist_of(limits, role), shortlist_of(limits, other))
  not are_apart(limits, role, other)
    and (hers.is_empty() or his.is_empty() or hers.any(actor => his.has(actor)))
}

// Each chain of doubles goes by one of its names, which is its head. Any other name is its own.
pub type Chains { heads: Map<Text, Text> = Map() }

pub fn Chains.new(limits: [Limit]) -> Chains {
  claim every role: Text, other: Text {
    result.links(role, other) == is_chained(limits, role, other)
  }

  // No double is overlooked.
  claim every limit in limits {
    if limit is :double(role, other) { result.links(role, other) }
  }

  var chains = Chains {}
  for at, limit in limits {
    invariant every role: Text, other: Text {
      chains.links(role, other) == is_chained(limits[..at], role, other)
    }

    if limit is :double(role, other) { chains.merge(chains.head_of(role), chains.head_of(other)) }
  }

  chains
}

pub fn Chains.links(self, role: Str, other: Str) -> Bool { @head_of(role) == @head_of(other) }

// Returns all the names in this role's chain, which is empty if it has no double.
pub fn Chains.members(self, role: Str) -> List<Text> {
  @heads.keys().filter(name => @links(role, name))
}

fn Chains.head_of(self, role: Str) -> Text { @heads.get(role) else role }

fn Chains.merge(edit self, kept: Str, lost: Str) {
  claim every role: Text {
    @head_of(role) == if (old self).head_of(role) == lost { kept } else { (old self).head_of(role) }
  }

  _ = @heads.get_or_insert(kept, kept)
  _ = @heads.get_or_insert(lost, lost)
  for _, edit head in @heads {
    if head == lost { head = kept }
  }
}
