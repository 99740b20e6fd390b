// Why the walk agrees with the script. Each of its steps is described by what it does to one role.
part of stage

// A role that hasn't been named yet has done nothing.
spec fn role_in(walk: Walk, name: Text) -> Role { walk.roles.get(name) else Role { name } }

spec fn has_same_names(before: Walk, after: Walk) -> Bool {
  after.end == before.end and every name: Text {
    after.roles.has(name) == before.roles.has(name)
      and role_in(after, name).name == role_in(before, name).name
  }
}

spec fn changes_only(before: Walk, after: Walk, name: Text) -> Bool {
  has_same_names(before, after) and every other: Text {
    other == name or role_in(after, other) == role_in(before, other)
  }
}

spec fn is_still_on(role: Role, end: Size) -> Bool { role.appearances.last()?.exits == end }

spec fn last_outfit(role: Role, name: Text) -> Text { role.appearances.last()?.outfit else name }

spec fn after_exit(role: Role, line: Size, end: Size) -> [Appearance] {
  if not is_still_on(role, end) { return role.appearances }
  last = role.appearances.size - 1
  role.appearances.with_item_at(last, Appearance { ..role.appearances[last], exits: line })
}

spec fn after_entrance(
  role: Role,
  name: Text,
  given: Text?,
  line: Size,
  end: Size,
) -> [Appearance] {
  outfit = given else last_outfit(role, name)
  if is_still_on(role, end) and outfit == last_outfit(role, name) { return role.appearances }
  after_exit(role, line, end) + [Appearance { outfit, enters: line, exits: end }]
}

spec fn has_left(before: Role, after: Role, line: Size, end: Size) -> Bool {
  after.words == before.words and after.appearances == after_exit(before, line, end)
}

spec fn takes_cue(before: Role, after: Role, name: Text, cue: Cue, line: Size, end: Size) -> Bool {
  after.words == before.words + presence.words_in(cue, name)
    and after.appearances
      == if presence.brings_on(cue, name) {
        after_entrance(before, name, presence.outfit_given(cue, name), line, end)
      } else if presence.takes_off(cue, name) {
        after_exit(before, line, end)
      } else {
        before.appearances
      }
}

// The role is as the first lines leave it.
spec fn is_walked(role: Role, name: Text, cues: [Cue], done: Int) -> Bool {
  opaque
  0 <= done <= cues.size
    and role.name == name
    and role.words == cues[..done].sum(cue => presence.words_in(cue, name))
    and presence.are_in_order(role.appearances)
    and role.appearances.all(
      each => each.enters < done and (each.exits < done or each.exits == cues.size)
    )
    and (role.appearances.last() is some(last) and last.exits == cues.size)
      == presence.is_onstage(cues, name, done - 1)
    and last_outfit(role, name) == presence.outfit_at(cues, name, done - 1)
    and every line in 0..done { presence.is_right_at(role, cues, line) }
}

proof fn walks_on(before: Role, after: Role, name: Text, cues: [Cue], line: Size) {
  require line < cues.size <= 1 << 56 and is_walked(before, name, cues, line)
  require after.name == name and takes_cue(before, after, name, cues[line], line, cues.size)
  claim is_walked(after, name, cues, line + 1)
}
