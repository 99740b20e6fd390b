// The versions of the play that undo and redo can reach.
import ./aliases { Aliases }
import ./merging { Revision }
import ./play { Play }
import ./renaming { Renaming }
import ./shop { Shop }

// `action` describes the edit that undoing or redoing to this version would take back or repeat,
// and `renaming` is none unless that was a rename.
pub data Version { play: Frozen<Play>, action: Text, renaming: Renaming? }

// In each list, the last version is one edit away from the present.
pub type History {
  pub readonly past: List<Frozen<Version>> = [],
  pub readonly future: List<Frozen<Version>> = [],
}

pub table Direction | label: Str {
  back              | "Undone"
  forward           | "Redone"
}

pub fn History.new() -> History { History {} }

// Keeps the version that a new edit is leaving. There's then nothing to redo.
pub fn History.keep(edit self, take left: Version) {
  @past.push(Frozen.of(left))
  @future.clear()
}

// Trades the present play for the next version in that direction, or returns none if there's none.
pub fn History.step(edit self, direction: Direction, present: Frozen<Play>) -> Frozen<Version>? {
  version = try if direction is :back { @past.pop() } else { @future.pop() }
  edit behind = if direction is :back { @future } else { @past }
  behind.push(Frozen.of(Version { ..version.value, play: present }))
  version
}

// No version is added or dropped, and each has the times that have changed in the file, by its own
// names for the outfits. `present` has the aliases for the play as it is now.
pub spec fn has_taken_in(
  before: History,
  known: Shop,
  found: Shop,
  present: Aliases,
  after: History,
) -> Bool {
  have_taken_in(before.past, known, found, aliases_in(before.past, present), after.past)
    and have_taken_in(before.future, known, found, aliases_in(before.future, present), after.future)
}

spec fn have_taken_in(
  before: [Frozen<Version>],
  known: Shop,
  found: Shop,
  aliases: [Aliases],
  after: [Frozen<Version>],
) -> Bool {
  after.size == before.size and aliases.size == before.size and every at in 0..before.size {
    merging.has_taken_in(before[at].play.value, known, found, aliases[at], after[at].play.value)
  }
}

// The times go into every version, so that undo and redo can't take them out again.
pub fn History.take_in(
  edit self,
  revisions: [Revision],
  known: Shop,
  found: Shop,
  present: Aliases,
) {
  claim if merging.lists_differences(revisions, known, found) {
    has_taken_in(old self, known, found, present, self)
  }

  @past = revise_all(@past, revisions, known, found, present)
  @future = revise_all(@future, revisions, known, found, present)
}

fn revise_all(
  versions: [Frozen<Version>],
  revisions: [Revision],
  known: Shop,
  found: Shop,
  present: Aliases,
) -> List<Frozen<Version>> {
  aliases = aliases_in(versions, present)
  List.filled_by(versions.size, at => {
    meant = merging.as_meant(revisions, known, found, aliases[at])
    Frozen.of(Version {
      play: Frozen.of(merging.revised_play(versions[at].play.value, meant)),
      action: versions[at].action,
      renaming: versions[at].renaming,
    })
  })
}

// Returns the aliases for each version. The last is one edit away from the present.
fn aliases_in(versions: [Frozen<Version>], present: Aliases) -> List<Aliases> {
  claim result.size == versions.size
  claim if present.is_empty() and versions.all(version => version.renaming is none) {
    every aliases in result { aliases.is_empty() }
  }

  var all = List.filled(versions.size, present), aliases = present
  for at, version in reverse versions {
    if version.renaming is some(renaming) { aliases = aliases.across(renaming) }
    all[at] = aliases
  }

  all
}
