// Takes in the times that the shop has changed in the play's file, and keeps the director's others.
// Throughout, `known` has the times that the file had, and `found` those that it has now.
import ./aliases { Aliases }
import ./play { Play }
import ./seconds { Seconds }
import ./shop { Shop, Timing }

// A time that has been added, altered or removed.
pub data Revision { from: Text, to: Text, was: Seconds?, now: Seconds? }

// The rule for taking times in: a pair whose time has changed in the file, from `known` to `found`,
// has the file's time, or none if that was removed. Any other has the one that it had.
pub spec fn is_merged(mine: Shop, known: Shop, found: Shop, merged: Shop) -> Bool {
  every from: Text, to: Text {
    merged.listed(from, to)
      == if found.listed(from, to) == known.listed(from, to) {
        mine.listed(from, to)
      } else {
        found.listed(from, to)
      }
  }
}

// The same, where outfits have been renamed. With no aliases, it's just the rule above.
pub spec fn is_merged_by(
  aliases: Aliases,
  mine: Shop,
  known: Shop,
  found: Shop,
  merged: Shop,
) -> Bool {
  (not aliases.is_empty() or is_merged(mine, known, found, merged)) and every off: Text, on: Text {
    is_revised_by(aliases, known, found, off, on, merged.listed(off, on))
      or (merged.listed(off, on) == mine.listed(off, on) and every from: Text, to: Text {
        if aliases.pair(from, to) == (off, on) { known.listed(from, to) == found.listed(from, to) }
      })
  }
}

// The play has the times that have changed in the file, and is otherwise the same work.
pub spec fn has_taken_in(
  before: Play,
  known: Shop,
  found: Shop,
  aliases: Aliases,
  after: Play,
) -> Bool {
  is_merged_by(aliases, before.shop, known, found, after.shop)
    and play.has_same_work_but_times(before, after)
}

// This change's time has altered in the file, under one of its names. `time` is what the file has
// under one of them, and is no shorter than any that has just been written.
spec fn is_revised_by(
  aliases: Aliases,
  known: Shop,
  found: Shop,
  off: Text,
  on: Text,
  time: Seconds?,
) -> Bool {
  (any from: Text, to: Text {
    aliases.pair(from, to) == (off, on) and known.listed(from, to) != found.listed(from, to)
  })
    and (any from: Text, to: Text {
      aliases.pair(from, to) == (off, on) and found.listed(from, to) == time
    })
    and every from: Text, to: Text {
      if aliases.pair(from, to) == (off, on)
          and found.listed(from, to) is some(written)
          and known.listed(from, to) != written {
        time is some(taken) and taken >= written
      }
    }
}

pub spec fn lists_differences(listed: [Revision], known: Shop, found: Shop) -> Bool {
  every each in listed {
    each.was == known.listed(each.from, each.to)
      and each.now == found.listed(each.from, each.to)
      and each.was != each.now
  }
    and every from: Text, to: Text {
      known.listed(from, to) == found.listed(from, to)
        or any each in listed { each.from == from and each.to == to }
    }
}

// Returns each pair of outfits that these two don't time alike, once.
pub fn revisions(known: Shop, found: Shop) -> List<Revision> {
  claim lists_differences(result, known, found)

  timed = (found.timings() + known.timings()).map(timing => (timing.from, timing.to))
  pairs = Set.of(timed).keys()
  prove every from: Text, to: Text {
    known.listed(from, to) == found.listed(from, to) or timed.has((from, to))
  }

  var differing = List<Revision>()
  for at, (from, to) in pairs {
    invariant every pair in pairs[..at] {
      known.listed(pair.0, pair.1) == found.listed(pair.0, pair.1)
        or any each in differing { each.from == pair.0 and each.to == pair.1 }
    }

    (was, now) = (known.listed(from, to), found.listed(from, to))
    if was != now { differing.push(Revision { from, to, was, now }) }
  }

  differing
}

pub spec fn are_meant(listed: [Revision], known: Shop, found: Shop, aliases: Aliases) -> Bool {
  every each in listed {
    is_revised_by(aliases, known, found, each.from, each.to, each.now)
  }
    and every from: Text, to: Text {
      known.listed(from, to) == found.listed(from, to)
        or any each in listed { (each.from, each.to) == aliases.pair(from, to) }
    }
}

// Returns the revisions from `known` to `found` in the names of one version of the play. The file
// may time one change under two names. Then what has just been written counts, and of two the
// longer.
pub fn as_meant(revised: [Revision], known: Shop, found: Shop, aliases: Aliases) -> List<Revision> {
  claim if aliases.is_empty() { result == revised }
  claim if lists_differences(revised, known, found) { are_meant(result, known, found, aliases) }

  if aliases.is_empty() { return revised }

  written = longest(revised.filter_map(each => each.timing()), aliases)
  (had, left) = (longest(known.timings(), aliases), longest(found.timings(), aliases))
  revised.map(each => {
    (from, to) = aliases.pair(each.from, each.to)
    Revision {
      from,
      to,
      was: each.was else had.listed(from, to),
      now: written.listed(from, to) else left.listed(from, to),
    }
  })
}

fn Revision.timing(self) -> Timing? { Timing { from: @from, to: @to, seconds: try @now } }

fn longest(timings: [Timing], aliases: Aliases) -> Shop {
  claim every timing in timings {
    result.listed(aliases.pair(timing.from, timing.to).0, aliases.pair(timing.from, timing.to).1)
        is some(time)
      and time >= timing.seconds
  }

  claim every off: Text, on: Text {
    if result.listed(off, on) is some(time) {
      any timing in timings {
        aliases.pair(timing.from, timing.to) == (off, on) and timing.seconds == time
      }
    }
  }

  var kept = Shop()
  for timing in timings {
    (from, to) = aliases.pair(timing.from, timing.to)
    if kept.listed(from, to) is some(other) and other >= timing.seconds { continue }
    kept.set(Timing { from, to, seconds: timing.seconds })
  }

  kept
}

pub fn revise(edit times: Shop, revised: [Revision]) {
  claim every known: Shop, found: Shop {
    if lists_differences(revised, known, found) { is_merged(old times, known, found, times) }
  }

  claim every known: Shop, found: Shop, aliases: Aliases {
    if are_meant(revised, known, found, aliases)
        and (not aliases.is_empty() or lists_differences(revised, known, found)) {
      is_merged_by(aliases, old times, known, found, times)
    }
  }

  for at, Revision { from, to, now, .. } in revised {
    invariant every off: Text, on: Text {
      if revised[..at].any(each => each.from == off and each.to == on) {
        revised[..at].any(
          each => each.from == off and each.to == on and each.now == times.listed(off, on)
        )
      } else {
        times.listed(off, on) == (old times).listed(off, on)
      }
    }

    if now is some(seconds) {
      times.set(Timing { from, to, seconds })
    } else {
      times.remove(from, to)
    }
  }
}

pub fn revised_play(take mine: Play, revised: [Revision]) -> Play {
  revise(edit mine.shop, revised)
  mine
}
