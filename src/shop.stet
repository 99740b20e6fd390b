// The costume shop's times for changing from one outfit into another.
import ./aliases { Aliases }
import ./renaming { Renaming }
import ./script
import ./seconds { Seconds }

// Stands for any outfit, on either side of a timing.
pub const any_outfit = "*"

pub data Timing { from: Text, to: Text, seconds: Seconds }

// A time that has been added, altered or removed.
pub data Revision { from: Text, to: Text, was: Seconds?, now: Seconds? }

// `times` is keyed by the outfit that comes off, and then by the one that goes on.
pub type Shop { times: Map<Text, Map<Text, Seconds>> = Map() }

pub type BadTiming = layout | time | same_outfit

pub BadTiming is Shown {
  fn text(self) -> LogLine {
    match self {
      :layout => "write a change as FROM > TO: TIME"
      :time => "write the time in seconds, or as 1:30"
      :same_outfit => "staying in one outfit takes no time"
    }
  }
}

pub fn Shop.new() -> Shop { Shop {} }

// A timing from `off` to `on` covers this change, by its outfits' names or by `*`.
spec fn covers(off: Str, on: Str, from: Str, to: Str) -> Bool {
  (off == from or off == any_outfit) and (on == to or on == any_outfit)
}

// Returns the time that the shop allows for a change, or none if it hasn't said. The most specific
// timing counts, and of two that are equally so, the longer.
pub fn Shop.time_for(self, from: Str, to: Str) -> Seconds? {
  claim if from == to { result == 0 }
  claim if from != to and @listed(from, to) is some(exact) { result == exact }

  // Failing that, it's no shorter than either outfit's own time, and is one of those two.
  claim if from != to and @listed(from, to) is none {
    match (@listed(from, any_outfit), @listed(any_outfit, to)) {
      (some(off), some(on)) =>
        (result == off or result == on) and result is some(time) and time >= off and time >= on
      (some(only), none) | (none, some(only)) => result == only
      (none, none) => result == @listed(any_outfit, any_outfit)
    }
  }

  // A time is never guessed, and one that the shop has given is never overlooked.
  claim if from != to {
    match result {
      some(time) => any off, row in @times {
        any on, seconds in row { covers(off, on, from, to) and seconds == time }
      }
      none => every off, row in @times {
        every on, _ in row { not covers(off, on, from, to) }
      }
    }
  }

  if from == to { return 0 }
  if @listed(from, to) is some(exact) { return exact }
  match (@listed(from, any_outfit), @listed(any_outfit, to)) {
    (some(off), some(on)) => max(off, on)
    (off, on) => off else on else @listed(any_outfit, any_outfit)
  }
}

pub fn Shop.listed(self, from: Str, to: Str) -> Seconds? { try @times.get(from)?.get(to) }

pub fn Shop.timings(self) -> List<Timing> {
  claim every from: Text, to: Text {
    if @listed(from, to) is not none {
      any timing in result { timing.from == from and timing.to == to }
    }
  }

  claim every timing in result { @listed(timing.from, timing.to) == timing.seconds }

  var timings = List<Timing>()
  for from, row in @times {
    for to, seconds in row { timings.push(Timing { from, to, seconds }) }
  }

  timings
}

pub spec fn Shop.has_timed(self, outfit: Text) -> Bool {
  opaque
  outfit != any_outfit and @timings().any(timing => timing.from == outfit or timing.to == outfit)
}

pub fn Shop.outfits(self) -> Set<Text> {
  claim every outfit: Text { result.has(outfit) == @has_timed(outfit) }

  Set.of(@timings().flat_map(timing => [timing.from, timing.to]).filter(name => name != any_outfit))
}

pub fn Shop.set(edit self, timing: Timing) {
  claim every from: Text, to: Text {
    @listed(from, to)
      == if from == timing.from and to == timing.to {
        some(timing.seconds)
      } else {
        (old self).listed(from, to)
      }
  }

  @times.get_or_insert(timing.from, Map())[timing.to] = timing.seconds
}

pub fn Shop.remove(edit self, from: Str, to: Str) {
  claim every off: Text, on: Text {
    @listed(off, on) == if off == from and on == to { none } else { (old self).listed(off, on) }
  }

  if @listed(from, to) is none { return }
  @times[from].retain((on, _) => on != to)
  @times.retain((_, row) => not row.is_empty())
}

pub fn Shop.renamed(self, renaming: Renaming) -> Shop {
  claim every from: Text, to: Text {
    result.listed(renaming.apply(from), renaming.apply(to)) == @listed(from, to)
  }

  timings = @timings()
  var renamed = Shop()
  for at, Timing { from, to, seconds } in timings {
    invariant every off: Text, on: Text {
      renamed.listed(renaming.apply(off), renaming.apply(on))
        == if timings[..at].any(each => each.from == off and each.to == on) {
          @listed(off, on)
        } else {
          none
        }
    }

    renamed.set(Timing { from: renaming.apply(from), to: renaming.apply(to), seconds })
  }

  renamed
}

// The rule for taking times in: a pair whose time has changed in the file, from `known` to `found`,
// has the file's time, or none if that was removed. Any other has the one that it had.
pub spec fn is_merged(mine: Shop, known: Shop, found: Shop, merged: Shop) -> Bool {
  every from: Text, to: Text {
    merged.listed(from, to)
      == if found.listed(from, to) == known.listed(from, to) {
        mine.listed(from, to)
      } else {
        found.listed(from, to)
      }
  }
}

// The same, where outfits have been renamed. With no aliases, it's just the rule above.
pub spec fn is_merged_by(
  aliases: Aliases,
  mine: Shop,
  known: Shop,
  found: Shop,
  merged: Shop,
) -> Bool {
  (not aliases.is_empty() or is_merged(mine, known, found, merged)) and every off: Text, on: Text {
    is_revised_by(aliases, known, found, off, on, merged.listed(off, on))
      or (merged.listed(off, on) == mine.listed(off, on) and every from: Text, to: Text {
        if aliases.pair(from, to) == (off, on) { known.listed(from, to) == found.listed(from, to) }
      })
  }
}

// This change's time has altered in the file, under one of its names. `time` is what the file has
// under one of them, and is no shorter than any that has just been written.
spec fn is_revised_by(
  aliases: Aliases,
  known: Shop,
  found: Shop,
  off: Text,
  on: Text,
  time: Seconds?,
) -> Bool {
  (any from: Text, to: Text {
    aliases.pair(from, to) == (off, on) and known.listed(from, to) != found.listed(from, to)
  })
    and (any from: Text, to: Text {
      aliases.pair(from, to) == (off, on) and found.listed(from, to) == time
    })
    and every from: Text, to: Text {
      if aliases.pair(from, to) == (off, on)
          and found.listed(from, to) is some(written)
          and known.listed(from, to) != written {
        time is some(taken) and taken >= written
      }
    }
}

pub spec fn lists_differences(listed: [Revision], known: Shop, found: Shop) -> Bool {
  every each in listed {
    each.was == known.listed(each.from, each.to)
      and each.now == found.listed(each.from, each.to)
      and each.was != each.now
  }
    and every from: Text, to: Text {
      known.listed(from, to) == found.listed(from, to)
        or any each in listed { each.from == from and each.to == to }
    }
}

// Returns each pair of outfits that these two don't time alike, once.
pub fn revisions(known: Shop, found: Shop) -> List<Revision> {
  claim lists_differences(result, known, found)

  timed = (found.timings() + known.timings()).map(timing => (timing.from, timing.to))
  pairs = Set.of(timed).keys()
  prove every from: Text, to: Text {
    known.listed(from, to) == found.listed(from, to) or timed.has((from, to))
  }

  var differing = List<Revision>()
  for at, (from, to) in pairs {
    invariant every pair in pairs[..at] {
      known.listed(pair.0, pair.1) == found.listed(pair.0, pair.1)
        or any each in differing { each.from == pair.0 and each.to == pair.1 }
    }

    (was, now) = (known.listed(from, to), found.listed(from, to))
    if was != now { differing.push(Revision { from, to, was, now }) }
  }

  differing
}

pub spec fn are_meant(listed: [Revision], known: Shop, found: Shop, aliases: Aliases) -> Bool {
  every each in listed {
    is_revised_by(aliases, known, found, each.from, each.to, each.now)
  }
    and every from: Text, to: Text {
      known.listed(from, to) == found.listed(from, to)
        or any each in listed { (each.from, each.to) == aliases.pair(from, to) }
    }
}

// Returns the revisions from `known` to `found` in the names of one version of the play. The file
// may time one change under two names. Then what has just been written counts, and of two the
// longer.
pub fn as_meant(revised: [Revision], known: Shop, found: Shop, aliases: Aliases) -> List<Revision> {
  claim if aliases.is_empty() { result == revised }
  claim if lists_differences(revised, known, found) { are_meant(result, known, found, aliases) }

  if aliases.is_empty() { return revised }

  written = longest(revised.filter_map(each => each.timing()), aliases)
  (had, left) = (longest(known.timings(), aliases), longest(found.timings(), aliases))
  revised.map(each => {
    (from, to) = aliases.pair(each.from, each.to)
    Revision {
      from,
      to,
      was: each.was else had.listed(from, to),
      now: written.listed(from, to) else left.listed(from, to),
    }
  })
}

fn Revision.timing(self) -> Timing? { Timing { from: @from, to: @to, seconds: try @now } }

fn longest(timings: [Timing], aliases: Aliases) -> Shop {
  claim every timing in timings {
    result.listed(aliases.pair(timing.from, timing.to).0, aliases.pair(timing.from, timing.to).1)
        is some(time)
      and time >= timing.seconds
  }

  claim every off: Text, on: Text {
    if result.listed(off, on) is some(time) {
      any timing in timings {
        aliases.pair(timing.from, timing.to) == (off, on) and timing.seconds == time
      }
    }
  }

  var kept = Shop()
  for timing in timings {
    (from, to) = aliases.pair(timing.from, timing.to)
    if kept.listed(from, to) is some(other) and other >= timing.seconds { continue }
    kept.set(Timing { from, to, seconds: timing.seconds })
  }

  kept
}

pub fn Shop.revise(edit self, revised: [Revision]) {
  claim every known: Shop, found: Shop {
    if lists_differences(revised, known, found) { is_merged(old self, known, found, self) }
  }

  claim every known: Shop, found: Shop, aliases: Aliases {
    if are_meant(revised, known, found, aliases)
        and (not aliases.is_empty() or lists_differences(revised, known, found)) {
      is_merged_by(aliases, old self, known, found, self)
    }
  }

  for at, Revision { from, to, now, .. } in revised {
    invariant every off: Text, on: Text {
      if revised[..at].any(each => each.from == off and each.to == on) {
        revised[..at].any(
          each => each.from == off and each.to == on and each.now == @listed(off, on)
        )
      } else {
        @listed(off, on) == (old self).listed(off, on)
      }
    }

    if now is some(seconds) { @set(Timing { from, to, seconds }) } else { @remove(from, to) }
  }
}

// Reads "A > B: 1:30", or "A <> B: 1:30", which is a timing for each direction.
pub fn parse_timings(text: Str) -> List<Timing> {
  (outfits, some(time)) = text.cut(':') else fail BadTiming.layout
  (left, some(right)) = outfits.cut('>') else fail BadTiming.layout
  from = parse_outfit(left.trim_suffix("<"))
  to = parse_outfit(right)
  if from == to and from != any_outfit { fail BadTiming.same_outfit }

  length = seconds.parse(time) else fail BadTiming.time
  var timings: List<Timing> = [Timing { from, to, seconds: length }]
  if left.ends_with("<") and from != to {
    timings.push(Timing { from: to, to: from, seconds: length })
  }

  timings
}

pub fn Timing.written(self) -> Text { "{@from} > {@to}: {seconds.show(@seconds)}" }

fn parse_outfit(text: Str) -> Text {
  if text.trim() == any_outfit { return any_outfit }
  script.name_of(text) else fail BadTiming.layout
}
