// The costume shop's times for changing from one outfit into another.
import ./renaming { Renaming }
import ./script
import ./seconds { Seconds }

// Stands for any outfit, on either side of a timing.
pub const any_outfit = "*"

pub data Timing { from: Text, to: Text, seconds: Seconds }

// `times` is keyed by the outfit that comes off, and then by the one that goes on.
pub type Shop { times: Map<Text, Map<Text, Seconds>> = Map() }

pub type BadTiming = layout | time | same_outfit

pub BadTiming is Shown {
  fn text(self) -> LogLine {
    match self {
      :layout => "write a change as FROM > TO: TIME"
      :time => "write the time in seconds, or as 1:30"
      :same_outfit => "staying in one outfit takes no time"
    }
  }
}

pub fn Shop.new() -> Shop { Shop {} }

// A timing from `off` to `on` covers this change, by its outfits' names or by `*`.
spec fn covers(off: Str, on: Str, from: Str, to: Str) -> Bool {
  (off == from or off == any_outfit) and (on == to or on == any_outfit)
}

// Returns the time that the shop allows for a change, or none if it hasn't said. The most specific
// timing counts, and of two that are equally so, the longer.
pub fn Shop.time_for(self, from: Str, to: Str) -> Seconds? {
  claim if from == to { result == 0 }
  claim if from != to and @listed(from, to) is some(exact) { result == exact }

  // Failing that, it's no shorter than either outfit's own time, and is one of those two.
  claim if from != to and @listed(from, to) is none {
    match (@listed(from, any_outfit), @listed(any_outfit, to)) {
      (some(off), some(on)) =>
        (result == off or result == on) and result is some(time) and time >= off and time >= on
      (some(only), none) | (none, some(only)) => result == only
      (none, none) => result == @listed(any_outfit, any_outfit)
    }
  }

  // A time is never guessed, and one that the shop has given is never overlooked.
  claim if from != to {
    match result {
      some(time) => any off, row in @times {
        any on, seconds in row { covers(off, on, from, to) and seconds == time }
      }
      none => every off, row in @times {
        every on, _ in row { not covers(off, on, from, to) }
      }
    }
  }

  if from == to { return 0 }
  if @listed(from, to) is some(exact) { return exact }
  match (@listed(from, any_outfit), @listed(any_outfit, to)) {
    (some(off), some(on)) => max(off, on)
    (off, on) => off else on else @listed(any_outfit, any_outfit)
  }
}

pub fn Shop.listed(self, from: Str, to: Str) -> Seconds? { try @times.get(from)?.get(to) }

pub fn Shop.timings(self) -> List<Timing> {
  claim every from: Text, to: Text {
    if @listed(from, to) is not none {
      any timing in result { timing.from == from and timing.to == to }
    }
  }

  claim every timing in result { @listed(timing.from, timing.to) == timing.seconds }

  var timings = List<Timing>()
  for from, row in @times {
    for to, seconds in row { timings.push(Timing { from, to, seconds }) }
  }

  timings
}

pub spec fn Shop.has_timed(self, outfit: Text) -> Bool {
  opaque
  outfit != any_outfit and @timings().any(timing => timing.from == outfit or timing.to == outfit)
}

pub fn Shop.outfits(self) -> Set<Text> {
  claim every outfit: Text { result.has(outfit) == @has_timed(outfit) }

  Set.of(@timings().flat_map(timing => [timing.from, timing.to]).filter(name => name != any_outfit))
}

pub fn Shop.set(edit self, timing: Timing) {
  claim every from: Text, to: Text {
    @listed(from, to)
      == if from == timing.from and to == timing.to {
        some(timing.seconds)
      } else {
        (old self).listed(from, to)
      }
  }

  @times.get_or_insert(timing.from, Map())[timing.to] = timing.seconds
}

pub fn Shop.remove(edit self, from: Str, to: Str) {
  claim every off: Text, on: Text {
    @listed(off, on) == if off == from and on == to { none } else { (old self).listed(off, on) }
  }

  if @listed(from, to) is none { return }
  @times[from].retain((on, _) => on != to)
  @times.retain((_, row) => not row.is_empty())
}

pub fn Shop.renamed(self, renaming: Renaming) -> Shop {
  claim every from: Text, to: Text {
    result.listed(renaming.apply(from), renaming.apply(to)) == @listed(from, to)
  }

  timings = @timings()
  var renamed = Shop()
  for at, Timing { from, to, seconds } in timings {
    invariant every off: Text, on: Text {
      renamed.listed(renaming.apply(off), renaming.apply(on))
        == if timings[..at].any(each => each.from == off and each.to == on) {
          @listed(off, on)
        } else {
          none
        }
    }

    renamed.set(Timing { from: renaming.apply(from), to: renaming.apply(to), seconds })
  }

  renamed
}

// Reads "A > B: 1:30", or "A <> B: 1:30", which is a timing for each direction.
pub fn parse_timings(text: Str) -> List<Timing> {
  (outfits, some(time)) = text.cut(':') else fail BadTiming.layout
  (left, some(right)) = outfits.cut('>') else fail BadTiming.layout
  from = parse_outfit(left.trim_suffix("<"))
  to = parse_outfit(right)
  if from == to and from != any_outfit { fail BadTiming.same_outfit }

  length = seconds.parse(time) else fail BadTiming.time
  var timings: List<Timing> = [Timing { from, to, seconds: length }]
  if left.ends_with("<") and from != to {
    timings.push(Timing { from: to, to: from, seconds: length })
  }

  timings
}

pub fn Timing.written(self) -> Text { "{@from} > {@to}: {seconds.show(@seconds)}" }

fn parse_outfit(text: Str) -> Text {
  if text.trim() == any_outfit { return any_outfit }
  script.name_of(text) else fail BadTiming.layout
}
