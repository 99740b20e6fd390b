// Estimates how long any stretch of the play takes, from the words that are spoken in it.
import ./script { Cue }

// Words a minute.
pub type Pace = Int where 1 <= it <= 1000

// Time is counted in ticks, of which a word has 60 and a second has `pace`, so that nothing is
// rounded until the end. `ticks_before` has an entry for each line, and one for the end.
pub type Clock { pace: Pace, ticks_before: List<Int> }

// How long a line takes if it's played.
pub spec fn played_ticks(cue: Cue, pace: Int) -> Int {
  match cue.meaning {
    :speech(_, words, _) => words * 60
    :pause(seconds) => seconds * pace
    else => 0
  }
}

pub spec fn unstruck_ticks(cues: [Cue], pace: Int) -> Int {
  cues.sum(cue => if cue.is_struck { 0 } else { played_ticks(cue, pace) })
}

pub fn Clock.new(cues: [Cue], pace: Pace) -> Clock {
  // The time between any two lines is that of the unstruck lines between them, rounded down.
  claim every from in 0..=cues.size {
    every to in from..=cues.size {
      result.seconds_between(from, to) == unstruck_ticks(cues[from..to], pace) / pace
    }
  }

  // However much is in them, lines that are all struck give an actor no time.
  claim every from in 0..=cues.size {
    every to in from..=cues.size {
      if cues[from..to].all(cue => cue.is_struck) { result.seconds_between(from, to) == 0 }
    }
  }

  var ticks_before: List<Int> = [0], ticks = 0
  for at, cue in cues {
    invariant ticks_before.size == at + 1 and ticks == unstruck_ticks(cues[..at], pace)
    invariant every line in 0..=at { ticks_before[line] == unstruck_ticks(cues[..line], pace) }

    if not cue.is_struck {
      if cue.meaning is :speech(_, words, _) { ticks += words * 60 }
      if cue.meaning is :pause(seconds) { ticks += Int(seconds) * pace }
    }

    ticks_before.push(ticks)
  }

  Clock { pace, ticks_before }
}

// Returns the whole seconds from the start of one line to the start of a later one. Rounding down
// never promises an actor time that isn't there.
pub fn Clock.seconds_between(self, from: Size, to: Size) -> Int {
  (@ticks_before[to] - @ticks_before[from]) / @pace
}

pub fn Clock.seconds_before(self, line: Size) -> Int { @seconds_between(0, line) }

pub fn Clock.running_time(self) -> Int { @seconds_before(@ticks_before.size - 1) }
