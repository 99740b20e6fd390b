// Which lines a cut covers.
import ./script { Cue }

pub type Reach = line | speech | scene

// A speech is only its words, so cutting it keeps any entrances and exits that it runs across.
pub fn lines_within(cues: [Cue], at: Size, reach: Reach) -> List<Size> {
  claim if reach is :line and cues[at].meaning is not :blank { result == [at] }

  (from, to) = match reach {
    :speech if cues[at].meaning is :speech(_, _, _) =>
      section(cues, at, cue => cue.meaning is :heading(_) | :speech(_, _, true))
    :line | :speech => return if cues[at].meaning is :blank and not cues[at].is_struck {
      []
    } else {
      [at]
    }
    :scene => section(cues, at, cue => cue.meaning is :heading(_))
  }

  var lines = List<Size>()
  for line in from..to {
    meaning = cues[line].meaning
    if meaning is :speech(_, _, _) or (reach is :scene and meaning is not :blank) {
      lines.push(line)
    }
  }

  lines
}

// Returns the lines from the last beginning that's at or before `at`, up to the next one.
fn section(cues: [Cue], at: Size, begins: fn(Cue) -> Bool) -> (Size, Size) {
  from = cues[..at + 1].find_last_where(begins) else 0
  length = cues[at + 1..].find_where(begins) else cues.size - at - 1
  (from, at + 1 + length)
}
