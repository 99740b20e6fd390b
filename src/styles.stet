// The colors that the screens share. Each has words or a mark beside it, for those who can't see
// it.
import extra/tui { Style }
import ./changes { Change }
import ./news { Tone }

pub const plain = Style {}
pub const muted = Style { dim: true }
pub const strong = Style { bold: true }
pub const bad = Style { color: :red, bold: true }
pub const caution = Style { color: :yellow }
pub const good = Style { color: :green }
pub const accent = Style { color: :cyan }

pub fn of_change(change: Change) -> Style {
  if change.is_conflict() { bad } else if change.is_quick() { caution } else { plain }
}

pub table of_tone(tone: Tone) -> Style {
  :conflict or :uncast => bad
  :moved               => accent
  :overruled or :quick => caution
}
