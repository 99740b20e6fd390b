// A role's change of name. It wears an outfit of its own name, which is renamed with it.

pub data Renaming { was: Text, now: Text }

// This goes with every other kind of edit.
pub const unchanged = Renaming { was: "", now: "" }

// The two names trade places, so no two names become one, and a renaming is its own undoing.
pub fn Renaming.apply(self, name: Str) -> Text {
  if name == @was { @now } else if name == @now { @was } else { name }
}
