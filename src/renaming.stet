// A role's change of name. It wears an outfit of its own name, which is renamed with it.

pub data Renaming { was: Text, now: Text }

// The two names trade places, so no two names become one, and a renaming is its own undoing.
pub fn Renaming.apply(self, name: Str) -> Text {
  if name == @was { @now } else if name == @now { @was } else { name }
}

// Returns what a name is on the other side of an edit, which may not be a rename.
pub fn name_after(renaming: Renaming?, name: Str) -> Text {
  if renaming is some(made) { made.apply(name) } else { name }
}
